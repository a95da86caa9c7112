// These tests run the real main on a simulated network, disk and clock. Each begins on 2027-03-01,
// just after 09:00 UTC.
import server/scenarios { checkpoint, power_loss, send_sigterm, start, wait }
import ./scenes/steps {
  answer, bulletins_in, displaced, enter, feed, funafuti, is_review, login, newcomer, nil_at_15,
  office, race_with_login, say, send_last_of_february, send_report, sent_at_03, sent_at_15, tarawa,
  whole, without_numbers,
}

with scenarios

pub fn with_server(scenario: fn()) {
  tokens = "TOKENS=91643:{funafuti},91610:{tarawa},91648:{newcomer},office:{office}"
  scenarios.run(main, settings: ["--listen", "127.0.0.1:8090", tokens], scenario)
}

test "a token for a name that isn't a station stops the server from starting" {
  with_server(() => {
    send_sigterm()
    since = checkpoint()
    start(["TOKENS=funafuti:{funafuti}"])
    expect since.exit_codes() == [2]
  })
}

test "an observer has time to retake a reading, and doesn't hold up a shutdown" {
  with_server(() => {
    _ = login("a")
    wait(25m)
    expect say("a", "") == "? command"
    since = checkpoint()
    send_sigterm()
    expect since.exit_codes() == [0]
    expect checkpoint().at - since.at < 1000
  })
}

test "rain has to fit the reports that it overlaps, whichever was sent first" {
  with_server(() => {
    _ = login("a")
    send_report("a", "02T12", "rain 4 12h")
    expect enter("a", "02T06", "rain 5 6h") == """
      ! conflict: the rain doesn't fit the reports that it overlaps (rain 5.0 6h)
      = rain already sent: 00-12 UTC 4.0
      = retake: rain
      ? rain again (mm or trace, then hours)
      """
    expect say("a", "5 6h").ends_with("? rain (a new reading, or WITHHOLD)")
    expect enter("a", "03T00", "rain trace 24h").contains("! conflict")
    expect answer("a", "rain trace 12h; send").starts_with("> 2 OBS")
  })
}

test "two reports whose rain conflicts can't both get through by being sent at once" {
  with_server(() => {
    _ = login("a")
    _ = enter("a", "02T12", "rain 4 12h")
    _ = enter("a", "02T06", "rain 5 6h")
    replies = race_with_login("send", "obs 2026-03-02T12; send")
    expect replies[1].contains("! conflict: the rain") == (replies[0] != displaced)
    expect feed().size == 1
  })
}

const corrections: List<Text> = [
  "> 4 OBS 2026-03-01T00 COR1 AAXX 01004 91643 115// 60910 10280 20204 60044 702// 333 20240 86920=",
  "> 5 DAY 2026-02-28 COR1 91643 82000 00040=",
  "> 6 MONTH 2026-02 COR1 91643 82648 00040=",
]

test "a correction reissues the report and its totals, and leaves the originals" {
  with_server(() => {
    send_last_of_february("a")
    originals = feed()
    expect say("a", "obs 2026-03-01T00")
      .starts_with("! 2026-03-01T00 has been sent: SHOW or CORRECT it")
    expect say("a", "correct 2026-03-01T03").starts_with("! 2026-03-01T03 hasn't been sent")
    expect say("a", "correct 2026-03-01T00")
      .starts_with("= correction of 2026-03-01T00 started\n= dry 28.0")
    expect answer("a", "rain 4 24h; send") == "{corrections.join("\n")}\n? command"
    expect feed() == originals + corrections
    expect say("a", "show 2026-03-01T00").contains(corrections[0])
  })
}

test "a correction is checked like any report, and canceling it changes nothing" {
  with_server(() => {
    send_last_of_february("a")
    expect answer("a", "correct 2026-03-01T00; wet 29; send")
      .starts_with("! the report isn't ready to send")
    expect answer("a", "cancel; show 2026-03-01T00").contains("wet 23.0")
    expect feed().size == 3
  })
}

test "whatever fails, a correction is issued with all of its totals or not at all, and only once" {
  with_server(() => {
    send_last_of_february("a")
    _ = answer("a", "correct 2026-03-01T00; rain 4 24h")
    reply = simulate(() => say("a", "send"))
    issued = feed()
    expect issued[3..] == corrections or (issued.size == 3 and not reply.starts_with(">"))

    _ = login("b")
    _ = answer("b", "correct 2026-03-01T00; rain 4 24h; send")
    power_loss()
    start([])
    expect feed()[3..] == corrections
  })
}

test "two corrections of one day that are sent at once leave a total that has both" {
  with_server(() => {
    send_last_of_february("a")
    _ = answer("a", "correct 2026-03-01T00; rain 4 6h; send")
    send_report("a", "2026-02-28T06", "rain 1 6h")
    _ = answer("a", "correct 2026-02-28T06; rain 3 6h; correct 2026-03-01T00; rain 5 6h")
    replies = race_with_login("send", "correct 2026-02-28T06; send")
    if replies[0] == displaced { _ = answer("b", "correct 2026-03-01T00; send") }
    expect feed().last_items(2) == [
      "> 14 DAY 2026-02-28 COR4 91643 82012 00080=",
      "> 15 MONTH 2026-02 COR4 91643 82660 00080=",
    ]
  })
}

fn with_code_table(table_text: Str, scenario: fn()) {
  scenarios.run(
    main,
    autostart: false,
    settings: ["--listen", "127.0.0.1:8090", "--codes", "codes.json", "TOKENS=91643:{funafuti}"],
    files: [("codes.json", table_text)],
    scenario,
  )
}

test "the office's table replaces WMO's figures" {
  with_code_table(
    `{"weather": {"fine": 0}, "cloud": {"cu": 9, "cb": 8}, "tendency": {"steady": 0}}`,
    () => {
      start([])
      _ = login("a")
      send_report("a", "02T03", "pressure 1010")
      _ = enter("a", "02T06", "pressure 1010; cloud 2; layers 2 cu 600")
      expect say("a", "send").contains(" 30100 50000 700// 333 82920=")
    },
  )
}

test "a faulty code table stops the server from starting" {
  faulty = each(
    `{"weather": {"fine": 5}}`,
    `{"weather": {"fine": 100}}`,
    `{"weather": {"snow": 71}}`,
    `{"clouds": {}}`,
    "",
  )
  with_code_table(faulty, () => {
    since = checkpoint()
    start([])
    expect since.exit_codes() == [2]
  })
}

test "a correction that ends with the readings it began with reissues nothing" {
  with_server(() => {
    _ = login("a")
    send_report("a", "02T03")
    expect answer("a", "CORRECT 2026-03-02T03; dry 29; dry 28.0; SEND")
      == "= nothing has changed, so nothing is reissued\n? command"
    expect feed() == [sent_at_03]
  })
}

test "withholding a missing reading is a correction, and OBS resumes it" {
  with_server(() => {
    _ = login("a")
    send_report("a", "02T03")
    _ = answer("a", "CORRECT 2026-03-02T03; WITHHOLD pressure")
    _ = login("b")
    resumed = say("b", "OBS 2026-03-02T03")
    expect resumed.starts_with("= correction of 2026-03-02T03 resumed\n")
    expect is_review(resumed) and resumed.contains("; pressure withheld; ")
    expect say("b", "SEND") == """
      > 2 OBS 2026-03-02T03 COR1 AAXX 02034 91643 415// 60910 10280 20204 702// 333 86920=
      ? command
      """
  })
}

// ## Periods and the reports that they cover

test "a period in which rain was seen to fall can't be sent as dry" {
  with_server(() => {
    _ = login("a")
    send_report("a", "02T03", "weather heavy rain")
    asked = enter("a", "02T12", "rain 0 12h")
    expect asked == """
      ! conflict: the gauge is dry, but rain fell in its period (rain 0 12h; 2026-03-02T03 weather heavy_rain)
      = retake: rain
      ? rain again (mm or trace, then hours)
      """
    expect say("a", "confirm")
      == "! a conflict can't be confirmed: change or withhold a reading\n{asked}"
    expect say("a", "send") == "! the report isn't ready to send\n{asked}"
    expect is_review(say("a", each("rain 0 6h", "rain trace 12h", "WITHHOLD rain")))
  })
}

test "a maximum and a minimum have to take in the dry bulbs of their periods" {
  with_server(() => {
    _ = login("a")
    send_report("a", "02T03", "dry 32.5")
    send_report("a", "02T18", "dry 24")
    expect enter("a", "02T12", "max 32.4") == """
      ! conflict: the maximum is below a dry bulb in its period (max 32.4; 2026-03-02T03 dry 32.5)
      = retake: max
      ? max again (in 24 h, C)
      """
    expect is_review(say("a", "max 32.5"))
    expect enter("a", "03T00", "min 24.1") == """
      ! conflict: the minimum is above a dry bulb in its period (min 24.1; 2026-03-02T18 dry 24.0)
      = retake: min
      ? min again (in 24 h, C)
      """
    expect is_review(say("a", "min 24"))
  })
}

test "a maximum can't be below a minimum that's 12 hours before or after it" {
  with_server(() => {
    _ = login("a")
    send_report("a", "03T00", "dry /; min 30")
    expect enter("a", "03T12", "dry /; max 25") == """
      ! conflict: the maximum is below a minimum that it overlaps (max 25.0; 2026-03-03T00 min 30.0)
      = retake: max
      ? max again (in 24 h, C)
      """
    expect answer("a", "max 30; send").starts_with(">")
    expect enter("a", "04T00", "dry /; min 30.1") == """
      ! conflict: the minimum is above a maximum that it overlaps (min 30.1; 2026-03-03T12 max 30.0)
      = retake: min
      ? min again (in 24 h, C)
      """
    send_report("a", "05T00", "dry /; min 30.1")
  })
}

test "a late report has to fit the periods that cover it, which leave out their first hour" {
  with_server(() => {
    _ = login("a")
    send_report("a", "02T12", "max 30; rain 0 12h")
    expect enter("a", "02T03", "dry 32.5; weather shower") == """
      ! conflict: the dry bulb is above its period's maximum (dry 32.5; 2026-03-02T12 max 30.0)
      ! conflict: rain is falling, but its period was sent as dry (weather shower; 2026-03-02T12 rain 0 12h)
      = retake: dry, weather
      ? dry again (bulb, C)
      """
    expect enter("a", "01T13", "dry 32.5").contains("\n= retake: dry\n")
    send_report("a", "01T12", "dry 32.5")
    send_report("a", "02T00", "weather shower")
  })
}

test "correcting the sent report ends a conflict, and a later correction can't bring it back" {
  with_server(() => {
    _ = login("a")
    send_report("a", "02T03", "dry 32.5")
    expect enter("a", "02T12", "max 30").starts_with("! conflict: ")
    reply = answer("a", "correct 2026-03-02T03; dry 29.5; send").lines().map(line => copy line)
    expect reply[0].starts_with("> 2 OBS 2026-03-02T03 COR1 ")
    expect reply[1..] == ["= unfinished: 2026-03-02T12", "? command"]
    expect is_review(say("a", "obs 2026-03-02T12"))
    expect say("a", "send").starts_with("> 3 OBS 2026-03-02T12 NEW ")
    expect answer("a", "correct 2026-03-02T03; dry 30.1").contains("\n= retake: dry\n")
  })
}

test "a period is checked against no other station's reports" {
  with_server(() => {
    _ = login("a")
    _ = login("b", tarawa)
    send_report("a", "02T03", "dry 32.5; weather heavy rain")
    send_report("b", "02T12", "max 28; rain 0 12h")
  })
}

test "a period and a report that contradicts it can't both get through by being sent at once" {
  with_server(() => {
    _ = login("a")
    (seen, period) = each(("dry 32.5", "max 28"), ("weather heavy rain", "rain 0 12h"))
    expect is_review(enter("a", "02T12", period)) and is_review(enter("a", "02T03", seen))
    replies = race_with_login("send", "obs 2026-03-02T12; send")
    (refused, sent) = if replies[0] == displaced { ("02T03", "02T12") } else { ("02T12", "02T03") }
    reply = answer("b", "obs 2026-03-{refused}; send")
    expect reply.contains("; 2026-03-{sent} ") and reply.contains("= retake: ")
    expect feed().size == 1
  })
}

// ## Rain over several days

// Sends the report that's open, and returns the totals that follow its own bulletin.
fn send_for_totals() -> List<Text> {
  lines = without_numbers(bulletins_in(say("a", "send")))
  expect lines[0].starts_with("OBS ")
  copy lines[1..]
}

fn report_rain(time: Str, rain: Str) -> List<Text> {
  expect is_review(enter("a", time, "rain {rain}"))
  send_for_totals()
}

fn correct_rain(time: Str, rain: Str) -> Text { answer("a", "correct {whole(time)}; rain {rain}") }

test "a storm's rain over 00 UTC is in its month's total, and in neither day's" {
  with_server(() => {
    _ = login("a")
    for (time, rain) in [("01T06", "2 6h"), ("01T12", "5 6h"), ("01T18", "30 6h")] {
      expect report_rain(time, rain) == []
    }

    expect enter("a", "02T06", "rain 120 12h").contains(" 61202 ")
    expect send_for_totals() == ["DAY 2026-03-01 NEW 91643 82006 00370 99999="]
    expect report_rain("03T00", "10 18h") == ["DAY 2026-03-02 NEW 91643 82006 00100 99999="]
    expect report_rain("2026-04-01T00", "/")
      == ["DAY 2026-03-31 NEW 91643 8/024=", "MONTH 2026-03 NEW 91643 82696 01670="]

    expect enter("a", "02T00", "rain 120.1 6h").contains("\n= retake: rain\n")
    expect is_review(say("a", "70 6h"))
    expect send_for_totals() == ["DAY 2026-03-01 COR1 91643 82000 01070="]
    expect is_review(correct_rain("02T06", "125 12h"))
    expect send_for_totals() == ["MONTH 2026-03 COR1 91643 82696 01720="]
  })
}

test "four dry days each get a bulletin, and are reissued when the period is corrected" {
  with_server(() => {
    _ = login("a")
    expect enter("a", "05T00", "rain 0 96h").contains(" 60000 702// 333 86920 555 90096=\n")
    expect send_for_totals() == [1, 2, 3, 4].map(day => "DAY 2026-03-0{day} NEW 91643 80000=")
    expect correct_rain("05T00", "40 48h").contains(" 60400 702// 333 86920 555 90048=\n")
    expect send_for_totals() == [
      "DAY 2026-03-01 COR1 91643 8/024=",
      "DAY 2026-03-02 COR1 91643 8/024=",
      "DAY 2026-03-03 COR1 91643 8/024 99999=",
      "DAY 2026-03-04 COR1 91643 8/024 99999=",
    ]
  })
}

const month_warning =
  "\n= the rain crosses the end of a month, so it counts in neither month's total\n"

test "rain over a month's end counts in neither month, but a 0 counts in both" {
  with_server(() => {
    _ = login("a")
    expect not enter("a", "2026-04-01T06", "rain 0 18h").contains(month_warning)
    expect send_for_totals()
      == ["DAY 2026-03-31 NEW 91643 80012=", "MONTH 2026-03 NEW 91643 80732="]
    expect correct_rain("2026-04-01T06", "trace 18h").count(month_warning) == 1
    expect send_for_totals()
      == ["DAY 2026-03-31 COR1 91643 8/024 99999=", "MONTH 2026-03 COR1 91643 8/744 99999="]
    expect report_rain("2026-05-01T00", "5 6h") == [
      "DAY 2026-04-01 NEW 91643 8/024 99999=",
      "DAY 2026-04-30 NEW 91643 82018 00050=",
      "MONTH 2026-04 NEW 91643 82714 00050 99999=",
    ]
  })
}

test "a period that only touches a month's end brings no warning" {
  with_server(() => {
    _ = login("a")
    (time, rain, is_warned) =
      each(("01T00", "5 240h", false), ("11T00", "5 240h", false), ("10T18", "5 240h", true))
    review = enter("a", time, "rain {rain}")
    expect is_review(review) and review.contains(month_warning) == is_warned
  })
}

test "a day is reissued when rain is found to cross its end" {
  with_server(() => {
    _ = login("a")
    expect report_rain("02T00", "10 12h") == ["DAY 2026-03-01 NEW 91643 82012 00100="]
    expect report_rain("02T06", "50 12h") == ["DAY 2026-03-01 COR1 91643 82012 00100 99999="]
  })
}

test "a dry week has to start after the last shower, and holds up a late one" {
  with_server(() => {
    _ = login("a")
    send_report("a", "02T03", "weather shower")
    expect enter("a", "09T06", "rain 0 174h").contains("; 2026-03-02T03 weather shower)")
    expect is_review(say("a", "0 168h"))
    expect send_for_totals()
      == ["DAY 2026-03-02 NEW 91643 80006="]
        + [3, 4, 5, 6, 7, 8].map(day => "DAY 2026-03-0{day} NEW 91643 80000=")
    expect enter("a", "03T09", "weather shower").contains("\n= retake: weather\n")
  })
}

const chain: List<(Text, Text)> = [("02T00", "10"), ("02T06", "50"), ("02T12", "39.8")]

test "rain has to fit a chain of overlaps across days, in any order" {
  with_server(() => {
    _ = login("a")
    order = each([0, 1, 2], [0, 2, 1], [1, 0, 2], [1, 2, 0], [2, 0, 1], [2, 1, 0])
    for at in order[..2] { send_report("a", chain[at].0, "rain {chain[at].1} 12h") }

    (time, depth) = chain[order[2]]
    sent = [
      "2026-03-01T18 to 2026-03-02T06 UTC 50.0; 2026-03-02T00 to 2026-03-02T12 UTC 39.8",
      "2026-03-01T12 to 2026-03-02T00 UTC 10.0; 00-12 UTC 39.8",
      "2026-03-01T12 to 2026-03-02T00 UTC 10.0; 2026-03-01T18 to 2026-03-02T06 UTC 50.0",
    ]
    expect enter("a", time, "rain {depth} 12h")
      .contains("\n= rain already sent: {sent[order[2]]}\n= retake: rain\n")
    expect is_review(say("a", "rain {["10.1", "49.9", "39.9"][order[2]]} 12h"))
  })
}

// Sends the same rain at this many readings of the gauge, from 01T06 on.
fn send_every_six_hours(count: Int, rain: Str) {
  for quarter in 1..=count {
    send_report("a", "0{1 + quarter / 4}T{(quarter % 4 * 6).zero_pad(2)}", "rain {rain}")
  }
}

fn is_rain_conflict(reply: Str) -> Bool { reply.starts_with("! conflict: the rain doesn't fit") }

test "five traces fit within a longer trace, but not within a 0" {
  with_server(() => {
    _ = login("a")
    send_every_six_hours(5, "trace 6h")
    expect is_rain_conflict(enter("a", "02T12", "rain 0 36h"))
    expect is_review(say("a", "rain trace 36h"))
    expect say("a", "send")
      .contains(" AAXX 02124 91643 115// 60910 10280 20204 69900 702// 333 86920 555 90036=\n")
  })
}

test "traces are taken after the trace that covers them" {
  with_server(() => {
    _ = login("a")
    send_report("a", "03T00", "rain trace 48h")
    send_every_six_hours(5, "trace 6h")
  })
}

test "fifteen traces fit within the least that can be measured" {
  with_server(() => {
    _ = login("a")
    send_every_six_hours(15, "trace 6h")
    send_report("a", "05T00", "rain 0.1 96h")
  })
}

test "each amount may have been just under 0.05 mm more, but no more than that" {
  with_server(() => {
    _ = login("a")
    (count, last, time, too_much, most) =
      each((5, "02T18", "02T12", "6.4 36h", "6.3 36h"), (4, "02T12", "02T06", "5.3 30h", "5.2 30h"))
    send_every_six_hours(count, "1.0 6h")
    send_report("a", last, "rain 1.0 12h")
    expect is_rain_conflict(enter("a", time, "rain {too_much}"))
    expect is_review(say("a", "rain {most}"))
    expect say("a", "send").starts_with(">")
  })
}

test "a conflict lists all of its day's rain, but not all of its chain" {
  with_server(() => {
    _ = login("a")
    for time in ["02T12", "02T18", "03T00"] { send_report("a", time, "rain 1 6h") }
    send_report("a", "01T12", "rain 1 12h")
    send_report("a", "01T18", "rain 9 6h")
    expect enter("a", "02T06", "rain 8 24h").contains(
      "\n= rain already sent: 2026-03-01T12 to 2026-03-01T18 UTC 9.0; "
        + "06-12 UTC 1.0; 12-18 UTC 1.0; 18-24 UTC 1.0\n"
    )
  })
}

test "the two ends of a chain that conflict can't both get through by being sent at once" {
  with_server(() => {
    _ = login("a")
    send_report("a", "02T06", "rain 50 12h")
    expect is_review(enter("a", "02T12", "rain 39.8 12h"))
    expect is_review(enter("a", "02T00", "rain 10 12h"))
    replies = race_with_login("send", "obs 2026-03-02T12; send")
    expect replies[1].contains("! conflict: the rain") == (replies[0] != displaced)
    expect feed().count(line => line.contains(" OBS ")) == 2
  })
}

test "ten days can't be dry if rain fell in their first hour, whichever is sent first" {
  with_server(() => {
    _ = login("a")
    (first, second, conflict) = each(
      (
        ("02T01", "weather shower"),
        ("12T00", "rain 0 240h"),
        "02T01 weather shower)\n= retake: rain",
      ),
      (
        ("12T00", "rain 0 240h"),
        ("02T01", "weather shower"),
        "12T00 rain 0 240h)\n= retake: weather",
      ),
    )
    send_report("a", first.0, first.1)
    expect enter("a", second.0, second.1).contains(conflict)
    send_report("a", "02T00", "weather shower")
  })
}

// ## Withdrawals

test "a withdrawn report is NIL at the office, and its hour is free for another" {
  with_server(() => {
    _ = login("a")
    send_report("a", "02T15")
    expect say("a", "WITHDRAW 2026-03-02T15") == "{nil_at_15}\n? command"
    expect feed() == [sent_at_15, nil_at_15]

    power_loss()
    start([])
    _ = login("b")
    expect say("b", "SHOW 2026-03-02T15") == "= withdrawn\n{nil_at_15}\n? command"
    for command in ["CORRECT", "WITHDRAW"] {
      expect say("b", "{command} 2026-03-02T15") == "! 2026-03-02T15 has been withdrawn\n? command"
    }

    expect feed() == [sent_at_15, nil_at_15]

    expect say("b", "OBS 2026-03-02T15") == "= 2026-03-02T15 started\n? dry (bulb, C)"
    expect is_review(enter("b", "02T15", "dry 29"))
    expect say("b", "send") == """
      > 3 OBS 2026-03-02T15 COR2 AAXX 02154 91643 415// 60910 10290 20199 702// 333 86920=
      ? command
      """
    expect say("b", "withdraw 2026-03-02t15")
      == "> 4 OBS 2026-03-02T15 COR3 AAXX 02154 91643 NIL=\n? command"
  })
}

test "an hour stays withdrawn until its new report is sent, even if that's the same as the old" {
  with_server(() => {
    _ = login("a")
    send_report("a", "02T15")
    _ = say("a", "withdraw 2026-03-02T15")
    review = enter("a", "02T15")
    expect say("a", "show 2026-03-02T15") == "= withdrawn\n{nil_at_15}\n{review}"
    expect say("a", "{each("correct", "withdraw")} 2026-03-02T15")
      .starts_with("! 2026-03-02T15 has been withdrawn\n")
    expect answer("a", "obs 2026-03-02T15; send").starts_with("> 3 OBS 2026-03-02T15 COR2 ")
  })
}

test "WITHDRAW needs the whole hour, and a report that its own station has sent" {
  with_server(() => {
    _ = login("a")
    send_report("a", "02T15")
    for rest in ["", " 15", " wet", " 2026-03-02", " 2026-03-02T1", " 2026-03-02T15 wet"] {
      expect say("a", "WITHDRAW{rest}")
        == "! give the whole UTC hour, with its date, as 2027-01-08T06\n? command"
    }

    expect say("a", "WITHDRAW 2026-03-02T09") == "! 2026-03-02T09 hasn't been sent\n? command"
    expect say("a", "WITHDRAW 2027-03-02T15") == "! 2027-03-02T15 UTC hasn't come yet\n? command"
    _ = login("b", newcomer)
    expect say("b", "WITHDRAW 2026-03-02T15") == "! 2026-03-02T15 hasn't been sent\n? command"
    expect feed() == [sent_at_15]
  })
}

test "a report isn't withdrawn while it has an unfinished correction" {
  with_server(() => {
    _ = login("a")
    send_report("a", "02T15")
    review = answer("a", "CORRECT 2026-03-02T15; dry 29")
    expect review.starts_with("= dry 29.0; ")

    refusal = "! 2026-03-02T15 has an unfinished correction: send or cancel it first\n"
    expect say("a", "WITHDRAW 2026-03-02T15") == refusal + review
    _ = login("b")
    expect say("b", "WITHDRAW 2026-03-02T15") == refusal + "= unfinished: 2026-03-02T15\n? command"
    expect answer("b", "CORRECT 2026-03-02T15; CANCEL; WITHDRAW 2026-03-02T15")
      == "{nil_at_15}\n? command"
  })
}

test "withdrawing a report ends its conflict with the one that's open" {
  with_server(() => {
    _ = login("a")
    send_report("a", "02T09", "weather shower")
    asked = enter("a", "02T12", "rain 0 6h")
    expect asked.contains("\n= retake: rain\n")

    // A refusal leaves the report open too, and isn't taken for a retake.
    for line in ["WITHDRAW", "WITHDRAW rain", "WITHDRAW 2026-03-02T12"] {
      reply = say("a", line)
      expect reply.starts_with("! ") and reply.cut('\n').1 == asked
    }

    (bulletin, some(review)) = say("a", "WITHDRAW 2026-03-02T09").cut('\n') else panic("it prompts")
    expect bulletin == "> 2 OBS 2026-03-02T09 COR1 AAXX 02094 91643 NIL="
    expect is_review(review) and review.contains("; rain 0 6h\n")
    expect say("a", "send").starts_with("> 3 OBS 2026-03-02T12 NEW ")
  })
}

test "no reading of a withdrawn report holds up another" {
  with_server(() => {
    _ = login("a")
    (sent, time, given) = each(
      ("dry 32.5", "02T12", "max 30"),
      ("rain 5 6h", "02T12", "rain 4 12h"),
      ("rain 0 6h", "02T03", "weather shower"),
      ("pressure 1020", "02T09", "pressure 1009"),
    )
    send_report("a", "02T06", sent)
    expect enter("a", time, given).starts_with("! ")
    expect is_review(say("a", "withdraw 2026-03-02T06"))
  })
}

test "whatever fails, a withdrawal is issued with all of its totals or not at all, and only once" {
  with_server(() => {
    send_last_of_february("a")
    originals = feed()
    withdrawal: List<Text> = [
      "> 4 OBS 2026-03-01T00 COR1 AAXX 01004 91643 NIL=",
      "> 5 DAY 2026-02-28 COR1 91643 8/024=",
      "> 6 MONTH 2026-02 COR1 91643 8/672=",
    ]
    reply = simulate(() => say("a", "withdraw 2026-03-01T00"))
    issued = feed()
    expect issued == originals + withdrawal or (issued == originals and not reply.starts_with(">"))

    _ = login("b")
    _ = say("b", "withdraw 2026-03-01T00")
    power_loss()
    start([])
    expect feed() == originals + withdrawal
    _ = login("c")
    expect say("c", "obs 2026-03-01T00") == "= 2026-03-01T00 started\n? dry (bulb, C)"
  })
}

test "of two connections that withdraw or reopen a report at once, only one gets through" {
  with_server(() => {
    _ = login("a")
    send_report("a", "02T15")
    (older, newer) =
      each(("withdraw", "withdraw"), ("withdraw", "correct"), ("correct", "withdraw"))
    replies = race_with_login("{older} 2026-03-02T15", "{newer} 2026-03-02T15")
    expect replies.count(reply => reply.contains("!")) == 1
    if replies.any(reply => reply.contains("= correction")) {
      expect feed() == [sent_at_15]
    } else {
      expect feed() == [sent_at_15, nil_at_15]
      expect say("b", "obs 2026-03-02T15") == "= 2026-03-02T15 started\n? dry (bulb, C)"
    }
  })
}

test "a report that's sent as its trend's start is withdrawn isn't left with that trend" {
  with_server(() => {
    _ = login("a")
    send_report("a", "02T15", "pressure 1010")
    expect enter("a", "02T18", "pressure 1009").contains(" 30090 57010 ")
    replies = race_with_login("send", "withdraw 2026-03-02T15")
    if replies[0] == displaced { _ = answer("b", "obs 2026-03-02T18; send") }
    expect feed().last() is some(latest)
      and latest.contains(" OBS 2026-03-02T18 ")
      and latest.contains(" 30090 702// ")
  })
}

test "HELP describes WITHDRAW" {
  with_server(() => {
    _ = login("a")
    expect say("a", "help").contains("\n= WITHDRAW 2027-01-08T06 takes back a sent report")
  })
}
