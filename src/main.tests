// These tests run the real main on a simulated network, disk and clock. Each begins on 2027-03-01,
// just after 09:00 UTC.
import server/scenarios { checkpoint, power_loss, send_sigterm, start, wait }
import ./scenes/steps {
  answer, bulletins_in, displaced, enter, feed, funafuti, is_review, login, newcomer, nil_at_15,
  office, race_with_login, say, send_last_of_february, send_report, sent_at_03, sent_at_15, tarawa,
  usual, whole, without_numbers,
}

with scenarios

pub fn with_server(scenario: fn()) {
  tokens = "TOKENS=91643:{funafuti},91610:{tarawa},91648:{newcomer},office:{office}"
  scenarios.run(main, settings: ["--listen", "127.0.0.1:8090", tokens], scenario)
}

test "a token for a name that isn't a station stops the server from starting" {
  with_server(() => {
    send_sigterm()
    since = checkpoint()
    start(["TOKENS=funafuti:{funafuti}"])
    expect since.exit_codes() == [2]
  })
}

test "an hour that hasn't come can't be reported" {
  with_server(() => {
    _ = login("a")
    expect say("a", "obs 2027-03-01T10") == "! 2027-03-01T10 UTC hasn't come yet\n? command"
  })
}

test "an observer has time to retake a reading, and doesn't hold up a shutdown" {
  with_server(() => {
    _ = login("a")
    wait(25m)
    expect say("a", "") == "? command"
    since = checkpoint()
    send_sigterm()
    expect since.exit_codes() == [0]
    expect checkpoint().at - since.at < 1000
  })
}

test "the server asks one question at a time, and an impossible answer is asked for again" {
  with_server(() => {
    _ = login("a")
    expect say("a", "28.4") == "! no report is open: try OBS or HELP\n? command"
    expect say("a", "obs 06") == "= 2027-03-01T06 started\n? dry (bulb, C)"
    expect say("a", "284") == "! dry takes -30.0 to 60.0 C; or / if missing\n? dry (bulb, C)"
    expect say("a", "28.4") == "? wet (bulb, C)"
    expect say("a", "max 30") == "! max isn't asked for in this report\n? wet (bulb, C)"
    expect say("a", "/") == "? pressure (hPa)"
    expect say("a", "help").ends_with("1100.0 hPa, at the station\n? pressure (hPa)")
    expect say("a", "1009.6") == "? wind (knots)"
    expect say("a", "Calm") == "? cloud (total, 0-8 or obscured)"
    expect say("a", "8").starts_with("? layers")
    expect say("a", "8 NS 300").starts_with("? weather")
    expect say("a", "rain").starts_with("? rain")
    expect say("a", "trace 6h").starts_with(
      "= dry 28.4; wet missing; pressure 1009.6; wind 0; "
        + "cloud 8; layers 8 ns 300; weather rain; rain trace 6h\n"
    )
  })
}

test "the server names the conflicts, and asks again for the one reading that explains them" {
  with_server(() => {
    _ = login("a")
    expect enter("a", "02T12", "wet 35; max 31; rain 0 6h") == """
      ! conflict: the wet bulb is warmer than the dry (wet 35.0; dry 28.0)
      ! conflict: the maximum is below the wet bulb (max 31.0; wet 35.0)
      = retake: wet
      ? wet again (bulb, C)
      """
    expect say("a", "35").ends_with("= retake: dry, max\n? dry again (bulb, C)")
    expect answer("a", "28; 31")
      .ends_with("= change or withhold: wet\n? wet (a new reading, or WITHHOLD)")
    expect say("a", "withhold").starts_with("= dry 28.0; wet withheld; max 31.0;")
  })
}

test "no more is retaken when a reading that has to change anyway would settle everything" {
  with_server(() => {
    _ = login("a")
    expect enter("a", "02T06", "cloud 0; weather rain; rain 0 6h").contains("= retake: weather\n")
    expect say("a", "rain").contains("= retake: cloud, rain\n")
    expect say("a", "0") == """
      ! conflict: that weather needs cloud, but the sky is clear (cloud 0; weather rain)
      ! conflict: rain is falling, so the gauge has at least a trace (rain 0 6h; weather rain)
      = change or withhold: weather
      ? weather (a new reading, or WITHHOLD)
      """
    expect say("a", "fine").ends_with("? SEND, or change a reading")
  })
}

test "a conflict that has run out of retakes is listed along with one that hasn't" {
  with_server(() => {
    _ = login("a")
    _ = enter("a", "02T03", "cloud 0; weather rain")
    _ = answer("a", "0; rain")
    expect answer("a", "wind 20; gust 15").ends_with(
      "= change or withhold: cloud\n= retake: gust\n? cloud (a new reading, or WITHHOLD)"
    )
    expect say("a", "withhold").starts_with("? layers")
    expect say("a", "/").ends_with("= retake: gust\n? gust again (highest, knots)")
  })
}

test "an answer that's sent again after a dropped link isn't taken for a retake" {
  with_server(() => {
    _ = login("a")
    _ = answer("a", "obs 12; dry 28; wet 35")
    scenarios.close("a")
    _ = login("b")
    rest = "max 31; pressure 1010; wind 0; cloud 0; weather fine; rain 0 6h"
    expect answer("b", "obs 12; {each("wet 35", "dry 28; wet 35")}; {rest}")
      .ends_with("= retake: wet\n? wet again (bulb, C)")
  })
}

test "a report is shown for review, and reaches the office once it's sent" {
  with_server(() => {
    _ = login("a")
    sent = "> 1 OBS 2026-03-02T03 NEW AAXX 02034 91643 419// 00000 10280 20237 30100 702//="
    _ = enter("a", "02T03", "wet 25; pressure 1010; wind 0; cloud 0")
    expect say("a", "send") == "{sent}\n? command"
    expect enter("a", "02T06", "wet 25; pressure 1008.8; wind 0; cloud 0; rain 0 6h") == """
      = dry 28.0; wet 25.0; pressure 1008.8; wind 0; cloud 0; weather fine; rain 0 6h
      = humidity 77%, dew point 23.7; pressure falling 1.2 in 3 h
      = AAXX 02064 91643 119// 00000 10280 20237 30088 57012 60001 702//=
      ? SEND, or change a reading
      """
    expect feed() == [sent]
    expect say("a", "show 2026-03-02T03").contains("weather fine\n{sent}\n")
  })
}

test "OBS, SHOW and CORRECT take an hour with no date as the latest such hour" {
  with_server(() => {
    _ = login("a")
    expect answer("a", "obs 03; {usual}; send").starts_with("> 1 OBS 2027-03-01T03 NEW ")
    expect say("a", "obs 03").starts_with("! 2027-03-01T03 has been sent")
    expect say("a", "show 03").contains("\n> 1 OBS 2027-03-01T03 NEW ")
    expect say("a", "correct 03").starts_with("= correction of 2027-03-01T03 started\n")
  })
}

test "a report isn't sent with a question open or a conflict in it" {
  with_server(() => {
    _ = login("a")
    answers = each("dry 28", "{usual}; cloud 0; weather shower")
    expect answer("a", "obs 2026-03-02T03; {answers}; send")
      .starts_with("! the report isn't ready to send\n")
    expect feed() == []
  })
}

test "a cyclone's readings can be confirmed one by one, but a conflict can't" {
  with_server(() => {
    _ = login("a")
    send_report("a", "02T00", "pressure 1010")
    _ = answer("a", "obs 2026-03-02T03; dry 25; wet 25; pressure 935.2; wind 110; direction 40")
    _ = answer("a", "gust 15; cloud obscured; weather heavy rain")
    expect say("a", "confirm").starts_with("! a conflict can't be confirmed")
    expect say("a", "150") == "! unusual: pressure 935.2\n? CONFIRM pressure, or change a reading"
    expect say("a", "confirm pressure").starts_with("! unusual: wind 110\n")
    expect say("a", "confirm wind").starts_with("! unusual: gust 150\n")
    expect say("a", "confirm gust").starts_with("! unusual: pressure from 1010.0 to 935.2 in 3 h\n")
    expect say("a", "send").starts_with("! the report isn't ready to send\n")
    expect answer("a", "confirm pressure; send")
      .contains(" 90499 00110 10250 20250 39352 57748 765// 333 91099 00150=")
  })
}

test "CONFIRM does nothing before it's asked for, and a withheld extreme isn't sent" {
  with_server(() => {
    _ = login("a")
    expect answer("a", "obs 2026-03-02T03; pressure 950; confirm")
      .starts_with("! there is nothing to confirm now")
    expect answer("a", "{usual}; pressure 950").starts_with("! unusual: pressure 950.0\n")
    expect answer("a", "withhold pressure; send").contains(" 10280 20204 702// 333 86920=")
  })
}

test "an extreme that was confirmed and then withheld has to be confirmed if it's given again" {
  with_server(() => {
    _ = login("a")
    _ = enter("a", "02T03", "pressure 950")
    _ = answer("a", "confirm; withhold pressure; send")
    expect answer("a", "correct 2026-03-02T03; pressure 950")
      .starts_with("! unusual: pressure 950.0\n")
  })
}

test "confirming a fall in pressure before a report doesn't confirm one after it" {
  with_server(() => {
    _ = login("a")
    send_report("a", "02T03", "pressure 1010")
    send_report("a", "02T09", "pressure 1000")
    _ = enter("a", "02T06", "pressure 1000")
    _ = answer("a", "confirm; send")
    expect answer("a", "correct 2026-03-02T06; pressure 1010")
      .starts_with("! unusual: pressure from 1010.0 to 1000.0 in 3 h\n")
  })
}

test "rain has to fit the reports that it overlaps, whichever was sent first" {
  with_server(() => {
    _ = login("a")
    send_report("a", "02T12", "rain 4 12h")
    expect enter("a", "02T06", "rain 5 6h") == """
      ! conflict: the rain doesn't fit the reports that it overlaps (rain 5.0 6h)
      = rain already sent: 00-12 UTC 4.0
      = retake: rain
      ? rain again (mm or trace, then hours)
      """
    expect say("a", "5 6h").ends_with("? rain (a new reading, or WITHHOLD)")
    expect enter("a", "03T00", "rain trace 24h").contains("! conflict")
    expect answer("a", "rain trace 12h; send").starts_with("> 2 OBS")
  })
}

test "two reports whose rain conflicts can't both get through by being sent at once" {
  with_server(() => {
    _ = login("a")
    _ = enter("a", "02T12", "rain 4 12h")
    _ = enter("a", "02T06", "rain 5 6h")
    replies = race_with_login("send", "obs 2026-03-02T12; send")
    expect replies[1].contains("! conflict: the rain") == (replies[0] != displaced)
    expect feed().size == 1
  })
}

const corrections: List<Text> = [
  "> 4 OBS 2026-03-01T00 COR1 AAXX 01004 91643 115// 60910 10280 20204 60044 702// 333 20240 86920=",
  "> 5 DAY 2026-02-28 COR1 91643 82000 00040=",
  "> 6 MONTH 2026-02 COR1 91643 82648 00040=",
]

test "a correction reissues the report and its totals, and leaves the originals" {
  with_server(() => {
    send_last_of_february("a")
    originals = feed()
    expect say("a", "obs 2026-03-01T00")
      .starts_with("! 2026-03-01T00 has been sent: SHOW or CORRECT it")
    expect say("a", "correct 2026-03-01T03").starts_with("! 2026-03-01T03 hasn't been sent")
    expect say("a", "correct 2026-03-01T00")
      .starts_with("= correction of 2026-03-01T00 started\n= dry 28.0")
    expect answer("a", "rain 4 24h; send") == "{corrections.join("\n")}\n? command"
    expect feed() == originals + corrections
    expect say("a", "show 2026-03-01T00").contains(corrections[0])
  })
}

test "a correction is checked like any report, and canceling it changes nothing" {
  with_server(() => {
    send_last_of_february("a")
    expect answer("a", "correct 2026-03-01T00; wet 29; send")
      .starts_with("! the report isn't ready to send")
    expect answer("a", "cancel; show 2026-03-01T00").contains("wet 23.0")
    expect feed().size == 3
  })
}

test "whatever fails, a correction is issued with all of its totals or not at all, and only once" {
  with_server(() => {
    send_last_of_february("a")
    _ = answer("a", "correct 2026-03-01T00; rain 4 24h")
    reply = simulate(() => say("a", "send"))
    issued = feed()
    expect issued[3..] == corrections or (issued.size == 3 and not reply.starts_with(">"))

    _ = login("b")
    _ = answer("b", "correct 2026-03-01T00; rain 4 24h; send")
    power_loss()
    start([])
    expect feed()[3..] == corrections
  })
}

test "two corrections of one day that are sent at once leave a total that has both" {
  with_server(() => {
    send_last_of_february("a")
    _ = answer("a", "correct 2026-03-01T00; rain 4 6h; send")
    send_report("a", "2026-02-28T06", "rain 1 6h")
    _ = answer("a", "correct 2026-02-28T06; rain 3 6h; correct 2026-03-01T00; rain 5 6h")
    replies = race_with_login("send", "correct 2026-02-28T06; send")
    if replies[0] == displaced { _ = answer("b", "correct 2026-03-01T00; send") }
    expect feed().last_items(2) == [
      "> 14 DAY 2026-02-28 COR4 91643 82012 00080=",
      "> 15 MONTH 2026-02 COR4 91643 82660 00080=",
    ]
  })
}

fn with_code_table(table_text: Str, scenario: fn()) {
  scenarios.run(
    main,
    autostart: false,
    settings: ["--listen", "127.0.0.1:8090", "--codes", "codes.json", "TOKENS=91643:{funafuti}"],
    files: [("codes.json", table_text)],
    scenario,
  )
}

test "the office's table replaces WMO's figures" {
  with_code_table(
    `{"weather": {"fine": 0}, "cloud": {"cu": 9, "cb": 8}, "tendency": {"steady": 0}}`,
    () => {
      start([])
      _ = login("a")
      send_report("a", "02T03", "pressure 1010")
      _ = enter("a", "02T06", "pressure 1010; cloud 2; layers 2 cu 600")
      expect say("a", "send").contains(" 30100 50000 700// 333 82920=")
    },
  )
}

test "a faulty code table stops the server from starting" {
  faulty = each(
    `{"weather": {"fine": 5}}`,
    `{"weather": {"fine": 100}}`,
    `{"weather": {"snow": 71}}`,
    `{"clouds": {}}`,
    "",
  )
  with_code_table(faulty, () => {
    since = checkpoint()
    start([])
    expect since.exit_codes() == [2]
  })
}

test "answers that follow a refused OBS or CORRECT don't go into the report that was open" {
  with_server(() => {
    _ = login("a")
    _ = enter("a", "02T03")
    refused = each("obs 25", "obs 2027-03-02T00", "obs 06 utc", "correct 06", "correct")
    expect say("a", "{refused}\ndry 29\nsend").ends_with("= unfinished: 2026-03-02T03\n? command")
    expect answer("a", "obs 2026-03-02T03; send") == "{sent_at_03}\n? command"
  })
}

test "a station can have only so many unfinished reports" {
  with_server(() => {
    _ = login("a")
    for at in 0..48 { _ = say("a", "obs 2027-02-0{1 + at / 24}T{at % 24}") }
    expect say("a", "obs").starts_with("! too many unfinished reports")
    expect answer("a", "obs 2027-02-01T00; cancel; obs").starts_with("= 2027-03-01T09 started")
  })
}

test "at the review, a line that names no reading changes nothing, and ? is HELP" {
  with_server(() => {
    _ = login("a")
    review = enter("a", "02T03")
    for line in ["29", "SEND now", "CANCEL x"] {
      expect say("a", line)
        == "! that wasn't understood: name the reading to change, as in: dry 28.4\n{review}"
    }

    expect say("a", "SEND") == "{sent_at_03}\n? command"
    expect say("a", "?") == say("a", "HELP")
  })
}

test "a correction that ends with the readings it began with reissues nothing" {
  with_server(() => {
    _ = login("a")
    send_report("a", "02T03")
    expect answer("a", "CORRECT 2026-03-02T03; dry 29; dry 28.0; SEND")
      == "= nothing has changed, so nothing is reissued\n? command"
    expect feed() == [sent_at_03]
  })
}

test "withholding a missing reading is a correction, and OBS resumes it" {
  with_server(() => {
    _ = login("a")
    send_report("a", "02T03")
    _ = answer("a", "CORRECT 2026-03-02T03; WITHHOLD pressure")
    _ = login("b")
    resumed = say("b", "OBS 2026-03-02T03")
    expect resumed.starts_with("= correction of 2026-03-02T03 resumed\n")
    expect is_review(resumed) and resumed.contains("; pressure withheld; ")
    expect say("b", "SEND") == """
      > 2 OBS 2026-03-02T03 COR1 AAXX 02034 91643 415// 60910 10280 20204 702// 333 86920=
      ? command
      """
  })
}

test "the review has the pressure's trends over 3 and 24 hours" {
  with_server(() => {
    _ = login("a")
    send_report("a", "01T09", "pressure 1012")
    send_report("a", "02T06", "pressure 1008.5")
    expect enter("a", "02T09", "pressure 1010").ends_with("""
      = humidity 64%, dew point 20.5; pressure rising 1.5 in 3 h; pressure falling 2.0 in 24 h
      = AAXX 02094 91643 415// 60910 10280 20205 30100 52015 702// 333 59020 86920=
      ? SEND, or change a reading
      """)
    review = say("a", "pressure 1008.5")
    expect review.contains("; pressure steady 0.0 in 3 h; pressure falling 3.5 in 24 h\n")
    expect review.contains(" 30085 54000 702// 333 59035 86920=\n")
  })
}

test "a changed answer drops those that it makes pointless, and changing it back asks again" {
  with_server(() => {
    _ = login("a")
    _ = enter("a", "02T03")
    expect say("a", "cloud 0") == """
      = dry 28.0; wet 23.0; pressure missing; wind 10; direction 90; cloud 0; weather fine
      = humidity 64%, dew point 20.4
      = AAXX 02034 91643 419// 00910 10280 20204 702//=
      ? SEND, or change a reading
      """
    expect say("a", "cloud 6").starts_with("? layers ")
    review = answer("a", "6 cb 600; dry missing")
    expect review == """
      = dry missing; pressure missing; wind 10; direction 90; cloud 6; layers 6 cb 600; weather fine
      = AAXX 02034 91643 415// 60910 702// 333 86920=
      ? SEND, or change a reading
      """
    expect say("a", "wet 23") == "! wet isn't asked for in this report\n{review}"
    expect say("a", "dry 28") == "? wet (bulb, C)"
  })
}

// ## Periods and the reports that they cover

test "a period in which rain was seen to fall can't be sent as dry" {
  with_server(() => {
    _ = login("a")
    send_report("a", "02T03", "weather heavy rain")
    asked = enter("a", "02T12", "rain 0 12h")
    expect asked == """
      ! conflict: the gauge is dry, but rain fell in its period (rain 0 12h; 2026-03-02T03 weather heavy_rain)
      = retake: rain
      ? rain again (mm or trace, then hours)
      """
    expect say("a", "confirm")
      == "! a conflict can't be confirmed: change or withhold a reading\n{asked}"
    expect say("a", "send") == "! the report isn't ready to send\n{asked}"
    expect is_review(say("a", each("rain 0 6h", "rain trace 12h", "WITHHOLD rain")))
  })
}

test "a maximum and a minimum have to take in the dry bulbs of their periods" {
  with_server(() => {
    _ = login("a")
    send_report("a", "02T03", "dry 32.5")
    send_report("a", "02T18", "dry 24")
    expect enter("a", "02T12", "max 32.4") == """
      ! conflict: the maximum is below a dry bulb in its period (max 32.4; 2026-03-02T03 dry 32.5)
      = retake: max
      ? max again (in 24 h, C)
      """
    expect is_review(say("a", "max 32.5"))
    expect enter("a", "03T00", "min 24.1") == """
      ! conflict: the minimum is above a dry bulb in its period (min 24.1; 2026-03-02T18 dry 24.0)
      = retake: min
      ? min again (in 24 h, C)
      """
    expect is_review(say("a", "min 24"))
  })
}

test "a maximum can't be below a minimum that's 12 hours before or after it" {
  with_server(() => {
    _ = login("a")
    send_report("a", "03T00", "dry /; min 30")
    expect enter("a", "03T12", "dry /; max 25") == """
      ! conflict: the maximum is below a minimum that it overlaps (max 25.0; 2026-03-03T00 min 30.0)
      = retake: max
      ? max again (in 24 h, C)
      """
    expect answer("a", "max 30; send").starts_with(">")
    expect enter("a", "04T00", "dry /; min 30.1") == """
      ! conflict: the minimum is above a maximum that it overlaps (min 30.1; 2026-03-03T12 max 30.0)
      = retake: min
      ? min again (in 24 h, C)
      """
    send_report("a", "05T00", "dry /; min 30.1")
  })
}

test "a late report has to fit the periods that cover it, which leave out their first hour" {
  with_server(() => {
    _ = login("a")
    send_report("a", "02T12", "max 30; rain 0 12h")
    expect enter("a", "02T03", "dry 32.5; weather shower") == """
      ! conflict: the dry bulb is above its period's maximum (dry 32.5; 2026-03-02T12 max 30.0)
      ! conflict: rain is falling, but its period was sent as dry (weather shower; 2026-03-02T12 rain 0 12h)
      = retake: dry, weather
      ? dry again (bulb, C)
      """
    expect enter("a", "01T13", "dry 32.5").contains("\n= retake: dry\n")
    send_report("a", "01T12", "dry 32.5")
    send_report("a", "02T00", "weather shower")
  })
}

test "correcting the sent report ends a conflict, and a later correction can't bring it back" {
  with_server(() => {
    _ = login("a")
    send_report("a", "02T03", "dry 32.5")
    expect enter("a", "02T12", "max 30").starts_with("! conflict: ")
    reply = answer("a", "correct 2026-03-02T03; dry 29.5; send").lines().map(line => copy line)
    expect reply[0].starts_with("> 2 OBS 2026-03-02T03 COR1 ")
    expect reply[1..] == ["= unfinished: 2026-03-02T12", "? command"]
    expect is_review(say("a", "obs 2026-03-02T12"))
    expect say("a", "send").starts_with("> 3 OBS 2026-03-02T12 NEW ")
    expect answer("a", "correct 2026-03-02T03; dry 30.1").contains("\n= retake: dry\n")
  })
}

test "a period is checked against no other station's reports" {
  with_server(() => {
    _ = login("a")
    _ = login("b", tarawa)
    send_report("a", "02T03", "dry 32.5; weather heavy rain")
    send_report("b", "02T12", "max 28; rain 0 12h")
  })
}

test "a period and a report that contradicts it can't both get through by being sent at once" {
  with_server(() => {
    _ = login("a")
    (seen, period) = each(("dry 32.5", "max 28"), ("weather heavy rain", "rain 0 12h"))
    expect is_review(enter("a", "02T12", period)) and is_review(enter("a", "02T03", seen))
    replies = race_with_login("send", "obs 2026-03-02T12; send")
    (refused, sent) = if replies[0] == displaced { ("02T03", "02T12") } else { ("02T12", "02T03") }
    reply = answer("b", "obs 2026-03-{refused}; send")
    expect reply.contains("; 2026-03-{sent} ") and reply.contains("= retake: ")
    expect feed().size == 1
  })
}

// ## Rain over several days

// Sends the report that's open, and returns the totals that follow its own bulletin.
fn send_for_totals() -> List<Text> {
  lines = without_numbers(bulletins_in(say("a", "send")))
  expect lines[0].starts_with("OBS ")
  copy lines[1..]
}

fn report_rain(time: Str, rain: Str) -> List<Text> {
  expect is_review(enter("a", time, "rain {rain}"))
  send_for_totals()
}

fn correct_rain(time: Str, rain: Str) -> Text { answer("a", "correct {whole(time)}; rain {rain}") }

test "a storm's rain over 00 UTC is in its month's total, and in neither day's" {
  with_server(() => {
    _ = login("a")
    for (time, rain) in [("01T06", "2 6h"), ("01T12", "5 6h"), ("01T18", "30 6h")] {
      expect report_rain(time, rain) == []
    }

    expect enter("a", "02T06", "rain 120 12h").contains(" 61202 ")
    expect send_for_totals() == ["DAY 2026-03-01 NEW 91643 82006 00370 99999="]
    expect report_rain("03T00", "10 18h") == ["DAY 2026-03-02 NEW 91643 82006 00100 99999="]
    expect report_rain("2026-04-01T00", "/")
      == ["DAY 2026-03-31 NEW 91643 8/024=", "MONTH 2026-03 NEW 91643 82696 01670="]

    expect enter("a", "02T00", "rain 120.1 6h").contains("\n= retake: rain\n")
    expect is_review(say("a", "70 6h"))
    expect send_for_totals() == ["DAY 2026-03-01 COR1 91643 82000 01070="]
    expect is_review(correct_rain("02T06", "125 12h"))
    expect send_for_totals() == ["MONTH 2026-03 COR1 91643 82696 01720="]
  })
}

test "four dry days each get a bulletin, and are reissued when the period is corrected" {
  with_server(() => {
    _ = login("a")
    expect enter("a", "05T00", "rain 0 96h").contains(" 60000 702// 333 86920 555 90096=\n")
    expect send_for_totals() == [1, 2, 3, 4].map(day => "DAY 2026-03-0{day} NEW 91643 80000=")
    expect correct_rain("05T00", "40 48h").contains(" 60400 702// 333 86920 555 90048=\n")
    expect send_for_totals() == [
      "DAY 2026-03-01 COR1 91643 8/024=",
      "DAY 2026-03-02 COR1 91643 8/024=",
      "DAY 2026-03-03 COR1 91643 8/024 99999=",
      "DAY 2026-03-04 COR1 91643 8/024 99999=",
    ]
  })
}

const month_warning =
  "\n= the rain crosses the end of a month, so it counts in neither month's total\n"

test "rain over a month's end counts in neither month, but a 0 counts in both" {
  with_server(() => {
    _ = login("a")
    expect not enter("a", "2026-04-01T06", "rain 0 18h").contains(month_warning)
    expect send_for_totals()
      == ["DAY 2026-03-31 NEW 91643 80012=", "MONTH 2026-03 NEW 91643 80732="]
    expect correct_rain("2026-04-01T06", "trace 18h").count(month_warning) == 1
    expect send_for_totals()
      == ["DAY 2026-03-31 COR1 91643 8/024 99999=", "MONTH 2026-03 COR1 91643 8/744 99999="]
    expect report_rain("2026-05-01T00", "5 6h") == [
      "DAY 2026-04-01 NEW 91643 8/024 99999=",
      "DAY 2026-04-30 NEW 91643 82018 00050=",
      "MONTH 2026-04 NEW 91643 82714 00050 99999=",
    ]
  })
}

test "a period that only touches a month's end brings no warning" {
  with_server(() => {
    _ = login("a")
    (time, rain, is_warned) =
      each(("01T00", "5 240h", false), ("11T00", "5 240h", false), ("10T18", "5 240h", true))
    review = enter("a", time, "rain {rain}")
    expect is_review(review) and review.contains(month_warning) == is_warned
  })
}

test "a day is reissued when rain is found to cross its end" {
  with_server(() => {
    _ = login("a")
    expect report_rain("02T00", "10 12h") == ["DAY 2026-03-01 NEW 91643 82012 00100="]
    expect report_rain("02T06", "50 12h") == ["DAY 2026-03-01 COR1 91643 82012 00100 99999="]
  })
}

test "a dry week has to start after the last shower, and holds up a late one" {
  with_server(() => {
    _ = login("a")
    send_report("a", "02T03", "weather shower")
    expect enter("a", "09T06", "rain 0 174h").contains("; 2026-03-02T03 weather shower)")
    expect is_review(say("a", "0 168h"))
    expect send_for_totals()
      == ["DAY 2026-03-02 NEW 91643 80006="]
        + [3, 4, 5, 6, 7, 8].map(day => "DAY 2026-03-0{day} NEW 91643 80000=")
    expect enter("a", "03T09", "weather shower").contains("\n= retake: weather\n")
  })
}

test "a period is a multiple of 6 hours up to 240, as HELP says" {
  with_server(() => {
    _ = login("a")
    _ = answer("a", "obs 2026-03-20T06; {usual.replace("rain /; ", "")}")
    expect say("a", "help").contains("any multiple of 6 hours from 6h to 240h, which may cross")
    for rain in ["5 0h", "5 9h", "5 246h"] { expect say("a", rain).starts_with("! rain takes ") }

    expect say("a", "5 24h").contains(" 60054 702// 333 86920=\n")
    expect say("a", "rain 249.9 240h")
      .ends_with(" 62500 702// 333 86920 555 90240=\n? SEND, or change a reading")
    expect say("a", "rain 250 240h") == "! unusual: rain 250.0 240h\n? CONFIRM, or change a reading"
  })
}

const chain: List<(Text, Text)> = [("02T00", "10"), ("02T06", "50"), ("02T12", "39.8")]

test "rain has to fit a chain of overlaps across days, in any order" {
  with_server(() => {
    _ = login("a")
    order = each([0, 1, 2], [0, 2, 1], [1, 0, 2], [1, 2, 0], [2, 0, 1], [2, 1, 0])
    for at in order[..2] { send_report("a", chain[at].0, "rain {chain[at].1} 12h") }

    (time, depth) = chain[order[2]]
    sent = [
      "2026-03-01T18 to 2026-03-02T06 UTC 50.0; 2026-03-02T00 to 2026-03-02T12 UTC 39.8",
      "2026-03-01T12 to 2026-03-02T00 UTC 10.0; 00-12 UTC 39.8",
      "2026-03-01T12 to 2026-03-02T00 UTC 10.0; 2026-03-01T18 to 2026-03-02T06 UTC 50.0",
    ]
    expect enter("a", time, "rain {depth} 12h")
      .contains("\n= rain already sent: {sent[order[2]]}\n= retake: rain\n")
    expect is_review(say("a", "rain {["10.1", "49.9", "39.9"][order[2]]} 12h"))
  })
}

// Sends the same rain at this many readings of the gauge, from 01T06 on.
fn send_every_six_hours(count: Int, rain: Str) {
  for quarter in 1..=count {
    send_report("a", "0{1 + quarter / 4}T{(quarter % 4 * 6).zero_pad(2)}", "rain {rain}")
  }
}

fn is_rain_conflict(reply: Str) -> Bool { reply.starts_with("! conflict: the rain doesn't fit") }

test "five traces fit within a longer trace, but not within a 0" {
  with_server(() => {
    _ = login("a")
    send_every_six_hours(5, "trace 6h")
    expect is_rain_conflict(enter("a", "02T12", "rain 0 36h"))
    expect is_review(say("a", "rain trace 36h"))
    expect say("a", "send")
      .contains(" AAXX 02124 91643 115// 60910 10280 20204 69900 702// 333 86920 555 90036=\n")
  })
}

test "traces are taken after the trace that covers them" {
  with_server(() => {
    _ = login("a")
    send_report("a", "03T00", "rain trace 48h")
    send_every_six_hours(5, "trace 6h")
  })
}

test "fifteen traces fit within the least that can be measured" {
  with_server(() => {
    _ = login("a")
    send_every_six_hours(15, "trace 6h")
    send_report("a", "05T00", "rain 0.1 96h")
  })
}

test "each amount may have been just under 0.05 mm more, but no more than that" {
  with_server(() => {
    _ = login("a")
    (count, last, time, too_much, most) =
      each((5, "02T18", "02T12", "6.4 36h", "6.3 36h"), (4, "02T12", "02T06", "5.3 30h", "5.2 30h"))
    send_every_six_hours(count, "1.0 6h")
    send_report("a", last, "rain 1.0 12h")
    expect is_rain_conflict(enter("a", time, "rain {too_much}"))
    expect is_review(say("a", "rain {most}"))
    expect say("a", "send").starts_with(">")
  })
}

test "a conflict lists all of its day's rain, but not all of its chain" {
  with_server(() => {
    _ = login("a")
    for time in ["02T12", "02T18", "03T00"] { send_report("a", time, "rain 1 6h") }
    send_report("a", "01T12", "rain 1 12h")
    send_report("a", "01T18", "rain 9 6h")
    expect enter("a", "02T06", "rain 8 24h").contains(
      "\n= rain already sent: 2026-03-01T12 to 2026-03-01T18 UTC 9.0; "
        + "06-12 UTC 1.0; 12-18 UTC 1.0; 18-24 UTC 1.0\n"
    )
  })
}

test "the two ends of a chain that conflict can't both get through by being sent at once" {
  with_server(() => {
    _ = login("a")
    send_report("a", "02T06", "rain 50 12h")
    expect is_review(enter("a", "02T12", "rain 39.8 12h"))
    expect is_review(enter("a", "02T00", "rain 10 12h"))
    replies = race_with_login("send", "obs 2026-03-02T12; send")
    expect replies[1].contains("! conflict: the rain") == (replies[0] != displaced)
    expect feed().count(line => line.contains(" OBS ")) == 2
  })
}

test "ten days can't be dry if rain fell in their first hour, whichever is sent first" {
  with_server(() => {
    _ = login("a")
    (first, second, conflict) = each(
      (
        ("02T01", "weather shower"),
        ("12T00", "rain 0 240h"),
        "02T01 weather shower)\n= retake: rain",
      ),
      (
        ("12T00", "rain 0 240h"),
        ("02T01", "weather shower"),
        "12T00 rain 0 240h)\n= retake: weather",
      ),
    )
    send_report("a", first.0, first.1)
    expect enter("a", second.0, second.1).contains(conflict)
    send_report("a", "02T00", "weather shower")
  })
}

// ## Gusts

test "a squall's gust is kept in any wind, until it's taken out" {
  with_server(() => {
    _ = login("a")
    _ = answer("a", "obs 2026-03-02T03; gust 55; wind 12; dry 28; wet 23; pressure 1009")
    expect answer("a", "direction 90; cloud 6; layers 6 cb 600; weather fine")
      .contains(" 60912 10280 20205 30090 702// 333 86920 91055=\n")
    expect say("a", "wind 0").contains(" 60000 10280 20205 30090 702// 333 86920 91055=\n")
    expect say("a", "gust 64") == "! unusual: gust 64\n? CONFIRM, or change a reading"
    expect say("a", each("gust /", "WITHHOLD gust")).contains(" 333 86920=\n")
    expect answer("a", "gust 55; send").ends_with(" 333 86920 91055=\n? command")
    expect answer("a", "correct 2026-03-02T03; wind 3; 90; send").contains(" 86920 91055=\n")
  })
}

test "a light wind brings no question about the gust, but a gust can't be below it" {
  with_server(() => {
    _ = login("a")
    expect is_review(enter("a", "02T03", "wind 12"))
    expect say("a", "gust 11") == """
      ! conflict: the gust is below the mean wind (gust 11; wind 12)
      = retake: gust
      ? gust again (highest, knots)
      """
    expect say("a", "12").contains(" 333 86920 91012=\n")
  })
}

// ## Readings that are sent again

const unchanged = "is unchanged: if you retook it and it stands, answer without its name"

test "a whole report that's sent again after a dropped link retakes nothing" {
  with_server(() => {
    report = "dry 22.4; wet 25.1; min 24; pressure 1009; wind 10; direction 90; cloud 6; "
      + "layers 6 cb 600; weather fine; rain /"
    _ = login("a")
    asked = answer("a", "obs 2026-03-02T00; {report}")
    expect asked.ends_with("\n= retake: dry\n? dry again (bulb, C)")
    scenarios.close("a")

    _ = login("b")
    expect say("b", "obs 2026-03-02T00") == "= 2026-03-02T00 resumed\n{asked}"
    for line in report.split(';') {
      expect say("b", line) == if line == "dry 22.4" { "= dry {unchanged}\n{asked}" } else { asked }
    }

    expect say("b", "22.4").ends_with("\n= retake: wet, min\n? wet again (bulb, C)")
  })
}

test "a repeated reading is remarked on only while it's the one to retake, but a new value counts" {
  with_server(() => {
    _ = login("a")
    _ = enter("a", "02T00", "dry 22.4; wet 25.1; min 24")
    asked = say("a", "dry 22.5")
    expect asked.ends_with("\n= retake: wet, min\n? wet again (bulb, C)")
    expect say("a", each("dry 22.5", "min 24.0")) == asked
    expect say("a", "WET 25.1") == "= wet {unchanged}\n{asked}"

    to_settle = say("a", "25.1")
    expect to_settle.ends_with("? dry (a new reading, or WITHHOLD)")
    expect say("a", "dry 22.5") == to_settle
  })
}

test "a CONFIRM that's sent again with its report doesn't pass a slip that was never queried" {
  with_server(() => {
    _ = login("a")
    report = "OBS 2026-03-02T15\ndry 28\nwet 23\npressure /\nwind 50\ndirection 90\ngust 160\n"
      + "cloud 6\nlayers 6 cb 600\nweather fine"
    wind = "! unusual: wind 50\n? CONFIRM wind, or change a reading"
    expect say("a", "{report}\nCONFIRM\nSEND").ends_with(
      "! give CONFIRM with the name of the reading that's queried\n{wind}\n"
        + "! the report isn't ready to send\n{wind}"
    )
    expect say("a", "CONFIRM gust")
      == "! give CONFIRM with the name of the reading that's queried\n{wind}"
    for _ in 0..2 {
      expect say("a", "{report}\nCONFIRM wind\nSEND")
        .ends_with("! unusual: gust 160\n? CONFIRM gust, or change a reading")
    }

    expect feed() == []
    expect answer("a", "gust 60; SEND") == """
      > 1 OBS 2026-03-02T15 NEW AAXX 02154 91643 415// 60950 10280 20204 702// 333 86920 91060=
      ? command
      """
  })
}

test "a lone extreme is confirmed with or without its name, and a pressure apart from its fall" {
  with_server(() => {
    _ = login("a")
    expect enter("a", "02T15", "wind 50; gust 60")
      == "! unusual: wind 50\n? CONFIRM, or change a reading"
    for line in ["CONFIRM gust", "CONFIRM wind 50", "CONFIRM it"] {
      expect say("a", line).ends_with("\n! unusual: wind 50\n? CONFIRM, or change a reading")
    }

    expect is_review(say("a", each("CONFIRM", "CONFIRM wind")))
    expect say("a", "SEND").starts_with("> 1 OBS ")

    send_report("a", "02T18", "pressure 1000")
    asked = "? CONFIRM pressure, or change a reading"
    expect enter("a", "02T21", "pressure 975") == "! unusual: pressure 975.0\n{asked}"
    expect say("a", "CONFIRM pressure")
      == "! unusual: pressure from 1000.0 to 975.0 in 3 h\n{asked}"
    expect is_review(say("a", "CONFIRM pressure"))
  })
}

// ## Slips in commands

test "CORRECT with a reading changes it, and a command that can't be read says what's wrong" {
  with_server(() => {
    _ = login("a")
    _ = enter("a", "02T03", "wet 29")
    asked = answer("a", "29; 28")
    expect asked.contains("\n= change or withhold: wet\n")
    expect say("a", "CORRECT wet")
      == "! to change a reading, give its name and its new value, as in: dry 28.4\n{asked}"

    no_hour = "! give a UTC hour, as 06 or 2027-01-08T06\n"
    expect say("a", "SHOW") == no_hour + asked
    review = say("a", "CORRECT wet 23")
    expect is_review(review) and review.starts_with("= dry 28.0; wet 23.0; ")
    for line in ["CORRECT", "OBS 2026-03-02 06", "SHOW"] {
      expect say("a", line) == "{no_hour}= unfinished: 2026-03-02T03\n? command"
    }
  })
}

type Command = obs | correct | show

// The first three are readings, and the next two are hours that have no report.
const command_words: List<Text> = [
  "wet", "LAYERS", "rain", "06", "2026-03-02T09", "2026-03-02", "/", "withhold", "6h", "6 cb 900",
  "25.5",
]

type CommandWord = Int where 0 <= it < 11
type CommandWords = List<CommandWord> where it.size <= 3

test "whatever follows OBS, CORRECT or SHOW, it's taken as an hour, a named reading or a slip" (
  command: Command,
  words: CommandWords,
) {
  with_server(() => {
    // Two stations have the same report open, with a question left or at its review.
    given = "obs 2026-03-02T18; {each("wind 10", usual)};"
    _ = login("a")
    _ = login("b", tarawa)
    _ = answer("b", given)
    asked = answer("a", given)

    rest = words.map(at => copy command_words[at]).join(" ")
    reply = say("a", "{command.name.upper_ascii()} {rest}")
    next = if command is :show { asked } else { "= unfinished: 2026-03-02T18\n? command" }
    match (command, words) {
      (:obs, [] | [3 | 4]) => expect reply.ends_with(" started\n? dry (bulb, C)")
      (_, [3 | 4]) => expect reply.ends_with(" hasn't been sent\n{next}")
      (:correct, [0..=2]) => expect reply.ends_with(", as in: dry 28.4\n{asked}")
      (:correct, [0..=2, ..]) => expect reply == say("b", rest).replace("91610", "91643")
      else => expect reply == "! give a UTC hour, as 06 or 2027-01-08T06\n{next}"
    }
  })
}

// ## Withdrawals

test "a withdrawn report is NIL at the office, and its hour is free for another" {
  with_server(() => {
    _ = login("a")
    send_report("a", "02T15")
    expect say("a", "WITHDRAW 2026-03-02T15") == "{nil_at_15}\n? command"
    expect feed() == [sent_at_15, nil_at_15]

    power_loss()
    start([])
    _ = login("b")
    expect say("b", "SHOW 2026-03-02T15") == "= withdrawn\n{nil_at_15}\n? command"
    for command in ["CORRECT", "WITHDRAW"] {
      expect say("b", "{command} 2026-03-02T15") == "! 2026-03-02T15 has been withdrawn\n? command"
    }

    expect feed() == [sent_at_15, nil_at_15]

    expect say("b", "OBS 2026-03-02T15") == "= 2026-03-02T15 started\n? dry (bulb, C)"
    expect is_review(enter("b", "02T15", "dry 29"))
    expect say("b", "send") == """
      > 3 OBS 2026-03-02T15 COR2 AAXX 02154 91643 415// 60910 10290 20199 702// 333 86920=
      ? command
      """
    expect say("b", "withdraw 2026-03-02t15")
      == "> 4 OBS 2026-03-02T15 COR3 AAXX 02154 91643 NIL=\n? command"
  })
}

test "an hour stays withdrawn until its new report is sent, even if that's the same as the old" {
  with_server(() => {
    _ = login("a")
    send_report("a", "02T15")
    _ = say("a", "withdraw 2026-03-02T15")
    review = enter("a", "02T15")
    expect say("a", "show 2026-03-02T15") == "= withdrawn\n{nil_at_15}\n{review}"
    expect say("a", "{each("correct", "withdraw")} 2026-03-02T15")
      .starts_with("! 2026-03-02T15 has been withdrawn\n")
    expect answer("a", "obs 2026-03-02T15; send").starts_with("> 3 OBS 2026-03-02T15 COR2 ")
  })
}

test "WITHDRAW needs the whole hour, and a report that its own station has sent" {
  with_server(() => {
    _ = login("a")
    send_report("a", "02T15")
    for rest in ["", " 15", " wet", " 2026-03-02", " 2026-03-02T1", " 2026-03-02T15 wet"] {
      expect say("a", "WITHDRAW{rest}")
        == "! give the whole UTC hour, with its date, as 2027-01-08T06\n? command"
    }

    expect say("a", "WITHDRAW 2026-03-02T09") == "! 2026-03-02T09 hasn't been sent\n? command"
    expect say("a", "WITHDRAW 2027-03-02T15") == "! 2027-03-02T15 UTC hasn't come yet\n? command"
    _ = login("b", newcomer)
    expect say("b", "WITHDRAW 2026-03-02T15") == "! 2026-03-02T15 hasn't been sent\n? command"
    expect feed() == [sent_at_15]
  })
}

test "a report isn't withdrawn while it has an unfinished correction" {
  with_server(() => {
    _ = login("a")
    send_report("a", "02T15")
    review = answer("a", "CORRECT 2026-03-02T15; dry 29")
    expect review.starts_with("= dry 29.0; ")

    refusal = "! 2026-03-02T15 has an unfinished correction: send or cancel it first\n"
    expect say("a", "WITHDRAW 2026-03-02T15") == refusal + review
    _ = login("b")
    expect say("b", "WITHDRAW 2026-03-02T15") == refusal + "= unfinished: 2026-03-02T15\n? command"
    expect answer("b", "CORRECT 2026-03-02T15; CANCEL; WITHDRAW 2026-03-02T15")
      == "{nil_at_15}\n? command"
  })
}

test "withdrawing a report ends its conflict with the one that's open" {
  with_server(() => {
    _ = login("a")
    send_report("a", "02T09", "weather shower")
    asked = enter("a", "02T12", "rain 0 6h")
    expect asked.contains("\n= retake: rain\n")

    // A refusal leaves the report open too, and isn't taken for a retake.
    for line in ["WITHDRAW", "WITHDRAW rain", "WITHDRAW 2026-03-02T12"] {
      reply = say("a", line)
      expect reply.starts_with("! ") and reply.cut('\n').1 == asked
    }

    (bulletin, some(review)) = say("a", "WITHDRAW 2026-03-02T09").cut('\n') else panic("it prompts")
    expect bulletin == "> 2 OBS 2026-03-02T09 COR1 AAXX 02094 91643 NIL="
    expect is_review(review) and review.contains("; rain 0 6h\n")
    expect say("a", "send").starts_with("> 3 OBS 2026-03-02T12 NEW ")
  })
}

test "no reading of a withdrawn report holds up another" {
  with_server(() => {
    _ = login("a")
    (sent, time, given) = each(
      ("dry 32.5", "02T12", "max 30"),
      ("rain 5 6h", "02T12", "rain 4 12h"),
      ("rain 0 6h", "02T03", "weather shower"),
      ("pressure 1020", "02T09", "pressure 1009"),
    )
    send_report("a", "02T06", sent)
    expect enter("a", time, given).starts_with("! ")
    expect is_review(say("a", "withdraw 2026-03-02T06"))
  })
}

test "whatever fails, a withdrawal is issued with all of its totals or not at all, and only once" {
  with_server(() => {
    send_last_of_february("a")
    originals = feed()
    withdrawal: List<Text> = [
      "> 4 OBS 2026-03-01T00 COR1 AAXX 01004 91643 NIL=",
      "> 5 DAY 2026-02-28 COR1 91643 8/024=",
      "> 6 MONTH 2026-02 COR1 91643 8/672=",
    ]
    reply = simulate(() => say("a", "withdraw 2026-03-01T00"))
    issued = feed()
    expect issued == originals + withdrawal or (issued == originals and not reply.starts_with(">"))

    _ = login("b")
    _ = say("b", "withdraw 2026-03-01T00")
    power_loss()
    start([])
    expect feed() == originals + withdrawal
    _ = login("c")
    expect say("c", "obs 2026-03-01T00") == "= 2026-03-01T00 started\n? dry (bulb, C)"
  })
}

test "of two connections that withdraw or reopen a report at once, only one gets through" {
  with_server(() => {
    _ = login("a")
    send_report("a", "02T15")
    (older, newer) =
      each(("withdraw", "withdraw"), ("withdraw", "correct"), ("correct", "withdraw"))
    replies = race_with_login("{older} 2026-03-02T15", "{newer} 2026-03-02T15")
    expect replies.count(reply => reply.contains("!")) == 1
    if replies.any(reply => reply.contains("= correction")) {
      expect feed() == [sent_at_15]
    } else {
      expect feed() == [sent_at_15, nil_at_15]
      expect say("b", "obs 2026-03-02T15") == "= 2026-03-02T15 started\n? dry (bulb, C)"
    }
  })
}

test "a report that's sent as its trend's start is withdrawn isn't left with that trend" {
  with_server(() => {
    _ = login("a")
    send_report("a", "02T15", "pressure 1010")
    expect enter("a", "02T18", "pressure 1009").contains(" 30090 57010 ")
    replies = race_with_login("send", "withdraw 2026-03-02T15")
    if replies[0] == displaced { _ = answer("b", "obs 2026-03-02T18; send") }
    expect feed().last() is some(latest)
      and latest.contains(" OBS 2026-03-02T18 ")
      and latest.contains(" 30090 702// ")
  })
}

test "HELP describes WITHDRAW" {
  with_server(() => {
    _ = login("a")
    expect say("a", "help").contains("\n= WITHDRAW 2027-01-08T06 takes back a sent report")
  })
}
