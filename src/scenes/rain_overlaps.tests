// Rain reports that overlap have to be able to be true together.
import server/scenarios
import ../main { with_server }
import ./steps {
  answer, displaced, enter, feed, is_review, login, race_with_login, say, send_report,
}

with scenarios

// ## Overlaps and chains

test "rain has to fit the reports that it overlaps, whichever was sent first" {
  with_server(() => {
    _ = login("a")
    send_report("a", "02T12", "rain 4 12h")
    expect enter("a", "02T06", "rain 5 6h") == """
      ! conflict: the rain doesn't fit the reports that it overlaps (rain 5.0 6h)
      = rain already sent: 00-12 UTC 4.0
      = retake: rain
      ? rain again (mm or trace, then hours)
      """
    expect say("a", "5 6h").ends_with("? rain (a new reading, or WITHHOLD)")
    expect enter("a", "03T00", "rain trace 24h").contains("! conflict")
    expect answer("a", "rain trace 12h; send").starts_with("> 2 OBS")
  })
}

const chain: List<(Text, Text)> = [("02T00", "10"), ("02T06", "50"), ("02T12", "39.8")]

test "rain has to fit a chain of overlaps across days, in any order" {
  with_server(() => {
    _ = login("a")
    order = each([0, 1, 2], [0, 2, 1], [1, 0, 2], [1, 2, 0], [2, 0, 1], [2, 1, 0])
    for at in order[..2] { send_report("a", chain[at].0, "rain {chain[at].1} 12h") }

    (time, depth) = chain[order[2]]
    sent = [
      "2026-03-01T18 to 2026-03-02T06 UTC 50.0; 2026-03-02T00 to 2026-03-02T12 UTC 39.8",
      "2026-03-01T12 to 2026-03-02T00 UTC 10.0; 00-12 UTC 39.8",
      "2026-03-01T12 to 2026-03-02T00 UTC 10.0; 2026-03-01T18 to 2026-03-02T06 UTC 50.0",
    ]
    expect enter("a", time, "rain {depth} 12h")
      .contains("\n= rain already sent: {sent[order[2]]}\n= retake: rain\n")
    expect is_review(say("a", "rain {["10.1", "49.9", "39.9"][order[2]]} 12h"))
  })
}

test "a conflict lists all of its day's rain, but not all of its chain" {
  with_server(() => {
    _ = login("a")
    for time in ["02T12", "02T18", "03T00"] { send_report("a", time, "rain 1 6h") }
    send_report("a", "01T12", "rain 1 12h")
    send_report("a", "01T18", "rain 9 6h")
    expect enter("a", "02T06", "rain 8 24h").contains(
      "\n= rain already sent: 2026-03-01T12 to 2026-03-01T18 UTC 9.0; "
        + "06-12 UTC 1.0; 12-18 UTC 1.0; 18-24 UTC 1.0\n"
    )
  })
}

// ## Traces and rounding

// Sends the same rain at this many readings of the gauge, from 01T06 on.
fn send_every_six_hours(count: Int, rain: Str) {
  for quarter in 1..=count {
    send_report("a", "0{1 + quarter / 4}T{(quarter % 4 * 6).zero_pad(2)}", "rain {rain}")
  }
}

fn is_rain_conflict(reply: Str) -> Bool { reply.starts_with("! conflict: the rain doesn't fit") }

test "five traces fit within a longer trace, but not within a 0" {
  with_server(() => {
    _ = login("a")
    send_every_six_hours(5, "trace 6h")
    expect is_rain_conflict(enter("a", "02T12", "rain 0 36h"))
    expect is_review(say("a", "rain trace 36h"))
    expect say("a", "send")
      .contains(" AAXX 02124 91643 115// 60910 10280 20204 69900 702// 333 86920 555 90036=\n")
  })
}

test "traces are taken after the trace that covers them" {
  with_server(() => {
    _ = login("a")
    send_report("a", "03T00", "rain trace 48h")
    send_every_six_hours(5, "trace 6h")
  })
}

test "fifteen traces fit within the least that can be measured" {
  with_server(() => {
    _ = login("a")
    send_every_six_hours(15, "trace 6h")
    send_report("a", "05T00", "rain 0.1 96h")
  })
}

test "each amount may have been just under 0.05 mm more, but no more than that" {
  with_server(() => {
    _ = login("a")
    (count, last, time, too_much, most) =
      each((5, "02T18", "02T12", "6.4 36h", "6.3 36h"), (4, "02T12", "02T06", "5.3 30h", "5.2 30h"))
    send_every_six_hours(count, "1.0 6h")
    send_report("a", last, "rain 1.0 12h")
    expect is_rain_conflict(enter("a", time, "rain {too_much}"))
    expect is_review(say("a", "rain {most}"))
    expect say("a", "send").starts_with(">")
  })
}

// ## Races

test "two reports whose rain conflicts can't both get through by being sent at once" {
  with_server(() => {
    _ = login("a")
    _ = enter("a", "02T12", "rain 4 12h")
    _ = enter("a", "02T06", "rain 5 6h")
    replies = race_with_login("send", "obs 2026-03-02T12; send")
    expect replies[1].contains("! conflict: the rain") == (replies[0] != displaced)
    expect feed().size == 1
  })
}

test "the two ends of a chain that conflict can't both get through by being sent at once" {
  with_server(() => {
    _ = login("a")
    send_report("a", "02T06", "rain 50 12h")
    expect is_review(enter("a", "02T12", "rain 39.8 12h"))
    expect is_review(enter("a", "02T00", "rain 10 12h"))
    replies = race_with_login("send", "obs 2026-03-02T12; send")
    expect replies[1].contains("! conflict: the rain") == (replies[0] != displaced)
    expect feed().count(line => line.contains(" OBS ")) == 2
  })
}
