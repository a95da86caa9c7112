// A maximum, a minimum or a rain of 0 has to agree with the reports that its period covers.
import server/scenarios
import ../main { with_server }
import ./steps {
  answer, displaced, enter, feed, is_review, login, race_with_login, say, send_for_totals,
  send_report, tarawa,
}

with scenarios

// ## Maximums and minimums

test "a maximum and a minimum have to take in the dry bulbs of their periods" {
  with_server(() => {
    _ = login("a")
    send_report("a", "02T03", "dry 32.5")
    send_report("a", "02T18", "dry 24")
    expect enter("a", "02T12", "max 32.4") == """
      ! conflict: the maximum is below a dry bulb in its period (max 32.4; 2026-03-02T03 dry 32.5)
      = retake: max
      ? max again (in 24 h, C)
      """
    expect is_review(say("a", "max 32.5"))
    expect enter("a", "03T00", "min 24.1") == """
      ! conflict: the minimum is above a dry bulb in its period (min 24.1; 2026-03-02T18 dry 24.0)
      = retake: min
      ? min again (in 24 h, C)
      """
    expect is_review(say("a", "min 24"))
  })
}

test "a maximum can't be below a minimum that's 12 hours before or after it" {
  with_server(() => {
    _ = login("a")
    send_report("a", "03T00", "dry /; min 30")
    expect enter("a", "03T12", "dry /; max 25") == """
      ! conflict: the maximum is below a minimum that it overlaps (max 25.0; 2026-03-03T00 min 30.0)
      = retake: max
      ? max again (in 24 h, C)
      """
    expect answer("a", "max 30; send").starts_with(">")
    expect enter("a", "04T00", "dry /; min 30.1") == """
      ! conflict: the minimum is above a maximum that it overlaps (min 30.1; 2026-03-03T12 max 30.0)
      = retake: min
      ? min again (in 24 h, C)
      """
    send_report("a", "05T00", "dry /; min 30.1")
  })
}

// ## Rain of 0

test "a period in which rain was seen to fall can't be sent as dry" {
  with_server(() => {
    _ = login("a")
    send_report("a", "02T03", "weather heavy rain")
    asked = enter("a", "02T12", "rain 0 12h")
    expect asked == """
      ! conflict: the gauge is dry, but rain fell in its period (rain 0 12h; 2026-03-02T03 weather heavy_rain)
      = retake: rain
      ? rain again (mm or trace, then hours)
      """
    expect say("a", "confirm")
      == "! a conflict can't be confirmed: change or withhold a reading\n{asked}"
    expect say("a", "send") == "! the report isn't ready to send\n{asked}"
    expect is_review(say("a", each("rain 0 6h", "rain trace 12h", "WITHHOLD rain")))
  })
}

test "a dry week has to start after the last shower, and holds up a late one" {
  with_server(() => {
    _ = login("a")
    send_report("a", "02T03", "weather shower")
    expect enter("a", "09T06", "rain 0 174h").contains("; 2026-03-02T03 weather shower)")
    expect is_review(say("a", "0 168h"))
    expect send_for_totals()
      == ["DAY 2026-03-02 NEW 91643 80006="]
        + [3, 4, 5, 6, 7, 8].map(day => "DAY 2026-03-0{day} NEW 91643 80000=")
    expect enter("a", "03T09", "weather shower").contains("\n= retake: weather\n")
  })
}

test "ten days can't be dry if rain fell in their first hour, whichever is sent first" {
  with_server(() => {
    _ = login("a")
    (first, second, conflict) = each(
      (
        ("02T01", "weather shower"),
        ("12T00", "rain 0 240h"),
        "02T01 weather shower)\n= retake: rain",
      ),
      (
        ("12T00", "rain 0 240h"),
        ("02T01", "weather shower"),
        "12T00 rain 0 240h)\n= retake: weather",
      ),
    )
    send_report("a", first.0, first.1)
    expect enter("a", second.0, second.1).contains(conflict)
    send_report("a", "02T00", "weather shower")
  })
}

// ## Late reports, corrections and races

test "a late report has to fit the periods that cover it, which leave out their first hour" {
  with_server(() => {
    _ = login("a")
    send_report("a", "02T12", "max 30; rain 0 12h")
    expect enter("a", "02T03", "dry 32.5; weather shower") == """
      ! conflict: the dry bulb is above its period's maximum (dry 32.5; 2026-03-02T12 max 30.0)
      ! conflict: rain is falling, but its period was sent as dry (weather shower; 2026-03-02T12 rain 0 12h)
      = retake: dry, weather
      ? dry again (bulb, C)
      """
    expect enter("a", "01T13", "dry 32.5").contains("\n= retake: dry\n")
    send_report("a", "01T12", "dry 32.5")
    send_report("a", "02T00", "weather shower")
  })
}

test "correcting the sent report ends a conflict, and a later correction can't bring it back" {
  with_server(() => {
    _ = login("a")
    send_report("a", "02T03", "dry 32.5")
    expect enter("a", "02T12", "max 30").starts_with("! conflict: ")
    reply = answer("a", "correct 2026-03-02T03; dry 29.5; send").lines().map(line => copy line)
    expect reply[0].starts_with("> 2 OBS 2026-03-02T03 COR1 ")
    expect reply[1..] == ["= unfinished: 2026-03-02T12", "? command"]
    expect is_review(say("a", "obs 2026-03-02T12"))
    expect say("a", "send").starts_with("> 3 OBS 2026-03-02T12 NEW ")
    expect answer("a", "correct 2026-03-02T03; dry 30.1").contains("\n= retake: dry\n")
  })
}

test "a period is checked against no other station's reports" {
  with_server(() => {
    _ = login("a")
    _ = login("b", tarawa)
    send_report("a", "02T03", "dry 32.5; weather heavy rain")
    send_report("b", "02T12", "max 28; rain 0 12h")
  })
}

test "a period and a report that contradicts it can't both get through by being sent at once" {
  with_server(() => {
    _ = login("a")
    (seen, period) = each(("dry 32.5", "max 28"), ("weather heavy rain", "rain 0 12h"))
    expect is_review(enter("a", "02T12", period)) and is_review(enter("a", "02T03", seen))
    replies = race_with_login("send", "obs 2026-03-02T12; send")
    (refused, sent) = if replies[0] == displaced { ("02T03", "02T12") } else { ("02T12", "02T03") }
    reply = answer("b", "obs 2026-03-{refused}; send")
    expect reply.contains("; 2026-03-{sent} ") and reply.contains("= retake: ")
    expect feed().size == 1
  })
}
