// Entering a report, from its first question to its bulletin.
import server/scenarios
import ../main { with_server }
import ./steps { answer, enter, feed, is_review, login, say, send_report, usual }

with scenarios

// ## Opening a report

test "an hour that hasn't come can't be reported" {
  with_server(() => {
    _ = login("a")
    expect say("a", "obs 2027-03-01T10") == "! 2027-03-01T10 UTC hasn't come yet\n? command"
  })
}

test "OBS, SHOW and CORRECT take an hour with no date as the latest such hour" {
  with_server(() => {
    _ = login("a")
    expect answer("a", "obs 03; {usual}; send").starts_with("> 1 OBS 2027-03-01T03 NEW ")
    expect say("a", "obs 03").starts_with("! 2027-03-01T03 has been sent")
    expect say("a", "show 03").contains("\n> 1 OBS 2027-03-01T03 NEW ")
    expect say("a", "correct 03").starts_with("= correction of 2027-03-01T03 started\n")
  })
}

test "a station can have only so many unfinished reports" {
  with_server(() => {
    _ = login("a")
    for at in 0..48 { _ = say("a", "obs 2027-02-0{1 + at / 24}T{at % 24}") }
    expect say("a", "obs").starts_with("! too many unfinished reports")
    expect answer("a", "obs 2027-02-01T00; cancel; obs").starts_with("= 2027-03-01T09 started")
  })
}

// ## Questions

test "the server asks one question at a time, and an impossible answer is asked for again" {
  with_server(() => {
    _ = login("a")
    expect say("a", "28.4") == "! no report is open: try OBS or HELP\n? command"
    expect say("a", "obs 06") == "= 2027-03-01T06 started\n? dry (bulb, C)"
    expect say("a", "284") == "! dry takes -30.0 to 60.0 C; or / if missing\n? dry (bulb, C)"
    expect say("a", "28.4") == "? wet (bulb, C)"
    expect say("a", "max 30") == "! max isn't asked for in this report\n? wet (bulb, C)"
    expect say("a", "/") == "? pressure (hPa)"
    expect say("a", "help").ends_with("1100.0 hPa, at the station\n? pressure (hPa)")
    expect say("a", "1009.6") == "? wind (knots)"
    expect say("a", "Calm") == "? cloud (total, 0-8 or obscured)"
    expect say("a", "8").starts_with("? layers")
    expect say("a", "8 NS 300").starts_with("? weather")
    expect say("a", "rain").starts_with("? rain")
    expect say("a", "trace 6h").starts_with(
      "= dry 28.4; wet missing; pressure 1009.6; wind 0; "
        + "cloud 8; layers 8 ns 300; weather rain; rain trace 6h\n"
    )
  })
}

test "a changed answer drops those that it makes pointless, and changing it back asks again" {
  with_server(() => {
    _ = login("a")
    _ = enter("a", "02T03")
    expect say("a", "cloud 0") == """
      = dry 28.0; wet 23.0; pressure missing; wind 10; direction 90; cloud 0; weather fine
      = humidity 64%, dew point 20.4
      = AAXX 02034 91643 419// 00910 10280 20204 702//=
      ? SEND, or change a reading
      """
    expect say("a", "cloud 6").starts_with("? layers ")
    review = answer("a", "6 cb 600; dry missing")
    expect review == """
      = dry missing; pressure missing; wind 10; direction 90; cloud 6; layers 6 cb 600; weather fine
      = AAXX 02034 91643 415// 60910 702// 333 86920=
      ? SEND, or change a reading
      """
    expect say("a", "wet 23") == "! wet isn't asked for in this report\n{review}"
    expect say("a", "dry 28") == "? wet (bulb, C)"
  })
}

test "a period is a multiple of 6 hours up to 240, as HELP says" {
  with_server(() => {
    _ = login("a")
    _ = answer("a", "obs 2026-03-20T06; {usual.replace("rain /; ", "")}")
    expect say("a", "help").contains("any multiple of 6 hours from 6h to 240h, which may cross")
    for rain in ["5 0h", "5 9h", "5 246h"] { expect say("a", rain).starts_with("! rain takes ") }

    expect say("a", "5 24h").contains(" 60054 702// 333 86920=\n")
    expect say("a", "rain 249.9 240h")
      .ends_with(" 62500 702// 333 86920 555 90240=\n? SEND, or change a reading")
    expect say("a", "rain 250 240h") == "! unusual: rain 250.0 240h\n? CONFIRM, or change a reading"
  })
}

// ## Gusts

test "a squall's gust is kept in any wind, until it's taken out" {
  with_server(() => {
    _ = login("a")
    _ = answer("a", "obs 2026-03-02T03; gust 55; wind 12; dry 28; wet 23; pressure 1009")
    expect answer("a", "direction 90; cloud 6; layers 6 cb 600; weather fine")
      .contains(" 60912 10280 20205 30090 702// 333 86920 91055=\n")
    expect say("a", "wind 0").contains(" 60000 10280 20205 30090 702// 333 86920 91055=\n")
    expect say("a", "gust 64") == "! unusual: gust 64\n? CONFIRM, or change a reading"
    expect say("a", each("gust /", "WITHHOLD gust")).contains(" 333 86920=\n")
    expect answer("a", "gust 55; send").ends_with(" 333 86920 91055=\n? command")
    expect answer("a", "correct 2026-03-02T03; wind 3; 90; send").contains(" 86920 91055=\n")
  })
}

test "a light wind brings no question about the gust, but a gust can't be below it" {
  with_server(() => {
    _ = login("a")
    expect is_review(enter("a", "02T03", "wind 12"))
    expect say("a", "gust 11") == """
      ! conflict: the gust is below the mean wind (gust 11; wind 12)
      = retake: gust
      ? gust again (highest, knots)
      """
    expect say("a", "12").contains(" 333 86920 91012=\n")
  })
}

// ## The review

test "a report is shown for review, and reaches the office once it's sent" {
  with_server(() => {
    _ = login("a")
    sent = "> 1 OBS 2026-03-02T03 NEW AAXX 02034 91643 419// 00000 10280 20237 30100 702//="
    _ = enter("a", "02T03", "wet 25; pressure 1010; wind 0; cloud 0")
    expect say("a", "send") == "{sent}\n? command"
    expect enter("a", "02T06", "wet 25; pressure 1008.8; wind 0; cloud 0; rain 0 6h") == """
      = dry 28.0; wet 25.0; pressure 1008.8; wind 0; cloud 0; weather fine; rain 0 6h
      = humidity 77%, dew point 23.7; pressure falling 1.2 in 3 h
      = AAXX 02064 91643 119// 00000 10280 20237 30088 57012 60001 702//=
      ? SEND, or change a reading
      """
    expect feed() == [sent]
    expect say("a", "show 2026-03-02T03").contains("weather fine\n{sent}\n")
  })
}

test "the review has the pressure's trends over 3 and 24 hours" {
  with_server(() => {
    _ = login("a")
    send_report("a", "01T09", "pressure 1012")
    send_report("a", "02T06", "pressure 1008.5")
    expect enter("a", "02T09", "pressure 1010").ends_with("""
      = humidity 64%, dew point 20.5; pressure rising 1.5 in 3 h; pressure falling 2.0 in 24 h
      = AAXX 02094 91643 415// 60910 10280 20205 30100 52015 702// 333 59020 86920=
      ? SEND, or change a reading
      """)
    review = say("a", "pressure 1008.5")
    expect review.contains("; pressure steady 0.0 in 3 h; pressure falling 3.5 in 24 h\n")
    expect review.contains(" 30085 54000 702// 333 59035 86920=\n")
  })
}

test "a report isn't sent with a question open or a conflict in it" {
  with_server(() => {
    _ = login("a")
    answers = each("dry 28", "{usual}; cloud 0; weather shower")
    expect answer("a", "obs 2026-03-02T03; {answers}; send")
      .starts_with("! the report isn't ready to send\n")
    expect feed() == []
  })
}
