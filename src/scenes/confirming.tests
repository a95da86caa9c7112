// Extreme readings, which are sent only after CONFIRM.
import server/scenarios
import ../main { with_server }
import ./steps { answer, enter, feed, is_review, login, say, send_report, usual }

with scenarios

// ## What CONFIRM is taken for

test "a lone extreme is confirmed with or without its name, and a pressure apart from its fall" {
  with_server(() => {
    _ = login("a")
    expect enter("a", "02T15", "wind 50; gust 60")
      == "! unusual: wind 50\n? CONFIRM, or change a reading"
    for line in ["CONFIRM gust", "CONFIRM wind 50", "CONFIRM it"] {
      expect say("a", line).ends_with("\n! unusual: wind 50\n? CONFIRM, or change a reading")
    }

    expect is_review(say("a", each("CONFIRM", "CONFIRM wind")))
    expect say("a", "SEND").starts_with("> 1 OBS ")

    send_report("a", "02T18", "pressure 1000")
    asked = "? CONFIRM pressure, or change a reading"
    expect enter("a", "02T21", "pressure 975") == "! unusual: pressure 975.0\n{asked}"
    expect say("a", "CONFIRM pressure")
      == "! unusual: pressure from 1000.0 to 975.0 in 3 h\n{asked}"
    expect is_review(say("a", "CONFIRM pressure"))
  })
}

test "a cyclone's readings can be confirmed one by one, but a conflict can't" {
  with_server(() => {
    _ = login("a")
    send_report("a", "02T00", "pressure 1010")
    _ = answer("a", "obs 2026-03-02T03; dry 25; wet 25; pressure 935.2; wind 110; direction 40")
    _ = answer("a", "gust 15; cloud obscured; weather heavy rain")
    expect say("a", "confirm").starts_with("! a conflict can't be confirmed")
    expect say("a", "150") == "! unusual: pressure 935.2\n? CONFIRM pressure, or change a reading"
    expect say("a", "confirm pressure").starts_with("! unusual: wind 110\n")
    expect say("a", "confirm wind").starts_with("! unusual: gust 150\n")
    expect say("a", "confirm gust").starts_with("! unusual: pressure from 1010.0 to 935.2 in 3 h\n")
    expect say("a", "send").starts_with("! the report isn't ready to send\n")
    expect answer("a", "confirm pressure; send")
      .contains(" 90499 00110 10250 20250 39352 57748 765// 333 91099 00150=")
  })
}

test "CONFIRM does nothing before it's asked for, and a withheld extreme isn't sent" {
  with_server(() => {
    _ = login("a")
    expect answer("a", "obs 2026-03-02T03; pressure 950; confirm")
      .starts_with("! there is nothing to confirm now")
    expect answer("a", "{usual}; pressure 950").starts_with("! unusual: pressure 950.0\n")
    expect answer("a", "withhold pressure; send").contains(" 10280 20204 702// 333 86920=")
  })
}

test "a CONFIRM that's sent again with its report doesn't pass a slip that was never queried" {
  with_server(() => {
    _ = login("a")
    report = "OBS 2026-03-02T15\ndry 28\nwet 23\npressure /\nwind 50\ndirection 90\ngust 160\n"
      + "cloud 6\nlayers 6 cb 600\nweather fine"
    wind = "! unusual: wind 50\n? CONFIRM wind, or change a reading"
    expect say("a", "{report}\nCONFIRM\nSEND").ends_with(
      "! give CONFIRM with the name of the reading that's queried\n{wind}\n"
        + "! the report isn't ready to send\n{wind}"
    )
    expect say("a", "CONFIRM gust")
      == "! give CONFIRM with the name of the reading that's queried\n{wind}"
    for _ in 0..2 {
      expect say("a", "{report}\nCONFIRM wind\nSEND")
        .ends_with("! unusual: gust 160\n? CONFIRM gust, or change a reading")
    }

    expect feed() == []
    expect answer("a", "gust 60; SEND") == """
      > 1 OBS 2026-03-02T15 NEW AAXX 02154 91643 415// 60950 10280 20204 702// 333 86920 91060=
      ? command
      """
  })
}

// ## How long a confirmation stands

test "an extreme that was confirmed and then withheld has to be confirmed if it's given again" {
  with_server(() => {
    _ = login("a")
    _ = enter("a", "02T03", "pressure 950")
    _ = answer("a", "confirm; withhold pressure; send")
    expect answer("a", "correct 2026-03-02T03; pressure 950")
      .starts_with("! unusual: pressure 950.0\n")
  })
}

test "confirming a fall in pressure before a report doesn't confirm one after it" {
  with_server(() => {
    _ = login("a")
    send_report("a", "02T03", "pressure 1010")
    send_report("a", "02T09", "pressure 1000")
    _ = enter("a", "02T06", "pressure 1000")
    _ = answer("a", "confirm; send")
    expect answer("a", "correct 2026-03-02T06; pressure 1010")
      .starts_with("! unusual: pressure from 1010.0 to 1000.0 in 3 h\n")
  })
}
