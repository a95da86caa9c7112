// Conflicts within one report, and which readings the observer is asked to retake.
import server/scenarios
import ../main { with_server }
import ./steps { answer, enter, login, say }

with scenarios

// ## Choosing the retakes

test "the server names the conflicts, and asks again for the one reading that explains them" {
  with_server(() => {
    _ = login("a")
    expect enter("a", "02T12", "wet 35; max 31; rain 0 6h") == """
      ! conflict: the wet bulb is warmer than the dry (wet 35.0; dry 28.0)
      ! conflict: the maximum is below the wet bulb (max 31.0; wet 35.0)
      = retake: wet
      ? wet again (bulb, C)
      """
    expect say("a", "35").ends_with("= retake: dry, max\n? dry again (bulb, C)")
    expect answer("a", "28; 31")
      .ends_with("= change or withhold: wet\n? wet (a new reading, or WITHHOLD)")
    expect say("a", "withhold").starts_with("= dry 28.0; wet withheld; max 31.0;")
  })
}

test "no more is retaken when a reading that has to change anyway would settle everything" {
  with_server(() => {
    _ = login("a")
    expect enter("a", "02T06", "cloud 0; weather rain; rain 0 6h").contains("= retake: weather\n")
    expect say("a", "rain").contains("= retake: cloud, rain\n")
    expect say("a", "0") == """
      ! conflict: that weather needs cloud, but the sky is clear (cloud 0; weather rain)
      ! conflict: rain is falling, so the gauge has at least a trace (rain 0 6h; weather rain)
      = change or withhold: weather
      ? weather (a new reading, or WITHHOLD)
      """
    expect say("a", "fine").ends_with("? SEND, or change a reading")
  })
}

test "a conflict that has run out of retakes is listed along with one that hasn't" {
  with_server(() => {
    _ = login("a")
    _ = enter("a", "02T03", "cloud 0; weather rain")
    _ = answer("a", "0; rain")
    expect answer("a", "wind 20; gust 15").ends_with(
      "= change or withhold: cloud\n= retake: gust\n? cloud (a new reading, or WITHHOLD)"
    )
    expect say("a", "withhold").starts_with("? layers")
    expect say("a", "/").ends_with("= retake: gust\n? gust again (highest, knots)")
  })
}

// ## Readings that are sent again

const unchanged = "is unchanged: if you retook it and it stands, answer without its name"

test "an answer that's sent again after a dropped link isn't taken for a retake" {
  with_server(() => {
    _ = login("a")
    _ = answer("a", "obs 12; dry 28; wet 35")
    scenarios.close("a")
    _ = login("b")
    rest = "max 31; pressure 1010; wind 0; cloud 0; weather fine; rain 0 6h"
    expect answer("b", "obs 12; {each("wet 35", "dry 28; wet 35")}; {rest}")
      .ends_with("= retake: wet\n? wet again (bulb, C)")
  })
}

test "a whole report that's sent again after a dropped link retakes nothing" {
  with_server(() => {
    report = "dry 22.4; wet 25.1; min 24; pressure 1009; wind 10; direction 90; cloud 6; "
      + "layers 6 cb 600; weather fine; rain /"
    _ = login("a")
    asked = answer("a", "obs 2026-03-02T00; {report}")
    expect asked.ends_with("\n= retake: dry\n? dry again (bulb, C)")
    scenarios.close("a")

    _ = login("b")
    expect say("b", "obs 2026-03-02T00") == "= 2026-03-02T00 resumed\n{asked}"
    for line in report.split(';') {
      expect say("b", line) == if line == "dry 22.4" { "= dry {unchanged}\n{asked}" } else { asked }
    }

    expect say("b", "22.4").ends_with("\n= retake: wet, min\n? wet again (bulb, C)")
  })
}

test "a repeated reading is remarked on only while it's the one to retake, but a new value counts" {
  with_server(() => {
    _ = login("a")
    _ = enter("a", "02T00", "dry 22.4; wet 25.1; min 24")
    asked = say("a", "dry 22.5")
    expect asked.ends_with("\n= retake: wet, min\n? wet again (bulb, C)")
    expect say("a", each("dry 22.5", "min 24.0")) == asked
    expect say("a", "WET 25.1") == "= wet {unchanged}\n{asked}"

    to_settle = say("a", "25.1")
    expect to_settle.ends_with("? dry (a new reading, or WITHHOLD)")
    expect say("a", "dry 22.5") == to_settle
  })
}
