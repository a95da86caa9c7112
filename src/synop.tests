import ./samples { draft_of }

fn coded(time: Str, answers: Str, trends: Trends = Trends {}) -> Text {
  draft = draft_of(time, answers)
  encode("91643", draft.hour, draft.observation, trends, CodeTable())
}

// The groups after the station's number, for a report at 06 UTC.
fn groups(answers: Str, trends: Trends = Trends {}) -> Text {
  coded("2027-01-08T06", answers, trends).trim_prefix("AAXX 08064 91643 ")
}

test "a full report" {
  answers = "dry 28.4; wet 25.1; max 31.2; pressure 1009.6; wind 18; direction 84; gust 27; "
    + "cloud 6; layers 3 cu 600, 5 ac 3000; weather shower; rain 12.5 12h"
  expect coded("2027-01-08T12", answers, Trends { short: -1.2, long: 0.4 })
    == "AAXX 08124 91643 115// 60818 10284 20236 30096 57012 60132 780// "
      + "333 10312 58004 83820 85360 91027="
}

test "a report with nothing in it" { expect groups("") == "43/// /////=" }

test "missing rain, none and a trace are coded differently" {
  expect groups(each("rain /", "rain withhold")) == "43/// /////="
  expect groups("rain 0 6h") == "13/// ///// 60001="
  expect groups("rain trace 6h") == "13/// ///// 69901="
}

test "a period of more than 24 hours is given at the end" {
  (quarters, expected) = each((4, "60054="), (5, "60050 555 90030="), (40, "60050 555 90240="))
  observation = Observation { rain: Gauge { amount: :measured(5.0), quarters } }
  expect encode("91643", Hour(6), observation, Trends {}, CodeTable())
    == "AAXX 01064 91643 13/// ///// {expected}"
}

test "measured rain at the edges of its figures" {
  depths: List<rain.Measured> = [0.1, 0.9, 1.0, 1.4, 1.5, 988.4, 988.5, 989.5, 2500.0]
  expect depths.map(depth => rain_figure(:measured(depth)))
    == [991, 999, 1, 1, 2, 988, 989, 989, 989]
}

test "calm, north, variable and hurricane winds" {
  expect groups("wind 0; cloud 0") == "439// 00000="
  expect groups("wind 5; direction {each(0, 4, 355, 360)}") == "43/// /3605="
  expect groups("wind 5; direction 5") == "43/// /0105="
  expect groups("wind 98; direction var; cloud obscured") == "43/// 99998="
  expect groups("wind 99; direction 90; gust 140") == "43/// /0999 00099 333 91099 00140="
}

test "frost, low pressure and its trends" {
  expect coded("2027-01-08T00", "dry -0.5; min -12; pressure 905.3", Trends {
    short: 0,
    long: -100,
  }) == "AAXX 08004 91643 43/// ///// 11005 39053 54000 333 21120 59///="

  expect groups("", Trends { short: 99.9 }) == "43/// ///// 52999="
}

test "cloud heights at the edges of their figures" {
  bases: List<Meters> = [0, 29, 30, 1500, 1799, 1800, 9000, 10_499, 10_500, 20_000]
  expect bases.map(base => height_figure(base)) == [0, 0, 1, 50, 50, 56, 80, 80, 81, 87]
  expect groups("layers 1 st 49").starts_with("430//")
  expect groups("layers 1 st 50").starts_with("431//")
  expect groups("layers 1 ac 2500").starts_with("439//")
}

test "every group has five digits or slashes" (
  observation: Observation,
  earlier: derived.Pressures,
) {
  trends = derived.trends(observation, earlier)
  text = encode("91643", Hour(0), observation, trends, CodeTable())
  for group in text.trim_prefix("AAXX").trim_suffix("=").words() {
    expect group is "333" | "555"
      or (group.size == 5 and group.bytes.all(c => c is '0'..='9' | '/'))
  }
}

test "whatever else a report has, its rain reads back as missing, none, a trace or an amount" (
  drawn: Observation,
  earlier: derived.Pressures,
) {
  flood = rain.Gauge { amount: :measured(990.0), quarters: 4 }  // Few drawn amounts are so large.
  observation = each(drawn, Observation { ..drawn, rain: flood })
  trends = derived.trends(observation, earlier)
  all = encode("91643", Hour(0), observation, trends, CodeTable()).trim_suffix("=").words().list()
  indicator = all[3][0]
  rain_groups = all[5..all.find("333") else all.size].filter(group => group[0] == '6')
  gauge = observation.rain else {
    expect indicator == '4' and rain_groups == []
    return
  }

  expect indicator == '1' and rain_groups.size == 1
  if gauge.hours() <= 24 {
    expect rain_groups[0][4..].to_int() == gauge.hours() / 6 and not all.has("555")
  } else {
    expect rain_groups[0][4] == '0'
    expect all.last_items(2).join(" ") == "555 {90_000 + gauge.hours()}"
  }

  figure = rain_groups[0][1..4].to_int() else panic("it's a number")
  match figure {
    0 => expect gauge.amount is :zero
    990 => expect gauge.amount is :trace
    991..=999 => expect gauge.amount is :measured(depth) and depth.units == figure - 990
    989 => expect gauge.amount is :measured(depth) and depth >= 988.5
    else => expect gauge.amount is :measured(depth) and -5 <= depth.units - 10 * figure < 5
  }
}

test "only the code table's figures are blanked out" {
  expect without_table_figures(
    "AAXX 08124 71643 115// 50818 10284 57012 60132 780// 333 58004 83820 85360="
  ) == "AAXX 08124 71643 115// 50818 10284 5x012 60132 7xx// 333 58004 83x20 85x60="
  expect without_table_figures("AAXX 08124 91643 11/// ///// 60130 780// 555 90048=")
    == "AAXX 08124 91643 11/// ///// 60130 7xx// 555 90048="
}

test "what's left is the same under any table" (
  observation: Observation,
  earlier: derived.Pressures,
  codes: CodeTable,
) {
  trends = derived.trends(observation, earlier)
  expect without_table_figures(encode("91643", Hour(0), observation, trends, codes))
    == without_table_figures(encode("91643", Hour(0), observation, trends, CodeTable()))
}
