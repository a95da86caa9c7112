import ./readings { Celsius }

fn percent(dry: Celsius, wet: Celsius) -> Int? { humidity(Observation { dry, wet })?.percent }

// These were worked out separately from the WMO formulas. Buck's formula agrees to 0.03 C.
test "humidity and dew point for known readings" {
  expect humidity(Observation { dry: 30.0, wet: 25.0 }) == Humidity { percent: 65, dew_point: 22.7 }
  expect humidity(Observation { dry: 20.0, wet: 15.0 }) == Humidity { percent: 56, dew_point: 10.8 }
}

test "thinner air is more humid at the same readings" {
  expect humidity(Observation { dry: 30.0, wet: 25.0, pressure: 700.0 })?.percent == 68
}

test "equal bulbs mean saturated air" (both: Celsius, pressure: Hectopascals?) {
  expect humidity(Observation { dry: both, wet: both, pressure })
    == Humidity { percent: 100, dew_point: both }
}

test "the dew point is never above the wet bulb" (dry: Celsius, wet: Celsius) {
  if humidity(Observation { dry, wet }) is some(air) { expect air.dew_point <= wet <= dry }
}

test "there's no humidity for bulbs that are missing or impossible" {
  expect humidity(Observation { dry: 28.0 }) is none
  expect percent(25.0, 25.1) is none
  expect percent(30.0, 2.5) is none
}

test "a trend needs both readings" {
  earlier = Pressures { short: 1010.0 }
  expect trends(Observation { pressure: 1008.8 }, earlier) == Trends { short: -1.2 }
  expect trends(Observation {}, earlier) == Trends {}
}
