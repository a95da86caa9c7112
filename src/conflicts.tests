import ./samples { draft_of }

fn found(answers: Str, time: Str = "2027-01-08T12") -> List<Conflict> {
  find(draft_of(time, answers).observation, Nearby {}).conflicts
}

test "temperatures" {
  expect found("dry 28; wet 28; max 28") == []
  expect found("dry 28; wet 28.1") == [:wet_above_dry]
  expect found("dry 30; wet 2.5") == [:no_moisture]
  expect found("dry 28; wet 25; max 27.9") == [:max_below_dry]
  expect found("dry 28; wet 35; max 31") == [:wet_above_dry, :max_below_wet]
  expect found("dry 28; min 28", "2027-01-08T00") == []
  expect found("dry 28; min 28.1", "2027-01-08T00") == [:min_above_dry]
}

test "wind" {
  expect found("wind 20; gust 20") == []
  expect found("wind 20; gust 19") == [:gust_below_wind]
}

test "cloud" {
  expect found("cloud {each(5, 8)}; layers 3 cu 600, 5 sc 600") == []
  expect found("cloud 4; layers 3 cu 600, 5 ac 3000") == [:layer_above_total]
  expect found("cloud 6; layers 2 cu 600, 3 ac 3000") == [:layers_below_total]
  expect found("cloud 6; layers 1 st 100, 1 cu 600, 1 sc 900, 1 ac 3000") == []
  expect found("layers 5 ac 3000, 3 cu 600") == [:layers_out_of_order]
  expect found(each("layers 2 ci 2999", "layers 2 st 2001")) == [:wrong_height]
}

test "the sky against the instruments" {
  expect found("dry 26; wet 24; weather fog") == []
  expect found("dry 26; wet 23.9; weather fog") == [:fog_in_dry_air]
  expect found("cloud 0; weather {each("shower", "thunder")}") == [:weather_without_cloud]
  expect found("cloud 0; weather lightning") == []
  expect found("layers 4 cs 8000; weather rain") == [:rain_from_high_cloud]
  expect found("cloud obscured; weather fine") == [:obscured_but_fine]
  expect found("weather drizzle; rain 0 6h") == [:rain_with_dry_gauge]
  expect found("weather drizzle; rain {each("trace 6h", "/")}") == []
}

// The conflicts of a report with one that was sent for this many hours later.
fn found_beside(answers: Str, hours_later: Int, sent: Str) -> List<Conflict> {
  other = Neighbor { hours_later, observation: draft_of("2027-01-09T00", sent).observation }
  find(draft_of("2027-01-08T00", answers).observation, Nearby { neighbors: [other] }).conflicts
}

test "a period against a report that it covers, whichever was sent" {
  hours = each(1, 23)
  expect found_beside("min 24", -hours, "dry 23.9") == [:min_above_sent_dry]
  expect found_beside("dry 23.9", hours, "min 24") == [:dry_below_sent_min]
  expect found_beside("rain 0 24h", -hours, "weather drizzle") == [:zero_over_sent_rain]
  expect found_beside("weather drizzle", hours, "rain 0 24h") == [:rain_in_sent_zero]

  period = each("min 24; rain trace 24h", "min /; rain /", "min withhold; rain withhold")
  expect found_beside(period, -hours, "dry 24; weather drizzle") == []
  expect found_beside("dry 24; weather drizzle", hours, period) == []
}

test "withholding any suspect settles its conflict, and starts no other" (
  observation: Observation,
) {
  before = find(observation, Nearby {}).conflicts
  for conflict in before {
    for field in conflict.suspects() {
      var withheld = copy observation
      withheld.clear(field)
      expect find(withheld, Nearby {}).conflicts.all(left => left != conflict and before.has(left))
    }
  }
}
