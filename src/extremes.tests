import ./derived { Pressures }
import ./samples { draft_of }
import ./rain

fn found(answers: Str, nearby: Nearby = Nearby {}) -> List<Text> {
  find(draft_of("2027-01-08T00", answers).observation, nearby).map(extreme => extreme.describe())
}

test "readings at the usual limits pass" {
  expect found("dry 38; wet 31; min 10; pressure 980; wind 47; gust 63; rain 99.9 6h") == []
  expect found("pressure 1035; rain 249.9 24h") == []
}

test "readings just past them are extreme" {
  answer = each(
    "dry 38.1",
    "wet 31.1",
    "min 9.9",
    "pressure 979.9",
    "pressure 1035.1",
    "wind 48",
    "gust 64",
    "rain 100.0 6h",
    "rain 250.0 24h",
  )
  expect found(answer) == [answer]
}

test "the limit for rain stops rising at 24 hours" {
  quarters = each(4, 5, 40)
  expect is_usual(:rain(rain.Gauge { amount: :measured(249.9), quarters }))
  expect not is_usual(:rain(rain.Gauge { amount: :measured(250.0), quarters }))
}

test "some readings are only unusual together" {
  expect found("dry 35; wet 19") == ["very dry air (dry 35.0; wet 19.0)"]
  expect found("dry 30; wet 25; layers 2 st 150")
    == ["cloud at 150 m in dry air (dry 30.0; wet 25.0)"]
  expect found("dry 30; wet 25.1; layers 2 st 150") == []
  expect found("layers 8 ns 300; weather thunder") == ["thunder, but no cb among the layers"]
  expect found("layers 2 cu 300, 3 cb 500; weather thunderstorm") == []
}

test "pressure is compared with the reports before and after" {
  expect found("pressure 1005", Nearby { earlier: Pressures { short: 1009.9, long: 1014.9 } }) == []
  expect found("pressure 1005", Nearby {
    earlier: Pressures { short: 1010.0 },
    later: Pressures { long: 1015.0 },
  }) == ["pressure from 1010.0 to 1005.0 in 3 h", "pressure from 1005.0 to 1015.0 in 24 h"]
}
