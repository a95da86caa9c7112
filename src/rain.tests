import ./samples { any_day, periods }

test "a longer period can't have less rain than those inside it" {
  expect can_all_be_true(periods("0-1 4, 0-2 4"))
  expect not can_all_be_true(periods("0-1 4, 0-2 3.9"))
  expect not can_all_be_true(periods("0-1 4, 2-3 4, 0-4 7"))
  expect not can_all_be_true(periods("0-1 trace, 0-2 0"))
  expect not can_all_be_true(periods("0-1 0.1, 0-2 trace"))
}

test "nor more rain than those that cover it" {
  expect can_all_be_true(periods("0-2 5, 1-3 10, 2-4 5"))
  expect not can_all_be_true(periods("0-2 5, 1-3 11, 2-4 5"))
  expect not can_all_be_true(periods("0-2 0, 1-3 trace, 2-4 0"))
}

test "rounding isn't a conflict" {
  expect can_all_be_true(periods("0-1 4, 1-2 4, 0-3 7.9"))
  expect can_all_be_true(periods("0-2 trace, 1-3 0.1, 2-4 trace"))
}

type Hundredths = Int where 0 <= it <= 30

test "honest reports never conflict" (fell: [Hundredths; 4], lengths: [Quarters; 4]) {
  reports = List.filled_by(4, at => {
    start = max(0, at + 1 - lengths[at])
    depth = fell[start..at + 1].sum()
    amount: Amount = match depth {
      0 => :zero
      1..=4 => :trace
      else => :measured(Millimeters.units((depth + 5) / 10))
    }

    Period { start, end: at + 1, amount }
  })

  expect can_all_be_true(reports)
}

// A slow model: reports conflict if one group of them covers all the time that another does, as
// many times over, and yet has less rain.
fn has_less_rain_in_more_time(reports: [Period]) -> Bool {
  for choice in 0..3.pow(reports.size) {
    var cover = [0; 4], spare_rain = 0
    for at, report in reports {
      side = choice / 3.pow(at) % 3 - 1
      for quarter in report.start..report.end { cover[quarter] += side }
      spare_rain += match (report.amount, side) {
        (:zero, _) | (_, 0) => 0
        (:trace, 1) => 4
        (:trace, _) => -1
        (:measured(depth), 1) => depth.units * 10 + 4
        (:measured(depth), _) => 5 - depth.units * 10
      }
    }

    if cover.all(times => times >= 0) and spare_rain < 0 { return true }
  }

  false
}

test "every small day agrees with the model" {
  for reports in any_day() {
    expect can_all_be_true(reports) != has_less_rain_in_more_time(reports)
  }
}
