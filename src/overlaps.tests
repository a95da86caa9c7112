import ./rain { Amount, Millimeters }
import ./samples { any_day, periods }

test "a longer period can't have less rain than those inside it" {
  expect can_all_be_true(periods("0-1 4, 0-2 4"))
  expect not can_all_be_true(periods("0-1 4, 0-2 3.9"))
  expect not can_all_be_true(periods("0-1 4, 2-3 4, 0-4 7"))
  expect not can_all_be_true(periods("0-1 trace, 0-2 0"))
  expect not can_all_be_true(periods("0-1 0.1, 0-2 trace"))
}

test "nor more rain than those that cover it" {
  expect can_all_be_true(periods("0-2 5, 1-3 10, 2-4 5"))
  expect not can_all_be_true(periods("0-2 5, 1-3 11, 2-4 5"))
  expect not can_all_be_true(periods("0-2 0, 1-3 trace, 2-4 0"))
}

test "rounding isn't a conflict" {
  expect can_all_be_true(periods("0-1 4, 1-2 4, 0-3 7.9"))
  expect can_all_be_true(periods("0-2 trace, 1-3 0.1, 2-4 trace"))
}

type Hundredths = Int where 0 <= it <= 30
type Length = Int where 1 <= it <= 40

// What an observer reports after each quarter, given what fell in it and the length of the period.
// The rain is in units of which `per_tenth` make 0.1 mm.
fn honest_reports(quarters: [(Int, Length)], per_tenth: Int) -> List<Period> {
  List.filled_by(quarters.size, at => {
    start = max(0, at + 1 - quarters[at].1)
    depth = quarters[start..at + 1].sum(quarter => quarter.0)
    tenths = (depth + per_tenth / 2) / per_tenth
    amount: Amount = match tenths {
      0 if depth == 0 => :zero
      0 => :trace
      else => :measured(Millimeters.units(tenths))
    }

    Period { start, end: at + 1, amount }
  })
}

test "honest reports never conflict" (quarters: List<(Hundredths, Length)>) {
  expect can_all_be_true(honest_reports(quarters.map(((fell, length)) => (fell, length)), 10))
  expect can_all_be_true(
    honest_reports(quarters.map(((fell, length)) => (fell, 1 + length % 4)), 10)
  )
}

// Rain that's at the very edge of how it's read: none, next to none, or a hair to either side of
// where a gauge's reading changes. It's in billionths of a millimeter.
const edges: [Int; 7] = [0, 1, 49_999_999, 50_000_000, 149_999_999, 950_000_000, 1_049_999_999]

type Edge = Int where 0 <= it < 7
type Run = Int where 1 <= it <= 12

test "honest reports never conflict, however finely the rain fell" (
  runs: List<(Edge, Run, Length)>,
) {
  // Each run has the same rain in each quarter, and a report of each. Then comes one long report.
  var fell = List<Int>(), lengths = List<Length>()
  for (edge, run, length) in runs {
    fell += List.filled(run + 1, edges[edge])
    lengths += List.filled(run, Length(1)) + [length]
  }

  expect can_all_be_true(
    honest_reports(List.filled_by(fell.size, at => (fell[at], lengths[at])), 100_000_000)
  )
}

test "a conflict is found through any chain of overlaps, and has only the reports that show it" {
  // The second quarter is dry. So is every other one after it, but for what rounding may add.
  var chain = periods("0-2 0")
  for start in 1..60 {
    chain.push(Period { start, end: start + 2, amount: :measured(50.0) })
  }

  expect can_all_be_true(chain + periods("59-60 2.9"))
  found = find_conflict(chain + periods("59-60 3.0, 70-72 5")) else panic("they conflict")
  expect found.size == 60 and not can_all_be_true(found)
}

// A slow model: reports conflict if one group of them covers all the time that another does, as
// many times over, and yet has less rain.
fn has_less_rain_in_more_time(reports: [Period]) -> Bool {
  for choice in 0..3.pow(reports.size) {
    var cover = [0; 4], spare_rain = 0
    for at, report in reports {
      side = choice / 3.pow(at) % 3 - 1
      for quarter in report.start..report.end { cover[quarter] += side }

      // This is in thousandths of a millimeter, which is fine enough for four reports.
      spare_rain += match (report.amount, side) {
        (:zero, _) | (_, 0) => 0
        (:trace, 1) => 49
        (:trace, _) => -1
        (:measured(depth), 1) => depth.units * 100 + 49
        (:measured(depth), _) => 50 - depth.units * 100
      }
    }

    if cover.all(times => times >= 0) and spare_rain < 0 { return true }
  }

  false
}

test "every small day agrees with the model" {
  for reports in any_day() {
    expect can_all_be_true(reports) != has_less_rain_in_more_time(reports)
    if find_conflict(reports) is some(found) { expect has_less_rain_in_more_time(found) }
  }
}
