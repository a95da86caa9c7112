import ./samples { any_day, periods }

const first_day = Span { start: 0, end: 4 }

fn coded(reports: Str) -> Text { of_day(periods(reports), first_day).groups() }

test "rain that's in several reports is counted once" {
  expect coded("0-1 4, 1-2 1, 2-3 0, 3-4 2.5") == "82000 00075"
  expect coded("0-1 4, 0-2 5, 0-3 5, 0-4 7.5") == "82000 00075"
  expect coded("0-1 4, 0-2 5, 1-3 1, 3-4 2.5") == "82000 00075"
}

test "reports that partly overlap give only what's certain" {
  expect coded("0-2 10, 1-3 8, 3-4 1") == "82006 00110"
  expect coded("0-2 0, 1-4 5") == "82000 00050"
}

test "missing, zero and a trace stay apart" {
  expect of_day([], first_day).groups() == "8/024"
  expect coded("0-4 0") == "80000"
  expect coded("0-2 0") == "80012"
  expect coded("0-2 0, 2-4 trace") == "81000"
  expect coded("0-1 trace, 1-2 trace, 2-3 trace, 3-4 trace") == "81000"
  expect coded("0-2 trace, 2-4 0.1") == "82000 00001"
}

test "the wettest month keeps all of its digits" {
  day = of_day(periods("0-1 2500, 1-2 2500, 2-3 2500, 3-4 2500"), first_day)
  expect of_days(List.filled(31, day)).groups() == "82000 3100000"
}

test "rounding never makes a total less than one of its reports" {
  expect coded("0-1 trace, 0-2 0.1, 1-3 trace") == "82006 00001"
  expect coded("0-2 1, 1-3 2.1, 2-4 1") == "82000 00021"
}

// A slow model, which tries every choice of reports. For each choice that has no overlap, it
// returns the tenths of a millimeter and the hours that aren't accounted for.
fn choices(reports: [Period]) -> List<(Int, Int)> {
  var found = List<(Int, Int)>()
  for choice in 0..(1 << reports.size) {
    var times = [0; 4], is_dry = [false; 4], tenths = 0
    for at, report in reports {
      is_chosen = ((choice >> at) & 1) == 1
      if is_chosen and report.amount is :measured(depth) { tenths += depth.units }
      for quarter in report.start..report.end {
        if is_chosen { times[quarter] += 1 }
        if report.amount is :zero { is_dry[quarter] = true }
      }
    }

    gaps = [0, 1, 2, 3].count(quarter => times[quarter] == 0 and not is_dry[quarter])
    if times.all(count => count <= 1) { found.push((tenths, 6 * gaps)) }
  }

  found
}

test "every small day agrees with the model" {
  for reports in any_day().filter(reports => rain.can_all_be_true(reports)) {
    total = of_day(reports, first_day)
    tenths = if total.amount is some(:measured(depth)) { depth.units } else { 0 }
    all = choices(reports)
    expect tenths == all.map(choice => choice.0).max()
    expect (total.missing_hours == 0) == all.any(choice => choice.1 == 0)
    expect all.any(choice => choice.1 == total.missing_hours)

    expect (total.amount is none) == reports.is_empty()
    expect (total.amount == :zero) == (reports.size > 0 and reports.all(it => it.amount is :zero))
  }
}
