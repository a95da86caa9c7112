import ./overlaps
import ./samples { any_day, periods }

const first_day = Span { start: 0, end: 4 }

fn coded(reports: Str) -> Text { of_span(periods(reports), first_day).groups() }

test "rain that's in several reports is counted once" {
  expect coded("0-1 4, 1-2 1, 2-3 0, 3-4 2.5") == "82000 00075"
  expect coded("0-1 4, 0-2 5, 0-3 5, 0-4 7.5") == "82000 00075"
  expect coded("0-1 4, 0-2 5, 1-3 1, 3-4 2.5") == "82000 00075"
}

test "reports that partly overlap give only what's certain" {
  expect coded("0-2 10, 1-3 8, 3-4 1") == "82006 00110"
  expect coded("0-2 0, 1-4 5") == "82000 00050"
}

test "missing, zero and a trace stay apart" {
  expect of_span([], first_day).groups() == "8/024"
  expect coded("0-4 0") == "80000"
  expect coded("0-2 0") == "80012"
  expect coded("0-2 0, 2-4 trace") == "81000"
  expect coded("0-1 trace, 1-2 trace, 2-3 trace, 3-4 trace") == "81000"
  expect coded("0-2 trace, 2-4 0.1") == "82000 00001"
}

test "the wettest month keeps all of its digits" {
  month = List.filled_by(124, start => Period { start, end: start + 1, amount: :measured(2500.0) })
  expect of_span(month, Span { start: 0, end: 124 }).groups() == "82000 3100000"
}

test "rounding never makes a total less than one of its reports" {
  expect coded("0-1 trace, 0-2 0.1, 1-3 trace") == "82006 00001"
  expect coded("0-2 1, 1-3 2.1, 2-4 1") == "82000 00021"
}

// Codes the total of some days, which start at the second.
fn coded_days(count: Int, reports: Str) -> Text {
  of_span(periods(reports), Span { start: 4, end: 4 + 4 * count }).groups()
}

test "rain that crosses the start or the end isn't counted, and marks a total with missing hours" {
  expect coded_days(1, each("3-5 9", "7-9 trace", "0-12 9")) == "8/024 99999"
  expect coded_days(1, "3-5 9, 5-8 2") == "82006 00020 99999"
  expect coded_days(1, "3-5 9, 4-8 2") == "82000 00020"
  expect coded_days(1, "0-4 9, 5-8 2, 8-12 9") == "82006 00020"
}

test "a 0 shows that its hours were dry wherever it reaches, and marks nothing" {
  expect coded_days(1, "0-12 0") == "80000"
  expect coded_days(1, "3-5 0, 7-9 0") == "80012"
  expect coded_days(1, "0-4 0, 8-12 0") == "8/024"
}

test "several days may have more rain than their own totals add up to" {
  expect coded_days(2, "4-7 37, 7-9 120, 9-12 10") == "82000 01670"
  expect coded_days(2, "4-7 37, 7-8 70, 7-9 120, 9-12 10") == "82000 01670"
}

test "a day that's complete by its rounding is totaled apart, unless a period joins it to a gap" {
  second_day = "8-9 0, 9-10 trace, 9-11 0.1, 10-12 trace"
  expect coded_days(2, "7-8 0, {second_day}") == "82018 00001"
  expect coded_days(2, "7-9 0, {second_day}") == "82024 00001"
}

// A slow model, which tries every choice of reports. For each choice that has no overlap, it
// returns the tenths of a millimeter and the hours that aren't accounted for.
fn choices(reports: [Period], span: Span) -> List<(Int, Int)> {
  quarters = List.filled_by(span.end - span.start, at => span.start + at)
  inside = reports.filter(report => span.start <= report.start and report.end <= span.end)
  var found = List<(Int, Int)>()
  for choice in 0..(1 << inside.size) {
    var times = List.filled(quarters.size, 0), tenths = 0
    for at, report in inside {
      if ((choice >> at) & 1) == 0 { continue }
      if report.amount is :measured(depth) { tenths += depth.units }
      for quarter in report.start..report.end { times[quarter - span.start] += 1 }
    }

    gaps = quarters.count(quarter => {
      times[quarter - span.start] == 0
        and not reports.any(it => it.amount is :zero and it.start <= quarter < it.end)
    })

    if times.all(count => count <= 1) { found.push((tenths, 6 * gaps)) }
  }

  found
}

test "every small day agrees with the model" {
  for reports in any_day().filter(reports => overlaps.can_all_be_true(reports)) {
    total = of_span(reports, first_day)
    tenths = if total.amount is some(:measured(depth)) { depth.units } else { 0 }
    all = choices(reports, first_day)
    expect tenths == all.map(choice => choice.0).max()
    expect (total.missing_hours == 0) == all.any(choice => choice.1 == 0)
    expect all.any(choice => choice.1 == total.missing_hours)

    expect (total.amount is none) == reports.is_empty()
    expect (total.amount == :zero) == (reports.size > 0 and reports.all(it => it.amount is :zero))
  }
}

type Start = Int where 0 <= it < 16
type Length = Int where 1 <= it <= 8
type Reports = List<(Start, Length, Amount)> where it.size <= 8

test "three days agree with the model, whatever crosses them" (drawn: Reports) {
  reports = drawn.filter_map(((start, length, amount)) => {
    if amount is :measured(depth) and depth > rain.max_depth { return none }
    Period { start, end: start + length, amount }
  })

  days = Span { start: 4, end: 16 }
  total = of_span(reports, days)
  tenths = if total.amount is some(:measured(depth)) { depth.units } else { 0 }
  all = choices(reports, days)
  expect tenths == all.map(choice => choice.0).max()
  expect (total.missing_hours == 0) == all.any(choice => choice.1 == 0)
  expect all.all(choice => choice.0 < tenths or total.missing_hours <= choice.1)
}
