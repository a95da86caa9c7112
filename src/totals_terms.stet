// The terms in which the claims about totals are written.
part of totals

spec fn tenths(amount: Amount?) -> Int {
  if amount is some(:measured(depth)) { depth.units } else { 0 }
}

// Whether this rainfall would give these reports with no rounding.
spec fn gives_exactly(rainfall: Rainfall, periods: [Period]) -> Bool {
  rainfall.never_falls() and every period in periods {
    rainfall.by(period.end) - rainfall.by(period.start) == rainfall.steps_in(tenths(period.amount))
  }
}

spec fn is_never_more(total: Total, periods: [Period], start: Int, end: Int) -> Bool {
  every rainfall: Rainfall {
    if gives_exactly(rainfall, periods) {
      fell = rainfall.by(end) - rainfall.by(start)
      counted = rainfall.steps_in(tenths(total.amount))
      counted <= fell and (total.missing_hours > 0 or counted == fell)
    }
  }
}

// Whether the total is the rain of just the `counted` spans, and calls the other hours missing.
// Rounding may add 0.05 mm for each quarter, or lose just less.
spec fn is_rain_of(counted: [Span], total: Total, periods: [Period], start: Int, end: Int) -> Bool {
  are_apart(counted, start, end)
    and total.missing_hours == 6 * (end - start - quarters_in(counted))
    and every rainfall: Rainfall {
      if explains(rainfall, periods) {
        -(rainfall.fineness - 1) * (end - start)
          <= rainfall.steps_in(tenths(total.amount)) - rain_in(counted, rainfall)
          <= rainfall.fineness * (end - start)
      }
    }
}

// Whether the spans lie between `start` and `end`, in order and with no overlap.
spec fn are_apart(spans: [Span], start: Int, end: Int) -> Bool {
  claim if result { spans.size <= end - start }

  last = spans.last() else return start <= end
  last.end <= end and are_apart(spans[..spans.size - 1], start, last.start)
}

spec fn quarters_in(spans: [Span]) -> Int { spans.sum(span => span.end - span.start) }

spec fn rain_in(spans: [Span], rainfall: Rainfall) -> Int {
  spans.sum(span => rainfall.by(span.end) - rainfall.by(span.start))
}

spec fn is_true_to_rain(total: Total, periods: [Period], start: Int, end: Int) -> Bool {
  any counted: List<Span> { is_rain_of(counted, total, periods, start, end) }
}

// Whether these are some of the reports between `start` and `end`, in order and with no overlap.
spec fn is_choice(chosen: [Period], periods: [Period], start: Int, end: Int) -> Bool {
  claim if result { chosen.size <= end - start }

  last = chosen.last() else return start <= end
  periods.has(last)
    and last.end <= end
    and is_choice(chosen[..chosen.size - 1], periods, start, last.start)
}

spec fn depth_of(chosen: [Period]) -> Int { chosen.sum(period => tenths(period.amount)) }

// The hours that a choice leaves out, and that no report says were dry.
spec fn hours_left_out(chosen: [Period], periods: [Period], start: Int, end: Int) -> Int {
  decreases max(end - start, 0)
  claim result >= 0

  if end <= start { return 0 }
  if chosen.last() is some(last) and last.end == end {
    return hours_left_out(chosen[..chosen.size - 1], periods, start, last.start)
  }

  is_dry = any period in periods { period.amount is :zero and period.start < end <= period.end }
  hours_left_out(chosen, periods, start, end - 1) + if is_dry { 0 } else { 6 }
}

// Whether a choice has no more rain than the total, and is no reason to call fewer hours missing.
spec fn is_no_better(
  chosen: [Period],
  total: Total,
  periods: [Period],
  start: Int,
  end: Int,
) -> Bool {
  left_out = hours_left_out(chosen, periods, start, end)
  depth_of(chosen) <= tenths(total.amount)
    and (total.missing_hours <= left_out
      or (left_out > 0 and depth_of(chosen) < tenths(total.amount)))
}

spec fn is_a_sum(total: Total, periods: [Period], start: Int, end: Int) -> Bool {
  any chosen: List<Period> {
    is_choice(chosen, periods, start, end) and depth_of(chosen) == tenths(total.amount)
  }
}

spec fn is_best(total: Total, periods: [Period], start: Int, end: Int) -> Bool {
  every chosen: List<Period> {
    if is_choice(chosen, periods, start, end) { is_no_better(chosen, total, periods, start, end) }
  }
}

// Whether a report has a say in a total. Rain has to lie wholly in it, but 0 only has to reach it.
spec fn bears_on(period: Period, start: Int, end: Int) -> Bool {
  if period.amount is :zero {
    max(period.start, start) < min(period.end, end)
  } else {
    start <= period.start and period.end <= end
  }
}

spec fn includes(total: Amount?, period: Period, start: Int, end: Int) -> Bool {
  not bears_on(period, start, end) or match period.amount {
    :zero => total is not none
    :trace => total is some(:trace | :measured(_))
    :measured(depth) => tenths(total) >= depth.units
  }
}

// Zero, a trace or a measured amount appears in a total only if a report gave it.
spec fn has_source(total: Amount?, periods: [Period], start: Int, end: Int) -> Bool {
  total is not some(amount) or any period in periods {
    bears_on(period, start, end) and match amount {
      :zero | :trace => period.amount == amount
      :measured(_) => period.amount is :measured(_)
    }
  }
}

// How README.md tells the office to read a total's groups.
spec fn reads_as(groups: [u8], total: Total) -> Bool {
  if not total.is_crossed { return count_reads_as(groups, total) }
  groups.ends_with(" 99999") and count_reads_as(groups[..groups.size - 6], total)
}

spec fn count_reads_as(groups: [u8], total: Total) -> Bool {
  groups.size >= 5
    and groups[0] == '8'
    and parsed_int(groups[2..5]) == total.missing_hours
    and match groups[1] {
      '/' => total.amount is none and groups.size == 5
      '0' => total.amount is some(:zero) and groups.size == 5
      '1' => total.amount is some(:trace) and groups.size == 5
      '2' => total.amount is some(:measured(depth))
        and groups.size >= 11
        and groups[5] == ' '
        and parsed_int(groups[6..]) == depth.units
      else => false
    }
}
