// The terms in which the claims about totals are written.
part of totals

spec fn tenths(amount: Amount?) -> Int {
  if amount is some(:measured(depth)) { depth.units } else { 0 }
}

// `fallen` is a rainfall that would give these reports with no rounding: the tenths that had fallen
// by each boundary.
spec fn gives_exactly(fallen: [Int; 5], periods: [Period]) -> Bool {
  fallen[0] == 0 <= fallen[1] <= fallen[2] <= fallen[3] <= fallen[4] and every period in periods {
    fallen[period.end] - fallen[period.start] == tenths(period.amount)
  }
}

// Whether the total, up to `end`, is the rain of just the `counted` quarters, and calls the others
// missing. Rounding may add 0.05 mm for each quarter, or lose 0.04.
spec fn is_rain_of(counted: [Bool; 4], total: Total, periods: [Period], end: Int) -> Bool {
  (every quarter in 0..4 { quarter < end or not counted[quarter] })
    and total.missing_hours == 6 * (end - sum_in(counted, [0, 1, 2, 3, 4]))
    and every fallen: [Int; 5] {
      if rain.explains(fallen, periods) {
        -4 * end <= 10 * tenths(total.amount) - sum_in(counted, fallen) <= 5 * end
      }
    }
}

// How much a running count rises in the counted quarters.
spec fn sum_in(counted: [Bool; 4], running: [Int; 5]) -> Int {
  (if counted[0] { running[1] - running[0] } else { 0 })
    + (if counted[1] { running[2] - running[1] } else { 0 })
    + (if counted[2] { running[3] - running[2] } else { 0 })
    + (if counted[3] { running[4] - running[3] } else { 0 })
}

spec fn is_true_to_rain(total: Total, periods: [Period], end: Int) -> Bool {
  any counted: [Bool; 4] { is_rain_of(counted, total, periods, end) }
}

// Whether these are some of the reports up to `end`, in order and with no overlap.
spec fn is_choice(chosen: [Period], periods: [Period], end: Int) -> Bool {
  last = chosen.last() else return true
  periods.has(last)
    and last.end <= end
    and is_choice(chosen[..chosen.size - 1], periods, last.start)
}

spec fn depth_of(chosen: [Period]) -> Int { chosen.sum(period => tenths(period.amount)) }

// The hours up to `end` that a choice leaves out, and that no report says were dry.
spec fn hours_left_out(chosen: [Period], periods: [Period], end: Int) -> Int {
  decreases max(end, 0)
  claim result >= 0

  if end <= 0 { return 0 }
  if chosen.last() is some(last) and last.end == end {
    return hours_left_out(chosen[..chosen.size - 1], periods, last.start)
  }

  is_dry = any period in periods { period.amount is :zero and period.start < end <= period.end }
  hours_left_out(chosen, periods, end - 1) + if is_dry { 0 } else { 6 }
}

// Whether a choice has no more rain than the total, and is no reason to call fewer hours missing.
spec fn is_no_better(chosen: [Period], total: Total, periods: [Period], end: Int) -> Bool {
  left_out = hours_left_out(chosen, periods, end)
  depth_of(chosen) <= tenths(total.amount)
    and (total.missing_hours <= left_out
      or (left_out > 0 and depth_of(chosen) < tenths(total.amount)))
}

spec fn is_a_sum(total: Total, periods: [Period], end: Int) -> Bool {
  any chosen: List<Period> {
    chosen.size <= end
      and is_choice(chosen, periods, end)
      and depth_of(chosen) == tenths(total.amount)
  }
}

spec fn is_best(total: Total, periods: [Period], end: Int) -> Bool {
  every chosen: List<Period> {
    if is_choice(chosen, periods, end) { is_no_better(chosen, total, periods, end) }
  }
}

spec fn includes(total: Amount?, reported: Amount) -> Bool {
  match reported {
    :zero => total is not none
    :trace => total is some(:trace | :measured(_))
    :measured(depth) => tenths(total) >= depth.units
  }
}

// Zero, a trace or a measured amount appears in a total only if a report gave it.
spec fn has_source(amount: Amount?, periods: [Period]) -> Bool {
  match amount {
    none => true
    some(:zero) => any period in periods { period.amount is :zero }
    some(:trace) => any period in periods { period.amount is :trace }
    some(:measured(_)) => any period in periods { period.amount is :measured(_) }
  }
}

spec fn is_kind_of_sum(amount: Amount?, days: [Total]) -> Bool {
  has_zero = any day in days { day.amount is some(:zero) }
  has_trace = any day in days { day.amount is some(:trace) }
  has_measured = any day in days { day.amount is some(:measured(_)) }
  match amount {
    none => not has_zero and not has_trace and not has_measured
    some(:zero) => has_zero and not has_trace and not has_measured
    some(:trace) => has_trace and not has_measured
    some(:measured(_)) => has_measured
  }
}

// How README.md tells the office to read a total's groups.
spec fn reads_as(groups: [u8], total: Total) -> Bool {
  groups.size >= 5
    and groups[0] == '8'
    and parsed_int(groups[2..5]) == total.missing_hours
    and match groups[1] {
      '/' => total.amount is none and groups.size == 5
      '0' => total.amount is some(:zero) and groups.size == 5
      '1' => total.amount is some(:trace) and groups.size == 5
      '2' => total.amount is some(:measured(depth))
        and groups.size >= 11
        and groups[5] == ' '
        and parsed_int(groups[6..]) == depth.units
      else => false
    }
}
