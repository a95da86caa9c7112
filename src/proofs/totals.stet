// Why each step of `until` keeps a total true to the rain.
part of totals

spec fn with_quarters(counted: [Bool; 4], start: Int, end: Int) -> [Bool; 4] {
  [
    counted[0] or start <= 0 < end,
    counted[1] or start <= 1 < end,
    counted[2] or start <= 2 < end,
    counted[3] or start <= 3 < end,
  ]
}

proof fn add_period(before: Total, after: Total, periods: [Period], period: Period) {
  require periods.has(period) and is_true_to_rain(before, periods, period.start)
  require tenths(after.amount) == tenths(before.amount) + tenths(period.amount)
  require after.missing_hours == before.missing_hours

  claim is_true_to_rain(after, periods, period.end)

  prove every counted: [Bool; 4] {
    if is_rain_of(counted, before, periods, period.start) {
      is_rain_of(with_quarters(counted, period.start, period.end), after, periods, period.end)
    }
  }
}

proof fn add_quarter(before: Total, after: Total, periods: [Period], end: Boundary) {
  require end > 0 and is_true_to_rain(before, periods, end - 1)
  require tenths(after.amount) == tenths(before.amount)
  require after.missing_hours
    == before.missing_hours + uncounted_quarter(periods, end).missing_hours

  claim is_true_to_rain(after, periods, end)

  if after.missing_hours == before.missing_hours {
    prove every counted: [Bool; 4] {
      if is_rain_of(counted, before, periods, end - 1) {
        is_rain_of(with_quarters(counted, end - 1, end), after, periods, end)
      }
    }
  }
}

proof fn better_is_true(first: Total, second: Total, periods: [Period], end: Boundary) {
  require is_true_to_rain(first, periods, end) and is_true_to_rain(second, periods, end)

  claim is_true_to_rain(better(first, second), periods, end)
}

// Like `is_best`, but leaves out the choices that finish at `end` with a report from `done` on.
spec fn is_best_so_far(total: Total, periods: [Period], end: Int, done: Int) -> Bool {
  every chosen: List<Period> {
    if is_choice(chosen, periods, end)
        and (chosen.last() is not some(last)
          or last.end < end
          or any at, period in periods { at < done and period == last }) {
      is_no_better(chosen, total, periods, end)
    }
  }
}

proof fn choose_period(before: Total, after: Total, best: Total, periods: [Period], at: Size) {
  require at < periods.size
  require is_a_sum(before, periods, periods[at].start)
    and is_best(before, periods, periods[at].start)
  require is_best_so_far(best, periods, periods[at].end, at)
  require tenths(after.amount) == tenths(before.amount) + tenths(periods[at].amount)
  require after.missing_hours == before.missing_hours

  claim is_a_sum(after, periods, periods[at].end)
  claim is_best_so_far(better(best, after), periods, periods[at].end, at + 1)

  spec period = periods[at]
  prove every chosen: List<Period> {
    if is_choice(chosen, periods, period.start) {
      is_choice(chosen + [period], periods, period.end)
        and depth_of(chosen + [period]) == depth_of(chosen) + tenths(period.amount)
    }
  }
}
