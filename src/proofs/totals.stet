// Why each step of `until` keeps a total true to the rain.
part of totals

spec fn with_quarters(counted: [Bool; 4], start: Int, end: Int) -> [Bool; 4] {
  [
    counted[0] or start <= 0 < end,
    counted[1] or start <= 1 < end,
    counted[2] or start <= 2 < end,
    counted[3] or start <= 3 < end,
  ]
}

proof fn add_period(before: Total, after: Total, periods: [Period], period: Period) {
  require periods.has(period) and is_true_to_rain(before, periods, period.start)
  require tenths(after.amount) == tenths(before.amount) + tenths(period.amount)
  require after.missing_hours == before.missing_hours

  claim is_true_to_rain(after, periods, period.end)

  prove every counted: [Bool; 4] {
    if is_rain_of(counted, before, periods, period.start) {
      is_rain_of(with_quarters(counted, period.start, period.end), after, periods, period.end)
    }
  }
}

proof fn add_quarter(before: Total, after: Total, periods: [Period], end: Boundary) {
  require end > 0 and is_true_to_rain(before, periods, end - 1)
  require tenths(after.amount) == tenths(before.amount)
  require after.missing_hours
    == before.missing_hours + uncounted_quarter(periods, end).missing_hours

  claim is_true_to_rain(after, periods, end)

  if after.missing_hours == before.missing_hours {
    prove every fallen: [Int; 5] {
      if rain.explains(fallen, periods) { fallen[end] == fallen[end - 1] }
    }

    prove every counted: [Bool; 4] {
      if is_rain_of(counted, before, periods, end - 1) {
        is_rain_of(with_quarters(counted, end - 1, end), after, periods, end)
      }
    }
  } else {
    prove every counted: [Bool; 4] {
      if is_rain_of(counted, before, periods, end - 1) { is_rain_of(counted, after, periods, end) }
    }
  }
}

proof fn better_is_true(first: Total, second: Total, periods: [Period], end: Boundary) {
  require is_true_to_rain(first, periods, end) and is_true_to_rain(second, periods, end)

  claim is_true_to_rain(better(first, second), periods, end)

  spec best = better(first, second)
  prove every one: [Bool; 4] {
    every other: [Bool; 4] {
      if is_rain_of(one, first, periods, end) and is_rain_of(other, second, periods, end) {
        is_rain_of(
          if best.missing_hours == first.missing_hours
              and (first.missing_hours == 0 or best.amount == first.amount) {
            one
          } else {
            other
          },
          best,
          periods,
          end,
        )
      }
    }
  }
}
