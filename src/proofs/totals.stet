// Why each step of a total keeps it true to the rain.
part of totals

// ## A quarter at a time

proof fn no_time_is_a_total(periods: [Period], start: Boundary) {
  claim is_total_of(Total {}, periods, start, start)

  prove is_rain_of([], Total {}, periods, start, start)
  prove is_choice([], periods, start, start) and depth_of([]) == 0
}

proof fn add_period(
  before: Total,
  after: Total,
  periods: [Period],
  start: Boundary,
  period: Period,
) {
  require period.end - start <= Size.max_items()
  require periods.has(period) and is_true_to_rain(before, periods, start, period.start)
  require tenths(after.amount) == tenths(before.amount) + tenths(period.amount)
  require after.missing_hours == before.missing_hours

  claim is_true_to_rain(after, periods, start, period.end)

  spec span = Span { start: period.start, end: period.end }
  prove every counted: List<Span> {
    if is_rain_of(counted, before, periods, start, period.start) {
      is_rain_of(counted + [span], after, periods, start, period.end)
    }
  }
}

proof fn add_quarter(before: Total, after: Total, periods: [Period], start: Boundary, last: Span) {
  require last.end - start <= Size.max_items()
  require last.end == last.start + 1 and is_true_to_rain(before, periods, start, last.start)
  require tenths(after.amount) == tenths(before.amount)
  require after.missing_hours
    == before.missing_hours + uncounted_quarter(periods, last.end).missing_hours

  claim is_true_to_rain(after, periods, start, last.end)

  if after.missing_hours == before.missing_hours {
    prove every counted: List<Span> {
      if is_rain_of(counted, before, periods, start, last.start) {
        is_rain_of(counted + [last], after, periods, start, last.end)
      }
    }
  }
}

// Spans that don't overlap hold no more than all of the rain, and all of it if they leave no gap.
proof fn spans_hold_no_more(spans: [Span], rainfall: Rainfall, start: Boundary, end: Boundary) {
  require are_apart(spans, start, end) and rainfall.never_falls()

  claim quarters_in(spans) <= end - start
  claim rain_in(spans, rainfall) <= rainfall.by(end) - rainfall.by(start)
  claim if quarters_in(spans) == end - start {
    rain_in(spans, rainfall) == rainfall.by(end) - rainfall.by(start)
  }

  if spans.last() is some(last) {
    spans_hold_no_more(spans[..spans.size - 1], rainfall, start, last.start)
  }
}

// A larger total may take over the counted spans of a complete one.
proof fn larger_is_complete(
  larger: Total,
  complete: Total,
  chosen: Total,
  periods: [Period],
  start: Boundary,
  end: Boundary,
) {
  require is_true_to_rain(larger, periods, start, end)
  require is_true_to_rain(complete, periods, start, end) and complete.missing_hours == 0
  require tenths(chosen.amount) == tenths(larger.amount) >= tenths(complete.amount)
  require chosen.missing_hours == 0

  claim is_true_to_rain(chosen, periods, start, end)

  prove every rainfall: Rainfall {
    if explains(rainfall, periods) {
      rainfall.steps_in(tenths(larger.amount)) - (rainfall.by(end) - rainfall.by(start))
        <= rainfall.fineness * (end - start)
    }
  } by {
    prove every counted: List<Span> {
      if are_apart(counted, start, end) {
        rain_in(counted, rainfall) <= rainfall.by(end) - rainfall.by(start)
      }
    } by {
      spans_hold_no_more(counted, rainfall, start, end)
    }
  }

  prove every counted: List<Span> {
    if is_rain_of(counted, complete, periods, start, end) {
      is_rain_of(counted, chosen, periods, start, end)
    }
  } by {
    prove every rainfall: Rainfall {
      if explains(rainfall, periods) {
        rain_in(counted, rainfall) == rainfall.by(end) - rainfall.by(start)
      }
    } by {
      spans_hold_no_more(counted, rainfall, start, end)
    }
  }
}

proof fn better_is_true(
  first: Total,
  second: Total,
  periods: [Period],
  start: Boundary,
  end: Boundary,
) {
  require is_true_to_rain(first, periods, start, end)
    and is_true_to_rain(second, periods, start, end)

  claim is_true_to_rain(better(first, second), periods, start, end)

  spec chosen = better(first, second)
  if first.missing_hours == 0 and tenths(first.amount) < tenths(second.amount) {
    larger_is_complete(second, first, chosen, periods, start, end)
  } else if second.missing_hours == 0 and tenths(second.amount) < tenths(first.amount) {
    larger_is_complete(first, second, chosen, periods, start, end)
  }
}

// Like `is_best`, but leaves out the choices that finish at `end` with a report from `done` on.
spec fn is_best_so_far(total: Total, periods: [Period], start: Int, end: Int, done: Int) -> Bool {
  every chosen: List<Period> {
    if is_choice(chosen, periods, start, end)
        and (chosen.last() is not some(last)
          or last.end < end
          or any at, period in periods { at < done and period == last }) {
      is_no_better(chosen, total, periods, start, end)
    }
  }
}

proof fn choose_period(
  before: Total,
  after: Total,
  best: Total,
  periods: [Period],
  start: Boundary,
  at: Size,
) {
  require at < periods.size and periods[at].end - start <= Size.max_items()
  require is_a_sum(before, periods, start, periods[at].start)
    and is_best(before, periods, start, periods[at].start)
  require is_best_so_far(best, periods, start, periods[at].end, at)
  require tenths(after.amount) == tenths(before.amount) + tenths(periods[at].amount)
  require after.missing_hours == before.missing_hours

  claim is_a_sum(after, periods, start, periods[at].end)
  claim is_best_so_far(better(best, after), periods, start, periods[at].end, at + 1)

  spec period = periods[at]
  prove every chosen: List<Period> {
    if is_choice(chosen, periods, start, period.start) {
      is_choice(chosen + [period], periods, start, period.end)
        and depth_of(chosen + [period]) == depth_of(chosen) + tenths(period.amount)
    }
  }
}
