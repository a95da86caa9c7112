// Rain totals, which count each stretch of time once however the reports overlap.
part totals_terms, proofs/totals, proofs/months

import ./rain { Amount, Boundary, Millimeters, Period, Span }
import ./rainfall { Rainfall, explains }

// `amount` is none if there was no report to count. If any hours are missing, more may have fallen.
pub data Total {
  amount: Amount? = none,
  missing_hours: Size = 0,
  is_crossed: Bool = false,  // Hours are missing, and reported rain crosses its start or its end.
}

// Adds the totals of two separate stretches of time. Traces never add up to a measured amount.
fn Total.plus(self, other: Total) -> Total {
  claim tenths(result.amount) == tenths(@amount) + tenths(other.amount)
  claim result.missing_hours == @missing_hours + other.missing_hours

  amount: Amount? = match (@amount, other.amount) {
    (some(:measured(first)), some(:measured(second))) => :measured(first + second)
    (first, second) => if rank(first) >= rank(second) { first } else { second }
  }

  Total { amount, missing_hours: @missing_hours + other.missing_hours }
}

// Puts missing before zero, zero before a trace, and a trace before what was measured.
fn rank(amount: Amount?) -> Int {
  match amount {
    none => -2
    some(:zero) => -1
    some(:trace) => 0
    some(:measured(depth)) => depth.units
  }
}

// What's proved of any total, however its reports overlap and were rounded.
pub spec fn is_total_of(total: Total, periods: [Period], start: Int, end: Int) -> Bool {
  // **No rain is counted twice, or outside its time.** If the reports are exact, a total is never
  // more than really fell, and a complete one is exactly that.
  is_never_more(total, periods, start, end)
    // **It's the rain of all but the missing hours,** to within 0.2 mm for each day.
    and is_true_to_rain(total, periods, start, end)
    // **It's the largest sum of reports that don't overlap,** and no hours are missing needlessly.
    and is_a_sum(total, periods, start, end)
    and is_best(total, periods, start, end)
    // **No report is lost.** So a trace never becomes zero, and zero never becomes missing.
    and (every period in periods { includes(total.amount, period, start, end) })
    and has_source(total.amount, periods, start, end)
}

// Totals a day or a month. The periods may reach outside it.
pub fn of_span(periods: [Period], span: Span) -> Total {
  require span.end - span.start <= 31 * rain.quarters_per_day
  claim is_total_of(result, periods, span.start, span.end)

  // **The office is told of rain that may be in the missing hours,** and fell partly outside.
  claim result.is_crossed
    == (result.missing_hours > 0 and any period in periods {
      period.amount is not :zero
        and period.start < span.end
        and span.start < period.end
        and not bears_on(period, span.start, span.end)
    })

  // Days are totaled separately unless a period joins them, since `better` has to know which
  // stretches are complete.
  var total = Total {}, start = span.start
  proof no_time_is_a_total(periods, start)
  for last in span.start..span.end {
    // The days before `start` are totaled, and no period that could count joins them to the rest.
    invariant is_total_of(total, periods, span.start, start)
    invariant is_cut_at(start, periods, span.start, span.end)
    invariant start <= last and (last < span.end or start == span.end)

    end = last + 1
    if end < span.end and is_joined_at(end, periods, span) { continue }
    days = of_joined_days(periods, Span { start, end })
    proof totals_add_up(total, days, total.plus(days), periods, span.start, start, end)
    total = total.plus(days)
    start = end
  }

  has_rain_across = periods.any(period => {
    period.amount is not :zero and (period.crosses(span.start) or period.crosses(span.end))
  })

  Total { ..total, is_crossed: total.missing_hours > 0 and has_rain_across }
}

// Whether the quarters on either side of a boundary are totaled together.
fn is_joined_at(boundary: Boundary, periods: [Period], span: Span) -> Bool {
  boundary % rain.quarters_per_day != 0
    or periods.any(period => period.crosses(boundary) and period.lies_in(span))
}

fn of_joined_days(periods: [Period], days: Span) -> Total {
  claim is_total_of(result, periods, days.start, days.end)

  var so_far: List<Total> = [Total {}]
  proof no_time_is_a_total(periods, days.start)
  for last in days.start..days.end {
    invariant so_far.size == last - days.start + 1

    so_far.push(next_total(so_far, periods, days.start))
  }

  so_far[days.end - days.start]
}

// `so_far` has the totals from `start` to each boundary in turn. This works out the next, from the
// best choice of periods that don't overlap.
fn next_total(so_far: [Total], periods: [Period], start: Boundary) -> Total {
  proved require so_far.size > 0
  proved require every at, total in so_far { is_total_of(total, periods, start, start + at) }
  claim is_total_of(result, periods, start, start + so_far.size)

  (earlier, end) = (so_far[so_far.size - 1], start + so_far.size)
  var best = earlier.plus(uncounted_quarter(periods, end))
  proof add_quarter(earlier, best, periods, start, Span { start: end - 1, end })
  for at, period in periods {
    // Whichever candidate is ahead counts no rain twice.
    invariant is_never_more(best, periods, start, end)

    // It's itself a true total, made of reports that don't overlap.
    invariant is_true_to_rain(best, periods, start, end) and is_a_sum(best, periods, start, end)
    invariant is_best_so_far(best, periods, start, end, at)
    invariant every index, other in periods {
      if other.end != end or other.amount is :zero or index < at {
        includes(best.amount, other, start, end)
      }
    }

    if period.end != end or period.start < start { continue }
    before = so_far[period.start - start]
    counted = before.plus(Total { amount: period.amount })
    proof add_period(before, counted, periods, start, period)
    proof better_is_true(best, counted, periods, start, end)
    proof choose_period(before, counted, best, periods, start, at)
    best = better(best, counted)
  }

  best
}

// A quarter that's in no counted period is missing, unless a report says that it was dry.
fn uncounted_quarter(periods: [Period], end: Boundary) -> Total {
  if periods.any(period => period.amount is :zero and period.start < end <= period.end) {
    Total { amount: :zero }
  } else {
    Total { missing_hours: rain.hours_per_quarter }
  }
}

// Of two totals for the same time, the larger is nearer the truth. Rounding can make an incomplete
// one the larger, so nothing is missing if either is complete.
fn better(first: Total, second: Total) -> Total {
  larger = if rank(first.amount) > rank(second.amount) { first } else { second }
  fewest_missing = min(first.missing_hours, second.missing_hours)
  is_tie = max(rank(first.amount), 0) == max(rank(second.amount), 0)
  if is_tie or fewest_missing == 0 {
    Total { ..larger, missing_hours: fewest_missing }
  } else {
    larger
  }
}

// Codes a total as 8khhh, where k is its kind and hhh the missing hours. A measured amount follows,
// in tenths of a millimeter, and then 99999 if the office should look for a report that crosses.
pub fn Total.groups(self) -> Text {
  // The office reads back the same kind, hours, amount and mark. No month has a thousand hours.
  claim if @missing_hours < 1000 { reads_as(result, self) }

  hours = @missing_hours.zero_pad(3)
  counted = match @amount {
    none => "8/{hours}"
    some(:zero) => "80{hours}"
    some(:trace) => "81{hours}"
    some(:measured(depth)) => "82{hours} {depth.units.zero_pad(5)}"
  }

  if @is_crossed { "{counted} 99999" } else { counted }
}
