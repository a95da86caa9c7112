// Why the totals of stretches that no period joins add up to the total of them all.
part of totals

spec fn is_cut_at(middle: Int, periods: [Period], start: Int, end: Int) -> Bool {
  start <= middle <= end
    and every period in periods { not (start <= period.start < middle < period.end <= end) }
}

proof fn totals_add_up(
  first: Total,
  second: Total,
  both: Total,
  periods: [Period],
  start: Boundary,
  middle: Boundary,
  end: Boundary,
) {
  require end - start <= Size.max_items()
  require is_cut_at(middle, periods, start, end) and both == first.plus(second)
  require is_total_of(first, periods, start, middle) and is_total_of(second, periods, middle, end)

  claim is_total_of(both, periods, start, end)

  // What the two totals count can be put end to end.
  prove every early: List<Span> {
    every late: List<Span> {
      if is_rain_of(early, first, periods, start, middle)
          and is_rain_of(late, second, periods, middle, end) {
        is_rain_of(early + late, both, periods, start, end)
      }
    }
  } by {
    join_spans(early, late, start, middle, end)
  }

  prove every early: List<Period> {
    every late: List<Period> {
      if is_choice(early, periods, start, middle) and is_choice(late, periods, middle, end) {
        is_choice(early + late, periods, start, end)
          and depth_of(early + late) == depth_of(early) + depth_of(late)
      }
    }
  } by {
    join_choices(early, late, periods, start, middle, end)
  }

  // And any rival choice falls into two parts, neither of which beats its own total.
  prove every chosen: List<Period> {
    if is_choice(chosen, periods, start, end) { is_no_better(chosen, both, periods, start, end) }
  } by {
    split_choice(chosen, periods, start, middle, end)
  }

  prove every period in periods { includes(both.amount, period, start, end) }
}

proof fn join_spans(early: [Span], late: [Span], start: Int, middle: Int, end: Int) {
  require are_apart(early, start, middle) and are_apart(late, middle, end)

  claim are_apart(early + late, start, end)

  if late.last() is some(last) {
    join_spans(early, late[..late.size - 1], start, middle, last.start)
  }
}

proof fn join_choices(
  early: [Period],
  late: [Period],
  periods: [Period],
  start: Int,
  middle: Int,
  end: Int,
) {
  require is_choice(early, periods, start, middle) and is_choice(late, periods, middle, end)

  claim is_choice(early + late, periods, start, end)

  if late.last() is some(last) {
    join_choices(early, late[..late.size - 1], periods, start, middle, last.start)
  }
}

// The part of a choice that ends by a boundary, and the rest.
spec fn up_to(middle: Int, chosen: [Period]) -> [Period] {
  last = chosen.last() else return []
  if last.end <= middle { chosen } else { up_to(middle, chosen[..chosen.size - 1]) }
}

spec fn beyond(middle: Int, chosen: [Period]) -> [Period] {
  last = chosen.last() else return []
  if last.end <= middle { [] } else { beyond(middle, chosen[..chosen.size - 1]) + [last] }
}

proof fn split_choice(chosen: [Period], periods: [Period], start: Int, middle: Int, end: Int) {
  require is_cut_at(middle, periods, start, end) and is_choice(chosen, periods, start, end)
  decreases end - middle

  spec early = up_to(middle, chosen)
  spec late = beyond(middle, chosen)
  claim is_choice(early, periods, start, middle) and is_choice(late, periods, middle, end)
  claim depth_of(chosen) == depth_of(early) + depth_of(late)
  claim hours_left_out(chosen, periods, start, end)
    == hours_left_out(early, periods, start, middle) + hours_left_out(late, periods, middle, end)

  if chosen.last() is some(last) and middle < last.end and last.end == end {
    split_choice(chosen[..chosen.size - 1], periods, start, middle, last.start)
  } else if middle < end {
    split_choice(chosen, periods, start, middle, end - 1)
  }
}
