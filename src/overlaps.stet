// Decides whether rain reports that overlap can all be true.
part proofs/overlaps

import ./bounds { Bound }
import ./rain { Boundary, Period }
import ./rainfall { Rainfall, explains }

// Returns some of the reports that can't all be true, or none if a rainfall could give them all.
pub fn find_conflict(periods: [Period]) -> List<Period>? {
  // **Reports that can all be true never conflict,** and any others do.
  claim (result is none) == any rainfall: Rainfall { explains(rainfall, periods) }

  start = periods.map(period => period.start).min() else 0
  end = periods.map(period => period.end).max() else 0

  var known = List<Bound>()
  for at, period in periods {
    (low, high) = bounds_of(period, start)
    known.push(Bound { ..low, source: at })
    known.push(Bound { ..high, source: at })
  }

  // No quarter loses any rain. That holds whatever is reported, so these bounds have no source.
  for from in 0..end - start {
    invariant follow_from(known, periods, start)

    known.push(Bound { from, to: from + 1, rise: 0 })
  }

  match bounds.solve(end - start + 1, known) {
    :cycle(found) => {
      cycle = found.map(at => known[at])
      if not is_impossible(cycle) { panic("no levels meet a cycle's bounds") }
      cycle.filter_map(bound => periods[try bound.source])
    }
    :levels(fallen, steps_per_rise) => {
      // A rise of 1 is 0.05 mm.
      rainfall = Rainfall { start, fallen, fineness: steps_per_rise }
      if not gives(rainfall, periods) { panic("the levels meet every bound") }
      none
    }
  }
}

pub fn can_all_be_true(periods: [Period]) -> Bool {
  claim result == any rainfall: Rainfall { explains(rainfall, periods) }

  find_conflict(periods) is none
}

// The bounds that a report puts on the rain by its start and its end, in twentieths of a
// millimeter. Their points count from `origin`.
fn bounds_of(period: Period, origin: Boundary) -> (Bound, Bound) {
  (least, most) = match period.amount {
    :zero => (0, 0)
    :trace => (0, 1)
    :measured(depth) => (2 * depth.units - 1, 2 * depth.units + 1)
  }

  (start, end) = (period.start - origin, period.end - origin)
  (
    Bound { from: start, to: end, rise: least, is_strict: period.amount is :trace },
    Bound { from: end, to: start, rise: -most, is_strict: period.amount is not :zero },
  )
}

// ## Checking the search's answer

fn gives(rainfall: Rainfall, periods: [Period]) -> Bool {
  claim if result { explains(rainfall, periods) }

  rainfall.fallen.is_sorted() and periods.all(period => {
    (low, high) = bounds_of(period, rainfall.start)
    meets(rainfall, low) and meets(rainfall, high)
  })
}

fn meets(rainfall: Rainfall, bound: Bound) -> Bool {
  rainfall.fallen[bound.to] - rainfall.fallen[bound.from]
    >= bound.rise * rainfall.fineness + Int(bound.is_strict)
}

// Whether each bound leads to the one before it, and together they put a point above itself.
fn is_impossible(cycle: [Bound]) -> Bool {
  claim if result {
    every rainfall: Rainfall {
      every origin: Boundary {
        any bound in cycle { not keeps_to(rainfall, bound, origin) }
      }
    }
  }

  if cycle.is_empty() or cycle[0].to != cycle[cycle.size - 1].from { return false }
  for at in 1..cycle.size {
    if cycle[at].to != cycle[at - 1].from { return false }
  }

  rise = cycle.sum(bound => bound.rise)
  if rise < 0 or (rise == 0 and not cycle.any(bound => bound.is_strict)) { return false }

  prove every rainfall: Rainfall {
    every origin: Boundary {
      any bound in cycle { not keeps_to(rainfall, bound, origin) }
    }
  } by {
    if every bound in cycle { keeps_to(rainfall, bound, origin) } {
      bounds_add_up(cycle, rainfall, origin)
    }
  }

  true
}
