// Finds a level for each of some points, given bounds on how far apart the levels may be.

// The level at `to` is at least `rise` above the level at `from`, or more than that if the bound is
// strict. A rise may be negative.
pub data Bound {
  from: Size,
  to: Size,
  rise: Int,
  is_strict: Bool = false,
  source: Size? = none,  // the caller's own number for what gave it, which `solve` doesn't read
}

pub type Outcome =
  | levels(in_steps: List<Int>, steps_per_rise: Size)
  | cycle(List<Size>)  // the positions of bounds that together would put a point above itself

// The first point is at level 0, and the bounds have to lead from it to every other.
//
// This is Bellman-Ford, which raises points until every bound is met, with Tarjan's subtree
// disassembly. Without that, each raise would ripple through all the later points, and a long chain
// would take quadratic time.
pub fn solve(point_count: Size, bounds: [Bound]) -> Outcome {
  // A strict bound asks for one more step. No finer steps would help, since a cycle has at most
  // `point_count` bounds, and so their extra steps never come to more than a rise of 1.
  steps_per_rise = point_count

  var leaving = List.filled(point_count, List<Size>())
  for at, bound in bounds { leaving[bound.from].push(at) }

  // A point's cause is the bound that last raised it.
  var causes: List<Size?> = List.filled(point_count, none)
  var levels = List.filled(point_count, Int.min_value()), waiting = Deque<Size>()
  var outdated = List<Size>()
  levels[0] = 0
  waiting.push_back(0)
  while waiting.pop_front() is some(from) {
    if from > 0 and causes[from] is none { continue }
    for at in leaving[from] {
      to = bounds[at].to
      level = levels[from] + bounds[at].rise * steps_per_rise + Int(bounds[at].is_strict)
      if level <= levels[to] { continue }

      // Each point whose level was worked out from this one will be raised again. It loses its
      // cause, and is passed over until then.
      list_dependents(to, bounds, leaving, causes, edit outdated)
      if outdated.has(from) { return :cycle(trace_back(at, bounds, causes)) }
      for point in outdated { causes[point] = none }

      levels[to] = level
      causes[to] = at
      waiting.push_back(to)
    }
  }

  :levels(levels, steps_per_rise)
}

// Fills `found` with a point and all that it has raised, whether directly or through others.
fn list_dependents(
  point: Size,
  bounds: [Bound],
  leaving: [List<Size>],
  causes: [Size?],
  edit found: List<Size>,
) {
  found.clear()
  found.push(point)
  var done = 0
  while done < found.size {
    for at in leaving[found[done]] {
      if causes[bounds[at].to] == at { found.push(bounds[at].to) }
    }

    done += 1
  }
}

// Follows the causes back from the bound that closes a cycle.
fn trace_back(closing: Size, bounds: [Bound], causes: [Size?]) -> List<Size> {
  var cycle: List<Size> = [closing], point = bounds[closing].from
  while point != bounds[closing].to {
    cause = causes[point] else panic("the causes lead back to where the cycle closes")
    cycle.push(cause)
    point = bounds[cause].from
  }

  cycle
}
