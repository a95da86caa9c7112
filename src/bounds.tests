// Bounds that keep each point at least as high as the one before.
fn never_falling(point_count: Size) -> List<Bound> {
  List.filled_by(point_count - 1, from => Bound { from, to: from + 1, rise: 0 })
}

test "each point is raised no more than it has to be" {
  bounds = [Bound { from: 0, to: 3, rise: 10 }, Bound { from: 3, to: 1, rise: -4 }]
  expect solve(4, bounds + never_falling(4)) == :levels([0, 6, 6, 10].map(level => 4 * level), 4)
}

test "a cycle has just the bounds that contradict each other" {
  bounds = [
    Bound { from: 0, to: 3, rise: 1 },
    Bound { from: 1, to: 2, rise: 5 },
    Bound { from: 2, to: 1, rise: -4 },
  ]
  expect solve(4, bounds + never_falling(4)) is :cycle(found) and found.sorted() == [1, 2]
}

test "strict bounds on every point still fit within a rise of 1, but not of 0" {
  rising = List.filled_by(99, from => Bound { from, to: from + 1, rise: 0, is_strict: true })
  expect solve(100, rising + [Bound { from: 99, to: 0, rise: -1, is_strict: true }])
    is :levels(_, _)
  expect solve(100, rising + [Bound { from: 99, to: 0, rise: 0 }]) is :cycle(_)
}

type Point = Int where 0 <= it < 12
type Rise = Int where -20 <= it <= 8

test "the levels meet every bound, or else the cycle shows that none could" (
  drawn: List<(Point, Point, Rise, Bool)>,
) {
  bounds = drawn.map(((from, to, rise, is_strict)) => Bound { from, to, rise, is_strict })
    + never_falling(12)
  match solve(12, bounds) {
    :levels(levels, steps_per_rise) => {
      expect steps_per_rise > 0
      for bound in bounds {
        spare = levels[bound.to] - levels[bound.from] - steps_per_rise * bound.rise
        expect spare > 0 or (spare == 0 and not bound.is_strict)
      }
    }
    :cycle(found) => {
      rise = found.sum(at => bounds[at].rise)
      expect rise > 0 or (rise == 0 and found.any(at => bounds[at].is_strict))
      expect found.map(at => bounds[at].from).sorted() == found.map(at => bounds[at].to).sorted()
    }
  }
}
