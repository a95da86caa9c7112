// Why no rainfall gives reports whose bounds form an impossible cycle.
part of overlaps

// Whether the rainfall meets a bound whose points count from `origin`.
spec fn keeps_to(rainfall: Rainfall, bound: Bound, origin: Boundary) -> Bool {
  rainfall.by(origin + bound.to) - rainfall.by(origin + bound.from)
    >= bound.rise * rainfall.fineness + if bound.is_strict { 1 } else { 0 }
}

// Whether any rainfall that gives these reports meets these bounds.
spec fn follow_from(known: [Bound], periods: [Period], origin: Boundary) -> Bool {
  every rainfall: Rainfall {
    if explains(rainfall, periods) {
      every bound in known { keeps_to(rainfall, bound, origin) }
    }
  }
}

// The bounds along a path add up to one between its ends.
proof fn bounds_add_up(path: [Bound], rainfall: Rainfall, origin: Boundary) {
  require path.size > 0 and every at in 1..path.size { path[at].to == path[at - 1].from }
  require every bound in path { keeps_to(rainfall, bound, origin) }

  claim rainfall.by(origin + path[0].to) - rainfall.by(origin + path[path.size - 1].from)
    >= path.sum(bound => bound.rise) * rainfall.fineness + path.count(bound => bound.is_strict)

  if path.size > 1 { bounds_add_up(path[..path.size - 1], rainfall, origin) }
}
