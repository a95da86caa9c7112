// Rain reports. The gauge is read every six hours, so the rain day has four quarters, and a report
// covers one or more quarters, which may be in several days.
import time
import ./bounds { Bound }
import ./hours { Hour }

pub const hours_per_quarter = 6
pub const quarters_per_day = 4

pub type Millimeters = Decimal(1)
pub type Measured = Millimeters where it > 0

pub const max_depth: Millimeters = 2500  // in one report, and well above the world record for a day

// A trace is rain that fell, but was too little to measure. Missing rain has no Amount at all.
pub type Amount = zero | trace | measured(Measured)

pub const max_quarters = 40  // ten days
pub const max_hours = max_quarters * hours_per_quarter

pub type Quarters = Int where 1 <= it <= max_quarters

// The rain that fell in the last few quarters before an observation.
pub data Gauge { amount: Amount, quarters: Quarters }
  where amount is not :measured(depth) or depth <= max_depth

pub fn Amount.label(self) -> Text {
  match self {
    :zero => "0"
    :trace => "trace"
    :measured(depth) => depth.text()
  }
}

pub fn Gauge.hours(self) -> Int { @quarters * hours_per_quarter }

// The rain day that an hour falls in. The observation at 00 UTC ends the day before.
pub fn day_of(hour: Hour) -> time.Date { hour.plus(-1).date() }

// Whether a report for this hour may have this rain.
pub fn is_read_at(gauge: Gauge?, hour: Hour) -> Bool {
  gauge is none or boundary_at(hour) is not none
}

// ## Periods

// A time when the gauge is read, in quarters from the start of 1970.
pub type Boundary = Int

pub fn boundary_at(hour: Hour) -> Boundary? {
  claim every boundary: Boundary { (result == boundary) == (Int(hour) == 6 * boundary) }

  if Int(hour) % hours_per_quarter == 0 { Int(hour) / hours_per_quarter } else { none }
}

pub fn hour_at(boundary: Boundary) -> Hour {
  claim Int(result) == 6 * boundary

  Hour(boundary * hours_per_quarter)
}

pub data Span { start: Boundary, end: Boundary } where start < end

pub fn day_span(day: time.Date) -> Span {
  start = quarters_per_day * day.day_number()
  Span { start, end: start + quarters_per_day }
}

pub fn month_span(month: time.YearMonth) -> Span {
  // Each of the month's days is in it, and no part of any other.
  claim every day: time.Date {
    if day.year == month.year and day.month == month.month {
      result.start <= day_span(day).start and day_span(day).end <= result.end
    } else {
      day_span(day).end <= result.start or result.end <= day_span(day).start
    }
  }

  Span { start: day_span(month.first_day()).start, end: day_span(month.last_day()).end }
}

// Every quarter belongs to just one rain day, which is the one that `day_of` gives for its end.
pub proof fn quarters_tile_the_days(day: time.Date, end: Boundary) {
  require 4 * -719_528 < end <= 4 * 2_932_897  // the years 0 to 9999

  claim (day_span(day).start < end <= day_span(day).end) == (day_of(hour_at(end)) == day)
}

pub data Period { start: Boundary, end: Boundary, amount: Amount } where start < end

pub fn Gauge.period(self, end: Boundary) -> Period {
  Period { start: end - @quarters, end, amount: @amount }
}

pub fn Period.lies_in(self, span: Span) -> Bool { span.start <= @start and @end <= span.end }

pub fn Period.crosses(self, boundary: Boundary) -> Bool { @start < boundary < @end }

pub spec fn Period.is_apart_from(self, other: Period) -> Bool {
  @end <= other.start or other.end <= @start
}

// It has no dates if it lies in this day.
pub fn Period.label(self, day: Span) -> Text {
  hours = if @lies_in(day) {
    (from, to) = ((@start - day.start) * hours_per_quarter, (@end - day.start) * hours_per_quarter)
    "{from.zero_pad(2)}-{to.zero_pad(2)}"
  } else {
    "{hour_at(@start).label()} to {hour_at(@end).label()}"
  }

  "{hours} UTC {@amount.label()}"
}

// ## Reports that overlap

// The bounds that a report puts on the rain by its start and its end, in twentieths of a
// millimeter. Their points count from `origin`.
fn Period.bounds(self, origin: Boundary) -> (Bound, Bound) {
  (least, most) = match @amount {
    :zero => (0, 0)
    :trace => (0, 1)
    :measured(depth) => (2 * depth.units - 1, 2 * depth.units + 1)
  }

  (start, end) = (@start - origin, @end - origin)
  (
    Bound { from: start, to: end, rise: least, is_strict: @amount is :trace },
    Bound { from: end, to: start, rise: -most, is_strict: @amount is not :zero },
  )
}

// How much rain had fallen by each boundary from `start` on. None fell before or after those. It
// may be as fine as need be, since it's counted in steps, of which `fineness` make 0.05 mm.
pub data Rainfall { start: Boundary, fallen: List<Int>, fineness: Int }
  where fallen.size > 0 and fineness > 0

// How a gauge reads this many steps of rain.
spec fn is_read_as(steps: Int, fineness: Int, amount: Amount) -> Bool {
  match amount {
    :zero => steps == 0
    :trace => 0 < steps < fineness
    :measured(depth) => -fineness <= steps - 2 * depth.units * fineness < fineness
  }
}

pub spec fn Rainfall.by(self, time: Int) -> Int {
  @fallen[min(max(time - @start, 0), @fallen.size - 1)]
}

pub spec fn Rainfall.never_falls(self) -> Bool {
  every earlier: Int {
    every later: Int { earlier > later or @by(earlier) <= @by(later) }
  }
}

// Whether this rainfall would give these reports.
pub spec fn explains(rainfall: Rainfall, periods: [Period]) -> Bool {
  rainfall.never_falls() and every period in periods {
    is_read_as(
      rainfall.by(period.end) - rainfall.by(period.start),
      rainfall.fineness,
      period.amount,
    )
  }
}

fn Rainfall.gives(self, periods: [Period]) -> Bool {
  claim if result { explains(self, periods) }

  @fallen.is_sorted() and periods.all(period => {
    (low, high) = period.bounds(@start)
    @meets(low) and @meets(high)
  })
}

fn Rainfall.meets(self, bound: Bound) -> Bool {
  @fallen[bound.to] - @fallen[bound.from] >= bound.rise * @fineness + Int(bound.is_strict)
}

// Whether the rainfall meets a bound whose points count from `origin`.
spec fn Rainfall.keeps_to(self, bound: Bound, origin: Boundary) -> Bool {
  @by(origin + bound.to) - @by(origin + bound.from)
    >= bound.rise * @fineness + if bound.is_strict { 1 } else { 0 }
}

// Whether any rainfall that gives these reports meets these bounds.
spec fn follow_from(known: [Bound], periods: [Period], origin: Boundary) -> Bool {
  every rainfall: Rainfall {
    if explains(rainfall, periods) {
      every bound in known { rainfall.keeps_to(bound, origin) }
    }
  }
}

// The bounds along a path add up to one between its ends.
proof fn bounds_add_up(path: [Bound], rainfall: Rainfall, origin: Boundary) {
  require path.size > 0 and every at in 1..path.size { path[at].to == path[at - 1].from }
  require every bound in path { rainfall.keeps_to(bound, origin) }

  claim rainfall.by(origin + path[0].to) - rainfall.by(origin + path[path.size - 1].from)
    >= path.sum(bound => bound.rise) * rainfall.fineness + path.count(bound => bound.is_strict)

  if path.size > 1 { bounds_add_up(path[..path.size - 1], rainfall, origin) }
}

// Whether each bound leads to the one before it, and together they put a point above itself.
fn is_impossible(cycle: [Bound]) -> Bool {
  claim if result {
    every rainfall: Rainfall {
      every origin: Boundary {
        any bound in cycle { not rainfall.keeps_to(bound, origin) }
      }
    }
  }

  if cycle.is_empty() or cycle[0].to != cycle[cycle.size - 1].from { return false }
  for at in 1..cycle.size {
    if cycle[at].to != cycle[at - 1].from { return false }
  }

  rise = cycle.sum(bound => bound.rise)
  if rise < 0 or (rise == 0 and not cycle.any(bound => bound.is_strict)) { return false }

  prove every rainfall: Rainfall {
    every origin: Boundary {
      any bound in cycle { not rainfall.keeps_to(bound, origin) }
    }
  } by {
    if every bound in cycle { rainfall.keeps_to(bound, origin) } {
      bounds_add_up(cycle, rainfall, origin)
    }
  }

  true
}

// Returns some of the reports that can't all be true, or none if a rainfall could give them all.
pub fn find_conflict(periods: [Period]) -> List<Period>? {
  // **Reports that can all be true never conflict,** and any others do.
  claim (result is none) == any rainfall: Rainfall { explains(rainfall, periods) }

  start = periods.map(period => period.start).min() else 0
  end = periods.map(period => period.end).max() else 0

  // Each report gives two bounds on the rain that had fallen. After those, no quarter loses any.
  var known = List<Bound>()
  for period in periods {
    (low, high) = period.bounds(start)
    known.push(low)
    known.push(high)
  }

  for from in 0..end - start {
    invariant follow_from(known, periods, start)

    known.push(Bound { from, to: from + 1, rise: 0 })
  }

  match bounds.solve(end - start + 1, known) {
    :cycle(found) => {
      if not is_impossible(found.map(at => known[at])) { panic("no levels meet a cycle's bounds") }
      found.filter_map(at => periods.get(at / 2))
    }
    :levels(fallen) => {
      rainfall = Rainfall { start, fallen, fineness: fallen.size }
      if not rainfall.gives(periods) { panic("the levels meet every bound") }
      none
    }
  }
}

pub fn can_all_be_true(periods: [Period]) -> Bool {
  claim result == any rainfall: Rainfall { explains(rainfall, periods) }

  find_conflict(periods) is none
}

// Returns whether a reading of the gauge at `end` fits the station's other reports.
pub fn can_join(gauge: Gauge, end: Boundary, others: [Period]) -> Bool {
  claim result == any rainfall: Rainfall { explains(rainfall, others + [gauge.period(end)]) }

  can_all_be_true(others + [gauge.period(end)])
}
