// Rain reports. The gauge is read every six hours, so the rain day has four quarters, and a report
// covers one or more of them.
import time
import ./hours { Hour }

pub const hours_per_quarter = 6

pub type Millimeters = Decimal(1)
pub type Measured = Millimeters where it > 0

pub const max_depth: Millimeters = 2500  // in one report, and well above the world record for a day

// A trace is rain that fell, but was too little to measure. Missing rain has no Amount at all.
pub type Amount = zero | trace | measured(Measured)

pub type Quarters = Int where 1 <= it <= 4

// The rain that fell in the last few quarters before an observation.
pub data Gauge { amount: Amount, quarters: Quarters }
  where amount is not :measured(depth) or depth <= max_depth

pub fn Amount.label(self) -> Text {
  match self {
    :zero => "0"
    :trace => "trace"
    :measured(depth) => depth.text()
  }
}

pub fn Gauge.hours(self) -> Int { @quarters * hours_per_quarter }

// The rain day that an hour falls in. The observation at 00 UTC ends the day before.
pub fn day_of(hour: Hour) -> time.Date { hour.plus(-1).date() }

// How many quarters of the rain day end at or before this hour, or none if the gauge isn't read.
pub fn quarters_until(hour: Hour) -> Quarters? {
  match hour.of_day() {
    6 => 1
    12 => 2
    18 => 3
    0 => 4
    else => none
  }
}

// ## Reports that overlap

// A time in the rain day, in quarters from its start.
pub type Boundary = Int where 0 <= it <= 4

pub fn hour_at(day: time.Date, boundary: Boundary) -> Hour {
  claim Int(result) == 24 * day.day_number() + 6 * boundary

  hours.containing(day.start_of_day()).plus(boundary * hours_per_quarter)
}

// Every reading of the gauge belongs to just one rain day, which is the one that `day_of` gives.
pub proof fn gauge_hours_tile_the_days(day: time.Date, end: Quarters, hour: Hour) {
  require 24 * -719_528 < Int(hour) <= 24 * 2_932_897  // the years 0 to 9999

  claim (hour_at(day, end) == hour) == (day_of(hour) == day and quarters_until(hour) == end)
}

// Whether a report for this hour may have this rain: the gauge is read then, and the period lies
// inside the rain day.
pub fn fits_its_day(gauge: Gauge?, hour: Hour) -> Bool {
  gauge is not some(given) or given.quarters <= (quarters_until(hour) else 0)
}

pub data Period { start: Boundary, end: Boundary, amount: Amount } where start < end

pub fn Gauge.period(self, end: Quarters) -> Period {
  Period { start: end - @quarters, end, amount: @amount }
}

pub fn Period.label(self) -> Text {
  (from, to) = (@start * hours_per_quarter, @end * hours_per_quarter)
  "{from.zero_pad(2)}-{to.zero_pad(2)} UTC {@amount.label()}"
}

// The least and the most rain that would be read as this amount, in hundredths of a millimeter.
fn Amount.limits(self) -> (Int, Int) {
  match self {
    :zero => (0, 0)
    :trace => (1, 4)
    :measured(depth) => (10 * depth.units - 5, 10 * depth.units + 4)
  }
}

// How a gauge reads this many hundredths of a millimeter.
spec fn is_read_as(hundredths: Int, amount: Amount) -> Bool {
  match amount {
    :zero => hundredths == 0
    :trace => 0 < hundredths < 5
    :measured(depth) => (hundredths + 5) / 10 == depth.units
  }
}

// `fallen` is a rainfall that would give these reports: the hundredths of a millimeter that had
// fallen by each boundary.
pub spec fn explains(fallen: [Int; 5], periods: [Period]) -> Bool {
  fallen[0] <= fallen[1] <= fallen[2] <= fallen[3] <= fallen[4] and every period in periods {
    is_read_as(fallen[period.end] - fallen[period.start], period.amount)
  }
}

// Returns whether some rainfall could have given all of one day's reports. This is Bellman-Ford:
// it raises the rain that had fallen by each boundary until every report fits, which takes no more
// rounds than there are boundaries unless the reports contradict each other.
pub fn can_all_be_true(periods: [Period]) -> Bool {
  claim if result {
    any fallen: [Int; 5] { explains(fallen, periods) }
  }

  var fallen = [0; 5]
  for _ in 0..fallen.size {
    before = copy fallen
    for at in 1..fallen.size {
      invariant every done in 1..at { fallen[done - 1] <= fallen[done] }

      fallen[at] = max(fallen[at], fallen[at - 1])
    }

    for done, period in periods {
      invariant every at in 0..5 { before[at] <= fallen[at] }
      invariant if every at in 0..5 { fallen[at] == before[at] } {
        explains(fallen, periods[..done])
      }

      (least, most) = period.amount.limits()
      fallen[period.end] = max(fallen[period.end], fallen[period.start] + least)
      fallen[period.start] = max(fallen[period.start], fallen[period.end] - most)
    }

    if fallen == before { return true }
  }

  false
}

// Returns whether a reading of the gauge at `end` fits the day's other reports.
pub fn can_join(gauge: Gauge, end: Quarters, others: [Period]) -> Bool {
  claim if result {
    any fallen: [Int; 5] { explains(fallen, others + [gauge.period(end)]) }
  }

  can_all_be_true(others + [gauge.period(end)])
}
