// Rain reports. The gauge is read every six hours, so the rain day has four quarters, and a report
// covers one or more of them.
import time
import ./hours { Hour }

const hours_per_quarter = 6

pub type Millimeters = Decimal(1)
pub type Measured = Millimeters where it > 0

pub const max_depth: Millimeters = 2500  // in one report, and well above the world record for a day

// A trace is rain that fell, but was too little to measure. Missing rain has no Amount at all.
pub type Amount = zero | trace | measured(Measured)

pub type Quarters = Int where 1 <= it <= 4

// The rain that fell in the last few quarters before an observation.
pub data Gauge { amount: Amount, quarters: Quarters }
  where amount is not :measured(depth) or depth <= max_depth

pub fn Amount.label(self) -> Text {
  match self {
    :zero => "0"
    :trace => "trace"
    :measured(depth) => depth.text()
  }
}

pub fn Gauge.hours(self) -> Int { @quarters * hours_per_quarter }

// The rain day that an hour falls in. The observation at 00 UTC ends the day before.
pub fn day_of(hour: Hour) -> time.Date { hour.plus(-1).date() }

// How many quarters of the rain day end at or before this hour, or none if the gauge isn't read.
pub fn quarters_until(hour: Hour) -> Quarters? {
  match hour.of_day() {
    6 => 1
    12 => 2
    18 => 3
    0 => 4
    else => none
  }
}
