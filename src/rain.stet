// Rain reports. The gauge is read every six hours, so the rain day has four quarters, and a report
// covers one or more quarters, which may be in several days.
import time
import ./hours { Hour }

pub const hours_per_quarter = 6
pub const quarters_per_day = 4

pub type Millimeters = Decimal(1)
pub type Measured = Millimeters where it > 0

pub const max_depth: Millimeters = 2500  // in one report, and well above the world record for a day

// A trace is rain that fell, but was too little to measure. Missing rain has no Amount at all.
pub type Amount = zero | trace | measured(Measured)

pub const max_quarters = 40  // ten days
pub const max_hours = max_quarters * hours_per_quarter

pub type Quarters = Int where 1 <= it <= max_quarters

// The rain that fell in the last few quarters before an observation.
pub data Gauge { amount: Amount, quarters: Quarters }
  where amount is not :measured(depth) or depth <= max_depth

pub fn Amount.label(self) -> Text {
  match self {
    :zero => "0"
    :trace => "trace"
    :measured(depth) => depth.text()
  }
}

pub fn Gauge.hours(self) -> Int { @quarters * hours_per_quarter }

// The rain day that an hour falls in. The observation at 00 UTC ends the day before.
pub fn day_of(hour: Hour) -> time.Date { hour.plus(-1).date() }

// Whether a report for this hour may have this rain.
pub fn is_read_at(gauge: Gauge?, hour: Hour) -> Bool {
  gauge is none or boundary_at(hour) is not none
}

// ## Periods

// A time when the gauge is read, in quarters from the start of 1970.
pub type Boundary = Int

pub fn boundary_at(hour: Hour) -> Boundary? {
  claim every boundary: Boundary { (result == boundary) == (Int(hour) == 6 * boundary) }

  if Int(hour) % hours_per_quarter == 0 { Int(hour) / hours_per_quarter } else { none }
}

pub fn hour_at(boundary: Boundary) -> Hour {
  claim Int(result) == 6 * boundary

  Hour(boundary * hours_per_quarter)
}

pub data Span { start: Boundary, end: Boundary } where start < end

pub fn day_span(day: time.Date) -> Span {
  start = quarters_per_day * day.day_number()
  Span { start, end: start + quarters_per_day }
}

pub fn month_span(month: time.YearMonth) -> Span {
  // Each of the month's days is in it, and no part of any other.
  claim every day: time.Date {
    if day.year == month.year and day.month == month.month {
      result.start <= day_span(day).start and day_span(day).end <= result.end
    } else {
      day_span(day).end <= result.start or result.end <= day_span(day).start
    }
  }

  Span { start: day_span(month.first_day()).start, end: day_span(month.last_day()).end }
}

// Every quarter belongs to just one rain day, which is the one that `day_of` gives for its end.
pub proof fn quarters_tile_the_days(day: time.Date, end: Boundary) {
  require 4 * -719_528 < end <= 4 * 2_932_897  // the years 0 to 9999

  claim (day_span(day).start < end <= day_span(day).end) == (day_of(hour_at(end)) == day)
}

pub data Period { start: Boundary, end: Boundary, amount: Amount } where start < end

pub fn Gauge.period(self, end: Boundary) -> Period {
  Period { start: end - @quarters, end, amount: @amount }
}

pub fn Period.span(self) -> Span { Span { start: @start, end: @end } }

pub fn Period.lies_in(self, span: Span) -> Bool { span.start <= @start and @end <= span.end }

pub fn Period.crosses(self, boundary: Boundary) -> Bool { @start < boundary < @end }

pub spec fn Period.is_apart_from(self, other: Period) -> Bool {
  @end <= other.start or other.end <= @start
}

// It has no dates if it lies in this day.
pub fn Period.label(self, day: Span) -> Text {
  hours = if @lies_in(day) {
    (from, to) = ((@start - day.start) * hours_per_quarter, (@end - day.start) * hours_per_quarter)
    "{from.zero_pad(2)}-{to.zero_pad(2)}"
  } else {
    "{hour_at(@start).label()} to {hour_at(@end).label()}"
  }

  "{hours} UTC {@amount.label()}"
}
