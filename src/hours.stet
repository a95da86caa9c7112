// The hour that an observation is for. All times are UTC, since the stations lie on both sides of
// the date line.
import time

// An observer starts on the readings shortly before the hour.
const head_start = 15m

const first_year = 1900

// Counts from the start of 1970.
pub type Hour = distinct Int

pub fn containing(moment: Moment) -> Hour { Hour(moment.seconds().floor_div(3600)) }

// The latest hour that may be reported at this moment.
pub fn latest(now: Moment) -> Hour { containing(now + head_start) }

pub fn Hour.plus(self, hours: Int) -> Hour { Hour(Int(self) + hours) }

pub fn Hour.of_day(self) -> time.Hour { Int(self).floor_mod(24) }

pub fn Hour.date(self) -> time.Date { time.date(Moment.from_seconds(Int(self) * 3600)) }

pub fn Hour.label(self) -> Text { "{@date()}T{@of_day().zero_pad(2)}" }

// Reads "2027-01-08T06", or just "06" for the latest such hour.
pub fn parse(text: Str, now: Moment) -> Hour? {
  (first, second) = text.lower_ascii().cut('t')
  of_day = try time.Hour.of(try (second else first).parse_digits(10))
  if second is none {
    return latest(now).plus(-(latest(now).of_day() - of_day).floor_mod(24))
  }

  date = try time.Date.parse(first)
  if date.year < first_year { return none }
  containing(date.start_of_day()).plus(of_day)
}
