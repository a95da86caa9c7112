// Checks, on every save, that the office still holds what the saved reports give. This works out
// what's due from the saved data alone, so it doesn't share a mistake in filing.stet.
import time
import ./bulletins { Bulletin, Bulletins, Subject }
import ./callers { Station }
import ./codes { CodeTable }
import ./derived
import ./hours { Hour }
import ./rain { Span }
import ./state { State }
import ./synop

pub fn says_what_reports_give(before: State, after: State) -> Bool {
  after.bulletins.all_issued_since(before.bulletins, bulletin => is_right(bulletin, before, after))
}

pub fn issues_what_changed(before: State, after: State) -> Bool {
  after.reports.all_changes(before.reports, ((station, hour), _, _) => {
    affected_by(before, after, station, hour).all(subject => {
      new_editions(before, after, station, subject) > 0
        or not is_outdated(before, after, station, subject)
    })
  })
}

pub fn issues_nothing_else(before: State, after: State) -> Bool {
  after.bulletins.all_issued_since(before.bulletins, bulletin => {
    new_editions(before, after, bulletin.station, bulletin.subject) == 1
      and is_outdated(before, after, bulletin.station, bulletin.subject)
  })
}

// A report's rain reaches back over its period, both as it was and as it is. The report may also
// show that the day and month of the station's latest one have ended.
fn affected_by(before: State, after: State, station: Station, hour: Hour) -> List<Subject> {
  claim result.has(:observation(hour.plus(3))) and result.has(:observation(hour.plus(24)))
  claim every back in 0..max(
    quarters_of(before, station, hour),
    quarters_of(after, station, hour),
  ) {
    day = rain.day_of(hour.plus(-6 * back))
    result.has(:day(day)) and result.has(:month(day.year_month()))
  }

  var subjects: List<Subject> = [0, 3, 24].map(later => Subject.observation(hour.plus(later)))
  quarters = max(quarters_of(before, station, hour), quarters_of(after, station, hour))
  covered = List.filled_by(quarters, back => hour.plus(-back * rain.hours_per_quarter))
  for each in covered + [before.latest_hour(station) else hour] {
    subjects.push_unique(:day(rain.day_of(each)))
    subjects.push_unique(:month(rain.day_of(each).year_month()))
  }

  subjects
}

// A report that has no rain still belongs to a day.
fn quarters_of(state: State, station: Station, hour: Hour) -> Int {
  state.reports.get((station, hour))?.observation.rain?.quarters else 1
}

// `affected_by` misses no trend: a report has no part in the pressures that any other starts from.
pub proof fn other_trends_stay(
  before: State,
  after: State,
  station: Station,
  hour: Hour,
  other: Hour,
) {
  require after.reports.differs_only_at(before.reports, (station, hour))

  claim if affected_by(before, after, station, hour) returns affected
      and before.earlier_pressures(station, other) returns was
      and after.earlier_pressures(station, other) returns now {
    affected.has(:observation(other)) or now == was
  }
}

// Nor a total: a report adds no rain to any other day, and takes none from it.
pub proof fn other_days_stay(
  before: State,
  after: State,
  station: Station,
  hour: Hour,
  day: time.Date,
  period: rain.Period,
) {
  require after.reports.differs_only_at(before.reports, (station, hour))

  claim if affected_by(before, after, station, hour) returns affected
      and before.rain_periods(station, rain.day_span(day)) returns was
      and after.rain_periods(station, rain.day_span(day)) returns now {
    (affected.has(:day(day)) and affected.has(:month(day.year_month())))
      or now.has(period) == was.has(period)
  }

  // All that a day gains or loses is the report's own period, if that covers some of it.
  spec span = rain.day_span(day)
  claim if before.rain_periods(station, span) returns was
      and after.rain_periods(station, span) returns now
      and now.has(period) != was.has(period) {
    Int(hour) == 6 * period.end and period.start < span.end and span.start < period.end
  }

  // The last quarter that the period and the day have in common.
  spec last = min(period.end, span.end)
  if span.start < last and period.start < last and Int(hour) == 6 * period.end {
    rain.quarters_tile_the_days(day, last)
  }
}

fn new_editions(before: State, after: State, station: Station, subject: Subject) -> Int {
  after.bulletins.editions(station, subject) - before.bulletins.editions(station, subject)
}

// Whether the change calls for a new edition. An observation's last one may be in an older code
// table, so it's worked out again.
fn is_outdated(before: State, after: State, station: Station, subject: Subject) -> Bool {
  due = due_groups(after, station, subject, before.bulletins)
  :observation(hour) = subject else return due != before.bulletins.latest_groups(station, subject)
  after.reports.get((station, hour)) != before.reports.get((station, hour))
    or due != due_groups(before, station, subject, before.bulletins)
}

// The office's code table isn't saved, so its figures can't be checked here.
fn is_right(bulletin: Bulletin, before: State, after: State) -> Bool {
  due = due_groups(after, bulletin.station, bulletin.subject, before.bulletins) else return false
  if bulletin.subject is not :observation(_) { return bulletin.groups == due }
  synop.without_table_figures(bulletin.groups) == synop.without_table_figures(due)
}

// What the saved reports give, with WMO's figures, or none if the subject isn't due a bulletin.
fn due_groups(state: State, station: Station, subject: Subject, held: Bulletins) -> Text? {
  days = match subject {
    :observation(hour) => {
      seen = state.reports.get((station, hour))?.observation else {
        if held.editions(station, subject) == 0 { return none }
        return synop.encode_nil(station, hour)
      }

      trends = derived.trends(seen, state.earlier_pressures(station, hour))
      return synop.encode(station, hour, seen, trends, CodeTable())
    }
    :day(day) => rain.day_span(day)
    :month(month) => rain.month_span(month)
  }

  if held.editions(station, subject) == 0 {
    if first_report_from(state, station, rain.hour_at(days.end)) is none { return none }
    if not is_reached(state, station, days) { return none }
  }

  "{station} {state.total(station, days).groups()}="
}

// Whether the station has reported during these days, or sent a period that covers some of them.
fn is_reached(state: State, station: Station, days: Span) -> Bool {
  first = first_report_from(state, station, rain.hour_at(days.start).plus(1))
  (first is some(hour) and hour <= rain.hour_at(days.end))
    or not state.rain_periods(station, days).is_empty()
}

fn first_report_from(state: State, station: Station, hour: Hour) -> Hour? {
  state.reports.all().under(station).from((station, hour)).limit(1).keys().first()?.1
}
