// Files a finished report, and issues its bulletin and any others that it affects.
import time
import ./bulletins { Subject }
import ./callers { Station }
import ./codes { CodeTable }
import ./derived
import ./drafts { Report }
import ./hours { Hour }
import ./rain { Gauge }
import ./readings { Observation }
import ./state { State }
import ./synop
import ./totals { Total }

pub fn groups(
  state: State,
  station: Station,
  hour: Hour,
  observation: Observation,
  codes: CodeTable,
) -> Text {
  trends = derived.trends(observation, state.earlier_pressures(station, hour))
  synop.encode(station, hour, observation, trends, codes)
}

// The report may be on time, late or a correction. Returns the lines of the bulletins it caused.
pub fn file(edit state: State, station: Station, report: Report, codes: CodeTable) -> List<Text> {
  claim state.reports.differs_only_at(old state.reports, (station, report.hour))
  claim if succeeds {
    state.reports.row((station, report.hour)) is some(saved) and identical(saved, report)
  }

  hour = report.hour
  previous_latest = state.latest_hour(station) else hour
  replaced = state.reports.get((station, hour))?.observation.rain
  followers = trend_followers(state, station, hour, codes)
  state.reports.put((station, hour), report)

  coded = groups(state, station, hour, report.observation, codes)
  var issued: List<Text> = [state.bulletins.issue(station, :observation(hour), coded)]
  issued += update_trends(edit state, station, followers, codes)

  var days = first_day(hour, [replaced, report.observation.rain]).through(rain.day_of(hour))

  // This report may also be the first sign that an earlier day has ended.
  if rain.day_of(previous_latest).is_before(days[0]) {
    days.insert(0, rain.day_of(previous_latest))
  }

  issued + update_totals(edit state, station, days, max(previous_latest, hour))
}

// The earliest day that a report for this hour reaches with any of these readings of the gauge.
fn first_day(hour: Hour, gauges: [Gauge?]) -> time.Date {
  longest = gauges.filter_map(gauge => gauge?.hours()).max() else 1
  rain.day_of(hour.plus(1 - longest))
}

// A later report whose pressure trend starts from the one being filed, with its groups before that.
data Follower { report: Report, groups: Text }

fn trend_followers(state: State, station: Station, hour: Hour, codes: CodeTable) -> List<Follower> {
  [hour.plus(derived.short_span), hour.plus(derived.long_span)].filter_map(later => {
    report = try state.reports.get((station, later))
    Follower { report, groups: groups(state, station, later, report.observation, codes) }
  })
}

// The latest edition can't show whether a trend has changed, since it may be in an older code
// table.
fn update_trends(
  edit state: State,
  station: Station,
  followers: [Follower],
  codes: CodeTable,
) -> List<Text> {
  var issued = List<Text>()
  for follower in followers {
    later = follower.report
    coded = groups(state, station, later.hour, later.observation, codes)
    if coded != follower.groups {
      issued.push(state.bulletins.issue(station, :observation(later.hour), coded))
    }
  }

  issued
}

// A total is first issued when the station has reported at or after its end.
fn update_totals(
  edit state: State,
  station: Station,
  days: [time.Date],
  latest: Hour,
) -> List<Text> {
  var due = List<(Subject, Total)>()
  for day in days {
    span = rain.day_span(day)
    if rain.hour_at(span.end) <= latest { due.push((:day(day), state.total(station, span))) }
  }

  var months = days.map(day => day.year_month())
  months.dedup()
  for month in months {
    span = rain.month_span(month)
    if rain.hour_at(span.end) <= latest { due.push((:month(month), state.total(station, span))) }
  }

  var issued = List<Text>()
  for (subject, total) in due {
    line = state.bulletins.update(station, subject, "{station} {total.groups()}=") else continue
    issued.push(line)
  }

  issued
}
