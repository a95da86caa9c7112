// Files or withdraws a report, and issues its bulletin and any others that it affects.
import time
import ./bulletins { Subject }
import ./callers { Station }
import ./codes { CodeTable }
import ./derived
import ./drafts { Report }
import ./hours { Hour }
import ./rain { Gauge, Span }
import ./readings { Observation }
import ./state { State }
import ./synop

pub fn groups(
  state: State,
  station: Station,
  hour: Hour,
  observation: Observation,
  codes: CodeTable,
) -> Text {
  trends = derived.trends(observation, state.earlier_pressures(station, hour))
  synop.encode(station, hour, observation, trends, codes)
}

// The report may be on time, late or a correction. Returns the lines of the bulletins it caused.
pub fn file(edit state: State, station: Station, report: Report, codes: CodeTable) -> List<Text> {
  claim state.reports.differs_only_at(old state.reports, (station, report.hour))
  claim if succeeds {
    state.reports.row((station, report.hour)) is some(saved) and identical(saved, report)
  }

  set_report(edit state, station, report.hour, report, codes)
}

// Takes back a report that was sent. Returns the lines of the bulletins that this caused.
pub fn withdraw(edit state: State, station: Station, hour: Hour, codes: CodeTable) -> List<Text> {
  set_report(edit state, station, hour, none, codes)
}

fn set_report(
  edit state: State,
  station: Station,
  hour: Hour,
  report: Report?,
  codes: CodeTable,
) -> List<Text> {
  previous_latest = state.latest_hour(station) else hour
  replaced = state.reports.get((station, hour))?.observation.rain
  followers = trend_followers(state, station, hour, codes)
  coded = if report is some(sent) {
    state.reports.put((station, hour), sent)
    groups(state, station, hour, sent.observation, codes)
  } else {
    state.reports.remove((station, hour))
    synop.encode_nil(station, hour)
  }

  var issued: List<Text> = [state.bulletins.issue(station, :observation(hour), coded)]
  issued += update_trends(edit state, station, followers, codes)

  var days = first_day(hour, [replaced, report?.observation.rain]).through(rain.day_of(hour))

  // This report may also be the first sign that an earlier day has ended.
  if rain.day_of(previous_latest).is_before(days[0]) {
    days.insert(0, rain.day_of(previous_latest))
  }

  issued + update_totals(edit state, station, days)
}

// The earliest day that a report for this hour reaches with any of these readings of the gauge.
fn first_day(hour: Hour, gauges: [Gauge?]) -> time.Date {
  longest = gauges.filter_map(gauge => gauge?.hours()).max() else 1
  rain.day_of(hour.plus(1 - longest))
}

// A later report whose pressure trend starts from the one being filed, with its groups before that.
data Follower { report: Report, groups: Text }

fn trend_followers(state: State, station: Station, hour: Hour, codes: CodeTable) -> List<Follower> {
  [hour.plus(derived.short_span), hour.plus(derived.long_span)].filter_map(later => {
    report = try state.reports.get((station, later))
    Follower { report, groups: groups(state, station, later, report.observation, codes) }
  })
}

// The latest edition can't show whether a trend has changed, since it may be in an older code
// table.
fn update_trends(
  edit state: State,
  station: Station,
  followers: [Follower],
  codes: CodeTable,
) -> List<Text> {
  var issued = List<Text>()
  for follower in followers {
    later = follower.report
    coded = groups(state, station, later.hour, later.observation, codes)
    if coded != follower.groups {
      issued.push(state.bulletins.issue(station, :observation(later.hour), coded))
    }
  }

  issued
}

// A total is first issued when the station has reported at or after its end. From then on it's kept
// up to date, even if that report is withdrawn.
fn update_totals(edit state: State, station: Station, days: [time.Date]) -> List<Text> {
  var reached = List<(Subject, Span)>()
  for day in days { reached.push((:day(day), rain.day_span(day))) }

  var months = days.map(day => day.year_month())
  months.dedup()
  for month in months { reached.push((:month(month), rain.month_span(month))) }

  latest = state.latest_hour(station)
  var issued = List<Text>()
  for (subject, span) in reached {
    has_ended = latest is some(hour) and rain.hour_at(span.end) <= hour
    if not has_ended and state.bulletins.editions(station, subject) == 0 { continue }
    total = state.total(station, span)
    line = state.bulletins.update(station, subject, "{station} {total.groups()}=") else continue
    issued.push(line)
  }

  issued
}
