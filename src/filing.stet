// Files a finished report, and issues its bulletin and any others that it affects.
import time
import ./bulletins { Subject }
import ./callers { Station }
import ./codes { CodeTable }
import ./derived
import ./drafts { Report }
import ./hours { Hour }
import ./rain
import ./readings { Observation }
import ./state { State }
import ./synop
import ./totals { Total }

pub fn groups(
  state: State,
  station: Station,
  hour: Hour,
  observation: Observation,
  codes: CodeTable,
) -> Text {
  trends = derived.trends(observation, state.nearby(station, hour).earlier)
  synop.encode(station, hour, observation, trends, codes)
}

// The report may be on time, late or a correction. Returns the lines of the bulletins it caused.
pub fn file(edit state: State, station: Station, report: Report, codes: CodeTable) -> List<Text> {
  hour = report.hour
  previous_latest = state.latest_hour(station) else hour
  old_pressure = state.pressure(station, hour)
  state.reports.put((station, hour), report)

  coded = groups(state, station, hour, report.observation, codes)
  var issued: List<Text> = [state.bulletins.issue(station, :observation(hour), coded)]
  if report.observation.pressure != old_pressure {
    issued += update_trends(edit state, station, hour, codes)
  }

  // This report may also be the first sign that an earlier day has ended.
  days = [min(previous_latest, hour), hour].map(each => rain.day_of(each))
  issued + update_totals(edit state, station, days, max(previous_latest, hour))
}

// Reissues the later reports whose pressure trends start from this hour.
fn update_trends(edit state: State, station: Station, hour: Hour, codes: CodeTable) -> List<Text> {
  var issued = List<Text>()
  for later in [hour.plus(derived.short_span), hour.plus(derived.long_span)] {
    report = state.reports.get((station, later)) else continue
    if report.observation.pressure is none { continue }
    coded = groups(state, station, later, report.observation, codes)
    issued.push(state.bulletins.update(station, :observation(later), coded) else continue)
  }

  issued
}

// A total is first issued when the station has reported at or after its end.
fn update_totals(
  edit state: State,
  station: Station,
  days: [time.Date],
  latest: Hour,
) -> List<Text> {
  var due = List<(Subject, Total)>()
  for day in days {
    if rain.hour_at(day, 4) <= latest { due.push((:day(day), state.day_total(station, day))) }
  }

  for month in days.map(day => day.year_month()) {
    if rain.hour_at(month.last_day(), 4) <= latest {
      due.push((:month(month), state.month_total(station, month)))
    }
  }

  var issued = List<Text>()
  for (subject, total) in due {
    line = state.bulletins.update(station, subject, "{station} {total.groups()}=") else continue
    issued.push(line)
  }

  issued
}
