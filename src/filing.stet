// Files a finished report, and issues its bulletin.
import ./callers { Station }
import ./codes { CodeTable }
import ./derived
import ./drafts { Report }
import ./hours { Hour }
import ./readings { Observation }
import ./state { State }
import ./synop

pub fn groups(
  state: State,
  station: Station,
  hour: Hour,
  observation: Observation,
  codes: CodeTable,
) -> Text {
  trends = derived.trends(observation, state.nearby(station, hour).earlier)
  synop.encode(station, hour, observation, trends, codes)
}

// Returns the lines of the bulletins that it issued.
pub fn file(edit state: State, station: Station, report: Report, codes: CodeTable) -> List<Text> {
  state.reports.put((station, report.hour), report)
  coded = groups(state, station, report.hour, report.observation, codes)
  [state.bulletins.issue(station, :observation(report.hour), coded)]
}
