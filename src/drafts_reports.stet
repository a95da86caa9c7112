// A finished report, which has passed every check.
part of drafts

// Only `Draft.finish` makes one, so nothing can be filed without passing the checks.
pub type Report {
  pub readonly hour: Hour,
  pub readonly observation: Observation,
  gaps: List<Gap>,
  confirmed: List<Extreme>,
}
  // So its rain ends at a boundary, where the totals and the checks will find it.
  claim rain.is_read_at(@observation.rain, @hour)

pub Report is store.Row

pub fn Draft.finish(self, nearby: Nearby) -> Report? {
  // **The checks can't be skipped,** and nothing else holds up a report.
  spec is_believable = believable.is_believable(@observation, nearby)
  spec is_confirmed = every extreme: Extreme {
    if rare.is_in(extreme, @observation, nearby) { @confirmed.has(extreme) }
  }

  claim (result is not none) == (@next_question() is none and is_believable and is_confirmed)
  claim if result is some(report) {
    report.hour == @hour and report.observation == @observation and report.confirmed == @confirmed
  }

  claim if result is some(report) { report.passes_checks(nearby) }

  if @step(nearby) is not :ready { return none }
  Report { hour: @hour, observation: @observation, gaps: @gaps, confirmed: @confirmed }
}

pub fn Report.passes_checks(self, nearby: Nearby) -> Bool {
  claim result
    == (believable.is_believable(@observation, nearby) and every extreme: Extreme {
      if rare.is_in(extreme, @observation, nearby) { @confirmed.has(extreme) }
    })

  conflicts.find(@observation, nearby).conflicts.is_empty()
    and extremes.find(@observation, nearby).all(extreme => @confirmed.has(extreme))
}

pub fn Report.given(self) -> List<(Field, Answer)> { answers_in(@observation, @gaps, Field.all) }

pub fn Report.reopen(self) -> Draft {
  Draft { hour: @hour, observation: @observation, gaps: @gaps, confirmed: @confirmed }
}
