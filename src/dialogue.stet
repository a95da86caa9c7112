// The dialogue with an observer, one line at a time. Nothing here waits.
import ./callers { Station }
import ./drafts { Draft }
import ./hours { Hour }
import ./refusal { Refusal }
import ./requests { Request }
import ./state { State }

const max_drafts = 48  // for each station

// What a connection remembers between lines.
pub type Session { station: Station, open: Hour? = none }

pub fn Session.new(station: Station) -> Session { Session { station } }

// Carries out a request, and returns the lines that come before the next prompt. If it fails, the
// caller has to discard its edits.
pub fn Session.apply(edit self, edit state: State, request: Request) -> List<Text> {
  match request {
    :repeat => []
    :observe(hour) => @observe(edit state, hour)
    :cancel => {
      hour = @open else fail Refusal("no report is open")
      state.drafts.remove((@station, hour))
      @open = none
      ["= {hour.label()} canceled"]
    }
  }
}

fn Session.observe(edit self, edit state: State, hour: Hour) -> List<Text> {
  @open = hour
  if state.drafts.has((@station, hour)) { return ["= {hour.label()} resumed"] }
  if state.drafts.count_under(@station) >= max_drafts {
    fail Refusal("too many unfinished reports: finish or cancel one")
  }

  state.drafts.insert((@station, hour), Draft(hour))
  ["= {hour.label()} started"]
}

// Returns the lines that end a reply. The last one is the question.
pub fn Session.prompt(self, state: State) -> List<Text> {
  if @open is not none { return ["? CANCEL"] }

  unfinished = state.unfinished(@station).map(hour => hour.label())
  if unfinished.is_empty() { return ["? command"] }
  ["= unfinished: {unfinished.join(" ")}", "? command"]
}
