// These tests break the rules in `State.rules` on purpose, which the dialogue never does.
import ./samples { draft_of, hour }

fn is_allowed(before: State, after: State) -> Bool {
  var tx = saved_state.fake_tx("", Moment.epoch())
  saved_state.run_rules(before, after, edit tx)
  tx.broken_rule is none
}

// Adds a report that was checked as if the station had no others.
fn with_rain(state: State, time: Str, gauge: Str) -> State {
  var draft = draft_of(time, "rain {gauge}"), changed = copy state
  while draft.step(Nearby {}) is :ask(field) { draft.answer(field, "/", Nearby {}) }
  changed.reports.put(("91643", draft.hour), draft.finish(Nearby {}) else panic("it's ready"))
  changed
}

test "rain reports that contradict each other can't be saved" {
  before = with_rain(State {}, "2027-01-08T06", "4 6h")
  expect is_allowed(before, with_rain(before, "2027-01-08T12", "5 12h"))
  expect not is_allowed(before, with_rain(before, "2027-01-08T12", "3 12h"))
}

test "a bulletin can't be removed" {
  var issued = State {}
  _ = issued.bulletins.issue("91643", :observation(hour("2027-01-08T06")), "x=")
  expect is_allowed(State {}, issued)
  expect not is_allowed(issued, State {})
}
