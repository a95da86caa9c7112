// These tests break the rules in `State.rules` on purpose, which the dialogue never does.
import json
import time
import ./bulletins { Subject }
import ./codes { CodeTable }
import ./filing
import ./samples { filed, hour, report }

// Returns the name of the first rule that the change breaks, or else "".
fn broken_rule(before: State, after: State, caller: Str = "91643") -> Text {
  var tx = saved_state.fake_tx(caller, Moment.epoch())
  saved_state.run_rules(before, after, edit tx)
  tx.broken_rule?.text() else ""
}

test "rain reports that contradict each other can't be saved, in turn or together" {
  before = filed(State {}, "2027-01-08T06", "rain 4 6h")
  expect broken_rule(before, filed(before, "2027-01-08T12", "rain 5 12h")) == ""

  after = filed(before, "2027-01-08T12", "rain 3 12h")
  expect broken_rule(before, after) == "a report passes its checks against the station's others"
  expect broken_rule(State {}, after) == "a station's rain reports agree with each other"
}

test "nor can those that only contradict each other through a chain of overlaps" {
  first = filed(State {}, "2026-03-02T00", "rain 10 12h")
  before = filed(first, "2026-03-02T06", "rain 50 12h")
  expect broken_rule(before, filed(before, "2026-03-02T12", "rain 39.9 12h")) == ""

  after = filed(before, "2026-03-02T12", "rain 39.8 12h")
  expect not rain_agrees(before, after)
  expect broken_rule(before, after) == "a report passes its checks against the station's others"
  expect broken_rule(first, after) == "a station's rain reports agree with each other"
}

test "a report can't be saved with an extreme that's only seen beside the station's others" {
  before = filed(State {}, "2027-01-08T03", "pressure 1010")
  expect broken_rule(before, filed(before, "2027-01-08T06", "pressure 1005.1")) == ""
  expect broken_rule(before, filed(before, "2027-01-08T06", "pressure 1005"))
    == "a report passes its checks against the station's others"
}

test "a report can't be saved against another's period, but an old conflict stops no other" {
  before = filed(State {}, "2026-03-02T03", "dry 32.5; pressure 1009")
  in_conflict = filed(before, "2026-03-02T12", "max 28")
  expect broken_rule(before, in_conflict)
    == "a report passes its checks against the station's others"

  // This reissues the report for 03 UTC, with its trend.
  expect broken_rule(in_conflict, filed(in_conflict, "2026-03-02T00", "dry 28; pressure 1009"))
    == ""
}

test "a report can't be saved under another hour" {
  var after = State {}
  after.reports.put(("91643", hour("2027-01-08T03")), report("2027-01-08T06", ""))
  expect broken_rule(State {}, after) == "a report passes its checks against the station's others"
}

test "a bulletin can't be removed, and nor can its report without a word to the office" {
  issued = filed(State {}, "2027-01-08T06", "")
  expect broken_rule(State {}, issued) == ""
  expect broken_rule(issued, State {}) == "a bulletin is never changed"

  var removed = copy issued
  removed.reports.remove(("91643", hour("2027-01-08T06")))
  expect broken_rule(issued, removed) == "whatever has changed is issued"
}

test "nobody but the station can add or remove its drafts, reports or bulletins" {
  key: (Station, Hour) = ("91643", hour("2027-01-08T06"))
  var with_draft = State {}, with_report = State {}, with_bulletin = State {}
  with_draft.drafts.put(key, Draft(key.1))
  with_report.reports.put(key, report("2027-01-08T06", ""))
  _ = with_bulletin.bulletins.issue(key.0, :observation(key.1), "x=")
  expect broken_rule(State {}, with_draft) == ""

  stranger = each("91610", "office", "")
  refused = "a change touches only its caller's station"
  expect broken_rule(State {}, with_draft, stranger) == refused
  expect broken_rule(with_draft, State {}, stranger) == refused
  expect broken_rule(State {}, with_report, stranger) == refused
  expect broken_rule(with_report, State {}, stranger) == refused
  expect broken_rule(State {}, with_bulletin, stranger) == refused
}

test "a login can't be forgotten, or replaced by an older one or by another station" {
  var earlier = State {}, later = State {}
  earlier.logins.put("91643", 1)
  later.logins.put("91643", 2)
  expect broken_rule(earlier, later) == ""

  refused = "only a station's newer login replaces its last"
  expect broken_rule(later, each(copy earlier, State {})) == refused
  expect broken_rule(earlier, later, "91610") == refused
}

// ## What's issued

fn day(text: Str) -> Subject { :day(time.Date.parse(text) else panic("that's a day")) }

fn month(text: Str) -> Subject {
  :month(time.YearMonth.parse(text) else panic("that's a month"))
}

fn end_of_january() -> State {
  var state = filed(State {}, "2027-01-31T06", "pressure 1010; rain 4 6h")
  for time in ["2027-01-31T09", "2027-01-31T12", "2027-02-01T06"] {
    state = filed(state, time, "pressure 1010")
  }

  state
}

// The change from `before` to `whole`, but with only these of the bulletins that it issued.
fn with_only(before: State, whole: State, subjects: [Subject]) -> State {
  var after = copy whole
  after.bulletins = copy before.bulletins
  for subject in subjects {
    groups = whole.bulletins.latest_groups("91643", subject) else panic("it was issued")
    _ = after.bulletins.issue("91643", subject, groups)
  }

  after
}

fn filed_with_only(before: State, time: Str, answers: Str, subjects: [Subject]) -> State {
  with_only(before, filed(before, time, answers), subjects)
}

// Returns the rule that's broken if a correction of the first report issues these bulletins.
fn correction_breaks(subjects: [Subject]) -> Text {
  before = end_of_january()
  broken_rule(
    before,
    filed_with_only(before, "2027-01-31T06", "pressure 1011; rain 5 6h", subjects),
  )
}

test "a correction can't leave out a bulletin that it changes, or add one that it doesn't" {
  changed: List<Subject> = [
    :observation(hour("2027-01-31T06")),
    :observation(hour("2027-01-31T09")),
    :observation(hour("2027-02-01T06")),
    day("2027-01-31"),
    month("2027-01"),
  ]
  expect correction_breaks(changed) == ""
  expect correction_breaks(changed + [:observation(hour("2027-01-31T12"))])
    == "nothing else is issued"
  for one in changed {
    expect correction_breaks(changed.filter(it => it != one)) == "whatever has changed is issued"
    expect correction_breaks(changed + [one]) == "nothing else is issued"
  }
}

test "a report can't leave out the totals that it closes" {
  before = end_of_january()
  own = Subject.observation(hour("2027-03-05T03"))
  one_total = each(day("2027-02-01"), month("2027-02"))
  expect broken_rule(before, filed(before, "2027-03-05T03", "")) == ""
  expect broken_rule(before, filed_with_only(before, "2027-03-05T03", "", [own, one_total]))
    == "whatever has changed is issued"
}

test "a report can't leave out a day or a month that its period covers, or used to cover" {
  own = Subject.observation(hour("2027-02-02T00"))
  totals = [day("2027-01-31"), day("2027-02-01"), month("2027-01")]
  covered = filed(State {}, "2027-02-02T00", "rain 0 48h")
  (before, answers) = each((State {}, "rain 0 48h"), (covered, "rain /"))
  expect broken_rule(before, filed_with_only(before, "2027-02-02T00", answers, [own] + totals))
    == ""
  for one in totals {
    issued = [own] + totals.filter(it => it != one)
    expect broken_rule(before, filed_with_only(before, "2027-02-02T00", answers, issued))
      == "whatever has changed is issued"
  }
}

test "a bulletin can't differ from the reports, come early, or be for a time that has none" {
  before = end_of_january()
  (subject, groups) = each(
    (day("2027-01-31"), "91643 82018 00041="),
    (month("2027-01"), "91643 82738 00041="),
    (day("2027-02-01"), "91643 8/024="),
    (day("2027-01-30"), "91643 8/024="),
    (Subject.observation(hour("2027-01-31T09")), "AAXX 31094 91643 43/// ///// 30100 54001="),
    (Subject.observation(hour("2027-01-31T10")), "AAXX 31104 91643 43/// /////="),
    (Subject.observation(hour("2027-01-31T09")), "AAXX 31094 91643 NIL="),
    (Subject.observation(hour("2027-01-31T10")), "AAXX 31104 91643 NIL="),
  )
  var after = copy before
  _ = after.bulletins.issue("91643", subject, groups)
  expect broken_rule(before, after) == "a bulletin says what the reports give"
}

test "a correction is allowed after the code table has changed" {
  before = end_of_january()
  codes =
    json.decode<CodeTable>(`{"weather": {"fine": 0}, "tendency": {"steady": 7, "falling": 4}}`)
  answers = "pressure {each(1010, 1011)}; weather fine; rain 4 6h"
  expect broken_rule(before, filed(before, "2027-01-31T06", answers, codes)) == ""
}

// ## Withdrawals

fn withdrawn(before: State, time: Str) -> State {
  var after = copy before
  _ = filing.withdraw(edit after, "91643", hour(time), CodeTable())
  after
}

test "a withdrawal can't leave out a bulletin, even for a total that only its report closed" {
  before = filed(State {}, "2027-02-01T00", "rain 4 6h")
  whole = withdrawn(before, "2027-02-01T00")
  expect broken_rule(before, whole) == ""

  changed = [Subject.observation(hour("2027-02-01T00")), day("2027-01-31"), month("2027-01")]
  expect broken_rule(before, with_only(before, whole, changed)) == ""
  for one in changed {
    expect broken_rule(before, with_only(before, whole, changed.filter(it => it != one)))
      == "whatever has changed is issued"
  }
}

test "a withdrawn report can't be issued again, either as it was or as NIL" {
  sent = filed(State {}, "2027-01-08T03", "dry 28")
  before = withdrawn(sent, "2027-01-08T03")
  expect broken_rule(before, withdrawn(before, "2027-01-08T03")) == "nothing else is issued"

  own = Subject.observation(hour("2027-01-08T03"))
  groups = sent.bulletins.latest_groups("91643", own) else panic("it was issued")
  var after = copy before
  _ = after.bulletins.issue("91643", own, groups)
  expect broken_rule(before, after) == "a bulletin says what the reports give"
}
