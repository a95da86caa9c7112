import ./samples { draft_of }

// Files a report that has just these answers, and returns the bulletins that it caused.
fn send(edit state: State, time: Str, answers: Str) -> List<Text> {
  var draft = draft_of(time, answers)
  nearby = state.nearby("91643", draft.hour)
  while draft.step(nearby) is :ask(field) { draft.answer(field, "/", nearby) }
  file(edit state, "91643", draft.finish(nearby) else panic("it's ready"), CodeTable())
}

test "a day's total is issued when the day ends, and a month's when the month does" {
  var state = State {}
  expect send(edit state, "2027-02-27T06", "rain 4 6h").size == 1
  expect send(edit state, "2027-02-27T12", "rain 5 12h").size == 1
  expect send(edit state, "2027-02-28T00", "rain 7.5 24h")[1..]
    == ["> 4 DAY 2027-02-27 NEW 91643 82000 00075="]
  expect send(edit state, "2027-03-01T00", "rain trace 24h")[1..]
    == ["> 6 DAY 2027-02-28 NEW 91643 81000=", "> 7 MONTH 2027-02 NEW 91643 82624 00075="]
  expect send(edit state, "2027-03-01T03", "").size == 1
}

test "if a day's last report is missed, the next one closes it" {
  var state = State {}
  _ = send(edit state, "2026-12-31T06", "rain 0 6h")
  expect send(edit state, "2027-01-05T03", "")[1..]
    == ["> 3 DAY 2026-12-31 NEW 91643 80018=", "> 4 MONTH 2026-12 NEW 91643 80738="]
  expect send(edit state, "2027-01-06T03", "")[1..] == ["> 6 DAY 2027-01-05 NEW 91643 8/024="]
}

test "a late report reissues the totals that it changes, and no others" {
  var state = State {}
  _ = send(edit state, "2027-02-01T00", "rain 3 12h")
  expect send(edit state, "2027-01-31T18", "rain 1 6h").size == 1
  expect send(edit state, "2027-01-31T12", "rain 2 12h")[1..]
    == ["> 6 DAY 2027-01-31 COR1 91643 82000 00050=", "> 7 MONTH 2027-01 COR1 91643 82720 00050="]
}
