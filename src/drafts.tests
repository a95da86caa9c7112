import ./samples { draft_of, hour }

// Returns the questions that are left after these answers, if each one is then answered as missing.
fn questions(time: Str, given: Str) -> Text {
  var draft = draft_of(time, given), asked = List<Text>()
  while draft.next_question() is some(field) {
    asked.push(field.name)
    draft.answer(field, "/")
  }

  asked.join(" ")
}

test "the questions change with the hour" {
  given = "dry 28; wet 25; pressure 1010; wind 0; cloud 0; weather fine"
  expect questions("2027-01-08T00", given) == "min rain"
  expect questions(each("2027-01-08T03", "2027-01-08T07"), given) == ""
  expect questions(each("2027-01-08T06", "2027-01-08T18"), given) == "rain"
  expect questions("2027-01-08T12", given) == "max rain"
}

test "the questions change with earlier answers" {
  time = "2027-01-08T03"
  expect questions(time, "dry 28; wind 15; cloud 1") == "wet pressure direction gust layers weather"
  expect questions(time, "dry /; wind 14; cloud obscured") == "pressure direction weather"
  expect questions(time, "dry /; wind /; cloud /") == "pressure direction gust layers weather"
}

test "a changed answer drops those that depended on it" {
  var draft = draft_of("2027-01-08T03", "wind 20; direction 90; gust /")
  draft.answer(:wind, "calm")
  expect draft.summary() == "wind 0"
}

test "missing and withheld readings have no value" {
  draft = draft_of("2027-01-08T06", "pressure 1010; pressure withhold; rain 0 6h; rain /")
  expect draft.summary() == "pressure withheld; rain missing"
  expect draft.observation == Observation {}
}

test "a rain period stays inside the rain day" {
  var draft = Draft(hour("2027-01-08T12"))
  expect draft.answer(:rain, "4 18h") fails Refusal { .. }
  draft.answer(:rain, "4 12h")
  expect draft.summary() == "rain 4.0 12h"
}
