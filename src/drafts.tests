import ./samples { answer_the_rest, complete_draft, draft_of, hour }

const alone = Nearby {}

// Returns the questions that are left after these answers, if each one is then answered as missing.
fn questions(time: Str, given: Str) -> Text {
  var draft = draft_of(time, given)
  answer_the_rest(edit draft).map(field => field.name).join(" ")
}

test "the questions change with the hour" {
  given = "dry 28; wet 25; pressure 1010; wind 0; cloud 0; weather fine"
  expect questions("2027-01-08T00", given) == "min rain"
  expect questions(each("2027-01-08T03", "2027-01-08T07"), given) == ""
  expect questions(each("2027-01-08T06", "2027-01-08T18"), given) == "rain"
  expect questions("2027-01-08T12", given) == "max rain"
}

test "the questions change with earlier answers" {
  time = "2027-01-08T03"
  expect questions(time, "dry 28; wind 15; cloud 1") == "wet pressure direction gust layers weather"
  expect questions(time, "dry /; wind 14; cloud obscured") == "pressure direction weather"
  expect questions(time, "dry /; wind /; cloud /") == "pressure direction gust layers weather"
}

test "a changed answer drops those that depended on it" {
  var draft = draft_of("2027-01-08T03", "wind 20; direction 90; gust /")
  draft.answer(:wind, "calm", alone)
  expect answers.summary(draft.given()) == "wind 0"
}

test "a gust that was asked for outlasts its question, which comes back once it's taken out" {
  given = "dry /; pressure /; cloud 0; weather /; wind 20; gust 30; wind {each("14", "calm")}"
  expect draft_of("2027-01-08T03", given).observation.gust == 30
  expect questions("2027-01-08T03", "{given}; wind 15; direction 90") == ""
  expect questions("2027-01-08T03", "{given}; gust /; wind 15; direction 90") == "gust"
}

test "missing and withheld readings have no value" {
  draft = draft_of("2027-01-08T06", "pressure 1010; pressure withhold; rain 0 6h; rain /")
  expect answers.summary(draft.given()) == "pressure withheld; rain missing"
  expect draft.observation == Observation {}
}

test "a rain period may cross 00 UTC, but can only end when the gauge is read" {
  expect answers.summary(draft_of("2027-01-08T12", "rain 4 18h").given()) == "rain 4.0 18h"
  expect draft_of("2027-01-08T13", "rain 4 18h") fails Refusal { .. }
}

const clear_and_calm = "pressure 1010; wind 0; cloud 0; weather fine; rain 0 6h"

test "a retake that stands moves the suspicion on, until something has to be withheld" {
  var draft = draft_of("2027-01-08T06", "dry 25; wet 28; {clear_and_calm}")
  found = Findings { conflicts: [:wet_above_dry] }
  expect draft.step(alone) == :retake(found, [:wet])
  draft.answer(:wet, "27.9", alone)
  expect draft.step(alone) == :retake(found, [:dry])
  draft.answer(:dry, "25", alone)
  expect draft.step(alone) == :settle(found, [:wet])
  draft.answer(:wet, "withhold", alone)
  expect draft.step(alone) is :ready
}

test "faults that have nothing in common take a retake each" {
  draft = draft_of("2027-01-08T12", "dry 35; wet 25; max 31; {clear_and_calm}; weather shower")
  expect draft.step(alone) is :retake(found, [:max, :weather]) and found.conflicts.size == 3
}

// Few answers, so that they're often repeated, and often conflict.
const noon_answers: List<(Field, Text)> = [
  (:dry, "28"),
  (:dry, "22"),
  (:dry, "/"),
  (:wet, "25"),
  (:wet, "35"),
  (:wet, "withhold"),
  (:max, "27"),
  (:cloud, "0"),
  (:cloud, "4"),
  (:layers, "5 ci 300"),
  (:weather, "rain"),
  (:rain, "0 6h"),
]

type NoonAnswer = Int where 0 <= it < 12

test "the first list of retakes depends on the readings, and not on how they were entered" (
  typed: List<NoonAnswer>,
) {
  var draft = Draft(hour("2027-01-08T12"))
  for at in typed {
    (field, text) = noon_answers[at]
    if draft.is_asked(field) { draft.answer(field, text, alone) }
  }

  // The pressure is never given, so no conflict has been shown yet.
  entered_once = complete_draft("2027-01-08T12", answers.summary(draft.given()))
  _ = answer_the_rest(edit draft)
  expect draft.step(alone) == entered_once.step(alone)
}

test "doing as the server asks always ends in a report" (observation: Observation, is_noon: Bool) {
  var draft = Draft(hour(if is_noon { "2027-01-08T12" } else { "2027-01-08T00" }))
  for _ in 0..50 {
    step = draft.step(alone)
    if step is :confirm(extreme) {
      draft.confirm(extreme.field(), alone)
      continue
    }

    field = step.field() else break

    // This observer always gets the same reading again.
    text = observation.get(field).map(reading => answers.text(reading)) else "/"
    draft.answer(field, if step is :settle(_, _) { "withhold" } else { text }, alone) catch _ {
      draft.answer(field, "/", alone)
    }
  }

  expect draft.finish(alone) is not none
}

test "a confirmation is for one value" {
  var draft = draft_of("2027-01-08T06", "dry 28; wet 25; {clear_and_calm}; pressure 950")
  expect draft.finish(alone) is none
  draft.confirm(none, alone)
  draft.answer(:dry, "29", alone)
  expect draft.finish(alone) is not none
  draft.answer(:pressure, "905", alone)
  expect draft.step(alone) == :confirm(:reading(:pressure, :pressure(905.0)))
}
