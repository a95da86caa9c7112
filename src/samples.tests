// Short ways for tests to write hours and observations.
import ./drafts { Draft }
import ./hours { Hour }
import ./readings { Field }

pub fn hour(text: Str) -> Hour {
  hours.parse(text, Moment.epoch()) else panic("that's an hour")
}

// `answers` is written as "dry 28; wet 25".
pub fn draft_of(time: Str, answers: Str) -> Draft {
  var draft = Draft(hour(time))
  for answer in answers.split(';') {
    (name, some(text)) = answer.trim().cut(' ') else continue
    draft.answer(Field.from_name(name) else panic("that's a field"), text)
  }

  draft
}
