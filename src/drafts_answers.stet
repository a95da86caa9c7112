// The answers that a draft holds, and what giving one does to the others.
part of drafts

fn answer_in(observation: Observation, gaps: [Gap], field: Field) -> Answer? {
  if observation.get(field) is some(reading) { return :reading(reading) }
  :gap((try gaps.first_where(gap => gap.field == field)).kind)
}

fn answers_in(observation: Observation, gaps: [Gap], fields: [Field]) -> List<(Field, Answer)> {
  fields.filter_map(field => (field, try answer_in(observation, gaps, field)))
}

fn Draft.answer_to(self, field: Field) -> Answer? { answer_in(@observation, @gaps, field) }

// The answers that have been given to any of these questions.
pub fn Draft.given(self, fields: [Field] = Field.all) -> List<(Field, Answer)> {
  answers_in(@observation, @gaps, fields)
}

// Gives or replaces the answer to one question.
pub fn Draft.answer(edit self, field: Field, text: Str, nearby: Nearby) {
  // **A confirmation doesn't outlive its readings.** It stands only if the answer makes no
  // difference to its extreme, whatever the station's other reports say.
  claim every extreme in @confirmed {
    every others: Nearby {
      rare.is_in(extreme, @observation, others) == rare.is_in(extreme, old @observation, others)
    }
  }

  // An answer that's just sent again takes none away.
  claim if @observation == old @observation { @confirmed == old @confirmed }

  // **A gust is always taken, and stays** until the gust itself is answered again.
  claim if field is :gust and answers.parse(field, text) is some(:gust(knots)) {
    succeeds and @observation.gust == knots
  }

  claim if field is not :gust { @observation.gust == old @observation.gust }

  // No reading appears but the one that's answered.
  claim every other: Field {
    other == field or @observation.gains_no(other, old @observation)
  }

  // A squall can gust in a wind that's too light for the question.
  if not @is_asked(field) and field is not :gust {
    fail Refusal("{field.name} isn't asked for in this report")
  }

  // Until its conflict is shown, the observer has had no reason to retake a reading.
  is_retake = @step(nearby) is :retake(found, _) | :settle(found, _)
    and found.conflicts.any(conflict => conflict.suspects().has(field))

  answer = answers.parse_answer(field, text)
    else fail Refusal("{field.name} takes {answers.expected(field)}; or / if missing")
  before = copy @observation
  @forget(field)
  match answer {
    :reading(reading) => @observation.set(reading)
    :gap(kind) => @gaps.push(Gap { field, kind })
  }

  if is_retake { @retaken.push_unique(field) }
  @drop_pointless_answers()
  @confirmed.retain(extreme => extreme.has_same_readings(before, @observation))
}

// An answer that names its reading may just have been sent again after a dropped link. So if it's
// the one that's saved, this changes nothing and returns false.
pub fn Draft.answer_by_name(edit self, field: Field, text: Str, nearby: Nearby) -> Bool {
  if answers.parse_answer(field, text) is some(answer) and @answer_to(field) == answer {
    return false
  }

  @answer(field, text, nearby)
  true
}

// A wind that's changed to calm, for example, mustn't keep its direction. But a gust that was
// read is worth sending in any wind.
fn Draft.drop_pointless_answers(edit self) {
  claim @observation.gust == old @observation.gust
  claim every other: Field { @observation.gains_no(other, old @observation) }

  for field in Field.all {
    invariant every other: Field { @observation.gains_no(other, old @observation) }

    if field is :gust and @observation.gust is not none { continue }
    if not @is_asked(field) { @forget(field) }
  }
}

fn Draft.forget(edit self, field: Field) {
  @observation.clear(field)
  @gaps.retain(gap => gap.field != field)
}
