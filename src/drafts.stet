// An observation that's still being entered, and which questions it calls for.
import server/store
import ./answers { Answer, GapKind }
import ./believable
import ./conflicts { Findings }
import ./extremes { Extreme }
import ./hours { Hour }
import ./nearby { Nearby }
import ./rain
import ./rare
import ./readings { Field, Observation }
import ./refusal { Refusal }
import ./retakes

const gusty_wind = 15  // knots

// A question that was answered without a reading.
data Gap { field: Field, kind: GapKind }

pub type Draft {
  pub readonly hour: Hour,
  pub readonly observation: Observation = Observation {},
  gaps: List<Gap> = [],
  confirmed: List<Extreme> = [],
  retaken: List<Field> = [],
}
  claim rain.is_read_at(@observation.rain, @hour)
  // Nothing but CONFIRM confirms a reading.
  claim every method except [confirm] {
    every extreme in @confirmed { (old @confirmed).has(extreme) }
  }

pub Draft is store.Row

pub fn Draft.new(hour: Hour) -> Draft {
  claim result.confirmed.is_empty()

  Draft { hour }
}

// ## What comes next

pub type Step =
  | ask(Field)
  | retake(found: Findings, fields: List<Field>)
  // Everything in one of these conflicts has been retaken, so a reading probably has to be
  // withheld. The fields that were retaken come first.
  | settle(found: Findings, fields: List<Field>)
  | confirm(Extreme)
  | ready

pub fn Draft.step(self, nearby: Nearby) -> Step {
  // **The observer is shown every conflict, and the fewest readings that would settle them all.**
  claim if result is :retake(found, fields) | :settle(found, fields) {
    found == conflicts.find(@observation, nearby)
      and retakes.is_shortest(
        fields,
        found.conflicts.map(conflict => conflict.suspects()),
        @retaken,
      )
  }

  // No reading is retaken twice, and none is given up on before it has been retaken.
  claim if result is :retake(_, fields) {
    every field in fields { not @retaken.has(field) }
  }

  claim if result is :settle(_, fields) { fields.size > 0 and @retaken.has(fields[0]) }

  // Only an extreme that's in the report is queried.
  claim if result is :confirm(extreme) { rare.is_in(extreme, @observation, nearby) }

  if @next_question() is some(field) { return :ask(field) }

  found = conflicts.find(@observation, nearby)
  if not found.conflicts.is_empty() {
    fields = retakes.choose(found.conflicts.map(conflict => conflict.suspects()), @retaken)
    return if @has_retaken(fields[0]) { :settle(found, fields) } else { :retake(found, fields) }
  }

  for extreme in extremes.find(@observation, nearby) {
    if not @confirmed.has(extreme) { return :confirm(extreme) }
  }

  :ready
}

pub fn Draft.has_retaken(self, field: Field) -> Bool { @retaken.has(field) }

// The reading that an answer without a name is for.
pub fn Step.field(self) -> Field? {
  match self {
    :ask(field) => field
    :retake(_, fields) | :settle(_, fields) => fields.first()
    :confirm(_) | :ready => none
  }
}

// ## Questions

// A question is left out only if the hour or an answer has made it pointless.
fn Draft.is_asked(self, field: Field) -> Bool {
  match field {
    :dry | :pressure | :wind | :cloud | :weather => true
    :wet => not @gaps.any(gap => gap.field is :dry)
    :max => @hour.of_day() == 12
    :min => @hour.of_day() == 0
    :direction => @observation.wind != 0
    :gust => @observation.wind is not some(speed) or speed >= gusty_wind
    :layers => @observation.cloud is not some(:oktas(0) | :obscured)
    :rain => rain.boundary_at(@hour) is not none
  }
}

fn Draft.next_question(self) -> Field? {
  Field.all.first_where(field => @is_asked(field) and @answer_to(field) is none)
}

// ## Answers

fn answer_in(observation: Observation, gaps: [Gap], field: Field) -> Answer? {
  if observation.get(field) is some(reading) { return :reading(reading) }
  :gap((try gaps.first_where(gap => gap.field == field)).kind)
}

fn answers_in(observation: Observation, gaps: [Gap], fields: [Field]) -> List<(Field, Answer)> {
  fields.filter_map(field => (field, try answer_in(observation, gaps, field)))
}

fn Draft.answer_to(self, field: Field) -> Answer? { answer_in(@observation, @gaps, field) }

// The answers that have been given to any of these questions.
pub fn Draft.given(self, fields: [Field] = Field.all) -> List<(Field, Answer)> {
  answers_in(@observation, @gaps, fields)
}

// Gives or replaces the answer to one question.
pub fn Draft.answer(edit self, field: Field, text: Str, nearby: Nearby) {
  // **A confirmation doesn't outlive its readings.** It stands only if the answer makes no
  // difference to its extreme, whatever the station's other reports say.
  claim every extreme in @confirmed {
    every others: Nearby {
      rare.is_in(extreme, @observation, others) == rare.is_in(extreme, old @observation, others)
    }
  }

  // An answer that's just sent again takes none away.
  claim if @observation == old @observation { @confirmed == old @confirmed }

  // **A gust is always taken, and stays** until the gust itself is answered again.
  claim if field is :gust and answers.parse(field, text) is some(:gust(knots)) {
    succeeds and @observation.gust == knots
  }

  claim if field is not :gust { @observation.gust == old @observation.gust }

  // No reading appears but the one that's answered.
  claim every other: Field {
    other == field or @observation.gains_no(other, old @observation)
  }

  // A squall can gust in a wind that's too light for the question.
  if not @is_asked(field) and field is not :gust {
    fail Refusal("{field.name} isn't asked for in this report")
  }

  // Until its conflict is shown, the observer has had no reason to retake a reading.
  is_retake = @step(nearby) is :retake(found, _) | :settle(found, _)
    and found.conflicts.any(conflict => conflict.suspects().has(field))

  answer = answers.parse_answer(field, text)
    else fail Refusal("{field.name} takes {answers.expected(field)}; or / if missing")
  before = copy @observation
  @forget(field)
  match answer {
    :reading(reading) => @observation.set(reading)
    :gap(kind) => @gaps.push(Gap { field, kind })
  }

  if is_retake { @retaken.push_unique(field) }
  @drop_pointless_answers()
  @confirmed.retain(extreme => extreme.has_same_readings(before, @observation))
}

// An answer that names its reading may just have been sent again after a dropped link. So if it's
// the one that's saved, this changes nothing and returns false.
pub fn Draft.answer_by_name(edit self, field: Field, text: Str, nearby: Nearby) -> Bool {
  if answers.parse_answer(field, text) is some(answer) and @answer_to(field) == answer {
    return false
  }

  @answer(field, text, nearby)
  true
}

// A CONFIRM may just have been sent again. So unless the report has only one extreme, confirmed or
// not, it has to say which reading it's for.
pub fn Draft.takes_bare_confirm(self, nearby: Nearby) -> Bool {
  claim if result {
    every one: Extreme {
      every other: Extreme {
        if rare.is_in(one, @observation, nearby) and rare.is_in(other, @observation, nearby) {
          one == other
        }
      }
    }
  }

  extremes.find(@observation, nearby).size == 1
}

// Whether a CONFIRM with this name, or with none, is for this extreme.
fn Draft.is_meant(self, extreme: Extreme, name: Field?, nearby: Nearby) -> Bool {
  if name is some(field) { field == extreme.field() } else { @takes_bare_confirm(nearby) }
}

// Confirms the extreme that's being asked about.
pub fn Draft.confirm(edit self, name: Field?, nearby: Nearby) {
  claim every extreme in @confirmed {
    (old @confirmed).has(extreme)
      or ((old self).step(nearby) == :confirm(extreme)
        and (old self).is_meant(extreme, name, nearby))
  }

  claim if (old self).step(nearby) is :confirm(asked) and (old self).is_meant(asked, name, nearby) {
    succeeds and @confirmed.has(asked)
  }

  claim @observation == old @observation

  match @step(nearby) {
    :confirm(extreme) => {
      if not @is_meant(extreme, name, nearby) {
        fail Refusal("give CONFIRM with the name of the reading that's queried")
      }

      current = extremes.find(@observation, nearby)
      @confirmed.retain(earlier => current.has(earlier))
      @confirmed.push(extreme)
    }
    :retake(_, _) | :settle(_, _) => {
      fail Refusal("a conflict can't be confirmed: change or withhold a reading")
    }
    :ask(_) | :ready => fail Refusal("there is nothing to confirm now")
  }
}

// **A CONFIRM that's sent again never confirms a different reading** while the readings are the
// same, whatever else has been confirmed, and even if the station's other reports have changed.
pub proof fn resent_confirm_keeps_to_its_reading(
  name: Field?,
  first: Draft,
  again: Draft,
  nearby: Nearby,
  nearby_later: Nearby,
) {
  require again.observation == first.observation

  claim if first.step(nearby) returns :confirm(asked)
      and again.step(nearby_later) returns :confirm(asked_later)
      and first.is_meant(asked, name, nearby) returns true
      and again.is_meant(asked_later, name, nearby_later) returns true {
    asked_later.field() == asked.field()
  }
}

// A wind that's changed to calm, for example, mustn't keep its direction. But a gust that was
// read is worth sending in any wind.
fn Draft.drop_pointless_answers(edit self) {
  claim @observation.gust == old @observation.gust
  claim every other: Field { @observation.gains_no(other, old @observation) }

  for field in Field.all {
    invariant every other: Field { @observation.gains_no(other, old @observation) }

    if field is :gust and @observation.gust is not none { continue }
    if not @is_asked(field) { @forget(field) }
  }
}

fn Draft.forget(edit self, field: Field) {
  @observation.clear(field)
  @gaps.retain(gap => gap.field != field)
}

// ## Finished reports

// Only `Draft.finish` makes one, so nothing can be filed without passing the checks.
pub type Report {
  pub readonly hour: Hour,
  pub readonly observation: Observation,
  gaps: List<Gap>,
  confirmed: List<Extreme>,
}
  // So its rain ends at a boundary, where the totals and the checks will find it.
  claim rain.is_read_at(@observation.rain, @hour)

pub Report is store.Row

pub fn Draft.finish(self, nearby: Nearby) -> Report? {
  // **The checks can't be skipped,** and nothing else holds up a report.
  spec is_believable = believable.is_believable(@observation, nearby)
  spec is_confirmed = every extreme: Extreme {
    if rare.is_in(extreme, @observation, nearby) { @confirmed.has(extreme) }
  }

  claim (result is not none) == (@next_question() is none and is_believable and is_confirmed)
  claim if result is some(report) {
    report.hour == @hour and report.observation == @observation and report.confirmed == @confirmed
  }

  claim if result is some(report) { report.passes_checks(nearby) }

  if @step(nearby) is not :ready { return none }
  Report { hour: @hour, observation: @observation, gaps: @gaps, confirmed: @confirmed }
}

pub fn Report.passes_checks(self, nearby: Nearby) -> Bool {
  claim result
    == (believable.is_believable(@observation, nearby) and every extreme: Extreme {
      if rare.is_in(extreme, @observation, nearby) { @confirmed.has(extreme) }
    })

  conflicts.find(@observation, nearby).conflicts.is_empty()
    and extremes.find(@observation, nearby).all(extreme => @confirmed.has(extreme))
}

pub fn Report.given(self) -> List<(Field, Answer)> { answers_in(@observation, @gaps, Field.all) }

pub fn Report.reopen(self) -> Draft {
  Draft { hour: @hour, observation: @observation, gaps: @gaps, confirmed: @confirmed }
}
