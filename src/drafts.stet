// An observation that's still being entered, and which questions it calls for.
part drafts_answers, drafts_confirm, drafts_reports

import server/store
import ./answers { Answer, GapKind }
import ./believable
import ./conflicts { Findings }
import ./extremes { Extreme }
import ./hours { Hour }
import ./nearby { Nearby }
import ./rain
import ./rare
import ./readings { Field, Observation }
import ./refusal { Refusal }
import ./retakes

const gusty_wind = 15  // knots

// A question that was answered without a reading.
data Gap { field: Field, kind: GapKind }

pub type Draft {
  pub readonly hour: Hour,
  pub readonly observation: Observation = Observation {},
  gaps: List<Gap> = [],
  confirmed: List<Extreme> = [],
  retaken: List<Field> = [],
}
  claim rain.is_read_at(@observation.rain, @hour)
  // Nothing but CONFIRM confirms a reading.
  claim every method except [confirm] {
    every extreme in @confirmed { (old @confirmed).has(extreme) }
  }

pub Draft is store.Row

pub fn Draft.new(hour: Hour) -> Draft {
  claim result.confirmed.is_empty()

  Draft { hour }
}

// ## What comes next

pub type Step =
  | ask(Field)
  | retake(found: Findings, fields: List<Field>)
  // Everything in one of these conflicts has been retaken, so a reading probably has to be
  // withheld. The fields that were retaken come first.
  | settle(found: Findings, fields: List<Field>)
  | confirm(Extreme)
  | ready

pub fn Draft.step(self, nearby: Nearby) -> Step {
  // **The observer is shown every conflict, and the fewest readings that would settle them all.**
  claim if result is :retake(found, fields) | :settle(found, fields) {
    found == conflicts.find(@observation, nearby)
      and retakes.is_shortest(
        fields,
        found.conflicts.map(conflict => conflict.suspects()),
        @retaken,
      )
  }

  // No reading is retaken twice, and none is given up on before it has been retaken.
  claim if result is :retake(_, fields) {
    every field in fields { not @retaken.has(field) }
  }

  claim if result is :settle(_, fields) { fields.size > 0 and @retaken.has(fields[0]) }

  // Only an extreme that's in the report is queried.
  claim if result is :confirm(extreme) { rare.is_in(extreme, @observation, nearby) }

  if @next_question() is some(field) { return :ask(field) }

  found = conflicts.find(@observation, nearby)
  if not found.conflicts.is_empty() {
    fields = retakes.choose(found.conflicts.map(conflict => conflict.suspects()), @retaken)
    return if @has_retaken(fields[0]) { :settle(found, fields) } else { :retake(found, fields) }
  }

  for extreme in extremes.find(@observation, nearby) {
    if not @confirmed.has(extreme) { return :confirm(extreme) }
  }

  :ready
}

pub fn Draft.has_retaken(self, field: Field) -> Bool { @retaken.has(field) }

// The reading that an answer without a name is for.
pub fn Step.field(self) -> Field? {
  match self {
    :ask(field) => field
    :retake(_, fields) | :settle(_, fields) => fields.first()
    :confirm(_) | :ready => none
  }
}

// ## Questions

// A question is left out only if the hour or an answer has made it pointless.
fn Draft.is_asked(self, field: Field) -> Bool {
  match field {
    :dry | :pressure | :wind | :cloud | :weather => true
    :wet => not @gaps.any(gap => gap.field is :dry)
    :max => @hour.of_day() == 12
    :min => @hour.of_day() == 0
    :direction => @observation.wind != 0
    :gust => @observation.wind is not some(speed) or speed >= gusty_wind
    :layers => @observation.cloud is not some(:oktas(0) | :obscured)
    :rain => rain.boundary_at(@hour) is not none
  }
}

fn Draft.next_question(self) -> Field? {
  Field.all.first_where(field => @is_asked(field) and @answer_to(field) is none)
}
