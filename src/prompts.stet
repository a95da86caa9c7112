// The wording of the questions. A line begins with ? for a question, ! for a problem and = for
// anything else that the observer should know.
import ./answers
import ./conflicts { Conflict, Findings }
import ./derived { Trends }
import ./drafts { Draft, Step }
import ./hours { Hour }
import ./nearby { Nearby }
import ./rain
import ./readings { Field }

const commands: List<Text> = [
  "= OBS [hour] starts or resumes a report, SEND issues it, and CANCEL drops it",
  "= SHOW hour repeats a report that was sent, CORRECT hour reopens it, and QUIT hangs up",
  "= WITHDRAW 2027-01-08T06 takes back a sent report at once, and needs the hour with its date",
  "= answer each question, or name any reading to give or change it, as in: dry 28.4",
  "= / means missing, and WITHHOLD keeps back a reading that you don't trust",
]

pub fn help(question: Field?) -> List<Text> {
  field = question else return commands
  commands + ["= {field.name} takes {answers.expected(field)}"]
}

pub fn idle(unfinished: [Hour]) -> List<Text> {
  if unfinished.is_empty() { return ["? command"] }
  ["= unfinished: {unfinished.map(hour => hour.label()).join(" ")}", "? command"]
}

pub fn for_draft(draft: Draft, step: Step, nearby: Nearby, groups: Str) -> List<Text> {
  match step {
    :ask(field) => ["? {field.name} ({field.hint})"]
    :retake(found, fields) => {
      describe(draft, found, nearby)
        + ["= retake: {names(fields)}", "? {fields[0].name} again ({fields[0].hint})"]
    }
    :settle(found, fields) => {
      describe(draft, found, nearby)
        + ways_to_settle(draft, fields)
        + ["? {fields[0].name} (a new reading, or WITHHOLD)"]
    }
    :confirm(extreme) => {
      name = if draft.takes_bare_confirm(nearby) { "" } else { " {extreme.field().name}" }
      ["! unusual: {extreme.describe()}", "? CONFIRM{name}, or change a reading"]
    }
    :ready => review(draft, derived.trends(draft.observation, nearby.earlier), groups)
  }
}

// An answer without a name is for the question that's open, so this is no advice for any other.
pub fn for_repeat(field: Field, step: Step) -> List<Text> {
  if step is not :retake(_, _) or step.field() != field { return [] }
  ["= {field.name} is unchanged: if you retook it and it stands, answer without its name"]
}

fn ways_to_settle(draft: Draft, fields: [Field]) -> List<Text> {
  retaken = fields.filter(field => draft.has_retaken(field))
  untried = fields.filter(field => not draft.has_retaken(field))
  var lines: List<Text> = ["= change or withhold: {names(retaken)}"]
  if not untried.is_empty() { lines.push("= retake: {names(untried)}") }
  lines
}

fn review(draft: Draft, trends: Trends, groups: Str) -> List<Text> {
  var lines: List<Text> = ["= {answers.summary(draft.given())}"]
  worked_out = derived.summary(draft.observation, trends)
  if not worked_out.is_empty() { lines.push("= {worked_out.join("; ")}") }
  if is_in_neither_month(draft) {
    lines.push("= the rain crosses the end of a month, so it counts in neither month's total")
  }

  lines + ["= {groups}", "? SEND, or change a reading"]
}

fn is_in_neither_month(draft: Draft) -> Bool {
  (some(gauge), some(end)) =
    (draft.observation.rain, rain.boundary_at(draft.hour)) else return false
  month = rain.month_span(rain.day_of(draft.hour).year_month())
  gauge.amount is not :zero and not gauge.period(end).lies_in(month)
}

fn describe(draft: Draft, found: Findings, nearby: Nearby) -> List<Text> {
  lines =
    found.conflicts.map(each => "! conflict: {each.text} ({readings_in(each, draft, nearby)})")
  if not found.conflicts.has(:rain_overlap) { return lines }

  // The fault may be in one of these.
  lines + ["= rain already sent: {rain_already_sent(draft, found, nearby).join("; ")}"]
}

// The rest of the day's rain, and enough of any other day's to show the conflict.
fn rain_already_sent(draft: Draft, found: Findings, nearby: Nearby) -> List<Text> {
  ends = Set.of(found.clashing_rain.map(period => period.end))
  day = rain.day_span(rain.day_of(draft.hour))
  nearby.other_rain
    .filter(period => period.lies_in(day) or ends.has(period.end))
    .map(period => period.label(day))
}

// The draft's suspects, and then the hour and the reading of each sent report in the conflict.
fn readings_in(conflict: Conflict, draft: Draft, nearby: Nearby) -> Text {
  sent = nearby.neighbors.filter_map(other => {
    field = try conflict.sent_field(draft.observation, other)
    reading = other.observation.get(field) else panic("a missing reading is in no conflict")
    "{draft.hour.plus(other.hours_later).label()} {field.name} {answers.text(reading)}"
  })

  ([answers.summary(draft.given(conflict.suspects()))] + sent).join("; ")
}

fn names(fields: [Field]) -> Text { fields.map(field => field.name).join(", ") }
