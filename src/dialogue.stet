// The dialogue with an observer, one line at a time. Nothing here waits.
import ./callers { Station }
import ./codes { CodeTable }
import ./drafts { Draft, Report, Step }
import ./filing
import ./hours { Hour }
import ./nearby { Nearby }
import ./prompts
import ./readings { Field }
import ./refusal { Refusal }
import ./requests { Request }
import ./state { State }

const max_drafts = 48  // for each station

// The draft is kept too, since two with different readings may have the same lines.
data Prompt { lines: List<Text> = [], step: Step? = none, draft: Draft? = none }

// What a connection remembers between lines.
pub type Session {
  pub readonly station: Station,
  codes: CodeTable,
  open: Hour? = none,
  last_prompt: Prompt = Prompt {},
}

pub fn Session.new(station: Station, codes: CodeTable) -> Session { Session { station, codes } }

// Carries out a request, and returns the lines that come before the next prompt. If it fails, the
// caller has to discard its edits.
pub fn Session.apply(edit self, edit state: State, request: Request) -> List<Text> {
  match request {
    :repeat => []
    :help => @help(state)
    :observe(hour) => @observe(edit state, hour)
    :correct(hour) => @correct(edit state, hour)
    :show(hour) => @show(state, hour)
    :withdraw(hour) => @withdraw(edit state, hour)
    :confirm(name) => @confirm(edit state, name)
    :send => @send(edit state)
    :cancel => @cancel(edit state)
    :answer(text) => @answer(edit state, @question(state), text)
    :named_answer(field, text) => @answer_by_name(edit state, field, text)
  }
}

// Leaves the open report unfinished. It stays saved.
pub fn Session.set_aside(edit self) { @open = none }

// ## Prompts

// Returns the lines that end a reply. The last one is the question.
pub fn Session.prompt(edit self, state: State) -> List<Text> {
  @last_prompt = @current_prompt(state)

  // Another connection may have closed the report, and may yet open a new draft for its hour.
  if @last_prompt.draft is none { @open = none }
  @last_prompt.lines
}

fn Session.current_prompt(self, state: State) -> Prompt {
  draft = @find_draft(state) else return Prompt { lines: prompts.idle(state.unfinished(@station)) }
  nearby = @nearby(state, draft)
  step = draft.step(nearby)

  // Only the review shows the groups.
  groups = if step is :ready {
    filing.groups(state, @station, draft.hour, draft.observation, @codes)
  } else {
    ""
  }

  Prompt { lines: prompts.for_draft(draft, step, nearby, groups), step, draft }
}

fn Session.help(self, state: State) -> List<Text> {
  prompts.help(@current_prompt(state).step?.field())
}

// ## The open report

fn Session.find_draft(self, state: State) -> Draft? { state.drafts.get((@station, try @open)) }

fn Session.draft(self, state: State) -> Draft {
  @find_draft(state) else fail Refusal("no report is open: try OBS or HELP")
}

fn Session.nearby(self, state: State, draft: Draft) -> Nearby {
  state.nearby(@station, draft.hour, draft.observation)
}

// A station may have a second connection, as after a dropped link. A reply to a prompt mustn't be
// taken for a reply to one that this observer hasn't seen.
fn Session.draft_as_prompted(self, state: State) -> Draft {
  draft = @draft(state)
  if @current_prompt(state) != @last_prompt {
    fail Refusal("the report was changed on another connection")
  }

  draft
}

fn Session.question(self, state: State) -> Field {
  draft = @draft_as_prompted(state)
  draft.step(@nearby(state, draft)).field()
    else fail Refusal("that wasn't understood: name the reading to change, as in: dry 28.4")
}

fn Session.observe(edit self, edit state: State, hour: Hour) -> List<Text> {
  if state.reports.has((@station, hour)) and not state.drafts.has((@station, hour)) {
    fail Refusal("{hour.label()} has been sent: SHOW or CORRECT it")
  }

  @start_or_resume(edit state, Draft(hour))
}

fn Session.correct(edit self, edit state: State, hour: Hour) -> List<Text> {
  @start_or_resume(edit state, @sent_report(state, hour).reopen())
}

fn Session.start_or_resume(edit self, edit state: State, fresh: Draft) -> List<Text> {
  key = (@station, fresh.hour)
  name = if state.reports.has(key) { "correction of {key.1.label()}" } else { key.1.label() }
  @open = fresh.hour
  if state.drafts.has(key) { return ["= {name} resumed"] }
  if state.drafts.count_under(@station) >= max_drafts {
    fail Refusal("too many unfinished reports: finish or cancel one")
  }

  state.drafts.insert(key, fresh)
  ["= {name} started"]
}

fn Session.answer(self, edit state: State, field: Field, text: Str) -> List<Text> {
  var draft = @draft(state)
  draft.answer(field, text, @nearby(state, draft))
  state.drafts.put((@station, draft.hour), draft)
  []
}

fn Session.answer_by_name(self, edit state: State, field: Field, text: Str) -> List<Text> {
  var draft = @draft(state)
  nearby = @nearby(state, draft)
  if not draft.answer_by_name(field, text, nearby) {
    return prompts.for_repeat(field, draft.step(nearby))
  }

  state.drafts.put((@station, draft.hour), draft)
  []
}

fn Session.confirm(self, edit state: State, name: Field?) -> List<Text> {
  var draft = @draft_as_prompted(state)
  draft.confirm(name, @nearby(state, draft))
  state.drafts.put((@station, draft.hour), draft)
  []
}

fn Session.send(edit self, edit state: State) -> List<Text> {
  draft = @draft_as_prompted(state)
  report = draft.finish(@nearby(state, draft)) else fail Refusal("the report isn't ready to send")
  @close(edit state, report.hour)

  // An observer who never saw the reply to a correction can safely enter it again.
  if state.reports.get((@station, report.hour))?.reopen().summary() == draft.summary() {
    return ["= nothing has changed, so nothing is reissued"]
  }

  filing.file(edit state, @station, report, @codes)
}

fn Session.cancel(edit self, edit state: State) -> List<Text> {
  hour = @draft_as_prompted(state).hour
  @close(edit state, hour)
  ["= {hour.label()} canceled"]
}

fn Session.close(edit self, edit state: State, hour: Hour) {
  state.drafts.remove((@station, hour))
  @open = none
}

// ## Reports that have been sent

fn Session.sent_report(self, state: State, hour: Hour) -> Report {
  if state.is_withdrawn(@station, hour) { fail Refusal("{hour.label()} has been withdrawn") }
  state.reports.get((@station, hour)) else fail Refusal("{hour.label()} hasn't been sent")
}

fn Session.show(self, state: State, hour: Hour) -> List<Text> {
  readings = if state.is_withdrawn(@station, hour) {
    "withdrawn"
  } else {
    @sent_report(state, hour).reopen().summary()
  }

  bulletin = state.bulletins.latest_line(@station, :observation(hour))
    else panic("a report is filed along with its bulletin")
  ["= {readings}", bulletin]
}

fn Session.withdraw(self, edit state: State, hour: Hour) -> List<Text> {
  // It takes back a report that was sent and no other, and every unfinished one stays as it is.
  claim if succeeds {
    (old state).reports.row((@station, hour)) is not none
      and state.reports.row((@station, hour)) is none
  }

  claim state.reports.differs_only_at(old state.reports, (@station, hour))
  claim identical(state.drafts, old state.drafts)

  _ = @sent_report(state, hour)

  // The correction has the report's readings, and OBS would resume it.
  if state.drafts.has((@station, hour)) {
    fail Refusal("{hour.label()} has an unfinished correction: send or cancel it first")
  }

  filing.withdraw(edit state, @station, hour, @codes)
}
