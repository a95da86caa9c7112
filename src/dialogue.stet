// The dialogue with an observer, one line at a time. Nothing here waits.
import ./answers
import ./callers { Station }
import ./codes { CodeTable }
import ./drafts { Draft, Report }
import ./filing
import ./hours { Hour }
import ./nearby { Nearby }
import ./prompts
import ./readings { Field }
import ./refusal { Refusal }
import ./requests { RefusedOpening, Request }
import ./state { State }

const max_drafts = 48  // for each station

// The station has logged in on a connection that was opened later, so this one has to close.
pub data Displaced {}

// What a connection remembers between lines.
pub type Session {
  pub readonly station: Station,
  codes: CodeTable,
  connection: Int,  // One that was opened later has a higher number.
  open: Hour? = none,
}

pub fn Session.new(station: Station, codes: CodeTable, connection: Int) -> Session {
  Session { station, codes, connection }
}

// Displaces the station's older connections, for good.
pub fn Session.sign_in(self, edit state: State) {
  claim fails == @is_displaced(old state)
  claim if succeeds { state.logins.row(@station) == @connection }

  @check_is_newest(state)
  state.logins.put(@station, @connection)
}

pub fn Session.check_is_newest(self, state: State) {
  if @is_displaced(state) { fail Displaced {} }
}

fn Session.is_displaced(self, state: State) -> Bool {
  state.logins.get(@station) is some(newest) and newest > @connection
}

// Reads a line. One that asks for a report sets the open one aside, unfinished but saved. That
// holds even if it's refused, here or by `apply`, so that answers that were typed ahead can't go
// into the previous report.
pub fn Session.parse(edit self, line: Str, now: Moment) -> Request {
  request = requests.parse(line, now) catch RefusedOpening(opening) {
    @open = none
    fail opening.refusal
  }

  if request is :observe(_) | :correct(_) { @open = none }
  request
}

// Carries out a request, and returns the lines that come before the next prompt. If it fails, the
// caller has to discard its edits.
pub fn Session.apply(edit self, edit state: State, request: Request) -> List<Text> {
  // **Nothing from an older connection changes a report.**
  claim if (old state).logins.row(@station) is some(newest) and newest > @connection {
    fails Displaced and identical(state, old state)
  }

  @check_is_newest(state)
  match request {
    :repeat => []
    :help => @help(state)
    :observe(hour) => @observe(edit state, hour)
    :correct(hour) => @correct(edit state, hour)
    :show(hour) => @show(state, hour)
    :withdraw(hour) => @withdraw(edit state, hour)
    :confirm(name) => @confirm(edit state, name)
    :send => @send(edit state)
    :cancel => @cancel(edit state)
    :answer(text) => @answer(edit state, @question(state), text)
    :named_answer(field, text) => @answer_by_name(edit state, field, text)
  }
}

// ## Prompts

// Returns the lines that end a reply. The last one is the question.
pub fn Session.prompt(self, state: State) -> List<Text> {
  draft = @find_draft(state) else return prompts.idle(state.unfinished(@station))
  nearby = @nearby(state, draft)
  step = draft.step(nearby)

  // Only the review shows the groups.
  groups = if step is :ready {
    filing.groups(state, @station, draft.hour, draft.observation, @codes)
  } else {
    ""
  }

  prompts.for_draft(draft, step, nearby, groups)
}

fn Session.help(self, state: State) -> List<Text> {
  prompts.help(@find_draft(state).map(draft => draft.step(@nearby(state, draft)))?.field())
}

// ## The open report

fn Session.find_draft(self, state: State) -> Draft? { state.drafts.get((@station, try @open)) }

fn Session.draft(self, state: State) -> Draft {
  @find_draft(state) else fail Refusal("no report is open: try OBS or HELP")
}

fn Session.nearby(self, state: State, draft: Draft) -> Nearby {
  state.nearby(@station, draft.hour, draft.observation)
}

fn Session.question(self, state: State) -> Field {
  draft = @draft(state)
  draft.step(@nearby(state, draft)).field()
    else fail Refusal("that wasn't understood: name the reading to change, as in: dry 28.4")
}

fn Session.observe(edit self, edit state: State, hour: Hour) -> List<Text> {
  if state.reports.has((@station, hour)) and not state.drafts.has((@station, hour)) {
    fail Refusal("{hour.label()} has been sent: SHOW or CORRECT it")
  }

  @start_or_resume(edit state, Draft(hour))
}

fn Session.correct(edit self, edit state: State, hour: Hour) -> List<Text> {
  @start_or_resume(edit state, @sent_report(state, hour).reopen())
}

fn Session.start_or_resume(edit self, edit state: State, fresh: Draft) -> List<Text> {
  key = (@station, fresh.hour)
  name = if state.reports.has(key) { "correction of {key.1.label()}" } else { key.1.label() }
  @open = fresh.hour
  if state.drafts.has(key) { return ["= {name} resumed"] }
  if state.drafts.count_under(@station) >= max_drafts {
    fail Refusal("too many unfinished reports: finish or cancel one")
  }

  state.drafts.insert(key, fresh)
  ["= {name} started"]
}

fn Session.answer(self, edit state: State, field: Field, text: Str) -> List<Text> {
  var draft = @draft(state)
  draft.answer(field, text, @nearby(state, draft))
  state.drafts.put((@station, draft.hour), draft)
  []
}

fn Session.answer_by_name(self, edit state: State, field: Field, text: Str) -> List<Text> {
  var draft = @draft(state)
  nearby = @nearby(state, draft)
  if not draft.answer_by_name(field, text, nearby) {
    return prompts.for_repeat(field, draft.step(nearby))
  }

  state.drafts.put((@station, draft.hour), draft)
  []
}

fn Session.confirm(self, edit state: State, name: Field?) -> List<Text> {
  var draft = @draft(state)
  draft.confirm(name, @nearby(state, draft))
  state.drafts.put((@station, draft.hour), draft)
  []
}

fn Session.send(edit self, edit state: State) -> List<Text> {
  draft = @draft(state)
  report = draft.finish(@nearby(state, draft)) else fail Refusal("the report isn't ready to send")
  @close(edit state, report.hour)

  // An observer who never saw the reply to a correction can safely enter it again.
  if state.reports.get((@station, report.hour))?.given() == report.given() {
    return ["= nothing has changed, so nothing is reissued"]
  }

  filing.file(edit state, @station, report, @codes)
}

fn Session.cancel(edit self, edit state: State) -> List<Text> {
  hour = @draft(state).hour
  @close(edit state, hour)
  ["= {hour.label()} canceled"]
}

fn Session.close(edit self, edit state: State, hour: Hour) {
  state.drafts.remove((@station, hour))
  @open = none
}

// ## Reports that have been sent

fn Session.sent_report(self, state: State, hour: Hour) -> Report {
  if state.is_withdrawn(@station, hour) { fail Refusal("{hour.label()} has been withdrawn") }
  state.reports.get((@station, hour)) else fail Refusal("{hour.label()} hasn't been sent")
}

fn Session.show(self, state: State, hour: Hour) -> List<Text> {
  readings = if state.is_withdrawn(@station, hour) {
    "withdrawn"
  } else {
    answers.summary(@sent_report(state, hour).given())
  }

  bulletin = state.bulletins.latest_line(@station, :observation(hour))
    else panic("a report is filed along with its bulletin")
  ["= {readings}", bulletin]
}

fn Session.withdraw(self, edit state: State, hour: Hour) -> List<Text> {
  // It takes back a report that was sent and no other, and every unfinished one stays as it is.
  claim if succeeds {
    (old state).reports.row((@station, hour)) is not none
      and state.reports.row((@station, hour)) is none
  }

  claim state.reports.differs_only_at(old state.reports, (@station, hour))
  claim identical(state.drafts, old state.drafts)

  _ = @sent_report(state, hour)

  // The correction has the report's readings, and OBS would resume it.
  if state.drafts.has((@station, hour)) {
    fail Refusal("{hour.label()} has an unfinished correction: send or cancel it first")
  }

  filing.withdraw(edit state, @station, hour, @codes)
}
