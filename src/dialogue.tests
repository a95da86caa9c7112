import time
import ./extremes
import ./samples { filed, hour, report }

const key: (Station, Hour) = ("91643", hour("2027-01-08T03"))

// Carries out lines that are written as "obs; dry 28", and returns the reply to the last one.
fn Session.reply(edit self, edit state: State, lines: Str) -> Text {
  var reply = List<Text>()
  for line in lines.split(';') {
    request = @parse(line, Moment.from_seconds(Int(key.1) * 3600))
    reply = @apply(edit state, request) catch Refusal(refusal) { ["! {refusal.reason}"] }
    reply += @prompt(state)
  }

  reply.join("\n")
}

// ## Periods and the reports that they cover

// Hours from a midnight. They're at the ends of periods, just inside them and just outside.
const slots: [Int; 15] = [0, 1, 6, 7, 11, 12, 13, 18, 23, 24, 35, 36, 48, 240, 246]
const dry_spells: [Int; 8] = [6, 12, 18, 24, 30, 48, 234, 240]

type Slot = Int where 0 <= it < 15
type Degrees = Int where 27 <= it <= 29
type DrySpell = Int where 0 <= it < 8
type Sky = missing | withheld | thunder | shower

// An old report was sent before reports were compared with each other.
type Fate = sent | unfinished | old

data Entry { slot: Slot, dry: Degrees?, extreme: Degrees?, sky: Sky, no_rain: DrySpell? }

fn Entry.at(self) -> Int { slots[@slot] }

fn Entry.time(self) -> Text { hour("2026-03-02T00").plus(@at()).label() }

// The hours for which its rain is 0.
fn Entry.dry_hours(self) -> Int? {
  if @at() % 6 != 0 { return none }
  dry_spells[try @no_rain]
}

fn Entry.answers(self) -> Text {
  var given = "dry {@dry.map(it => "{it}") else "/"}; weather {@sky.name}"
  extreme = @extreme.map(it => "{it}") else "/"
  if @at() % 24 == 12 { given.add("; max {extreme}") }
  if @at() % 24 == 0 { given.add("; min {extreme}") }
  if @at() % 6 == 0 {
    given.add("; rain {@dry_hours().map(it => "0 {it}h") else "/"}")
  }

  given
}

// Whether one of this entry's periods rules out what the other saw, which may be the same entry.
fn Entry.rules_out(self, other: Entry) -> Bool {
  age = @at() - other.at()
  if @dry_hours() is some(hours) and 0 <= age < hours and other.sky is :shower { return true }
  extreme = @extreme else return false

  // Twelve hours earlier, the other's extreme is of the opposite kind.
  seen = [other.dry, if age == 12 { other.extreme } else { none }].filter_map(it => it)
  0 <= age < 24
    and seen.any(it => (@at() % 24 == 12 and extreme < it) or (@at() % 24 == 0 and extreme > it))
}

fn enter_as_the_model_says(entries: [(Entry, Fate)]) {
  var state = State {}, session = Session("91643", CodeTable(), 1), sent = Map<Int, Entry>()
  for (entry, fate) in entries {
    if entry.rules_out(entry) { continue }
    if fate is :old {
      state = filed(state, entry.time(), entry.answers())
      sent[entry.at()] = entry
      continue
    }

    command = if sent.has(entry.at()) { "correct" } else { "obs" }
    unknown = "wet pressure wind direction gust cloud layers".words().map(name => "{name} /")
    reply =
      session.reply(edit state, "{command} {entry.time()}; {entry.answers()}; {unknown.join(";")}")

    var agrees = true
    for at, other in sent {
      if at == entry.at() { continue }
      is_contradicted = entry.rules_out(other) or other.rules_out(entry)
      expect reply.contains(other.time()) == is_contradicted
      if is_contradicted { agrees = false }
    }

    if fate is :unfinished { continue }
    expect session.reply(edit state, "send").starts_with("!") == not agrees
    if agrees { sent[entry.at()] = entry }
  }
}

test "in any order, a report or a correction is held up by just the sent ones that it contradicts" (
  entries: List<(Entry, Fate)>,
) {
  enter_as_the_model_says(entries)
}

type HalfDay = Int where 0 <= it <= 4

test "the same holds for maximums and minimums with no dry bulb to come between them" (
  drawn: List<(HalfDay, Degrees?, Fate)>,
) {
  enter_as_the_model_says(drawn.map(((half_days, extreme, fate)) => {
    slot = slots.find(12 * half_days) else panic("each half day is a slot")
    (Entry { slot, dry: none, extreme, sky: :missing, no_rain: none }, fate)
  }))
}

test "reports that were sent in conflict stay, and hold up nothing but their own correction" {
  var state = filed(State {}, "2026-03-02T03", "dry 32.5; pressure 1009")
  state = filed(state, "2026-03-02T12", "dry 28; max 28")
  issued = state.bulletins.lines_after(0, 100)

  var session = Session("91643", CodeTable(), 1)
  expect session.reply(edit state, "show 2026-03-02T03").contains(issued[0])
  expect session.reply(edit state, "show 2026-03-02T12").contains(issued[1])

  usual = "dry 28; wet 23; pressure 1009; wind 0; cloud 0; weather fine"
  expect session.reply(edit state, "obs 2026-03-02T15; {usual}; send").starts_with("> 3 OBS ")
  expect session.reply(edit state, "obs 2026-03-02T00; {usual}; min /; rain /; send")
    .contains("\n> 5 OBS 2026-03-02T03 COR1 AAXX 02034 91643 43/// ///// 10325 30090 54000=\n")
  expect session.reply(edit state, "correct 2026-03-02T12").contains("\n= retake: max\n")
  expect session.reply(edit state, "send").starts_with("! the report isn't ready to send\n")
  expect state.bulletins.lines_after(0, 2) == issued
}

test "a maximum that was sent below two minimums has to settle both when it's corrected" {
  var state = State {}
  for (time, given) in [("03T00", "min 30"), ("03T12", "max 25"), ("04T00", "min 26")] {
    state = filed(state, "2026-03-{time}", given)
  }

  var session = Session("91643", CodeTable(), 1)
  expect session.reply(edit state, "correct 2026-03-03T12")
    .contains(" (max 25.0; 2026-03-03T00 min 30.0; 2026-03-04T00 min 26.0)\n= retake: max\n")
  expect session.reply(edit state, "26").contains(" (max 26.0; 2026-03-03T00 min 30.0)\n")
  expect session.reply(edit state, "withdraw 2026-03-03T00")
    .ends_with("? SEND, or change a reading")
}

// ## Readings that are sent again

// Few answers, so that they often conflict. Some aren't spelled as the review spells them.
const midnight_answers: List<Text> = [
  "dry 22.4",
  "dry 28",
  "dry /",
  "wet 25.1",
  "withhold wet",
  "min 24",
  "pressure 950",
  "wind calm",
  "wind 20",
  "gust 11",
  "gust /",
  "cloud 0",
  "cloud 4",
  "layers 5 ci 300",
  "weather heavy rain",
  "rain 0 6",
  "rain /",
]

type MidnightAnswer = Int where 0 <= it < 17
type Turn = named(MidnightAnswer) | stands | confirm

test "whatever came before, naming a saved answer again changes nothing" (turns: List<Turn>) {
  var state = filed(State {}, "2026-03-01T21", "dry 23; weather shower")
  var session = Session("91643", CodeTable(), 1)
  _ = session.reply(
    edit state,
    "obs 2026-03-02T00; dry 28; wet 23; min /; pressure /; wind 0; cloud 0; weather fine; rain /",
  )

  for turn in turns {
    draft = session.draft(state)
    line = match turn {
      :named(at) => copy midnight_answers[at]
      :stands => {
        field = draft.step(session.nearby(state, draft)).field() else continue
        answers.summary(draft.given([field])).cut(' ').1 else "/"
      }
      :confirm => "confirm"
    }

    _ = session.reply(edit state, line)
    saved = session.draft(state)
    asked = session.prompt(state).join("\n")
    resent = if turn is :named(_) {
      "{line}; {answers.summary(saved.given())}"
    } else {
      answers.summary(saved.given())
    }

    for again in resent.split(';') {
      expect session.reply(edit state, again).ends_with(asked)
      expect session.draft(state) == saved
    }
  }
}

// Each makes one more kind of extreme, or a second one for the same reading.
const unusual_answers: List<Text> = [
  "dry 39",
  "wet 15",
  "dry 60; wet 31.1",
  "min 9",
  "pressure 1000",
  "pressure 975",
  "wind 50",
  "gust 160",
  "layers 6 cu 100",
  "weather thunder",
  "rain 100 6h",
]

type UnusualAnswer = Int where 0 <= it < 11

// The reading that an `! unusual:` line is about, or none if the prompt has no such line.
fn queried_in(prompt: Str) -> Text? {
  match (try prompt.strip_prefix("! unusual: ")).words().first() {
    some("very") => "wet"
    some("cloud") => "layers"
    some("thunder,") => "weather"
    word => copy try word
  }
}

test "however often a CONFIRM is sent, it confirms only the reading that it's for" (
  given: List<UnusualAnswer>,
  names: List<Field?>,
) {
  var state = filed(State {}, "2026-03-01T21", "pressure 1010")
  var session = Session("91643", CodeTable(), 1)
  usual = "dry 28; wet 24; min /; pressure /; wind 20; direction 90; gust /; cloud 6; "
    + "layers 6 cu 600; weather fine; rain /"
  unusual = given.map(at => copy unusual_answers[at]).join(";")
  var prompt = session.reply(edit state, "obs 2026-03-02T00; {usual}; {unusual};")
  first = session.draft(state)
  is_lone = extremes.find(first.observation, session.nearby(state, first)).size == 1

  // Drawn names seldom match, so a bare CONFIRM and every name follow them, several times over.
  all_names = [none] + Field.all.map(field => some(field))
  for name in names + all_names + all_names + all_names {
    before = session.draft(state)
    queried = queried_in(prompt)
    if queried is some(reading) {
      expect prompt.ends_with(
        "\n? CONFIRM{if is_lone { "" } else { " {reading}" }}, or change a reading"
      )
    }

    reply = session.reply(edit state, "CONFIRM {name?.name else ""}")
    is_for_query = queried is not none
      and if name is none { is_lone } else { name?.name == queried }
    expect (session.draft(state) != before) == is_for_query
    if is_for_query {
      prompt = reply
    } else {
      expect reply.starts_with("! ") and reply.cut('\n').1 == prompt
    }
  }
}

// ## Rain over several days

test "a year of overlapping days is totaled, and holds a correction to what its chain allows" {
  set_time_limit(120s)
  var state = State {}, session = Session("91643", CodeTable(), 1)
  for quarter in 1..=365 * 4 {
    end = hour("2025-01-01T00").plus(6 * quarter).label()
    _ = filing.file(edit state, "91643", report(end, "rain 4 24h"), CodeTable())
  }

  day = time.Date { year: 2025, month: 3, day: 10 }
  expect state.bulletins.latest_groups("91643", :day(day)) == "91643 82000 00040="
  expect state.bulletins.latest_groups("91643", :month(day.year_month())) == "91643 82000 01240="
  expect session.reply(edit state, "correct 2025-07-01T00; rain 8.1 24h")
    .ends_with("? SEND, or change a reading")
  expect session.reply(edit state, "rain 8.2 24h") == """
    ! conflict: the rain doesn't fit the reports that it overlaps (rain 8.2 24h)
    = rain already sent: 2025-06-29T06 to 2025-06-30T06 UTC 4.0; 2025-06-30T06 to 2025-07-01T06 UTC 4.0
    = retake: rain
    ? rain again (mm or trace, then hours)
    """
}
