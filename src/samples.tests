// Short ways for tests to write hours, observations and reports.
import ./codes { CodeTable }
import ./drafts { Draft, Report }
import ./filing
import ./hours { Hour }
import ./nearby { Nearby }
import ./rain { Amount, Millimeters, Period }
import ./readings { Field }
import ./state { State }

pub fn hour(text: Str) -> Hour {
  hours.parse(text, Moment.epoch()) else panic("that's an hour")
}

// `answers` is written as "dry 28; wet 25".
pub fn draft_of(time: Str, answers: Str) -> Draft {
  var draft = Draft(hour(time))
  for answer in answers.split(';') {
    (name, some(text)) = answer.trim().cut(' ') else continue
    draft.answer(Field.from_name(name) else panic("that's a field"), text, Nearby {})
  }

  draft
}

// Answers each question that's left with /, and returns those questions in the order they came.
pub fn answer_the_rest(edit draft: Draft) -> List<Field> {
  var asked = List<Field>()
  while draft.step(Nearby {}) is :ask(field) {
    draft.answer(field, "/", Nearby {})
    asked.push(field)
  }

  asked
}

// A draft that has these answers, and / for any other question.
pub fn complete_draft(time: Str, answers: Str) -> Draft {
  var draft = draft_of(time, answers)
  _ = answer_the_rest(edit draft)
  draft
}

// Makes a report that was checked as if the station had no others.
pub fn report(time: Str, answers: Str) -> Report {
  complete_draft(time, answers).finish(Nearby {}) else panic("it's ready")
}

pub fn filed(state: State, time: Str, answers: Str, codes: CodeTable = CodeTable()) -> State {
  var changed = copy state
  _ = filing.file(edit changed, "91643", report(time, answers), codes)
  changed
}

// `text` is written as "0-1 4.2, 0-4 trace", with the times in quarters.
pub fn periods(text: Str) -> List<Period> {
  text.split(',').map(each => {
    [span, depth] = each.words().list() else panic("that's a period")
    amount: Amount = match depth {
      "0" => :zero
      "trace" => :trace
      else => :measured(Millimeters.read(depth) else panic("that's a depth"))
    }

    [start, end] = span.split('-').filter_map(it => it.to_int()) else panic("that's a span")
    Period { start, end, amount }
  })
}

// Every way to report a day's rain with a few amounts, whether or not they agree.
pub fn any_day() -> List<List<Period>> {
  amounts: List<Amount> = [:zero, :trace, :measured(0.1), :measured(1.0), :measured(2.0)]
  var days: List<List<Period>> = [[]]
  for end in 1..=4 {
    for earlier in copy days {
      for start in 0..end {
        for amount in amounts { days.push(earlier + [Period { start, end, amount }]) }
      }
    }
  }

  days
}
