// Short ways for tests to write hours and observations.
import ./drafts { Draft }
import ./hours { Hour }
import ./nearby { Nearby }
import ./rain { Amount, Millimeters, Period }
import ./readings { Field }

pub fn hour(text: Str) -> Hour {
  hours.parse(text, Moment.epoch()) else panic("that's an hour")
}

// `answers` is written as "dry 28; wet 25".
pub fn draft_of(time: Str, answers: Str) -> Draft {
  var draft = Draft(hour(time))
  for answer in answers.split(';') {
    (name, some(text)) = answer.trim().cut(' ') else continue
    draft.answer(Field.from_name(name) else panic("that's a field"), text, Nearby {})
  }

  draft
}

// `text` is written as "0-1 4.2, 0-4 trace", with the times in quarters.
pub fn periods(text: Str) -> List<Period> {
  text.split(',').map(each => {
    [span, depth] = each.words().list() else panic("that's a period")
    amount: Amount = match depth {
      "0" => :zero
      "trace" => :trace
      else => :measured(Millimeters.read(depth) else panic("that's a depth"))
    }

    Period { start: span[0] - '0', end: span[2] - '0', amount }
  })
}

// Every way to report a day's rain with a few amounts, whether or not they agree.
pub fn any_day() -> List<List<Period>> {
  amounts: List<Amount> = [:zero, :trace, :measured(0.1), :measured(1.0), :measured(2.0)]
  var days: List<List<Period>> = [[]]
  for end in 1..=4 {
    for earlier in copy days {
      for start in 0..end {
        for amount in amounts { days.push(earlier + [Period { start, end, amount }]) }
      }
    }
  }

  days
}
