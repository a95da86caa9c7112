// Reads a line from an observer. Case doesn't matter.
import ./hours { Hour }
import ./readings { Field }
import ./refusal { Refusal }

pub type Request =
  | repeat  // An empty line asks for the question again.
  | help
  | observe(Hour)
  | correct(Hour)
  | show(Hour)
  | withdraw(Hour)
  | confirm(Field?)
  | send
  | cancel
  | answer(Text)  // to the question that was just asked
  | named_answer(Field, Text)

// An OBS or a CORRECT whose hour is refused. Unlike any other slip, it sets the open report aside.
pub data RefusedOpening { refusal: Refusal }

pub fn parse(line: Str, now: Moment) -> Request {
  lowered = line.lower_ascii()
  words = lowered.words().list()
  match words {
    [] => :repeat
    ["help" | "?"] => :help
    ["obs"] => :observe(hours.latest(now))
    ["obs", ..] => :observe(parse_hour_to_open(words[1..].join(" "), now))
    ["correct", name, ..] if Field.from_name(name) is some(field) => {
      if words.size == 2 {
        fail Refusal("to change a reading, give its name and its new value, as in: dry 28.4")
      }

      :named_answer(field, words[2..].join(" "))
    }
    ["correct", ..] => :correct(parse_hour_to_open(words[1..].join(" "), now))
    ["show", ..] => :show(parse_hour(words[1..].join(" "), now))
    ["withdraw", ..] => :withdraw(parse_whole_hour(words[1..].join(" "), now))
    ["confirm"] => :confirm(none)
    ["confirm", name] if Field.from_name(name) is some(field) => :confirm(field)
    ["confirm", ..] => fail Refusal("CONFIRM takes just a reading's name, as in: CONFIRM gust")
    ["send"] => :send
    ["cancel"] => :cancel
    ["withhold", name] if Field.from_name(name) is some(field) => :named_answer(field, "withhold")
    [name, _, ..] if Field.from_name(name) is some(field) => {
      :named_answer(field, words[1..].join(" "))
    }
    else => :answer(words.join(" "))
  }
}

fn parse_hour(text: Str, now: Moment) -> Hour {
  hour = hours.parse(text, now) else fail Refusal("give a UTC hour, as 06 or 2027-01-08T06")
  if hour > hours.latest(now) { fail Refusal("{hour.label()} UTC hasn't come yet") }
  hour
}

fn parse_hour_to_open(text: Str, now: Moment) -> Hour {
  parse_hour(text, now) catch refusal { fail RefusedOpening { refusal } }
}

// An hour that's cut short may still read as one, and a withdrawal has no review to show the slip.
fn parse_whole_hour(text: Str, now: Moment) -> Hour {
  is_whole = hours.parse(text, now) is some(hour) and hour.label().equals_no_case_ascii(text)
  if not is_whole {
    fail Refusal("give the whole UTC hour, with its date, as 2027-01-08T06")
  }

  parse_hour(text, now)
}
