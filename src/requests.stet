// Reads a line from an observer. Case doesn't matter.
import ./hours { Hour }
import ./refusal { Refusal }

pub type Request =
  | repeat  // An empty line asks for the question again.
  | observe(Hour)
  | cancel

pub fn parse(line: Str, now: Moment) -> Request {
  lowered = line.lower_ascii()
  match lowered.words().list() {
    [] => :repeat
    ["obs"] => :observe(hours.latest(now))
    ["obs", hour] => :observe(parse_hour(hour, now))
    ["cancel"] => :cancel
    else => fail Refusal("not understood")
  }
}

fn parse_hour(text: Str, now: Moment) -> Hour {
  hour = hours.parse(text, now) else fail Refusal("give a UTC hour, as 06 or 2027-01-08T06")
  if hour > hours.latest(now) { fail Refusal("{hour.label()} UTC hasn't come yet") }
  hour
}
