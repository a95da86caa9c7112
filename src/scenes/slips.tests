// A command that's mistyped says what's wrong, and puts no answer in the wrong report.
import server/scenarios
import ../main { with_server }
import ./steps { answer, enter, is_review, login, say, sent_at_03, tarawa, usual }

with scenarios

test "at the review, a line that names no reading changes nothing, and ? is HELP" {
  with_server(() => {
    _ = login("a")
    review = enter("a", "02T03")
    for line in ["29", "SEND now", "CANCEL x"] {
      expect say("a", line)
        == "! that wasn't understood: name the reading to change, as in: dry 28.4\n{review}"
    }

    expect say("a", "SEND") == "{sent_at_03}\n? command"
    expect say("a", "?") == say("a", "HELP")
  })
}

test "answers that follow a refused OBS or CORRECT don't go into the report that was open" {
  with_server(() => {
    _ = login("a")
    _ = enter("a", "02T03")
    refused = each("obs 25", "obs 2027-03-02T00", "obs 06 utc", "correct 06", "correct")
    expect say("a", "{refused}\ndry 29\nsend").ends_with("= unfinished: 2026-03-02T03\n? command")
    expect answer("a", "obs 2026-03-02T03; send") == "{sent_at_03}\n? command"
  })
}

test "CORRECT with a reading changes it, and a command that can't be read says what's wrong" {
  with_server(() => {
    _ = login("a")
    _ = enter("a", "02T03", "wet 29")
    asked = answer("a", "29; 28")
    expect asked.contains("\n= change or withhold: wet\n")
    expect say("a", "CORRECT wet")
      == "! to change a reading, give its name and its new value, as in: dry 28.4\n{asked}"

    no_hour = "! give a UTC hour, as 06 or 2027-01-08T06\n"
    expect say("a", "SHOW") == no_hour + asked
    review = say("a", "CORRECT wet 23")
    expect is_review(review) and review.starts_with("= dry 28.0; wet 23.0; ")
    for line in ["CORRECT", "OBS 2026-03-02 06", "SHOW"] {
      expect say("a", line) == "{no_hour}= unfinished: 2026-03-02T03\n? command"
    }
  })
}

type Command = obs | correct | show

// The first three are readings, and the next two are hours that have no report.
const command_words: List<Text> = [
  "wet", "LAYERS", "rain", "06", "2026-03-02T09", "2026-03-02", "/", "withhold", "6h", "6 cb 900",
  "25.5",
]

type CommandWord = Int where 0 <= it < 11
type CommandWords = List<CommandWord> where it.size <= 3

test "whatever follows OBS, CORRECT or SHOW, it's taken as an hour, a named reading or a slip" (
  command: Command,
  words: CommandWords,
) {
  with_server(() => {
    // Two stations have the same report open, with a question left or at its review.
    given = "obs 2026-03-02T18; {each("wind 10", usual)};"
    _ = login("a")
    _ = login("b", tarawa)
    _ = answer("b", given)
    asked = answer("a", given)

    rest = words.map(at => copy command_words[at]).join(" ")
    reply = say("a", "{command.name.upper_ascii()} {rest}")
    next = if command is :show { asked } else { "= unfinished: 2026-03-02T18\n? command" }
    match (command, words) {
      (:obs, [] | [3 | 4]) => expect reply.ends_with(" started\n? dry (bulb, C)")
      (_, [3 | 4]) => expect reply.ends_with(" hasn't been sent\n{next}")
      (:correct, [0..=2]) => expect reply.ends_with(", as in: dry 28.4\n{asked}")
      (:correct, [0..=2, ..]) => expect reply == say("b", rest).replace("91610", "91643")
      else => expect reply == "! give a UTC hour, as 06 or 2027-01-08T06\n{next}"
    }
  })
}
