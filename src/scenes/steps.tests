// The steps that the scenes share. A scene runs the real main on a simulated network, disk and
// clock, and begins on 2027-03-01, just after 09:00 UTC.
import tasks
import server/scenarios { write_bytes }

// ## Connections

pub const funafuti = "funafuti-0123456789abcdef"
pub const tarawa = "tarawa-0123456789abcdef"
pub const newcomer = "newcomer-0123456789abcdef"
pub const office = "office-0123456789abcdef"

// Sends a line on the named connection, which stays open, and returns the reply.
pub fn say(connection: Str, line: Str) -> Text {
  reply = write_bytes(connection, "{line}\r\n", 10s)
  reply.bytes().utf8_lossy().replace("\r\n", "\n").trim_end()
}

pub fn login(connection: Str, token: Str = funafuti) -> Text {
  say(connection, "LOGIN {token}").trim_prefix("? LOGIN token\n")
}

// Gives answers that are written as "dry 28; wet 25", and returns the reply to the last one.
pub fn answer(connection: Str, answers: Str) -> Text {
  var reply = ""
  for each in answers.split(';') { reply = say(connection, each) }
  reply
}

// ## Reports

// The report that a scene gives unless it says otherwise. An hour refuses those of the first three
// answers that it doesn't ask for.
pub const usual = "max /; min /; rain /; dry 28; wet 23; pressure /; wind 10; direction 90; "
  + "cloud 6; layers 6 cb 600; weather fine"

// The first bulletin, if the usual report is sent for 02T03.
pub const sent_at_03 =
  "> 1 OBS 2026-03-02T03 NEW AAXX 02034 91643 415// 60910 10280 20204 702// 333 86920="

// The first two, if it's sent for 02T15 and then withdrawn.
pub const sent_at_15 =
  "> 1 OBS 2026-03-02T15 NEW AAXX 02154 91643 415// 60910 10280 20204 702// 333 86920="

pub const nil_at_15 = "> 2 OBS 2026-03-02T15 COR1 AAXX 02154 91643 NIL="

// A time such as "02T03" is in March 2026.
pub fn whole(time: Str) -> Text {
  if time.size == 5 { "2026-03-{time}" } else { time }
}

// Opens the report for a time, and names each reading once: first the usual ones, and then those
// that are given in their place. Returns the last reply.
pub fn enter(connection: Str, time: Str, given: Str = "") -> Text {
  names = given.split(';').filter_map(line => line.words().first())
  rest = usual.split(';').filter(line => not names.any(name => line.words().first() == name))
  answer(connection, "obs {whole(time)}; {rest.join(";")}; {given}")
}

pub fn send_report(connection: Str, time: Str, given: Str = "") {
  expect is_review(enter(connection, time, given))
  expect say(connection, "send").starts_with(">")
}

pub fn is_review(reply: Str) -> Bool {
  reply.ends_with("? SEND, or change a reading") and not reply.contains("!")
}

// Logs in, and sends a report that closes a day and a month, and so issues three bulletins.
pub fn send_last_of_february(connection: Str) {
  _ = login(connection)
  _ = say(connection, "obs 2026-03-01T00; {usual}; min 24; rain 40 24h; send".replace(";", "\n"))
}

// ## Bulletins

pub fn bulletins_in(reply: Str) -> List<Text> {
  reply.lines().filter(line => line.starts_with(">")).map(line => copy line)
}

pub fn without_numbers(bulletins: [Text]) -> List<Text> {
  bulletins.map(line => line.words().list()[2..].join(" "))
}

// Sends the report that's open on "a", and returns the totals that follow its own bulletin.
pub fn send_for_totals() -> List<Text> {
  lines = without_numbers(bulletins_in(say("a", "send")))
  expect lines[0].starts_with("OBS ")
  copy lines[1..]
}

// Returns the bulletins that the office can read.
pub fn feed() -> List<Text> {
  _ = login("office", office)
  reply = say("office", "FEED 0\nQUIT")
  scenarios.close("office")
  bulletins_in(reply)
}

// ## Races

pub const displaced = "! signed in on a newer connection"

// Sends a line on "a" just as its station logs in again on "b", and sends lines there that are
// written as "obs; send". Returns both replies.
pub fn race_with_login(older: Str, newer: Str) -> List<Text> {
  _ = write_bytes("b", "", 1s)
  turns: List<(Text, Text)> = [("a", older), ("b", "LOGIN {funafuti};{newer}".replace(";", "\n"))]
  simulate(only: [], () => tasks.map(turns, ((connection, lines)) => say(connection, lines)))
}
