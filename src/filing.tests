import json
import ./samples { complete_draft }

// Files a report that has just these answers, and returns the bulletins that it caused.
fn send(edit state: State, time: Str, answers: Str, codes: CodeTable = CodeTable()) -> List<Text> {
  var draft = complete_draft(time, answers)
  nearby = state.nearby("91643", draft.hour, draft.observation)
  while draft.step(nearby) is :confirm(extreme) { draft.confirm(extreme.field(), nearby) }
  file(edit state, "91643", draft.finish(nearby) else panic("it's ready"), codes)
}

test "a day's total is issued when the day ends, and a month's when the month does" {
  var state = State {}
  expect send(edit state, "2027-02-27T06", "rain 4 6h").size == 1
  expect send(edit state, "2027-02-27T12", "rain 5 12h").size == 1
  expect send(edit state, "2027-02-28T00", "rain 7.5 24h")[1..]
    == ["> 4 DAY 2027-02-27 NEW 91643 82000 00075="]
  expect send(edit state, "2027-03-01T00", "rain trace 24h")[1..]
    == ["> 6 DAY 2027-02-28 NEW 91643 81000=", "> 7 MONTH 2027-02 NEW 91643 82624 00075="]
  expect send(edit state, "2027-03-01T03", "").size == 1
}

// Gives the same answer for each whole day of the month, and returns the month's bulletin.
fn month_of(month: Str, answer: Str) -> Text {
  days = time.YearMonth.parse(month) else panic("that's a month")
  var state = State {}, issued = List<Text>()
  for day in days.first_day().through(days.last_day()) {
    issued = send(edit state, rain.hour_at(rain.day_span(day).end).label(), "rain {answer}")
  }

  split(issued[2]).1
}

test month_of {
  "2027-02", "/"         => "91643 8/672="
  "2027-02", "withhold"  => "91643 8/672="
  "2027-02", "0 24h"     => "91643 80000="
  "2027-02", "trace 24h" => "91643 81000="
  "2027-02", "trace 6h"  => "91643 81504="
  "2027-02", "0.1 24h"   => "91643 82000 00028="
  "2028-02", "0.1 24h"   => "91643 82000 00029="
  "1900-02", "0.1 24h"   => "91643 82000 00028="
  "1969-12", "0.1 24h"   => "91643 82000 00031="
}

test "if a day's last report is missed, the next one closes it" {
  var state = State {}
  _ = send(edit state, "2026-12-31T06", "rain 0 6h")
  expect send(edit state, "2027-01-05T03", "")[1..]
    == ["> 3 DAY 2026-12-31 NEW 91643 80018=", "> 4 MONTH 2026-12 NEW 91643 80738="]
  expect send(edit state, "2027-01-06T03", "")[1..] == ["> 6 DAY 2027-01-05 NEW 91643 8/024="]
}

test "a late report reissues the totals that it changes, and no others" {
  var state = State {}
  _ = send(edit state, "2027-02-01T00", "rain 3 12h")
  expect send(edit state, "2027-01-31T18", "rain 1 6h").size == 1
  expect send(edit state, "2027-01-31T12", "rain 2 12h")[1..]
    == ["> 6 DAY 2027-01-31 COR1 91643 82000 00050=", "> 7 MONTH 2027-01 COR1 91643 82720 00050="]
}

test "a period issues each day that it covers, and keeps it up to date once it no longer does" {
  var state = State {}
  _ = send(edit state, "2026-11-30T03", "")
  expect send(edit state, "2027-01-02T00", "rain 0 36h")[1..] == [
    "> 3 DAY 2026-11-30 NEW 91643 8/024=",
    "> 4 DAY 2026-12-31 NEW 91643 80012=",
    "> 5 DAY 2027-01-01 NEW 91643 80000=",
    "> 6 MONTH 2026-11 NEW 91643 8/720=",
    "> 7 MONTH 2026-12 NEW 91643 80732=",
  ]
  expect send(edit state, "2027-01-02T00", "rain 0 24h")[1..]
    == ["> 9 DAY 2026-12-31 COR1 91643 8/024=", "> 10 MONTH 2026-12 COR1 91643 8/744="]
}

test "the longest period can end at the first hour of 1900" {
  var state = State {}
  issued = send(edit state, "1900-01-01T00", "rain 5 240h")
  expect issued[1] == "> 2 DAY 1899-12-22 NEW 91643 8/024 99999="
  expect issued[11..] == ["> 12 MONTH 1899-12 NEW 91643 82504 00050="]
}

test "a corrected pressure reissues the trends that start from it" {
  var state = State {}
  for time in ["2027-01-08T03", "2027-01-08T06", "2027-01-08T09", "2027-01-09T03"] {
    _ = send(edit state, time, "pressure 1010")
  }

  expect send(edit state, "2027-01-08T03", "pressure 1010; dry 28").size == 1
  expect send(edit state, "2027-01-08T03", "pressure 1011") == [
    "> 7 OBS 2027-01-08T03 COR2 AAXX 08034 91643 43/// ///// 30110=",
    "> 8 OBS 2027-01-08T06 COR1 AAXX 08064 91643 43/// ///// 30100 57010=",
    "> 9 OBS 2027-01-09T03 COR1 AAXX 09034 91643 43/// ///// 30100 333 59010=",
  ]
}

test "a trend that a correction turns around is reissued, even if a new table gives its old figure" {
  var state = State {}
  _ = send(edit state, "2027-01-08T03", "pressure 1009")
  expect send(edit state, "2027-01-08T06", "pressure 1010")[0].ends_with(" 52010=")
  swapped = json.decode<CodeTable>(`{"tendency": {"rising": 7, "falling": 2}}`)
  expect send(edit state, "2027-01-08T03", "pressure 1011", swapped)[1..]
    == ["> 4 OBS 2027-01-08T06 COR1 AAXX 08064 91643 43/// ///// 30100 52010="]
}

test "a new table doesn't reissue a report whose trend is written as before" {
  var state = State {}
  _ = send(edit state, "2027-01-08T03", "pressure 900")
  expect send(edit state, "2027-01-08T06", "pressure 1010; weather fine")[0].contains(" 52/// ")
  codes = json.decode<CodeTable>(`{"weather": {"fine": 0}}`)
  expect send(edit state, "2027-01-08T03", "pressure 901", codes).size == 1
}

fn take_back(edit state: State, time: Str) -> List<Text> {
  withdraw(edit state, "91643", samples.hour(time), CodeTable())
}

test "a withdrawal reissues the trends and the totals that the report had a part in" {
  var state = State {}
  _ = send(edit state, "2027-01-31T06", "pressure 1010; rain 4 6h")
  for time in ["2027-01-31T09", "2027-01-31T12", "2027-02-01T06"] {
    _ = send(edit state, time, "pressure 1010")
  }

  expect take_back(edit state, "2027-01-31T06") == [
    "> 7 OBS 2027-01-31T06 COR1 AAXX 31064 91643 NIL=",
    "> 8 OBS 2027-01-31T09 COR1 AAXX 31094 91643 43/// ///// 30100=",
    "> 9 OBS 2027-02-01T06 COR1 AAXX 01064 91643 43/// ///// 30100=",
    "> 10 DAY 2027-01-31 COR1 91643 8/024=",
    "> 11 MONTH 2027-01 COR1 91643 8/744=",
  ]

  // A withdrawn report has no trend to reissue.
  expect send(edit state, "2027-01-31T03", "pressure 1011").size == 1
}

test "a total is kept up to date after the report that closed it is withdrawn" {
  var state = State {}
  _ = send(edit state, "2027-02-01T00", "rain 0 48h")
  expect take_back(edit state, "2027-02-01T00")[1..] == [
    "> 6 DAY 2027-01-30 COR1 91643 8/024=",
    "> 7 DAY 2027-01-31 COR1 91643 8/024=",
    "> 8 MONTH 2027-01 COR1 91643 8/744=",
  ]

  // This report's own day has no bulletin yet, and nothing shows that it has ended.
  expect send(edit state, "2027-01-20T06", "rain 1 6h")[1..]
    == ["> 10 MONTH 2027-01 COR2 91643 82738 00010="]
  expect send(edit state, "2027-01-31T06", "rain 2 6h")[1..] == [
    "> 12 DAY 2027-01-20 NEW 91643 82018 00010=",
    "> 13 DAY 2027-01-31 COR2 91643 82018 00020=",
    "> 14 MONTH 2027-01 COR3 91643 82732 00030=",
  ]
}

test "a withdrawn report brings its day and its month no first bulletin" {
  var state = State {}
  _ = send(edit state, "2027-01-31T06", "rain 4 6h")
  expect take_back(edit state, "2027-01-31T06").size == 1
  expect send(edit state, "2027-02-02T03", "").size == 1
}

// Few values, around the end of a month, so that entries often affect each other.
type Slot = Int where 0 <= it < 20
type Choice = Int where 0 <= it < 4
data Entry { slot: Slot, pressure: Choice, rain: Choice, is_whole_day: Bool }

fn Entry.hour(self) -> Hour { samples.hour("2027-01-30T18").plus(3 * @slot) }

// Returns none if the server wouldn't accept this entry.
fn Entry.report(self, state: State) -> Report? {
  var answers = ""
  if @pressure > 0 { answers.add("pressure 101{@pressure};") }
  if @rain > 0 and @hour().of_day() % 6 == 0 {
    hours = if @is_whole_day { (@hour().of_day() + 23) % 24 + 1 } else { 6 }
    answers.add("rain {["0", "trace", "2.5"][@rain - 1]} {hours}")
  }

  draft = complete_draft(@hour().label(), answers)
  draft.finish(state.nearby("91643", @hour(), draft.observation))
}

// Splits a bulletin's line into its subject and its groups.
fn split(line: Str) -> (Text, Text) {
  words = line.words().list()
  (words[2..4].join(" "), words[5..].join(" "))
}

// The groups of the latest bulletin on each subject.
data Office { held: Map<Text, Text> = Map() }

// Takes the bulletins that one report or withdrawal caused.
fn Office.receive(edit self, lines: [Text]) {
  for at, line in lines {
    (subject, coded) = split(line)
    if at > 0 { expect @held.get(subject) != coded }  // Nothing is reissued needlessly.
    @held[subject] = coded
  }
}

// What the office has if just these reports are sent, in order. Nothing is then issued twice.
fn office_without_mistakes(reports: [Report]) -> Office {
  var state = State {}, office = Office {}
  for report in reports {
    office.receive(file(edit state, "91643", report, CodeTable()))
  }

  expect state.bulletins.count() == office.held.size
  office
}

test "after any corrections, the office has what it would have had without the mistakes" (
  entries: List<Entry>,
) {
  var state = State {}, office = Office {}
  for entry in entries {
    report = entry.report(state) else continue
    office.receive(file(edit state, "91643", report, CodeTable()))
  }

  expect office == office_without_mistakes(state.reports.all().values())
}

test "after any withdrawals, the office has what it would have had, and nothing of those reports" (
  entries: List<(Entry, Bool)>,
) {
  var state = State {}, office = Office {}
  for (entry, is_withdrawal) in entries {
    sent = state.reports.all().values()
    if is_withdrawal and not sent.is_empty() {
      office.receive(withdraw(edit state, "91643", sent[entry.slot % sent.size].hour, CodeTable()))
    } else if entry.report(state) is some(report) {
      office.receive(file(edit state, "91643", report, CodeTable()))
    }
  }

  // A total may have been closed by a withdrawn report, so a later one closes them all here.
  closing = samples.report("2027-02-28T03", "")
  expected = office_without_mistakes(state.reports.all().values() + [closing])
  for subject, coded in office.held {
    is_empty = [" NIL=", " 8/024=", " 8/744="].any(end => coded.ends_with(end))
    expect if expected.held.get(subject) is some(due) { coded == due } else { is_empty }
  }

  office.receive(file(edit state, "91643", closing, CodeTable()))
  expect expected.held.all((subject, coded) => office.held.get(subject) == coded)
}
