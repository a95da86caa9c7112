// Everything that has been issued to the office, in order. A bulletin is never changed: a
// correction is a later edition on the same subject.
import time
import server/store
import ./callers { Station }
import ./hours { Hour }
import ./refusal { Refusal }

const max_per_station = 250_000  // That's over 25 years of hourly reports.

pub type Subject = observation(Hour) | day(time.Date) | month(time.YearMonth)

fn Subject.label(self) -> Text {
  match self {
    :observation(hour) => "OBS {hour.label()}"
    :day(day) => "DAY {day}"
    :month(month) => "MONTH {month}"
  }
}

pub data Bulletin { station: Station, subject: Subject, corrections: Size, groups: Text }

data Indexes { station: store.Index<Text>, subject: store.Index<(Text, Text)> }

Indexes is store.Indexes<Int, Bulletin> {
  fn add_keys(edit self, _number: Int, bulletin: Bulletin) {
    @station.add(bulletin.station)
    @subject.add((bulletin.station, bulletin.subject.label()))
  }
}

// They're numbered from 1, with no gaps.
pub type Bulletins { issued: store.Table<Int, Bulletin, store.InMemory, Indexes> = store.Table() }

pub Bulletins is store.Tables

pub fn Bulletins.new() -> Bulletins { Bulletins {} }

fn line(number: Int, bulletin: Bulletin) -> Text {
  edition = if bulletin.corrections == 0 { "NEW" } else { "COR{bulletin.corrections}" }
  "> {number} {bulletin.subject.label()} {edition} {bulletin.groups}"
}

// Returns the new bulletin's line.
pub fn Bulletins.issue(edit self, station: Station, subject: Subject, groups: Str) -> Text {
  if @issued.count_by(it => it.station, station) >= max_per_station {
    fail Refusal("this station has no room for more reports: tell the office")
  }

  corrections = @editions(station, subject)
  number = @issued.size() + 1
  bulletin = Bulletin { station, subject, corrections, groups }
  @issued.insert(number, bulletin)
  line(number, bulletin)
}

// Issues nothing if the latest edition already has these groups.
pub fn Bulletins.update(edit self, station: Station, subject: Subject, groups: Str) -> Text? {
  if @latest_groups(station, subject) == groups { return none }
  @issue(station, subject, groups)
}

pub fn Bulletins.editions(self, station: Station, subject: Subject) -> Int {
  @issued.count_by(it => it.subject, (station, subject.label()))
}

fn Bulletins.latest(self, station: Station, subject: Subject) -> (Int, Bulletin)? {
  editions = @issued.all_with_key(it => it.subject, (station, subject.label()))
  editions.reversed().limit(1).to_list().first()
}

pub fn Bulletins.latest_groups(self, station: Station, subject: Subject) -> Text? {
  @latest(station, subject)?.1.groups
}

pub fn Bulletins.latest_line(self, station: Station, subject: Subject) -> Text? {
  (number, bulletin) = try @latest(station, subject)
  line(number, bulletin)
}

pub fn Bulletins.lines_after(self, number: Int, limit: Int) -> List<Text> {
  @issued.all().after(number).limit(limit).map(row => line(row.key(), row.value()))
}

pub fn Bulletins.count(self) -> Size { @issued.size() }

pub fn Bulletins.keeps_all_of(self, before: Bulletins) -> Bool {
  @issued.all_old_rows(before.issued, _ => false)
}

pub fn Bulletins.all_issued_since(self, before: Bulletins, rule: fn(Bulletin) -> Bool) -> Bool {
  @issued.all_changes(
    before.issued,
    (_, _, issued) => issued is not some(bulletin) or rule(bulletin),
  )
}
