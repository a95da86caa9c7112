// Compares the whole server with a separate model of what it should issue.
import server/scenarios { power_loss, start }
import ../main { with_server }
import ./steps { bulletins_in, feed, funafuti, login, say, tarawa, without_numbers }

with scenarios

// The model uses none of the server's code. Its reports are three hours apart, from 2027-01-31T00
// and over the end of the month. Its amounts are whole millimeters, so rounding changes no total.
type Slot = Int where 0 <= it < 18
type ModelRain = missing | zero | trace | wet | wetter
type ModelQuarters = Int where 1 <= it <= 8
type ExtraHectopascals = Int where 0 <= it <= 2

data Entry { pressure: ExtraHectopascals?, rain: ModelRain, quarters: ModelQuarters }

type Action =
  | send(is_tarawa: Bool, slot: Slot, entry: Entry)
  | withdraw(is_tarawa: Bool, choice: Slot)  // among the hours that the station has ever sent
  | lose_power

type Actions = List<Action> where it.size <= 18

// The days and months that those hours reach, each with the slots that start and end it.
const model_totals: List<(Text, Int, Int)> = [
  ("DAY 2027-01-29", -16, -8),
  ("DAY 2027-01-30", -8, 0),
  ("DAY 2027-01-31", 0, 8),
  ("DAY 2027-02-01", 8, 16),
  ("MONTH 2027-01", -240, 8),
]

fn model_hour(slot: Slot) -> Text {
  "{["2027-01-31", "2027-02-01", "2027-02-02"][slot / 8]}T{(slot % 8 * 3).zero_pad(2)}"
}

// How it's typed and coded, and the least and the most thousandths of a millimeter that it may be.
// That's fine enough for the nine reports that can have rain.
table model_rain(rain: ModelRain) -> (Str, Str, Int, Int) {
  :missing => ("/", "", 0, 0)
  :zero    => ("0", "000", 0, 0)
  :trace   => ("trace", "990", 1, 49)
  :wet     => ("2", "002", 1950, 2049)
  :wetter  => ("4", "004", 3950, 4049)
}

data ModelPeriod { start: Int, end: Int, rain: ModelRain }

fn model_periods(sent: Map<Int, Entry>) -> List<ModelPeriod> {
  sent.filter_map((end, entry) => {
    if entry.rain is :missing { return none }
    ModelPeriod { start: end - 2 * entry.quarters, end, rain: entry.rain }
  })
}

// This is Floyd-Warshall. `most[a][b]` is the most rain from one slot to another, counting
// from -16.
fn model_can_be_true(sent: Map<Int, Entry>) -> Bool {
  var most = List.filled_by(33, a => List.filled_by(33, b => if b <= a { 0 } else { 1_000_000 }))
  for period in model_periods(sent) {
    (start, end) = (period.start + 16, period.end + 16)
    most[start][end] = model_rain(period.rain).3
    most[end][start] = -model_rain(period.rain).2
  }

  for via in 0..33 by 2 {
    for a in 0..33 by 2 {
      for b in 0..33 by 2 { most[a][b] = min(most[a][b], most[a][via] + most[via][b]) }
      if most[a][a] < 0 { return false }
    }
  }

  true
}

fn model_report(station: Str, sent: Map<Int, Entry>, slot: Slot) -> Text {
  entry = sent[slot]
  time = model_hour(slot)
  var groups = "AAXX {time[8..10]}{time[11..]}4 {station} {if entry.rain is :missing { 4 } else { 1 }}3/// /////"
  (rain, hours) = match entry.rain {
    :missing => ("", "")
    _ if entry.quarters <= 4 => (" 6{model_rain(entry.rain).1}{entry.quarters}", "")
    else => (" 6{model_rain(entry.rain).1}0", " 555 900{6 * entry.quarters}")
  }

  now = entry.pressure else return "{groups}{rain}{hours}="
  groups.add(" 301{now}0")
  if sent.get(slot - 1)?.pressure is some(then) {
    groups.add(" 5{[7, 4, 2][(now - then).sign() + 1]}0{(now - then).abs()}0")
  }

  groups.add(rain)
  if sent.get(slot - 8)?.pressure is some(then) {
    groups.add(" 333 {if now < then { 59 } else { 58 }}0{(now - then).abs()}0")
  }

  "{groups}{hours}="
}

// The millimeters of the best choice of periods from `start` on, and then minus its missing hours.
fn model_best(periods: [ModelPeriod], start: Int, end: Int) -> (Int, Int) {
  first = periods.filter(it => it.end > start).map(it => it.start).min() else end
  if first >= end or start >= end { return (0, 3 * (start - end)) }
  next = max(first, start + 2)
  is_dry = periods.any(it => it.rain is :zero and it.start <= start < it.end)
  var best = model_best(periods, next, end)
  if not is_dry { best.1 -= 3 * (next - start) }
  for period in periods.filter(it => it.start == start and it.end <= end) {
    (depth, hours) = model_best(periods, period.end, end)
    best = max(best, (depth + model_rain(period.rain).3 / 1000, hours))
  }

  best
}

fn model_total(station: Str, periods: [ModelPeriod], start: Int, end: Int) -> Text {
  (depth, hours) = model_best(periods, start, end)
  reaching = periods.filter(it => it.start < end and start < it.end)
  inside = reaching.filter(it => it.rain is :zero or (start <= it.start and it.end <= end))
  missing = (-hours).zero_pad(3)
  mark = if hours < 0 and inside.size < reaching.size { " 99999" } else { "" }
  if depth > 0 {
    return "{station} 82{missing} {(10 * depth).zero_pad(5)}{mark}="
  }

  kind = if inside.any(it => it.rain is :trace) { "1" } else if inside.size > 0 { "0" } else { "/" }
  "{station} 8{kind}{missing}{mark}="
}

data ModelStation { sent: Map<Int, Entry> = Map(), editions: Map<Text, Int> = Map() }

// The groups that the office should hold, by their subject, in the order that they're issued.
fn ModelStation.office(self, station: Str) -> Map<Text, Text> {
  var held = Map<Text, Text>()
  for slot in 0..18 {
    time = model_hour(slot)
    if @sent.has(slot) {
      held["OBS {time}"] = model_report(station, @sent, slot)
    } else if @editions.has("OBS {time}") {
      held["OBS {time}"] = "AAXX {time[8..10]}{time[11..]}4 {station} NIL="
    }
  }

  periods = model_periods(@sent)
  for (subject, start, end) in model_totals {
    is_wanted = @sent.any((slot, _) => start < slot <= end)
      or periods.any(it => it.start < end and start < it.end)
    if @editions.has(subject) or (is_wanted and @sent.any((slot, _) => slot >= end)) {
      held[subject] = model_total(station, periods, start, end)
    }
  }

  held
}

// Returns the bulletins that the entry should cause, without their numbers.
fn ModelStation.send(edit self, station: Str, slot: Slot, entry: Entry) -> List<Text> {
  held = @office(station)
  var sent = copy @sent
  sent[slot] = entry
  if not model_can_be_true(sent) { return [] }

  @sent = sent
  @issue_changes(station, held)
}

fn ModelStation.withdraw(edit self, station: Str, slot: Slot) -> List<Text> {
  held = @office(station)
  @sent.swap_remove(slot)
  @issue_changes(station, held)
}

fn ModelStation.issue_changes(edit self, station: Str, held: Map<Text, Text>) -> List<Text> {
  var issued = List<Text>()
  for subject, groups in @office(station) {
    if held.get(subject) == groups { continue }
    earlier = @editions.get(subject) else 0
    @editions[subject] = earlier + 1
    issued.push("{subject} {if earlier == 0 { "NEW" } else { "COR{earlier}" }} {groups}")
  }

  issued
}

// Sends a report or a correction that has just a pressure and rain, and returns its bulletins.
fn send_entry(connection: Str, command: Str, slot: Slot, entry: Entry) -> List<Text> {
  unknown = "dry wind direction gust cloud layers weather max min".words().map(name => "{name} /\n")
  pressure = entry.pressure.map(extra => "101{extra}") else "/"
  hours = if entry.rain is :missing { "" } else { " {6 * entry.quarters}h" }
  known = "pressure {pressure}\nrain {model_rain(entry.rain).0}{hours}"
  reply = say(connection, "{command} {model_hour(slot)}\n{unknown.join("")}{known}\nsend")
  if not reply.ends_with("? command") {
    expect reply.contains("! conflict: the rain doesn't fit")
    _ = say(connection, "cancel")
  }

  bulletins_in(reply)
}

test "two stations' reports, corrections and withdrawals issue just what the model does" (
  actions: Actions,
) {
  with_server(() => {
    var stations = [ModelStation {}, ModelStation {}], issued = List<Text>()
    for action in actions {
      (:send(is_tarawa, _, _) | :withdraw(is_tarawa, _)) = action else {
        power_loss()
        start([])
        continue
      }

      (station, token) = if is_tarawa { ("91610", tarawa) } else { ("91643", funafuti) }
      edit model = stations[Int(is_tarawa)]
      _ = login("a", token)
      (lines, expected) = match action {
        :send(_, slot, drawn) => {
          entry = if slot % 2 == 0 { drawn } else { Entry { ..drawn, rain: :missing } }
          command = if model.sent.has(slot) { "correct" } else { "obs" }
          (send_entry("a", command, slot, entry), model.send(station, slot, entry))
        }
        :withdraw(_, choice) => {
          used = List
            .filled_by(18, slot => slot)
            .filter(slot => model.editions.has("OBS {model_hour(slot)}"))
          slot = if used.is_empty() { choice } else { used[choice % used.size] }
          (bulletins_in(say("a", "withdraw {model_hour(slot)}")), model.withdraw(station, slot))
        }
        :lose_power => panic("it has no station")
      }

      scenarios.close("a")
      expect without_numbers(lines) == expected
      issued += lines
    }

    expect feed() == issued
  })
}
