// Packs an observation into the five-character groups of WMO's SYNOP code (FM 12). The comments
// name each group as the WMO manual does.
import ./callers { Station }
import ./codes { CodeTable }
import ./derived { Trends }
import ./hours { Hour }
import ./rain { Amount, Gauge }
import ./readings { Knots, Observation, Tenths }
import ./sky { Meters }

const wind_in_knots = 4  // iw, for a measured speed

pub fn encode(
  station: Station,
  hour: Hour,
  observation: Observation,
  trends: Trends,
  codes: CodeTable,
) -> Text {
  var groups = section_0(station, hour) + section_1(observation, trends, codes)
  regional = section_3(observation, trends, codes)
  if not regional.is_empty() { groups += ["333"] + regional }
  if observation.rain is some(gauge) and is_long(gauge) {
    groups += ["555", "9{gauge.hours().zero_pad(4)}"]  // 9hhhh is the office's own group.
  }

  "{groups.join(" ")}="
}

// Says that the station has no report for this hour.
pub fn encode_nil(station: Station, hour: Hour) -> Text {
  "{section_0(station, hour).join(" ")} NIL="
}

// Blanks out the figures that come from the code table, so that what's left is the same under any.
pub fn without_table_figures(report: Str) -> Text {
  groups = report.words().list()
  regional = groups.find("333") else groups.find("555") else groups.size
  var kept = List<Text>()
  for at, group in groups {
    in_section_1 = 5 <= at < regional  // The groups before these have no indicator figure.
    kept.push(match group[0] {
      '5' if in_section_1 => "5x{group[2..]}"
      '7' if in_section_1 => "7xx{group[3..]}"
      '8' if at > regional => "{group[..2]}x{group[3..]}"
      else => group
    })
  }

  kept.join(" ")
}

fn section_0(station: Station, hour: Hour) -> List<Text> {
  time = "{hour.date().day.zero_pad(2)}{hour.of_day().zero_pad(2)}{wind_in_knots}"
  ["AAXX", time, station]
}

// The first two groups are always there, with slashes for what's unknown. Any other is left out if
// it has nothing to say.
fn section_1(observation: Observation, trends: Trends, codes: CodeTable) -> List<Text> {
  has_rain = if observation.rain is none { 4 } else { 1 }
  has_weather = if observation.weather is none { 3 } else { 1 }
  var groups: List<Text> = ["{has_rain}{has_weather}{lowest_base(observation)}//"]  // iRixhVV

  groups += with_speed("{total_cover(observation)}{direction(observation)}", observation.wind)
  if observation.dry is some(dry) { groups.push("1{temperature(dry)}") }
  if derived.humidity(observation) is some(air) { groups.push("2{temperature(air.dew_point)}") }
  if observation.pressure is some(pressure) {
    groups.push("3{(pressure.units % 10_000).zero_pad(4)}")  // 3PPPP has no thousands.
  }

  if trends.short is some(change) {
    groups.push("5{codes.for_tendency(derived.tendency(change))}{size_of(change)}")  // 5appp
  }

  if observation.rain is some(gauge) {
    period = if is_long(gauge) { 0 } else { gauge.quarters }
    groups.push("6{rain_figure(gauge.amount).zero_pad(3)}{period}")  // 6RRRtR
  }

  if observation.weather is some(weather) {
    groups.push("7{codes.for_weather(weather).zero_pad(2)}//")  // 7wwW1W2
  }

  groups
}

fn section_3(observation: Observation, trends: Trends, codes: CodeTable) -> List<Text> {
  var groups = List<Text>()
  if observation.max is some(highest) { groups.push("1{temperature(highest)}") }
  if observation.min is some(lowest) { groups.push("2{temperature(lowest)}") }
  if trends.long is some(change) {
    groups.push("{if change < 0 { 59 } else { 58 }}{size_of(change)}")  // 58ppp or 59ppp
  }

  if observation.layers is some(layers) {
    for layer in layers {
      height = height_figure(layer.base).zero_pad(2)
      groups.push("8{layer.oktas}{codes.for_cloud(layer.genus)}{height}")  // 8NsChshs
    }
  }

  if observation.gust is not none { groups += with_speed("910", observation.gust) }
  groups
}

// snTTT
fn temperature(celsius: Tenths) -> Text {
  "{if celsius < 0 { 1 } else { 0 }}{celsius.units.abs().zero_pad(3)}"
}

// ppp has no way to say 100 hPa or more.
fn size_of(change: Tenths) -> Text {
  if change.abs() >= 100 { "///" } else { change.units.abs().zero_pad(3) }
}

// tR has no figure for a period of more than a day.
fn is_long(gauge: Gauge) -> Bool { gauge.quarters > rain.quarters_per_day }

// RRR, from WMO code table 3590.
fn rain_figure(amount: Amount) -> Int {
  // No amount of rain, however small or large, can be read as none or as a trace.
  claim (result == 0) == (amount is :zero)
  claim (result == 990) == (amount is :trace)
  claim 0 <= result <= 999

  match amount {
    :zero => 0
    :trace => 990
    :measured(depth) if depth < 1 => 990 + depth.units
    :measured(depth) if depth >= 989 => 989  // This figure means "or more".
    :measured(depth) => (depth.units + 5) / 10
  }
}

// ## Wind

// dd, in tens of degrees. North is 36, since 00 means calm.
fn direction(observation: Observation) -> Text {
  if observation.wind == 0 { return "00" }
  match observation.direction {
    none => "//"
    some(:variable) => "99"
    some(:degrees(bearing)) if bearing < 5 => "36"
    some(:degrees(bearing)) => ((bearing + 5) / 10).zero_pad(2)
  }
}

// Ends a group with ff. A speed of 99 knots or more follows in a group of its own, 00fff.
fn with_speed(start: Str, speed: Knots?) -> List<Text> {
  knots = speed else return ["{start}//"]
  if knots < 99 { ["{start}{knots.zero_pad(2)}"] } else { ["{start}99", "00{knots.zero_pad(3)}"] }
}

// ## Cloud

// N
fn total_cover(observation: Observation) -> Text {
  match observation.cloud {
    none => "/"
    some(:obscured) => "9"
    some(:oktas(oktas)) => "{oktas}"
  }
}

const base_steps: [Int; 9] = [50, 100, 200, 300, 600, 1000, 1500, 2000, 2500]

// h, from WMO code table 1600.
fn lowest_base(observation: Observation) -> Text {
  if observation.cloud is some(:oktas(0)) { return "9" }
  layers = observation.layers else return "/"
  "{base_steps.count(step => step <= layers[0].base)}"
}

// hshs, from WMO code table 1677. A height between two figures takes the lower.
fn height_figure(base: Meters) -> Int {
  match base {
    0..=1500 => base / 30
    1501..=1799 => 50
    1800..=9000 => 50 + base / 300
    else => 80 + (base - 9000) / 1500
  }
}
