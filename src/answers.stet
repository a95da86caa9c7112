// Answers as an observer types them.
import ./rain { Amount, Gauge, Measured, Millimeters, Quarters }
import ./readings { Bearing, Celsius, Field, Hectopascals, Knots, Reading, Tenths }
import ./sky { Genus, Layer, LayerOktas, Layers, Meters, Oktas, Weather }

// Why a question has no reading. A withheld one was taken, but isn't to be trusted.
pub type GapKind = missing | withheld

pub type Answer = reading(Reading) | gap(GapKind)

// Returns none if the text, which is in lower case, doesn't answer this question.
pub fn parse_answer(field: Field, text: Str) -> Answer? {
  match text {
    "/" | "missing" => :gap(:missing)
    "withhold" | "withheld" => :gap(:withheld)
    else => :reading(try parse(field, text))
  }
}

// Returns none if the text, which is in lower case, isn't a possible reading.
pub fn parse(field: Field, text: Str) -> Reading? {
  match field {
    :dry => :dry(try celsius(text))
    :wet => :wet(try celsius(text))
    :max => :max(try celsius(text))
    :min => :min(try celsius(text))
    :pressure => :pressure(try Hectopascals.of(try Tenths.read(text)))
    :wind if text == "calm" => :wind(0)
    :wind => :wind(try Knots.of(try text.parse_digits(10)))
    :direction if text == "var" => :direction(:variable)
    :direction => :direction(:degrees(try Bearing.of(try text.parse_digits(10))))
    :gust => :gust(try Knots.of(try text.parse_digits(10)))
    :cloud if text == "obscured" => :cloud(:obscured)
    :cloud => :cloud(:oktas(try Oktas.of(try text.parse_digits(10))))
    :layers => :layers(try layers(text))
    :weather => :weather(try Weather.from_name(text.words().list().join("_")))
    :rain => :rain(try gauge(text))
  }
}

fn celsius(text: Str) -> Celsius? { Celsius.of(try Tenths.read(text)) }

fn layers(text: Str) -> Layers? {
  var found = List<Layer>()
  for each in text.split(',') {
    [oktas, genus, base] = each.words().list() else return none
    found.push(Layer {
      oktas: try LayerOktas.of(try oktas.parse_digits(10)),
      genus: try Genus.from_name(genus),
      base: try Meters.of(try base.parse_digits(10)),
    })
  }

  Layers.of(found)
}

fn gauge(text: Str) -> Gauge? {
  [amount, hours] = text.words().list() else return none
  Gauge { amount: try rain_amount(amount), quarters: try quarters(hours.trim_suffix("h")) }
}

fn quarters(text: Str) -> Quarters? {
  hours = try text.parse_digits(10)
  if text.starts_with("0") or hours % rain.hours_per_quarter != 0 { return none }
  Quarters.of(hours / rain.hours_per_quarter)
}

fn rain_amount(text: Str) -> Amount? {
  if text == "trace" { return :trace }
  depth = try Millimeters.read(text)
  if depth > rain.max_depth { return none }
  if depth == 0 { :zero } else { :measured(try Measured.of(depth)) }
}

// Writes answers as "dry 28.0; wet missing", so that each can be typed again as it stands.
pub fn summary(given: [(Field, Answer)]) -> Text {
  given.map(((field, answer)) => "{field.name} {answer_text(answer)}").join("; ")
}

fn answer_text(answer: Answer) -> Text {
  match answer {
    :reading(reading) => text(reading)
    :gap(kind) => kind.name
  }
}

// Writes a reading so that `parse` reads it back.
pub fn text(reading: Reading) -> Text {
  match reading {
    :dry(value) | :wet(value) | :max(value) | :min(value) => value.text()
    :pressure(value) => value.text()
    :wind(knots) | :gust(knots) => "{knots}"
    :direction(:degrees(bearing)) => "{bearing}"
    :direction(:variable) => "var"
    :cloud(:oktas(oktas)) => "{oktas}"
    :cloud(:obscured) => "obscured"
    :layers(all) => all.map(layer => "{layer.oktas} {layer.genus.name} {layer.base}").join(", ")
    :weather(weather) => weather.name
    :rain(value) => "{value.amount.label()} {value.hours()}h"
  }
}

// Describes the answers that `parse` accepts.
pub fn expected(field: Field) -> Text {
  match field {
    :dry | :wet | :max | :min => "-30.0 to 60.0 C"
    :pressure => "600.0 to 1100.0 hPa, at the station"
    :wind | :gust => "0 to 250 whole knots"
    :direction => "0 to 360 degrees, or var"
    :cloud => "0 to 8 oktas, or obscured"
    :layers => {
      genera = Genus.all.map(genus => genus.name).join(" ")
      "up to {sky.max_layers} of: oktas, type ({genera}), base in meters; with commas between"
    }
    :weather => "one of: {Weather.all.map(weather => weather.name).join(" ")}"
    :rain => {
      "0, trace or 0.1 to 2500.0 mm, then any multiple of 6 hours from 6h to 240h, "
        + "which may cross 00 UTC or a month's end, as 4.2 6h"
    }
  }
}
