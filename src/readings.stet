// An observation, and the readings in it. A type's range here is what's possible at all.
import ./rain { Gauge }
import ./sky { Cover, Layers, Weather }

pub type Tenths = Decimal(1)
pub type Celsius = Tenths where -30 <= it <= 60
pub type Hectopascals = Tenths where 600 <= it <= 1100
pub type Knots = Int where 0 <= it <= 250
pub type Bearing = Int where 0 <= it <= 360
pub type Direction = degrees(Bearing) | variable

// The period of a maximum or a minimum.
pub const max_min_hours = 24

// The readings, in the order that they're asked for.
pub table Field | hint: Str {
  dry           | "bulb, C"
  wet           | "bulb, C"
  max           | "in 24 h, C"
  min           | "in 24 h, C"
  pressure      | "hPa"
  wind          | "knots"
  direction     | "degrees or var"
  gust          | "highest, knots"
  cloud         | "total, 0-8 or obscured"
  layers        | "oktas type meters, as 3 cu 600, 5 ac 3000"
  weather       | "now, as fine, shower or rain"
  rain          | "mm or trace, then hours"
}

pub type Reading =
  | dry(Celsius)
  | wet(Celsius)
  | max(Celsius)
  | min(Celsius)
  | pressure(Hectopascals)
  | wind(Knots)
  | direction(Direction)
  | gust(Knots)
  | cloud(Cover)
  | layers(Layers)
  | weather(Weather)
  | rain(Gauge)

// A reading is none if it's missing, withheld or not asked for.
pub data Observation {
  dry: Celsius? = none,
  wet: Celsius? = none,
  max: Celsius? = none,
  min: Celsius? = none,
  pressure: Hectopascals? = none,
  wind: Knots? = none,
  direction: Direction? = none,
  gust: Knots? = none,
  cloud: Cover? = none,
  layers: Layers? = none,
  weather: Weather? = none,
  rain: Gauge? = none,
}

pub fn Observation.get(self, field: Field) -> Reading? {
  match field {
    :dry => :dry(try @dry)
    :wet => :wet(try @wet)
    :max => :max(try @max)
    :min => :min(try @min)
    :pressure => :pressure(try @pressure)
    :wind => :wind(try @wind)
    :direction => :direction(try @direction)
    :gust => :gust(try @gust)
    :cloud => :cloud(try @cloud)
    :layers => :layers(try @layers)
    :weather => :weather(try @weather)
    :rain => :rain(try @rain)
  }
}

// Whether it has this reading as it was before, if it has it at all.
pub spec fn Observation.gains_no(self, field: Field, before: Observation) -> Bool {
  @get(field) is none or @get(field) == before.get(field)
}

pub fn Observation.set(edit self, reading: Reading) {
  match reading {
    :dry(value) => @dry = value
    :wet(value) => @wet = value
    :max(value) => @max = value
    :min(value) => @min = value
    :pressure(value) => @pressure = value
    :wind(value) => @wind = value
    :direction(value) => @direction = value
    :gust(value) => @gust = value
    :cloud(value) => @cloud = value
    :layers(value) => @layers = value
    :weather(value) => @weather = value
    :rain(value) => @rain = value
  }
}

pub fn Observation.clear(edit self, field: Field) {
  match field {
    :dry => @dry = none
    :wet => @wet = none
    :max => @max = none
    :min => @min = none
    :pressure => @pressure = none
    :wind => @wind = none
    :direction => @direction = none
    :gust => @gust = none
    :cloud => @cloud = none
    :layers => @layers = none
    :weather => @weather = none
    :rain => @rain = none
  }
}
