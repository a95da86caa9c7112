// The code table, which gives the figures for what an observer says in words.
import json { Json }
import ./derived { Tendency }
import ./sky { Genus, Weather }

pub type Digit = Int where 0 <= it <= 9
pub type TwoDigits = Int where 0 <= it <= 99

type WeatherName = Text where Weather.from_name(it) is not none, "isn't a kind of weather"
type GenusName = Text where Genus.from_name(it) is not none, "isn't a type of cloud"
type TendencyName = Text where Tendency.from_name(it) is not none, "isn't a tendency"

// The office's own figures. Any that it leaves out are WMO's.
pub type CodeTable {
  weather: Map<WeatherName, TwoDigits> = Map(),
  cloud: Map<GenusName, Digit> = Map(),
  tendency: Map<TendencyName, Digit> = Map(),
}

pub CodeTable is Json

pub fn CodeTable.new() -> CodeTable { CodeTable {} }

pub fn CodeTable.for_weather(self, weather: Weather) -> TwoDigits {
  @weather.get(weather.name) else wmo_weather(weather)
}

pub fn CodeTable.for_cloud(self, genus: Genus) -> Digit {
  @cloud.get(genus.name) else wmo_cloud(genus)
}

pub fn CodeTable.for_tendency(self, tendency: Tendency) -> Digit {
  @tendency.get(tendency.name) else wmo_tendency(tendency)
}

// Returns whether two words share a figure, so that the office couldn't tell which was meant.
pub fn CodeTable.is_ambiguous(self) -> Bool {
  has_repeats(Weather.all.map(each => Int(@for_weather(each))))
    or has_repeats(Genus.all.map(each => Int(@for_cloud(each))))
    or has_repeats(Tendency.all.map(each => Int(@for_tendency(each))))
}

fn has_repeats(figures: [Int]) -> Bool { Set.of(figures).size < figures.size }

// WMO code table 4677.
table wmo_weather(weather: Weather) -> TwoDigits {
  :fine         => 2
  :smoke        => 4
  :haze         => 5
  :mist         => 10
  :lightning    => 13
  :thunder      => 17
  :squall       => 18
  :fog          => 45
  :drizzle      => 53
  :light_rain   => 61
  :rain         => 63
  :heavy_rain   => 65
  :shower       => 80
  :heavy_shower => 81
  :thunderstorm => 95
}

// WMO code table 0500.
table wmo_cloud(genus: Genus) -> Digit {
  :ci => 0
  :cc => 1
  :cs => 2
  :ac => 3
  :as => 4
  :ns => 5
  :sc => 6
  :st => 7
  :cu => 8
  :cb => 9
}

// WMO code table 0200. Its other figures describe a barograph's curve, which two readings can't.
table wmo_tendency(tendency: Tendency) -> Digit {
  :rising  => 2
  :steady  => 4
  :falling => 7
}
