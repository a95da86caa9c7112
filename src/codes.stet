// The code table, which gives the figures for what an observer says in words.
import ./derived { Tendency }
import ./sky { Genus, Weather }

pub type Digit = Int where 0 <= it <= 9
pub type TwoDigits = Int where 0 <= it <= 99

pub type CodeTable {}

pub fn CodeTable.new() -> CodeTable { CodeTable {} }

pub fn CodeTable.for_weather(self, weather: Weather) -> TwoDigits { wmo_weather(weather) }

pub fn CodeTable.for_cloud(self, genus: Genus) -> Digit { wmo_cloud(genus) }

pub fn CodeTable.for_tendency(self, tendency: Tendency) -> Digit { wmo_tendency(tendency) }

// WMO code table 4677.
table wmo_weather(weather: Weather) -> TwoDigits {
  :fine         => 2
  :smoke        => 4
  :haze         => 5
  :mist         => 10
  :lightning    => 13
  :thunder      => 17
  :squall       => 18
  :fog          => 45
  :drizzle      => 53
  :light_rain   => 61
  :rain         => 63
  :heavy_rain   => 65
  :shower       => 80
  :heavy_shower => 81
  :thunderstorm => 95
}

// WMO code table 0500.
table wmo_cloud(genus: Genus) -> Digit {
  :ci => 0
  :cc => 1
  :cs => 2
  :ac => 3
  :as => 4
  :ns => 5
  :sc => 6
  :st => 7
  :cu => 8
  :cb => 9
}

// WMO code table 0200. Its other figures describe a barograph's curve, which two readings can't.
table wmo_tendency(tendency: Tendency) -> Digit {
  :rising  => 2
  :steady  => 4
  :falling => 7
}
