// The words in which an observer describes the sky.

// `is_falling` means that rain is reaching the station, and `needs_cloud` that this can't be seen
// under a clear sky.
pub table Weather | is_falling: Bool | needs_cloud: Bool {
  fine            | false            | false
  smoke           | false            | false
  haze            | false            | false
  mist            | false            | false
  fog             | false            | false
  lightning       | false            | false
  squall          | false            | false
  thunder         | false            | true
  drizzle         | true             | true
  light_rain      | true             | true
  rain            | true             | true
  heavy_rain      | true             | true
  shower          | true             | true
  heavy_shower    | true             | true
  thunderstorm    | true             | true
}

// The ten kinds of cloud by their usual abbreviations, with generous limits on the height of each
// one's base, in meters.
pub table Genus | lowest: Int | highest: Int {
  ci            | 3000        | 20_000
  cc            | 3000        | 20_000
  cs            | 3000        | 20_000
  ac            | 1500        | 8000
  as            | 1500        | 8000
  ns            | 0           | 4000
  sc            | 0           | 3000
  st            | 0           | 2000
  cu            | 0           | 4000
  cb            | 0           | 4000
}

pub type Oktas = Int where 0 <= it <= 8  // eighths of the sky
pub type Meters = Int where 0 <= it <= 20_000

pub type Cover = oktas(Oktas) | obscured

pub type LayerOktas = Oktas where it >= 1
pub data Layer { oktas: LayerOktas, genus: Genus, base: Meters }

pub const max_layers = 4  // The code has room for no more.

pub type Layers = List<Layer> where 1 <= it.size <= max_layers
