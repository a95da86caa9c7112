// The rain that really fell, and how a gauge reads it. The claims about overlaps and totals are
// written in these terms.
import ./rain { Amount, Boundary, Period }

// How much rain had fallen by each boundary from `start` on. None fell before or after those. It
// may be as fine as need be, since it's counted in steps, of which `fineness` make 0.05 mm.
pub data Rainfall { start: Boundary, fallen: List<Int>, fineness: Int }
  where fallen.size > 0 and fineness > 0

// How many steps make this many tenths of a millimeter.
pub spec fn Rainfall.steps_in(self, tenths: Int) -> Int { 2 * tenths * @fineness }

// How a gauge reads this many steps of rain.
spec fn Rainfall.is_read_as(self, steps: Int, amount: Amount) -> Bool {
  match amount {
    :zero => steps == 0
    :trace => 0 < steps < @fineness
    :measured(depth) => -@fineness <= steps - @steps_in(depth.units) < @fineness
  }
}

pub spec fn Rainfall.by(self, time: Int) -> Int {
  @fallen[min(max(time - @start, 0), @fallen.size - 1)]
}

pub spec fn Rainfall.never_falls(self) -> Bool {
  every earlier: Int {
    every later: Int { earlier > later or @by(earlier) <= @by(later) }
  }
}

// Whether this rainfall would give these reports.
pub spec fn explains(rainfall: Rainfall, periods: [Period]) -> Bool {
  rainfall.never_falls() and every period in periods {
    rainfall.is_read_as(rainfall.by(period.end) - rainfall.by(period.start), period.amount)
  }
}
