// The range of readings that the chart and the slider cover.
import ../../share/readings { Reading, Thousandths }

// `low` and `high` are multiples of `tick`, and the slider moves by `step`.
pub data Scale { low: Thousandths, high: Thousandths, tick: Thousandths, step: Thousandths }
  where low < high and tick > 0

// Covers the thresholds and the peaks, but for any peak that's so far above the rest that it would
// squash them flat.
pub fn Scale.covering(peaks: [Reading], lower: Reading, upper: Reading) -> Scale {
  sorted = (peaks.map(peak => peak.units) + [lower.units]).sorted()
  (least, most) = (sorted[0], sorted[sorted.size - 1])
  usual = sorted[sorted.size * 3 / 4]
  var top =
    max(upper.units, if usual > least { min(most, least + 3 * (usual - least)) } else { most })

  // With no spread to go by, the slider still needs somewhere to go.
  if top == least { top += max(least.abs() / 4, 1000) }
  (tick, step) = round_steps(max(top - least, 4) / 4)
  Scale {
    low: Thousandths.units(least.floor_div(tick) * tick),
    high: Thousandths.units((top.floor_div(tick) + 1) * tick),
    tick: Thousandths.units(tick),
    step: Thousandths.units(step),
  }
}

// Returns the first of 1, 2, 5, 10, 20 and so on that reaches `least`, and a finer power of ten.
fn round_steps(least: Int) -> (Int, Int) {
  var power = 1
  loop {
    for digit in [1, 2, 5] {
      if digit * power >= least { return (digit * power, max(power / 10, 1)) }
    }

    power *= 10
  }
}

pub fn Scale.ticks(self) -> List<Thousandths> {
  List.filled_by((@high - @low).units / @tick.units + 1, i => @low + @tick * i)
}

// How far up the chart a reading is, in percent. One that's off the scale sits on its edge.
pub fn Scale.height_of(self, reading: Thousandths) -> F64 {
  100.0 * F64((reading.clamp(@low, @high) - @low).units) / F64((@high - @low).units)
}
