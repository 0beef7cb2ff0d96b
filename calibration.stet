// Builds a curve from test fills. This runs on the bench, and never in the interrupt.
import ./curve { Curve, Point, max_points }
import ./units { Period, PulseVolume, nanoliters_per_ml }

// A can that was filled at one rate, and then weighed or measured.
pub data TestFill { pulses: Int, micros: Int, measured_ml: Int }

// A fill is `impossible` if a figure isn't positive, or if its average pulse is outside what a
// curve can hold. The number is its position in the list. Fills are `inconsistent` if one's volume
// per pulse is over four times another's. The numbers are the positions of the smallest and the
// largest, each the first among equals.
pub type CalibrationError = no_fills | impossible(Int) | inconsistent(smallest: Int, largest: Int)

CalibrationError is Shown {
  fn text(self) -> Text {
    match self {
      :no_fills => "calibration needs at least one test fill"
      :impossible(index) => "test fill {index} isn't one that a water meter could give"
      :inconsistent(smallest, largest) =>
        "test fill {largest} has over four times the volume per pulse of test fill {smallest}"
    }
  }
}

// Makes a curve from fills in any order. Each rate that was tested gets a point, if there's room.
pub fn calibrate(fills: [TestFill]) -> Curve fails CalibrationError {
  spec are_possible = fills.size > 0 and every fill in fills { fill.is_possible() }
  spec agree = every a in fills {
    every b in fills { a.pulse_nl() <= 4 * b.pulse_nl() }
  }

  claim succeeds == (are_possible and agree)
  claim (fails :inconsistent(_, _)) == (are_possible and not agree)

  if fills.is_empty() { fail :no_fills }
  var points = List<Point>()
  for index, fill in fills {
    points.push(average_pulse(fill) else fail :impossible(index))
  }

  smallest = points.find_min_by(point => point.volume) else panic("there's a fill")
  largest = points.find_max_by(point => point.volume) else panic("there's a fill")
  if are_far_apart(points[smallest].volume, points[largest].volume) {
    fail :inconsistent(smallest, largest)
  }

  points.sort_by(point => point.period)
  var rates = pool_repeats(points)
  while rates.size > max_points { drop_least_needed(edit rates) }
  curve.through(rates)
}

// Whether either volume is over four times the other, which is taken for a mistyped figure.
internal fn are_far_apart(a: Int, b: Int) -> Bool { a > 4 * i128(b) or b > 4 * i128(a) }

fn average_pulse(fill: TestFill) -> Point? {
  if fill.pulses <= 0 or fill.micros <= 0 { return none }
  volume = try fill.measured_ml.mul_div(nanoliters_per_ml, fill.pulses, :half_even)
  Point { period: try Period.of(fill.micros / fill.pulses), volume: try PulseVolume.of(volume) }
}

// Replaces each run of sorted points with its mean. Fills within an eighth of each other's rate are
// repeats, and a line between them would only follow the error in weighing.
fn pool_repeats(points: [Point]) -> List<Point> {
  var pooled = List<Point>(), start = 0
  while start < points.size {
    longest = points[start].period * 9 / 8
    end = points.partition_point(point => point.period <= longest)
    run = points[start..end]
    pooled.push(Point {
      period: run.sum(point => point.period) / run.size,
      volume: run.sum(point => point.volume) / run.size,
    })

    start = end
  }

  pooled
}

// Drops the point that's nearest to the line between its neighbors. The ends always stay, since a
// curve is level beyond them.
fn drop_least_needed(edit points: List<Point>) {
  misses = List.filled_by(points.size - 2, i => {
    line = curve.through([points[i], points[i + 2]])
    (line.pulse_volume(points[i + 1].period) - points[i + 1].volume).abs()
  })

  least = misses.find_min_by(miss => miss) else panic("there's a point between the ends")
  _ = points.remove(least + 1)
}

// The claims are written in these terms, which are never compiled.

// The volume of its average pulse, to the nearest nanoliter.
spec fn TestFill.pulse_nl(self) -> Int {
  @measured_ml.mul_div(1_000_000, @pulses, :half_even) else 0
}

spec fn TestFill.is_possible(self) -> Bool {
  @pulses > 0
    and @micros > 0
    and @micros / @pulses <= units.max_period
    and 1 <= @pulse_nl() <= units.max_pulse_volume
}
