// Builds a curve from test fills. This runs on the bench, and never in the interrupt.
import ./curve { Curve, Point, max_points }
import ./units { Period, PulseVolume, nanoliters_per_ml }

// A can that was filled at one rate, and then weighed or measured.
pub data TestFill { pulses: Int, micros: Int, measured_ml: Int }

// A fill is `impossible` if a figure isn't positive, or if its average pulse is outside what a
// curve can hold. The number is its position in the list.
pub type CalibrationError = no_fills | impossible(Int)

CalibrationError is Shown {
  fn text(self) -> Text {
    match self {
      :no_fills => "calibration needs at least one test fill"
      :impossible(index) => "test fill {index} isn't one that a water meter could give"
    }
  }
}

// Makes a curve with a point for each rate that was tested, from fills in any order.
pub fn calibrate(fills: [TestFill]) -> Curve fails CalibrationError {
  if fills.is_empty() { fail :no_fills }
  var points = List<Point>()
  for index, fill in fills {
    points.push(average_pulse(fill) else fail :impossible(index))
  }

  points.sort_by(point => point.period)

  // Fills within an eighth of each other's rate are repeats, and a line between them would only
  // follow the error in weighing. If that leaves too many points, the groups are widened.
  var eighths = 1
  loop {
    pooled = pool(points, eighths)
    if pooled.size <= max_points { return curve.through(pooled) }
    eighths += 1
  }
}

fn average_pulse(fill: TestFill) -> Point? {
  if fill.pulses <= 0 or fill.micros <= 0 { return none }
  volume = try fill.measured_ml.mul_div(nanoliters_per_ml, fill.pulses, :half_even)
  Point { period: try Period.of(fill.micros / fill.pulses), volume: try PulseVolume.of(volume) }
}

// Replaces each run of sorted points with its mean. A run takes in the periods that are at most
// `eighths` eighths longer than its first.
fn pool(points: [Point], eighths: Int) -> List<Point> {
  var pooled = List<Point>(), start = 0
  while start < points.size {
    longest = points[start].period * (8 + eighths) / 8
    end = points.partition_point(point => point.period <= longest)
    run = points[start..end]
    pooled.push(Point {
      period: run.sum(point => point.period) / run.size,
      volume: run.sum(point => point.volume) / run.size,
    })

    start = end
  }

  pooled
}
