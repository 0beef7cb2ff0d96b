import ./units { Period, PulseVolume, max_period, max_pulse_volume }

const turbine: List<Point> = [
  Point { period: 5_000, volume: 2_200_000 },
  Point { period: 25_000, volume: 2_300_000 },
  Point { period: 125_000, volume: 2_250_000 },
]

fn turbine_volume(period: Period) -> Int { through(turbine).pulse_volume(period) }

test turbine_volume {
  0          => 2_200_000
  5_000      => 2_200_000
  15_000     => 2_250_000
  25_000     => 2_300_000
  75_000     => 2_275_000
  125_000    => 2_250_000
  max_period => 2_250_000
}

test "a flat curve is the same at every rate" (volume: PulseVolume, period: Period) {
  expect Curve.flat(volume).pulse_volume(period) == volume
}

// The plain version searches the points, and divides.
fn plain_volume(points: [Point], period: Period) -> Int {
  after = points.find_where(point => point.period > period) else points.size
  if after == 0 { return points[0].volume }
  if after == points.size { return points[after - 1].volume }
  (a, b) = (points[after - 1], points[after])
  a.volume + ((b.volume - a.volume) * (period - a.period)).floor_div(b.period - a.period)
}

test "the curve is within a nanoliter of the plain one" (first: Point, rest: [Point], at: Period) {
  var points = List<Point>()
  points.push(first)
  points.extend(rest.first_items(max_points - 1))
  points.sort_by(point => point.period)
  points.dedup_by(point => point.period)

  curve = through(points)
  for point in points {
    expect curve.pulse_volume(point.period) == point.volume
    for period in [at, (at + point.period) / 2, max(point.period - 1, 0)] {
      expect (curve.pulse_volume(period) - plain_volume(points, period)).abs() <= 1
    }
  }
}

test "the steepest and the longest segments don't overflow" {
  span = each(1, 2, max_period)
  (start, end) = each((1, max_pulse_volume), (max_pulse_volume, 1))
  points = [Point { period: 0, volume: start }, Point { period: span, volume: end }]
  period = each(span - 1, span, max_period)
  expect (through(points).pulse_volume(period) - plain_volume(points, period)).abs() <= 1
}

test "a curve comes back exactly from its figures" (first: Point, others: List<Point>) {
  var points = ([first] + others.first_items(max_points - 1)).sorted_by(point => point.period)
  points.dedup_by(point => point.period)
  expect restore(through(points).figures()) == through(points)
}

test "saved points that are out of range or out of order are refused" {
  var figures =
    through([Point { period: 100, volume: 7 }, Point { period: 200, volume: 9 }]).figures()
  (at, figure) = each(
    (0, 200),
    (0, 201),
    (1, 0),
    (1, max_pulse_volume + 1),
    (14, max_period + 1),
    (14, 300),
    (15, 8),
  )

  figures[at] = figure
  expect restore(figures) is none
}
