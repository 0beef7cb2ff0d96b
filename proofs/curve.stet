// The driver's claims are about `pulse_volume`, so these laws tie that to the curve's points.

part of curve

pub proof fn is_level_beyond_its_ends(points: [Point], period: Period) {
  require can_join(points)

  spec volume = through(points).pulse_volume(period)
  spec last = points[points.size - 1]

  claim if period <= points[0].period { volume == points[0].volume }
  claim if period >= last.period { volume == last.volume }
}

// The slope and the volume are each rounded, so together they're off by less than two nanoliters.
pub proof fn follows_the_line(points: [Point], index: Int, period: Period) {
  require can_join(points) and 1 <= index < points.size
  require points[index - 1].period <= period < points[index].period

  spec from = points[index - 1]
  spec to = points[index]
  spec volume = through(points).pulse_volume(period)

  claim if period == from.period { volume == from.volume }
  claim is_near_line(from, to, period, volume)

  spec curve = through(points)
  rounds_twice(curve.segments[index - 1], from, to, period)
}

proof fn rounds_twice(segment: Segment, from: Point, to: Point, period: Period) {
  require segment.joins(from, to) and from.period <= period < to.period

  claim is_near_line(from, to, period, segment.volume_at(period))

  spec offset = period - from.period
  spec slope_error = segment.slope * segment.span - (to.volume - from.volume) * slope_unit
  spec volume_error =
    offset * segment.slope - (segment.volume_at(period) - from.volume) * slope_unit
  prove -slope_unit * segment.span < slope_error * offset < slope_unit * segment.span
  prove 0 <= volume_error * segment.span < slope_unit * segment.span
}

// Whether a volume is less than two nanoliters from the straight line between two points.
spec fn is_near_line(from: Point, to: Point, period: Int, volume: Int) -> Bool {
  span = to.period - from.period
  error = (volume - from.volume) * span - (to.volume - from.volume) * (period - from.period)
  -2 * span < error < 2 * span
}

spec fn can_join(points: [Point]) -> Bool {
  1 <= points.size <= max_points
    and every i in 1..points.size { points[i - 1].period < points[i].period }
}
