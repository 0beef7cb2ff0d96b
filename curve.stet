// The calibration curve, which says how much water a pulse stands for at each rate of flow.
//
// A turbine loses a roughly fixed flow to friction, so the volume of a pulse grows in a straight
// line with its period. That's why the curve runs over periods and not over rates, and it also
// saves the interrupt a division.

part proofs/curve

import ./units { Figure, Period, PulseVolume, max_period, max_pulse_volume }

pub const max_points = 8

// The fraction bits of a slope. With these, a whole segment is off by at most a nanoliter.
const slope_bits = 26
const slope_unit = 1 << slope_bits

pub data Point { period: Period, volume: PulseVolume }

// The line from one point to the next. Its slope is in nanoliters per microsecond.
type Segment { from: Point, span: Period = 0, slope: Int = 0 }
  // The far end is a volume too, and so everything between is.
  claim slope_unit <= @from.volume * slope_unit + @span * @slope <= max_pulse_volume * slope_unit

// The last point has a level segment, which also fills the slots that are left.
pub type Curve { segments: [Segment; max_points] }
  // So a curve follows from where its segments start, and that's all that has to be saved.
  claim every i in 0..max_points {
    @segments[i].leads_to(
      @segments[min(i + 1, max_points - 1)].from,
      @segments[max_points - 1].from,
    )
  }

// A curve for a meter that hasn't been calibrated, from the one figure in its data sheet.
pub fn Curve.flat(nanoliters_per_pulse: PulseVolume) -> Curve {
  claim every period: Period { result.pulse_volume(period) == nanoliters_per_pulse }

  through([Point { period: 0, volume: nanoliters_per_pulse }])
}

// Joins the points with straight lines.
pub fn through(points: [Point]) -> Curve {
  require 1 <= points.size <= max_points
  require every i in 1..points.size { points[i - 1].period < points[i].period }

  claim every i in 1..points.size { result.segments[i - 1].joins(points[i - 1], points[i]) }
  claim every i in points.size - 1..max_points {
    result.segments[i] == Segment { from: points[points.size - 1] }
  }

  var segments = [Segment { from: points[points.size - 1] }; max_points]
  for i in 1..points.size {
    (from, to) = (points[i - 1], points[i])
    span = to.period - from.period
    slope = (to.volume - from.volume) * slope_unit / span
    segments[i - 1] = Segment { from, span, slope }
  }

  Curve { segments }
}

// The nanoliters in a pulse that came `period` microseconds after the one before. Beyond its first
// and last points the curve is level, since no test fill says how the meter behaves there.
pub fn Curve.pulse_volume(self, period: Period) -> PulseVolume {
  // It uses the last segment that starts by this period, or else the first.
  claim every i in 0..max_points {
    if @is_in_segment(period, i) { result == @segments[i].volume_at(period) }
  }

  var index = 0
  for i in 1..max_points {
    if @segments[i].from.period <= period { index = i }
  }

  segment = @segments[index]
  offset = (period - segment.from.period).clamp(0, segment.span)
  segment.from.volume + ((offset * segment.slope) >> slope_bits)
}

internal const figure_count = 2 * max_points
internal type Figures = [Figure; figure_count]

// What's saved of a curve: the period and the volume at which each segment starts.
internal fn Curve.figures(self) -> Figures {
  claim @has_figures(result)

  var figures: Figures = [0; figure_count]
  for i, segment in @segments {
    figures[2 * i] = segment.from.period
    figures[2 * i + 1] = segment.from.volume
  }

  figures
}

// Returns none unless the periods rise to a last point, which fills the slots that are left.
internal fn restore(figures: Figures) -> Curve? {
  claim every curve: Curve {
    if curve.has_figures(figures) { result == curve }
  }

  var points = [Point { period: 0, volume: 1 }; max_points], count = 1
  for i in 0..max_points {
    period = try Period.of(figures[2 * i])
    points[i] = Point { period, volume: try PulseVolume.of(figures[2 * i + 1]) }
  }

  while count < max_points and points[count - 1].period < points[count].period { count += 1 }
  if any i in count..max_points { points[i] != points[count - 1] } { return none }
  through(points[..count])
}

// The claims are written in these terms, which are never compiled.

spec fn Segment.joins(self, from: Point, to: Point) -> Bool {
  @from == from
    and @span == to.period - from.period
    and -@span < @slope * @span - (to.volume - from.volume) * slope_unit < @span
}

spec fn Segment.leads_to(self, next: Point, last: Point) -> Bool {
  if next.period <= @from.period { return self == Segment { from: last } and next == last }
  @span == next.period - @from.period
    and @slope == (next.volume - @from.volume) * slope_unit / @span
}

spec fn Segment.volume_at(self, period: Int) -> Int {
  @from.volume + (max(min(period - @from.period, @span), 0) * @slope).floor_div(slope_unit)
}

spec fn Curve.is_in_segment(self, period: Int, index: Int) -> Bool {
  every i in 1..max_points {
    if i >= index { (@segments[i].from.period <= period) == (i == index) }
  }
}

spec fn Curve.has_figures(self, figures: Figures) -> Bool {
  every i in 0..max_points {
    figures[2 * i] == @segments[i].from.period and figures[2 * i + 1] == @segments[i].from.volume
  }
}
