import ./units { max_period, max_pulse_volume }

// A fill of 10,000 pulses.
fn fill_at(period: Int, measured_ml: Int) -> TestFill {
  TestFill { pulses: 10_000, micros: 10_000 * period, measured_ml }
}

test "one fill gives a flat curve" {
  expect calibrate([fill_at(9_000, 22_000)]).pulse_volume(each(0, 9_000, 90_000)) == 2_200_000
}

test "the curve passes through each fill, whatever their order" {
  meter = calibrate([fill_at(50_000, 24_000), fill_at(5_000, 22_000), fill_at(25_000, 23_000)])
  expect meter.pulse_volume(5_000) == 2_200_000
  expect meter.pulse_volume(15_000) == 2_250_000
  expect meter.pulse_volume(25_000) == 2_300_000
  expect meter.pulse_volume(50_000) == 2_400_000
}

test "repeats at one rate are averaged" {
  repeat = fill_at(each(8_000, 8_001, 9_000), 22_100)
  meter = calibrate([fill_at(8_000, 21_900), repeat])
  expect meter.pulse_volume(each(8_000, 9_000)) == 2_200_000
}

test "many rates are thinned to a curve that still fits them" {
  // Between these rates, the true volume is 2.2 ml and 2 nl for each microsecond of the period.
  meter = calibrate(List.filled_by(200, i => fill_at(5_000 + 500 * i, 22_100 + 10 * i)))
  period = each(10_000, 30_000, 60_000)
  expect (meter.pulse_volume(period) - (2_200_000 + 2 * period)).abs() <= 2
}

test "fills at every scale are thinned too" {
  meter = calibrate(List.filled_by(26, i => fill_at(1 << i, 22_000)))
  expect meter.pulse_volume(each(0, 1_000, max_period)) == 2_200_000
}

test "a fill that no meter could give is named" {
  expect calibrate([]) fails :no_fills

  good = fill_at(9_000, 22_000)
  bad = each(
    TestFill { ..good, pulses: 0 },
    TestFill { ..good, micros: 0 },
    TestFill { ..good, measured_ml: 0 },
    TestFill { ..good, measured_ml: -5 },
    TestFill { ..good, measured_ml: Int.max_value() },
    fill_at(max_period + 1, 22_000),
  )

  expect calibrate([good, bad]) fails :impossible(1)
}

fn with_middle_fill(measured_ml: Int) -> List<TestFill> {
  [fill_at(5_000, 22_000), fill_at(25_000, measured_ml), fill_at(50_000, 24_000)]
}

test "a mistyped weight is refused" {
  expect calibrate(with_middle_fill(each(22, 5_999))) fails :inconsistent(1, 2)
  expect calibrate(with_middle_fill(220_000)) fails :inconsistent(0, 1)
  expect calibrate(with_middle_fill(6_000)).pulse_volume(25_000) == 600_000
  expect calibrate(with_middle_fill(0)) fails :impossible(1)
}

test "fills are compared in whole nanoliters, before repeats are averaged" {
  small = TestFill { pulses: 10_000_000, micros: 90_000_000_000, measured_ml: 10_000 }
  expect calibrate([small, TestFill { ..small, measured_ml: 40_004 }]).pulse_volume(0) == 2_500
  expect calibrate([small, TestFill { ..small, measured_ml: 40_006 }]) fails :inconsistent(0, 1)
}

test "an impossible fill is named first, even if those before it disagree" {
  expect calibrate(with_middle_fill(22) + [fill_at(9_000, 0)]) fails :impossible(3)
}

test "the message for fills that disagree says which is the larger" {
  expect "{CalibrationError.inconsistent(smallest: 1, largest: 2)}"
    == "test fill 2 has over four times the volume per pulse of test fill 1"
}

// There are few of these, so that fills often tie.
type Liters = Int where 1 <= it <= 9

test "a refusal names the first of the smallest fills and the first of the largest" (
  first: (Period, Liters),
  rest: [(Period, Liters)],
) {
  fills = ([first] + rest).map(((period, liters)) => fill_at(max(period, 1), 1_000 * liters))
  weights = fills.map(fill => fill.measured_ml)
  sorted = weights.sorted()
  (least, most) = (sorted[0], sorted[sorted.size - 1])
  _ = calibrate(fills) catch e {
    expect most > 4 * least
    expect e is :inconsistent(smallest, largest)
      and weights.find(least) == smallest
      and weights.find(most) == largest
    return
  }

  expect most <= 4 * least
}

// Raises any weight that's under a quarter of the largest. Fills that have the same number of
// pulses then agree, and those that already did are unchanged.
fn made_to_agree(fills: [TestFill]) -> List<TestFill> {
  heaviest = fills.max_by(fill => fill.measured_ml) else return []
  least = heaviest.measured_ml.ceil_div(4)
  fills.map(fill => TestFill { ..fill, measured_ml: max(fill.measured_ml, least) })
}

type Hundredths = Int where 1 <= it <= max_pulse_volume / 10_000

test "a pulse is never worth more or less than every fill says" (
  first: (Period, Hundredths),
  rest: [(Period, Hundredths)],
  at: Period,
) {
  // With 100 pulses, the milliliters in a fill are the hundredths of one in a pulse.
  fills = made_to_agree(([first] + rest).map(((period, measured_ml)) => {
    TestFill { pulses: 100, micros: max(100 * period, 1), measured_ml }
  }))

  volume = calibrate(fills).pulse_volume(at)
  expect fills.any(fill => fill.measured_ml * 10_000 <= volume)
  expect fills.any(fill => fill.measured_ml * 10_000 >= volume)
}

// A fill of a million pulses, so that its milliliters are the nanoliters in one pulse.
fn exact_fill(period: Int, volume: PulseVolume) -> TestFill {
  TestFill { pulses: 1_000_000, micros: 1_000_000 * period, measured_ml: volume }
}

const most_rates = 24

type RateCount = Int where 1 <= it <= most_rates
type RateIndex = Int where 0 <= it < most_rates

// How much longer a period is than the one before. It's over an eighth, so neither is a repeat.
type PercentLonger = Int where 13 <= it <= 50

fn distinct_periods(steps: [PercentLonger]) -> List<Int> {
  var periods = List<Int>(), period = 3_000
  for percent in steps {
    periods.push(period)
    period += period * percent / 100
  }

  periods
}

// In nanoliters for each microsecond of the period. It's whole, so that a curve can be exact.
type Slope = Int where -20 <= it <= 20

test "a meter that a curve can describe is recovered exactly, however many rates were tested" (
  steps: [PercentLonger; most_rates],
  count: RateCount,
  slope: Slope,
  bends: [(RateIndex, Slope); 6],
) {
  // Its line bends at up to six of the rates, which makes eight points with its ends.
  periods = distinct_periods(steps)
  heights = periods[..count].map(period => {
    slope * period + bends.sum(((index, change)) => change * max(period - periods[index], 0))
  })

  // Its lowest point is half the largest pulse, so that even the steepest meter's fills agree.
  lift = max_pulse_volume / 2 - (heights.min() else panic("there's a rate"))
  fills = List.filled_by(count, i => exact_fill(periods[i], heights[i] + lift))

  meter = calibrate(fills)
  for index, fill in fills {
    expect meter.pulse_volume(periods[index]) == fill.measured_ml
  }
}

// A curve is level beyond its ends, so one that stopped short would mismeasure a tested flow.
test "whatever the meter, the curve reaches the fastest and the slowest rate that were tested" (
  steps: [PercentLonger; most_rates],
  count: RateCount,
  volumes: [PulseVolume; most_rates],
) {
  periods = distinct_periods(steps)
  fills = made_to_agree(List.filled_by(count, i => exact_fill(periods[i], volumes[i])))
  meter = calibrate(fills)
  for end in [0, count - 1] {
    expect meter.pulse_volume(periods[end]) == fills[end].measured_ml
  }
}

test "any figures give a curve or a refusal" (fills: [TestFill]) {
  _ = calibrate(fills) catch e {
    expect (e is :no_fills) == fills.is_empty()
    return
  }
}
