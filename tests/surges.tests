// A main whose water stops and starts, and what a pulse is worth after such a gap.
import fairmeasure { Config, Dispenser, TestFill, Time, calibrate }
import ../simulation { Kiosk, experienced, five_rates }
import ./helpers { ms, usual }

const down_to_a_trickle: List<F64> = [0.3, 4.0, 10.0, 22.0, 38.0]

// Its curve runs straight from a period of 10 ms to one of 110.
fn sloped_tap(fast_ml: Int = 2, slow_ml: Int = 3, config: Config = usual) -> Dispenser {
  Dispenser(config, calibrate([
    TestFill { pulses: 1, micros: 10 * ms, measured_ml: fast_ml },
    TestFill { pulses: 1, micros: 110 * ms, measured_ml: slow_ml },
  ]))
}

// Sends a pulse at each time, and returns the nanoliters that each was sold or leaked as.
fn worths(edit tap: Dispenser, times: [Time]) -> List<Int> {
  times.map(at => {
    before = tap.totals.delivered + tap.totals.leaked
    _ = tap.pulse(at)
    tap.totals.delivered + tap.totals.leaked - before
  })
}

// Sells 20 liters from a main that gives water and nothing by turns. Returns what's in the can.
fn surge(edit kiosk: Kiosk, edit driver: Dispenser, flow: F64, water_ms: Int, gap_ms: Int) -> F64 {
  _ = driver.start(20_000, kiosk.now)
  kiosk.can_ml = 0.0
  while driver.sale?.phase is some(:pouring | :closing(_)) {
    kiosk.supply = :water(flow)
    kiosk.run(edit driver, Duration.from_ms(water_ms))
    kiosk.supply = :water(0.0)
    kiosk.run(edit driver, Duration.from_ms(gap_ms))
  }

  expect driver.collect()?.charged_ml == 20_000
  kiosk.can_ml
}

test "water whose period more than doubles is worth no more than at the previous pace" {
  var tap = sloped_tap()
  is_sold = each(true, false)
  if is_sold { _ = tap.start(1_000, 0) }
  expect worths(edit tap, [10_000, 20_000, 40_000, 80_001, 1_080_001, 2_080_001])
    == [3_000_000, 2_000_000, 2_100_000, 2_100_000, 2_300_010, 3_000_000]

  expect tap.sale?.poured == if is_sold { some(14_500_010) } else { none }
  expect tap.totals.leaked == if is_sold { 0 } else { 14_500_010 }
}

test "on a curve that falls, water after a gap is worth what its own period gives" {
  var tap = sloped_tap(fast_ml: 3, slow_ml: 2)
  expect worths(edit tap, [0, 10 * ms, 120 * ms]) == [2_000_000, 3_000_000, 2_000_000]
}

test "the previous pace may be that of a racing pulse, or of one that's out of order" {
  var tap = sloped_tap(config: Config { ..usual, coasting_pulses: 0 })
  expect worths(edit tap, [500 * ms, each(501 * ms, 0), 900 * ms]) == [3_000_000, 0, 2_000_000]
}

test "a doubtful or suspect pulse keeps its worth after a gap, and sets the pace" {
  var tap = sloped_tap(config: Config { ..usual, coasting_pulses: 1 })
  if each(true, false) { _ = tap.start(1_000, 0) }
  expect worths(edit tap, [0, 1 * ms, 61 * ms, 900 * ms]) == [3_000_000, 0, 0, 2_500_000]
  expect (tap.sale?.doubtful else tap.totals.suspect) == 2_500_000
}

test "a restored driver's first pulse has a period of a minute, and follows no gap" {
  var tap = sloped_tap()
  _ = worths(edit tap, [0, 10 * ms])
  tap = Dispenser.restore(usual, tap.save().bytes, [])
  expect worths(edit tap, [0, 110 * ms]) == [3_000_000, 3_000_000]
}

test "a main that comes in surges doesn't leave the can short" {
  (flow, water_ms, gap_ms) = each((2.0, 200, 800), (2.0, 1_000, 1_000), (4.0, 100, 100))
  var kiosk = Kiosk(:water(15.0))
  var driver = experienced(edit kiosk, each(down_to_a_trickle, five_rates))
  expect 20_000.0 <= surge(edit kiosk, edit driver, flow, water_ms, gap_ms) < 20_100.0
}

test "surges that are very brief or close together leave the can as short as README.md says" {
  (flow, water_ms, gap_ms, usual_ml, trickle_ml) = each(
    (2.0, 100, 800, 19_860.0, 16_300.0),
    (2.0, 50, 800, 19_620.0, 12_800.0),
    (8.0, 10, 800, 18_780.0, 12_250.0),
    (2.0, 200, 50, 19_890.0, 19_730.0),
  )

  (rates, can_ml) = each((five_rates, usual_ml), (down_to_a_trickle, trickle_ml))
  var kiosk = Kiosk(:water(15.0))
  var driver = experienced(edit kiosk, rates)
  expect (surge(edit kiosk, edit driver, flow, water_ms, gap_ms) - can_ml).abs() < 10.0
}
