// Bursts of air on the simulated kiosk, which must neither flood a can nor leave it short.
import fairmeasure { Dispenser, Receipt }
import ../simulation { Kiosk, calibrated, run_sputtering }

type LitersAMinute = Int where 2 <= it <= 40
type SpellMs = Int where 1 <= it <= 12_000

// Orders 20 liters from a sputtering main, and presses nothing. Returns when the fill has finished
// or paused.
fn sputter(edit kiosk: Kiosk, edit driver: Dispenser, flow: F64, water_ms: Int, air_ms: Int) {
  _ = driver.start(20_000, kiosk.now)
  kiosk.can_ml = 0.0
  run_sputtering(edit kiosk, edit driver, flow, water_ms, air_ms)
}

test "air anywhere in a fill doesn't leave the can short" {
  var kiosk = Kiosk(:water(20.0))
  var driver = calibrated(edit kiosk)
  _ = driver.start(5_000, kiosk.now)
  kiosk.can_ml = 0.0

  // The valve opens until 1.7 s, and closes from about 14.5 s. The longest air outlasts dry_micros.
  air_starts = each(0s, 500ms, 7s, 14s, 15s)
  kiosk.run(edit driver, air_starts)
  kiosk.supply = :air
  kiosk.run(edit driver, each(300ms, 4s, 20s))
  kiosk.supply = :water(20.0)
  if driver.sale?.phase == :paused(:air) { _ = driver.resume(kiosk.now) }

  expect kiosk.finish(edit driver)?.charged_ml == 5_000

  // Air that takes the very end of a fill leaves the valve wide open with little left to pour. So
  // the can may get the valve's whole overrun of 400 ml, on top of 106 ml of coasting.
  expect 5_000.0 <= kiosk.can_ml < if air_starts == 15s { 5_520.0 } else { 5_250.0 }
}

test "a sputtering main pauses the fill, and doesn't flood the can" {
  (water_ms, limit_ml) = each((500, 2_000.0), (1_000, 3_500.0), (3_000, 9_000.0))
  var kiosk = Kiosk(:water(15.0))
  var driver = calibrated(edit kiosk)
  sputter(edit kiosk, edit driver, 15.0, water_ms, 200)
  expect kiosk.can_ml < limit_ml
  expect driver.sale?.phase == :paused(:air)
}

test "a burst of air every ten seconds doesn't interrupt the fill" {
  var kiosk = Kiosk(:water(15.0))
  var driver = calibrated(edit kiosk)
  sputter(edit kiosk, edit driver, 15.0, 10_000, 200)
  expect driver.collect() is some(Receipt { charged_ml: 20_000, interruption: none, .. })
  expect 20_000.0 <= kiosk.can_ml <= 21_000.0
}

test "however the main sputters, a can gets only so much more than its count" (
  flow: LitersAMinute,
  water_ms: SpellMs,
  air_ms: SpellMs,
) {
  set_time_limit(120s)
  var kiosk = Kiosk(:water(15.0))
  var driver = calibrated(edit kiosk)
  sputter(edit kiosk, edit driver, F64(flow), water_ms, air_ms)
  sale = driver.sale else panic("the receipt wasn't collected")

  // That's the allowance, the valve's overrun of 1.2 s, and whatever passes while the rotor races.
  // The last is small, unless the water is so brief that the rotor races on until dry_micros is up.
  ml_a_second = F64(flow) / 0.06
  racing_ml = if water_ms >= 100 { 200.0 } else { 10.0 * ml_a_second }
  expect kiosk.can_ml - F64(sale.delivered_ml()) < 1_000.0 + 1.2 * ml_a_second + racing_ml
}
