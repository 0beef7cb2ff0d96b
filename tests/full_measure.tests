// Learning the valve and calibrating the meter, so that the simulated kiosk's cans come out full.
import fairmeasure { Dispenser, Order }
import random
import ../simulation { Kiosk, calibrated, uncalibrated }

// Returns the milliliters that the meter counted beyond the order.
fn overfill(edit kiosk: Kiosk, edit driver: Dispenser, ordered_ml: Order) -> Int {
  (kiosk.fill(edit driver, ordered_ml) else panic("the fill paused")).delivered_ml - ordered_ml
}

fn expect_full_cans(seed: Int) {
  var rng = random.new(seed), kiosk = Kiosk(:water(20.0))
  var driver = calibrated(edit kiosk)
  for _ in 0..4 {
    kiosk.valve_travel_seconds = 1.2 + 0.6 * rng.float()
    _ = driver.start(20_000, kiosk.now)
    kiosk.can_ml = 0.0
    while driver.sale?.phase != :finished {
      kiosk.supply = :water(3.0 + 33.0 * rng.float())
      kiosk.run(edit driver, Duration.from_ms(rng.between(100, 30_000)))
      if rng.chance(0.2) {
        _ = driver.pause(kiosk.now)
        kiosk.run(edit driver, Duration.from_ms(rng.between(100, 6_000)))
        _ = driver.resume(kiosk.now) catch _ { continue }  // The can was full already.
      }
    }

    // At worst a surge or a late pause adds the valve's whole overrun, of 1.4 s at 600 ml a second.
    expect driver.collect()?.charged_ml == 20_000
    expect 20_000.0 <= kiosk.can_ml < 20_900.0
  }

  expect driver.totals.sale_pulses == kiosk.pulses
}

test "one can teaches the driver when to close, for other pressures too" {
  var kiosk = Kiosk(:water(20.0)), driver = uncalibrated()
  expect overfill(edit kiosk, edit driver, 5_000) > 380

  kiosk.supply = :water(each(4.0, 12.0, 35.0))
  expect 0 <= overfill(edit kiosk, edit driver, 5_000) < 110
  for _ in 0..10 { _ = overfill(edit kiosk, edit driver, 5_000) }
  expect 0 <= overfill(edit kiosk, edit driver, 5_000) < 30
}

test "a can is topped up when the valve closes sooner than it used to" {
  var kiosk = Kiosk(:water(20.0)), driver = uncalibrated()
  _ = overfill(edit kiosk, edit driver, 5_000)
  kiosk.valve_travel_seconds = 0.3
  _ = driver.start(5_000, kiosk.now)
  while driver.valve() is :open { kiosk.run(edit driver, 100ms) }
  kiosk.run(edit driver, 2s)
  expect (driver.sale?.remaining_ml() else 0) > 150

  receipt = kiosk.finish(edit driver) else panic("the fill paused")
  expect 5_000 <= receipt.delivered_ml < 5_100 and receipt.interruption is none
}

test "a cup that's smaller than the valve's overrun is filled, and not flooded" {
  var kiosk = Kiosk(:water(20.0)), driver = uncalibrated()
  _ = overfill(edit kiosk, edit driver, 5_000)
  lead = driver.lead_micros()
  expect 0 <= overfill(edit kiosk, edit driver, each(1, 100, 250)) < 60
  expect driver.lead_micros() == lead
}

test "a trickle gets its overfill, though the valve's overrun is less than that" {
  var kiosk = Kiosk(:water(1.0)), driver = uncalibrated()
  expect overfill(edit kiosk, edit driver, 20_000) >= 40
}

test "after calibration, a can really gets its measure at rates that weren't tested" {
  var kiosk = Kiosk(:water(each(2.0, 6.0, 15.0, 30.0)))
  var driver = calibrated(edit kiosk)
  receipt = kiosk.fill(edit driver, 20_000) else panic("the fill paused")
  expect 20_000.0 <= kiosk.can_ml < 20_100.0
  expect (F64(receipt.delivered_ml) - kiosk.can_ml).abs() < 30.0
}

test "with more test fills than a curve has points, each of their rates still gets its measure" {
  rates = [1.0, 1.5, 2.5, 4.0, 6.5, 10.0, 16.0, 25.0, 40.0]
  var kiosk = Kiosk(:water(20.0))
  var driver = calibrated(edit kiosk, rates)
  for flow in rates {
    kiosk.supply = :water(flow)
    expect kiosk.fill(edit driver, 20_000) is not none
    expect 20_000.0 <= kiosk.can_ml < 20_150.0
  }
}

test "every can is full though the pressure jumps, the valve varies and customers pause" (
  seed: Int,
) {
  expect_full_cans(seed)
}

test "a can that stops just past its order, by a meter that reads high, isn't left short" {
  expect_full_cans(2)
}
