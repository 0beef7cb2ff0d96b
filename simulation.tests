import ./fairmeasure { Interruption }

fn uncalibrated() -> Dispenser { Dispenser(config, data_sheet_curve()) }

test "the valve takes over a second to stop the water" {
  var kiosk = Kiosk(:water(12.0)), driver = uncalibrated()
  _ = driver.start(20_000, kiosk.now)
  kiosk.run(edit driver, 5s)
  _ = driver.cancel(kiosk.now)
  kiosk.can_ml = 0.0
  expect kiosk.finish(edit driver) is not none

  // That's 200 ml a second, for the delay and two thirds of the travel.
  expect (kiosk.can_ml - 240.0).abs() < 1.0
}

test "the meter misses an eighth of a trickle" {
  var kiosk = Kiosk(:water(1.0)), driver = uncalibrated()
  receipt = kiosk.fill(edit driver, 1_000) else panic("the fill paused")
  expect 0.87 < F64(receipt.delivered_ml) / kiosk.can_ml < 0.89
}

test "the driver knows the fastest water from air" {
  var kiosk = Kiosk(:water(40.0)), driver = uncalibrated()
  expect kiosk.fill(edit driver, 5_000) is not none
  expect driver.totals.sale_pulses == kiosk.pulses
}

test "a main that's dry or full of air pauses the fill" {
  (supply, reason) =
    each((Supply.water(0.0), Interruption.no_water), (Supply.air, Interruption.air))
  var kiosk = Kiosk(supply), driver = uncalibrated()
  expect kiosk.fill(edit driver, 5_000) is none
  expect driver.sale?.phase == :paused(reason) and kiosk.can_ml == 0.0
}

// Returns the milliliters that the meter counted beyond the order.
fn Kiosk.overfill(edit self, edit driver: Dispenser, ordered_ml: Order) -> Int {
  (@fill(edit driver, ordered_ml) else panic("the fill paused")).delivered_ml - ordered_ml
}

test "one can teaches the driver when to close, for other pressures too" {
  var kiosk = Kiosk(:water(20.0)), driver = uncalibrated()
  expect kiosk.overfill(edit driver, 5_000) > 380

  kiosk.supply = :water(each(4.0, 12.0, 35.0))
  expect 0 <= kiosk.overfill(edit driver, 5_000) < 110
  for _ in 0..10 { _ = kiosk.overfill(edit driver, 5_000) }
  expect 0 <= kiosk.overfill(edit driver, 5_000) < 30
}

test "a can is topped up when the valve closes sooner than it used to" {
  var kiosk = Kiosk(:water(20.0)), driver = uncalibrated()
  _ = kiosk.overfill(edit driver, 5_000)
  kiosk.valve_travel_seconds = 0.3
  _ = driver.start(5_000, kiosk.now)
  while driver.valve() is :open { kiosk.run(edit driver, 100ms) }
  kiosk.run(edit driver, 2s)
  expect (driver.sale?.remaining_ml() else 0) > 150

  receipt = kiosk.finish(edit driver) else panic("the fill paused")
  expect 5_000 <= receipt.delivered_ml < 5_100 and receipt.interruption is none
}

test "a cup that's smaller than the valve's overrun is filled, and not flooded" {
  var kiosk = Kiosk(:water(20.0)), driver = uncalibrated()
  _ = kiosk.overfill(edit driver, 5_000)
  lead = driver.lead_micros()
  expect 0 <= kiosk.overfill(edit driver, each(1, 100, 250)) < 60
  expect driver.lead_micros() == lead
}
