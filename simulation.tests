import ./fairmeasure { Interruption }

fn uncalibrated() -> Dispenser { Dispenser(config, data_sheet_curve()) }

test "the valve takes over a second to stop the water" {
  var kiosk = Kiosk(:water(12.0)), driver = uncalibrated()
  _ = driver.start(20_000, kiosk.now)
  kiosk.run(edit driver, 5s)
  _ = driver.cancel(kiosk.now)
  kiosk.can_ml = 0.0
  expect kiosk.finish(edit driver) is not none

  // That's 200 ml a second, for the delay and two thirds of the travel.
  expect (kiosk.can_ml - 240.0).abs() < 1.0
}

test "the meter misses an eighth of a trickle" {
  var kiosk = Kiosk(:water(1.0)), driver = uncalibrated()
  receipt = kiosk.fill(edit driver, 1_000) else panic("the fill paused")
  expect 0.87 < F64(receipt.delivered_ml) / kiosk.can_ml < 0.89
}

test "the driver knows the fastest water from air" {
  var kiosk = Kiosk(:water(40.0)), driver = uncalibrated()
  expect kiosk.fill(edit driver, 5_000) is not none
  expect driver.totals.sale_pulses == kiosk.pulses
}

test "a main that's dry or full of air pauses the fill" {
  (supply, reason) =
    each((Supply.water(0.0), Interruption.no_water), (Supply.air, Interruption.air))
  var kiosk = Kiosk(supply), driver = uncalibrated()
  expect kiosk.fill(edit driver, 5_000) is none
  expect driver.sale?.phase == :paused(reason) and kiosk.can_ml == 0.0
}
