// The simulated hardware itself, and helpers for the tests in tests/ that run a driver on it.
import ./fairmeasure { CalibrationError, Interruption, calibrate }

pub const five_rates: List<F64> = [1.5, 4.0, 10.0, 22.0, 38.0]

pub fn uncalibrated() -> Dispenser { Dispenser(config, data_sheet_curve()) }

// A driver that has had a test fill at each rate. They're full cans, since in a small one the
// valve's ramps blur the rate.
pub fn calibrated(edit kiosk: Kiosk, rates: [F64] = five_rates) -> Dispenser
    fails Refusal | CalibrationError {
  var driver = uncalibrated()
  supply = kiosk.supply
  fills = rates.map(flow => {
    kiosk.supply = :water(flow)
    receipt = kiosk.fill(edit driver, 20_000) else panic("the fill paused")
    measured_ml = kiosk.can_ml.round().to_int() else panic("the can holds no number")
    receipt.as_test_fill(measured_ml) else panic("the fill was disturbed")
  })

  driver.set_curve(calibrate(fills))
  kiosk.supply = supply
  driver
}

// A driver that has been calibrated, and has then served eight cans.
pub fn experienced(edit kiosk: Kiosk, rates: [F64] = five_rates) -> Dispenser
    fails Refusal | CalibrationError {
  var driver = calibrated(edit kiosk, rates)
  for _ in 0..8 { expect kiosk.fill(edit driver, 20_000) is not none }
  driver
}

// What's in a main that gives water and air by turns.
pub fn sputtering(flow: F64, water_ms: Int, air_ms: Int, elapsed_ms: Int) -> Supply {
  if elapsed_ms % (water_ms + air_ms) < water_ms { :water(flow) } else { :air }
}

// Runs such a main until the fill has finished or paused.
pub fn run_sputtering(
  edit kiosk: Kiosk,
  edit driver: Dispenser,
  flow: F64,
  water_ms: Int,
  air_ms: Int,
) {
  var elapsed_ms = 0
  while driver.sale?.phase is some(:pouring | :closing(_)) {
    kiosk.supply = sputtering(flow, water_ms, air_ms, elapsed_ms)
    kiosk.run(edit driver, 1ms)
    elapsed_ms += 1
  }
}

test "the valve takes over a second to stop the water" {
  var kiosk = Kiosk(:water(12.0)), driver = uncalibrated()
  _ = driver.start(20_000, kiosk.now)
  kiosk.run(edit driver, 5s)
  _ = driver.cancel(kiosk.now)
  kiosk.can_ml = 0.0
  expect kiosk.finish(edit driver) is not none

  // That's 200 ml a second, for the delay and two thirds of the travel.
  expect (kiosk.can_ml - 240.0).abs() < 1.0
}

test "the meter misses an eighth of a trickle" {
  var kiosk = Kiosk(:water(1.0)), driver = uncalibrated()
  receipt = kiosk.fill(edit driver, 1_000) else panic("the fill paused")
  expect 0.87 < F64(receipt.delivered_ml) / kiosk.can_ml < 0.89
}

test "the driver knows the fastest water from air" {
  var kiosk = Kiosk(:water(40.0)), driver = uncalibrated()
  expect kiosk.fill(edit driver, 5_000) is not none
  expect driver.totals.sale_pulses == kiosk.pulses
}

test "a main that's dry or full of air pauses the fill" {
  (supply, reason) =
    each((Supply.water(0.0), Interruption.no_water), (Supply.air, Interruption.air))
  var kiosk = Kiosk(supply), driver = uncalibrated()
  expect kiosk.fill(edit driver, 5_000) is none
  expect driver.sale?.phase == :paused(reason) and kiosk.can_ml == 0.0
}
