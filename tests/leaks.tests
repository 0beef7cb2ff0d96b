// What passes the shut valve, and the alarm that it raises.
import fairmeasure { Time }
import ../simulation { Kiosk, calibrated, sputtering }
import ./helpers { idle, ms, pulses, race_then, simple, wait_for_valve }

test "water through a shut valve is leakage, even during a pause" {
  var tap = idle(simple), now: Time = 0
  _ = pulses(edit tap, 3, edit now, period: 500 * ms)
  _ = tap.start(100, now)
  _ = pulses(edit tap, 10, edit now)
  expect tap.pause(now) == :closed

  // The first comes while the valve is closing, and the second just as that time is up.
  _ = pulses(edit tap, 5, edit now, period: 500 * ms)
  expect (tap.totals.sale_pulses, tap.totals.leak_pulses, tap.totals.leaked_ml()) == (11, 7, 14)
  expect tap.resume(now) == :open and tap.sale?.remaining_ml() == 78
}

test "the leak alarm comes on once for each spell, and goes off when a can gets water" {
  var tap = idle(simple), now: Time = 0
  for spell in 1..=2 {
    _ = pulses(edit tap, 25, edit now, period: 500 * ms)
    expect not tap.totals.is_leaking
    _ = pulses(edit tap, 1, edit now, period: 500 * ms)
    expect tap.totals.is_leaking
    _ = pulses(edit tap, 100, edit now, period: 500 * ms)
    expect tap.totals.leaks == spell

    _ = tap.start(2, now)
    _ = pulses(edit tap, 1, edit now)
    _ = wait_for_valve(edit tap, edit now)
    expect tap.collect() is not none and not tap.totals.is_leaking
  }
}

test "suspect pulses raise the alarm, and doubtful ones neither add to them nor end it" {
  var tap = idle(), now: Time = 0
  _ = pulses(edit tap, 1, edit now, period: 1_000 * ms)
  _ = race_then(edit tap, 24, edit now)
  expect not tap.totals.is_leaking
  _ = pulses(edit tap, 1, edit now)
  expect tap.totals.is_leaking
  expect (tap.totals.pulses, tap.totals.leak_pulses, tap.totals.air_pulses) == (27, 1, 26)
  expect (tap.totals.leaked_ml(), tap.totals.suspect_ml(), tap.totals.leaks) == (2, 50, 1)

  _ = tap.start(1_000, now)
  _ = pulses(edit tap, 23, edit now)
  expect tap.sale?.doubtful == 46_000_000
  expect tap.totals.is_leaking and tap.totals.suspect_ml() == 50
  _ = pulses(edit tap, 1, edit now)
  expect tap.sale?.delivered_ml() == 2 and not tap.totals.is_leaking
  expect (tap.totals.suspect_ml(), tap.totals.leaks) == (50, 1)
}

test "racing pulses aren't suspect" {
  var tap = idle(), now: Time = 0
  _ = pulses(edit tap, 10_001, edit now, period: 1 * ms)
  expect (tap.totals.leak_pulses, tap.totals.air_pulses) == (1, 10_000)
  expect tap.totals.suspect == 0 and not tap.totals.is_leaking
}

test "a paused fill's coasting pulses are doubtful until the valve has shut, and then suspect" {
  var tap = idle(), now: Time = 0
  _ = tap.start(100, now)
  _ = pulses(edit tap, 2, edit now, period: 1 * ms)
  _ = tap.pause(now)

  // The third comes just as the closing time is up.
  _ = pulses(edit tap, 28, edit now, period: 1_000 * ms)
  expect tap.sale?.doubtful == 4_000_000 and tap.sale?.remaining_ml() == 98
  expect (tap.totals.suspect_ml(), tap.totals.leaked) == (52, 0) and tap.totals.is_leaking
}

test "a valve that drips or jams open still ends the sale, and the rest is a leak" {
  var kiosk = Kiosk(:water(20.0))
  var driver = calibrated(edit kiosk)
  lead = driver.lead_micros()
  kiosk.valve_leak = each(0.1, 1.0)
  expect kiosk.fill(edit driver, 5_000)?.charged_ml == 5_000
  if kiosk.valve_leak == 1.0 { expect driver.lead_micros() == lead }

  leaked_before = driver.totals.leaked_ml()
  kiosk.can_ml = 0.0
  kiosk.run(edit driver, 1m)
  expect driver.totals.is_leaking and driver.totals.leaks == 1
  expect 0.99 < F64(driver.totals.leaked_ml() - leaked_before) / kiosk.can_ml < 1.01
}

test "a sputtering main raises the alarm if the valve is stuck open, and not if it's sound" {
  var kiosk = Kiosk(:water(15.0))
  var driver = calibrated(edit kiosk)
  is_stuck = each(true, false)
  kiosk.valve_leak = if is_stuck { 1.0 } else { 0.0 }
  kiosk.can_ml = 0.0
  for elapsed_ms in 0..60_000 {
    kiosk.supply = sputtering(15.0, 100, 200, elapsed_ms)
    kiosk.run(edit driver, 1ms)
    expect driver.totals.is_leaking or kiosk.can_ml < 200.0
  }

  expect driver.totals.is_leaking == is_stuck and driver.totals.leaks == Int(is_stuck)
}
