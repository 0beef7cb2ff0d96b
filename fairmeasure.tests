const ms = 1_000

// Each pulse is 2 ml.
fn kiosk() -> Dispenser {
  config = Config {
    racing_period: 3 * ms,
    closing_micros: 1_000 * ms,
    coasting_pulses: 1,
    overfill_per_mille: 0,
  }

  Dispenser(config, Curve.flat(2_000_000))
}

// Sends pulses a period apart, moving the clock on, and returns the answer to the last.
fn Dispenser.pulses(edit self, count: Int, period: Int, edit now: Time) -> Valve {
  for _ in 0..count {
    now += period
    _ = @pulse(now)
  }

  @valve()
}

fn Dispenser.wait_for_valve(edit self, edit now: Time) -> Valve {
  now += @config.closing_micros
  @tick(now)
}

test "a fill opens the valve, closes it at the measure and gives one receipt" {
  var tap = kiosk(), now: Time = 0
  expect tap.valve() == :closed and tap.start(100, now) == :open
  expect tap.pulses(49, 10 * ms, edit now) == :open
  expect tap.pulse(now + 10 * ms) == :closed
  now += 10 * ms

  _ = tap.pulses(5, 20 * ms, edit now)
  expect tap.collect() is none
  expect tap.wait_for_valve(edit now) == :closed
  expect tap.start(100, now) fails :busy

  expect tap.collect() is some(Receipt { delivered_ml: 110, charged_ml: 100, .. })
  expect tap.collect() is none
  expect (tap.totals.fills, tap.totals.charged_ml, tap.totals.delivered_ml()) == (1, 100, 110)
}

test "air doesn't count toward the can" {
  var tap = kiosk(), now: Time = 0
  _ = tap.start(100, now)
  _ = tap.pulses(10, 10 * ms, edit now)
  expect tap.pulses(500, 1 * ms, edit now) == :open
  _ = tap.pulses(11, 10 * ms, edit now)
  expect tap.sale?.remaining_ml() == 60
  expect (tap.totals.sale_pulses, tap.totals.air_pulses) == (20, 501)
}

test "nothing but air closes the valve, even with no tick" {
  var tap = kiosk(), now: Time = 0
  _ = tap.start(100, now)
  expect tap.pulses(12_000, 1 * ms, edit now) == :closed
  expect tap.sale?.phase == :paused(:air)
}

test "water through a shut valve is leakage, even during a pause" {
  var tap = kiosk(), now: Time = 0
  _ = tap.pulses(3, 500 * ms, edit now)
  _ = tap.start(100, now)
  _ = tap.pulses(10, 10 * ms, edit now)
  expect tap.pause(now) == :closed

  // The first comes while the valve is closing, and the second just as that time is up.
  _ = tap.pulses(5, 500 * ms, edit now)
  expect (tap.totals.sale_pulses, tap.totals.leak_pulses, tap.totals.leaked_ml()) == (11, 7, 14)
  expect tap.resume(now) == :open and tap.sale?.remaining_ml() == 78
}

test "a canceled fill is charged for what it got, and is counted as interrupted" {
  var tap = kiosk(), now: Time = 0
  _ = tap.start(100, now)
  _ = tap.pulses(10, 10 * ms, edit now)
  expect tap.cancel(now) == :closed
  expect tap.resume(now) fails :not_paused
  _ = tap.wait_for_valve(edit now)
  expect tap.collect()?.charged_ml == 20 and tap.totals.interrupted_fills == 1
}

test "the buttons do nothing when there's no customer" {
  var tap = kiosk()
  expect tap.pause(0) == :closed and tap.cancel(0) == :closed and tap.collect() is none
  expect tap.resume(0) fails :not_paused
}

test "the curve can change between sales, but not during one" {
  var tap = kiosk(), now: Time = 0
  tap.set_curve(Curve.flat(5_000_000))
  _ = tap.start(100, now)
  expect tap.set_curve(Curve.flat(9_000_000)) fails :busy
  _ = tap.pulses(10, 10 * ms, edit now)
  expect tap.sale?.remaining_ml() == 50
}

test "the leak alarm comes on once for each spell, and goes off when a can gets water" {
  var tap = kiosk(), now: Time = 0
  for spell in 1..=2 {
    _ = tap.pulses(25, 500 * ms, edit now)
    expect not tap.totals.is_leaking
    _ = tap.pulses(1, 500 * ms, edit now)
    expect tap.totals.is_leaking
    _ = tap.pulses(100, 500 * ms, edit now)
    expect tap.totals.leaks == spell

    _ = tap.start(2, now)
    _ = tap.pulses(1, 10 * ms, edit now)
    _ = tap.wait_for_valve(edit now)
    expect tap.collect() is not none and not tap.totals.is_leaking
  }
}
