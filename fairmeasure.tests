// A plain fill, from its start to its receipt, and the buttons. Other subjects are in tests/.
import ./tests/helpers { idle, ms, pulses, simple, wait_for_valve }

test "a fill opens the valve, closes it at the measure and gives one receipt" {
  var tap = idle(simple), now: Time = 0
  expect tap.valve() == :closed and tap.start(100, now) == :open
  expect pulses(edit tap, 49, edit now) == :open
  expect tap.pulse(now + 10 * ms) == :closed
  now += 10 * ms

  _ = pulses(edit tap, 5, edit now, period: 20 * ms)
  expect tap.collect() is none
  expect wait_for_valve(edit tap, edit now) == :closed
  expect tap.start(100, now) fails :busy

  expect tap.collect() is some(Receipt { delivered_ml: 110, charged_ml: 100, .. })
  expect tap.collect() is none
  expect (tap.totals.fills, tap.totals.charged_ml, tap.totals.delivered_ml()) == (1, 100, 110)
}

test "a canceled fill is charged for what it got, and is counted as interrupted" {
  var tap = idle(simple), now: Time = 0
  _ = tap.start(100, now)
  _ = pulses(edit tap, 10, edit now)
  expect tap.cancel(now) == :closed
  expect tap.resume(now) fails :not_paused
  _ = wait_for_valve(edit tap, edit now)
  expect tap.collect()?.charged_ml == 20 and tap.totals.interrupted_fills == 1
}

test "fills and their receipts are numbered from 1, and a refused start takes no number" {
  var tap = idle(simple), now: Time = 0
  for number in 1..=3 {
    _ = tap.start(100, now)
    expect tap.start(100, now) fails :busy
    expect tap.sale?.number == number
    _ = tap.cancel(now)
    _ = wait_for_valve(edit tap, edit now)
    expect tap.collect()?.number == number
  }
}

test "the buttons do nothing when there's no customer" {
  var tap = idle(simple)
  expect tap.pause(0) == :closed and tap.cancel(0) == :closed and tap.collect() is none
  expect tap.resume(0) fails :not_paused
}

test "pause keeps the reason of a fill that stopped for no water, until something else stops it" {
  var tap = idle()
  _ = tap.start(1_000, 0)
  expect tap.tick(10_000 * ms) == :closed and tap.pause(11_000 * ms) == :closed
  var now: Time = 13_000 * ms
  expect tap.tick(now) == :closed and tap.sale?.phase == :paused(:no_water)
  expect tap.pause(now) == :closed and tap.sale?.phase == :paused(:no_water)

  reason = each(Interruption.no_water, Interruption.canceled, Interruption.requested)
  _ = if reason is :canceled { tap.cancel(now) } else { tap.resume(now) }
  if reason is :requested {
    expect tap.pause(now) == :closed and tap.resume(now) == :open
  }

  while tap.valve() is :open { _ = pulses(edit tap, 1, edit now) }
  _ = wait_for_valve(edit tap, edit now)
  expect tap.collect()?.interruption == reason
}

test "the curve can change between sales, but not during one" {
  var tap = idle(simple), now: Time = 0
  tap.set_curve(Curve.flat(5_000_000))
  _ = tap.start(100, now)
  expect tap.set_curve(Curve.flat(9_000_000)) fails :busy
  _ = pulses(edit tap, 10, edit now)
  expect tap.sale?.remaining_ml() == 50
}

type Disturbance = calm | air | reopening

test "a closing teaches the driver, unless it has air in it or the valve opens again" {
  var tap = idle(simple), now: Time = 0
  _ = tap.start(1_000, now)
  _ = pulses(edit tap, 520, edit now)
  _ = wait_for_valve(edit tap, edit now)
  _ = tap.collect()
  expect tap.lead_micros() == 175 * ms

  // This closing lets through 5 pulses, where the first let through 20.
  _ = tap.start(1_000, now)
  while pulses(edit tap, 1, edit now) is :open {}
  _ = pulses(edit tap, 5, edit now)
  disturbance = each(Disturbance.all)
  match disturbance {
    :calm => {}
    :air => _ = pulses(edit tap, 1, edit now, period: 1 * ms)
    :reopening => expect tap.pause(now) == :closed and tap.resume(now) == :open
  }

  _ = wait_for_valve(edit tap, edit now)
  expect tap.lead_micros() == if disturbance is :calm { 68_750 } else { 175 * ms }
}

test "a weight that's over four times the count, or under a quarter of it, makes no test fill" {
  var tap = idle(), now: Time = 0
  _ = tap.start(20_000, now)
  _ = pulses(edit tap, 10_020, edit now)
  _ = wait_for_valve(edit tap, edit now)
  receipt = tap.collect() else panic("the fill didn't finish")
  expect receipt.delivered_ml == 20_040

  for measured_ml in [5_010, 20_000, 80_160] {
    expect receipt.as_test_fill(measured_ml)
      == TestFill { pulses: 10_020, micros: 100_200 * ms, measured_ml }
  }

  for measured_ml in [20, 5_009, 80_161, Int.max_value(), 0, -20_000, Int.min_value()] {
    expect receipt.as_test_fill(measured_ml) is none
  }
}
