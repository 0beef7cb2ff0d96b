// Air during a fill: races, the coasting after them, and the allowance of doubtful water.
import ../fairmeasure { Config, Dispenser, Interruption, Phase, Receipt, TestFill, Time, calibrate }
import ../record
import ./helpers { idle, ms, pulses, race_then, simple, usual, wait_for_valve }

// This allowance is five pulses.
const wary = Config { ..usual, doubtful_allowance_ml: 10 }

// A fill of 1,000 ml that closed early, 30 ml short of its order, and then passed its allowance.
fn closing_early_past_allowance(edit now: Time) -> Dispenser {
  var tap = idle(wary)
  _ = tap.start(1_000, now)
  _ = pulses(edit tap, 520, edit now)  // The last 19 teach it the valve's lag.
  _ = wait_for_valve(edit tap, edit now)
  _ = tap.collect()

  _ = tap.start(1_000, now)
  while pulses(edit tap, 1, edit now) is :open {}
  _ = race_then(edit tap, 48, edit now)
  expect tap.sale?.remaining_ml() == 30
  tap
}

// A fill of 1,000 ml that has had 100 pulses, been paused, and had 100 more as the valve closes.
fn closing_for_a_pause(has_raced: Bool) -> Dispenser {
  var tap = idle(), now: Time = 0
  _ = tap.start(1_000, now)
  _ = pulses(edit tap, 100, edit now)
  now += 1 * ms
  if has_raced { _ = tap.pulse(now) }
  _ = tap.pause(now)
  _ = pulses(edit tap, 100, edit now)
  tap
}

test "air doesn't count toward the can" {
  var tap = idle(simple), now: Time = 0
  _ = tap.start(100, now)
  _ = pulses(edit tap, 10, edit now)
  expect pulses(edit tap, 500, edit now, period: 1 * ms) == :open
  _ = pulses(edit tap, 11, edit now)
  expect tap.sale?.remaining_ml() == 60
  expect (tap.totals.sale_pulses, tap.totals.air_pulses) == (20, 501)
}

test "nothing but air closes the valve, even with no tick" {
  var tap = idle(simple), now: Time = 0
  _ = tap.start(100, now)
  expect pulses(edit tap, 12_000, edit now, period: 1 * ms) == :closed
  expect tap.sale?.phase == :paused(:air)
}

test "a fill pauses on the pulse that passes the allowance, and resumes with a new one" {
  var tap = idle(), now: Time = 0
  _ = tap.start(20_000, now)
  _ = pulses(edit tap, 10, edit now)
  for _ in 0..10 { _ = race_then(edit tap, 50, edit now) }
  expect race_then(edit tap, 20, edit now) == :open and tap.sale?.doubtful == 1_000_000_000
  expect pulses(edit tap, 1, edit now) == :closed
  _ = wait_for_valve(edit tap, edit now)
  expect tap.sale?.phase == :paused(:air) and tap.sale?.remaining_ml() == 19_940
  expect (tap.totals.sale_pulses, tap.totals.air_pulses, tap.totals.leak_pulses) == (30, 512, 0)

  _ = tap.resume(now)
  expect pulses(edit tap, 27, edit now) == :open and tap.sale?.remaining_ml() == 19_940
  expect pulses(edit tap, 9_989, edit now) == :open
  expect pulses(edit tap, 1, edit now) == :closed
  _ = wait_for_valve(edit tap, edit now)
  expect tap.collect()
    is some(Receipt { delivered_ml: 20_040, charged_ml: 20_000, interruption: some(:air), .. })
}

test "racing pulses don't use up the allowance" {
  var tap = idle(), now: Time = 0
  _ = tap.start(20_000, now)
  _ = pulses(edit tap, 10, edit now)
  _ = pulses(edit tap, 4_000, edit now, period: 1 * ms)
  expect pulses(edit tap, 10_057, edit now) == :open
  expect pulses(edit tap, 1, edit now) == :closed
  _ = wait_for_valve(edit tap, edit now)
  receipt = tap.collect() else panic("the fill didn't finish")
  expect (receipt.delivered_ml, receipt.charged_ml, receipt.air_pulses) == (20_040, 20_000, 4_048)
  expect receipt.interruption is none
}

test "passing the allowance doesn't interrupt a can that's full" {
  var tap = idle(wary), now: Time = 0
  _ = tap.start(100, now)
  expect pulses(edit tap, 50, edit now) == :open
  expect pulses(edit tap, 1, edit now) == :closed
  _ = race_then(edit tap, 20, edit now)
  _ = wait_for_valve(edit tap, edit now)
  expect tap.collect()
    is some(Receipt { delivered_ml: 102, charged_ml: 100, interruption: none, .. })
}

test "passing the allowance while the valve closes prevents a top-up" {
  var now: Time = 0
  var tap = closing_early_past_allowance(edit now)
  expect wait_for_valve(edit tap, edit now) == :closed
  expect tap.sale?.phase == :paused(:air) and tap.sale?.interruption == :air
  expect tap.resume(now) == :open and tap.sale?.remaining_ml() == 30
}

test "no more water is counted in the closing that passed the allowance" {
  var now: Time = 0
  var tap = closing_early_past_allowance(edit now)
  _ = pulses(edit tap, 16, edit now)
  _ = wait_for_valve(edit tap, edit now)
  expect tap.sale?.phase == :paused(:air) and tap.sale?.remaining_ml() == 30
}

test "a fill that's already stopping keeps its reason when it passes the allowance" {
  var tap = idle(wary), now: Time = 0
  _ = tap.start(100, now)
  _ = pulses(edit tap, 10, edit now)
  reason = each(Interruption.requested, Interruption.canceled, Interruption.no_water)
  if reason is :no_water { now += tap.config.dry_micros }
  _ = match reason {
    :requested => tap.pause(now)
    :canceled => tap.cancel(now)
    else => tap.tick(now)
  }

  _ = pulses(edit tap, 1, edit now)
  _ = race_then(edit tap, 20, edit now)
  expect wait_for_valve(edit tap, edit now) == :closed and tap.sale?.doubtful == 40_000_000
  expect tap.sale?.interruption == reason
  expect tap.sale?.phase == if reason is :canceled { Phase.finished } else { Phase.paused(reason) }
}

test "a doubtful pulse is worth what the curve gives for its period" {
  var tap = idle(wary), now: Time = 0
  tap.set_curve(calibrate([
    TestFill { pulses: 1, micros: 10 * ms, measured_ml: 1 },
    TestFill { pulses: 1, micros: 40 * ms, measured_ml: 4 },
  ]))

  (period, allowed) = each((10 * ms, 10), (20 * ms, 5), (40 * ms, 2))
  _ = tap.start(100, now)
  _ = pulses(edit tap, 2, edit now, period: 1 * ms)
  expect pulses(edit tap, allowed, edit now, period) == :open
  expect pulses(edit tap, 1, edit now, period) == :closed
}

test "pause keeps the reason of a fill that stopped for air" {
  var tap = idle(wary), now: Time = 0
  _ = tap.start(100, now)
  _ = pulses(edit tap, 1, edit now)
  expect race_then(edit tap, 6, edit now) == :closed
  expect tap.pause(now) == :closed and tap.sale?.phase == :closing(:air)
  _ = wait_for_valve(edit tap, edit now)
  expect tap.pause(now) == :closed and tap.sale?.phase == :paused(:air)
}

test "a pause in an early closing is the fill's reason, since air hasn't stopped it yet" {
  var now: Time = 0
  var tap = closing_early_past_allowance(edit now)
  expect tap.sale?.phase == :closing(none)
  _ = tap.pause(now)
  expect wait_for_valve(edit tap, edit now) == :closed and tap.sale?.phase == :paused(:requested)
}

test "coasting isn't used up while the valve closes, but is once the fill resumes" {
  expect closing_for_a_pause(has_raced: false).sale?.remaining_ml() == 600

  var tap = closing_for_a_pause(has_raced: true)
  expect tap.sale?.remaining_ml() == 800
  expect tap.totals.air_pulses == 101 and tap.sale?.doubtful == 200_000_000

  var now: Time = each(4_001 * ms, 2_500 * ms)
  _ = tap.tick(now)
  _ = tap.resume(now)
  _ = pulses(edit tap, 48, edit now)
  expect tap.totals.air_pulses == 149 and tap.sale?.remaining_ml() == 800
  _ = pulses(edit tap, 1, edit now)
  expect tap.sale?.remaining_ml() == 798
}

test "coasting is used up from the moment that the closing time is over" {
  var tap = closing_for_a_pause(has_raced: true), now: Time = 3_981 * ms
  _ = pulses(edit tap, 1 + 48, edit now)
  expect tap.sale?.doubtful == 202_000_000
  expect (tap.totals.suspect_ml(), tap.totals.leaked_ml()) == (96, 0)
  _ = pulses(edit tap, 1, edit now)
  expect (tap.totals.suspect_ml(), tap.totals.leaked_ml()) == (96, 2)
}

test "a race in one fill's closing leaves its coasting for the next, even an hour later" {
  var tap = idle(), now: Time = 0
  _ = tap.start(1_000, now)
  _ = pulses(edit tap, 501, edit now)
  _ = race_then(edit tap, 100, edit now)
  _ = tap.tick(8_010 * ms)
  receipt = tap.collect() else panic("the fill didn't finish")
  expect (receipt.delivered_ml, receipt.charged_ml, receipt.air_pulses) == (1_002, 1_000, 101)
  expect receipt.interruption is none

  now = 3_600_000 * ms
  _ = tap.start(1_000, now)
  _ = pulses(edit tap, 48, edit now)
  expect tap.sale?.air_pulses == 48 and tap.sale?.remaining_ml() == 1_000
  _ = pulses(edit tap, 1, edit now)
  expect tap.sale?.remaining_ml() == 998
}

test "a race in a closing leaves no fewer due, even if a restored driver's settings give none" {
  saved = closing_for_a_pause(has_raced: true).save()
  var tap = Dispenser.restore(Config { ..usual, coasting_pulses: 0 }, saved.bytes, [])
  var now: Time = 0
  _ = tap.resume(now)
  _ = tap.cancel(now)
  _ = pulses(edit tap, 1, edit now)
  _ = race_then(edit tap, 100, edit now)
  _ = wait_for_valve(edit tap, edit now)
  expect tap.collect()?.charged_ml == 200
  expect record.decode(tap.save().bytes)?.coasting == 48
}
