// Changing the order during a fill, as a kiosk sees it.
import fairmeasure { Config, Curve, Dispenser, Order, Receipt, Refusal, Time, Valve }
import ../simulation { Kiosk, experienced }
import ./helpers { idle, ms, pouring_a_liter, pulses, usual, wait_for_valve }

// With these, an order that's lowered to the can's count leaves it full.
const no_overfill = Config { ..usual, overfill_per_mille: 0 }

// Returns how many more pulses it takes to close the valve.
fn pulses_to_close(edit tap: Dispenser, edit now: Time) -> Int {
  before = tap.totals.pulses
  while tap.valve() is :open { _ = pulses(edit tap, 1, edit now) }
  tap.totals.pulses - before
}

fn wait_for_receipt(edit tap: Dispenser, edit now: Time) -> Receipt {
  _ = wait_for_valve(edit tap, edit now)
  tap.collect() else panic("the fill didn't finish")
}

// What was ordered, delivered and charged.
fn amounts(receipt: Receipt) -> (Int, Int, Int) {
  (receipt.ordered_ml, receipt.delivered_ml, receipt.charged_ml)
}

fn expect_refusal(edit tap: Dispenser, now: Time, refusal: Refusal, ordered_ml: Order = 2_000) {
  before = (tap.sale, tap.totals)
  _ = tap.change_order(ordered_ml, now) catch e {
    expect e == refusal and (tap.sale, tap.totals) == before
    return
  }

  panic("the change was accepted")
}

test "a larger order goes on pouring, and gives one receipt with no interruption" {
  var tap = pouring_a_liter(), now: Time = 0
  _ = pulses(edit tap, 200, edit now)
  expect tap.change_order(1_500, now) == :open and tap.sale?.remaining_ml() == 1_100
  expect 200 + pulses_to_close(edit tap, edit now) == 752

  receipt = wait_for_receipt(edit tap, edit now)
  expect receipt.number == 1 and amounts(receipt) == (1_500, 1_504, 1_500)
  expect receipt.interruption is none and receipt.as_test_fill(1_500)?.pulses == 752
  expect (tap.totals.fills, tap.totals.interrupted_fills) == (1, 0)
}

test "a smaller order closes the valve sooner" {
  var tap = pouring_a_liter(), now: Time = 0
  _ = pulses(edit tap, 100, edit now)
  expect tap.change_order(500, now) == :open and tap.sale?.remaining_ml() == 300
  expect 100 + pulses_to_close(edit tap, edit now) == 251
  expect amounts(wait_for_receipt(edit tap, edit now)) == (500, 502, 500)
}

test "an order can be changed to the largest, and back" {
  var tap = pouring_a_liter(), now: Time = 0
  _ = pulses(edit tap, 100, edit now)
  expect tap.change_order(4_294_967_295, now) == :open and tap.change_order(1_000, now) == :open
  expect 100 + pulses_to_close(edit tap, edit now) == 501
}

test "a paused fill stays paused, and resumes with the rest of its new order" {
  var tap = pouring_a_liter(), now: Time = 0
  _ = pulses(edit tap, 200, edit now)
  _ = tap.pause(now)
  expect wait_for_valve(edit tap, edit now) == :closed and now == 5_000 * ms
  expect tap.change_order(600, now) == :closed
  expect tap.sale?.phase == :paused(:requested) and tap.sale?.remaining_ml() == 200

  expect tap.resume(now) == :open and pulses_to_close(edit tap, edit now) == 101
  receipt = wait_for_receipt(edit tap, edit now)
  expect amounts(receipt) == (600, 602, 600) and receipt.interruption == :requested
}

test "a change doesn't renew the dry time" {
  var tap = pouring_a_liter()
  expect tap.change_order(2_000, 9_000 * ms) == :open and tap.tick(10_000 * ms) == :closed
  expect tap.sale?.phase == :closing(:no_water) and tap.sale?.remaining_ml() == 2_000
}

test "a change doesn't renew the allowance" {
  var tap = pouring_a_liter(Config { ..usual, doubtful_allowance_ml: 10 }), now: Time = 11 * ms
  _ = tap.pulse(10 * ms)
  _ = tap.pulse(now)
  _ = pulses(edit tap, 5, edit now)
  expect tap.change_order(2_000, now) == :open
  expect pulses(edit tap, 1, edit now) == :closed and tap.sale?.phase == :closing(:air)
}

test "an order that the can already has, with its overfill, closes the valve at once" {
  var tap = pouring_a_liter(no_overfill), now: Time = 0
  _ = tap.change_order(2_000, now)
  _ = pulses(edit tap, 501, edit now)
  expect tap.change_order(1_003, now) == :open and tap.change_order(1_002, now) == :closed
  expect_refusal(edit tap, now, :already_full)

  // The closing time runs from the change, and what passes in it belongs to the sale.
  _ = pulses(edit tap, 299, edit now)
  expect tap.collect() is none
  _ = pulses(edit tap, 1, edit now)
  receipt = tap.collect() else panic("the fill didn't finish")
  expect amounts(receipt) == (1_002, 1_600, 1_002) and receipt.interruption is none
}

test "a closing that a change began teaches nothing" {
  var tap = pouring_a_liter(no_overfill), now: Time = 0
  _ = pulses(edit tap, 400, edit now)
  expect tap.change_order(800, now) == :closed
  _ = pulses(edit tap, 20, edit now)
  _ = wait_for_receipt(edit tap, edit now)
  expect tap.lead_micros() == 0
}

test "a stopped fill whose can has its new order finishes once the valve has shut" {
  var tap = pouring_a_liter(no_overfill), now: Time = 0
  _ = pulses(edit tap, 200, edit now)
  _ = tap.pause(now)
  has_shut = each(false, true)
  now += if has_shut { 3_000 * ms } else { 2_999 * ms }
  _ = tap.tick(now)

  expect tap.change_order(400, now) == :closed
  expect tap.resume(now) fails :not_paused
  expect (tap.sale?.phase == :finished) == has_shut
  if not has_shut { _ = tap.tick(now + 1 * ms) }
  receipt = tap.collect() else panic("the fill didn't finish")
  expect amounts(receipt) == (400, 400, 400) and receipt.interruption == :requested
}

test "an order can be lowered to what's been counted into the can, and no further" {
  var tap = pouring_a_liter(), now: Time = 0
  _ = pulses(edit tap, 200, edit now)
  expect_refusal(edit tap, now, :already_poured, ordered_ml: each(399, 1))
  expect tap.valve() == :open and tap.sale?.remaining_ml() == 600

  expect tap.change_order(400, now) == :open and tap.sale?.remaining_ml() == 0
  expect pulses_to_close(edit tap, edit now) == 1
  receipt = wait_for_receipt(edit tap, edit now)
  expect amounts(receipt) == (400, 402, 400) and receipt.interruption is none
}

test "once the count has passed the order, that same order is refused, but the count isn't" {
  var tap = idle(), now: Time = 0
  _ = tap.start(20_000, now)
  _ = pulses(edit tap, 10_001, edit now)
  expect_refusal(edit tap, now, :already_poured, ordered_ml: 20_000)

  expect tap.change_order(20_002, now) == :open and pulses_to_close(edit tap, edit now) == 21
  receipt = wait_for_receipt(edit tap, edit now)
  expect amounts(receipt) == (20_002, 20_044, 20_002) and receipt.interruption is none
}

test "a paused fill can't be lowered below its count, before or after the valve has shut" {
  var tap = pouring_a_liter(), now: Time = 0
  _ = pulses(edit tap, 100, edit now)
  _ = tap.pause(now)
  expect_refusal(edit tap, now, :already_poured, ordered_ml: 1)
  _ = wait_for_valve(edit tap, edit now)
  expect_refusal(edit tap, now, :already_poured, ordered_ml: 1)
}

test "only whole milliliters bar a lower order, and the fraction may be its overfill" {
  var tap = Dispenser(usual, Curve.flat(2_999_999))
  _ = tap.start(1_000, 0)
  _ = tap.pulse(10 * ms)
  expect_refusal(edit tap, 10 * ms, :already_poured, ordered_ml: 1)
  expect tap.change_order(2, 10 * ms) == :closed
}

test "a paused fill that's lowered to its count stays paused, until it's canceled" {
  var tap = pouring_a_liter(), now: Time = 0
  _ = pulses(edit tap, 100, edit now)
  _ = tap.pause(now)
  _ = wait_for_valve(edit tap, edit now)
  expect tap.change_order(200, now) == :closed and tap.sale?.phase == :paused(:requested)
  _ = tap.cancel(now)
  expect tap.collect().map(amounts) == (200, 200, 200)
}

test "a change is refused with no fill" {
  var tap = idle()
  expect_refusal(edit tap, 0, :no_fill)
}

test "a change is refused once the can is full" {
  var tap = pouring_a_liter(), now: Time = 0
  _ = pulses(edit tap, 501, edit now)
  expect_refusal(edit tap, now, :already_full)
  expect wait_for_valve(edit tap, edit now) == :closed and now == 8_010 * ms
  expect_refusal(edit tap, now, :already_full)
  expect tap.collect().map(amounts) == (1_000, 1_002, 1_000)
}

test "a change is refused once the fill is canceled, even if its can then fills up" {
  (before, after, charged_ml) = each((100, 0, 200), (500, 5, 1_000))
  var tap = pouring_a_liter(), now: Time = 0
  _ = pulses(edit tap, before, edit now)
  _ = tap.cancel(now)
  _ = pulses(edit tap, after, edit now)
  expect_refusal(edit tap, now, :already_canceled)

  receipt = wait_for_receipt(edit tap, edit now)
  expect (receipt.ordered_ml, receipt.charged_ml) == (1_000, charged_ml)
  expect receipt.interruption == :canceled
}

test "a fill that's full or canceled refuses an order below its count for that reason" {
  (count, refusal) = each((501, Refusal.already_full), (100, Refusal.already_canceled))
  var tap = pouring_a_liter(), now: Time = 0
  _ = pulses(edit tap, count, edit now)
  if refusal is :already_canceled { _ = tap.cancel(now) }
  expect_refusal(edit tap, now, refusal, ordered_ml: 1)
}

test "a changed order is restored, and the next change takes the new overfill" {
  var before = pouring_a_liter(), now: Time = 0
  _ = pulses(edit before, 200, edit now)
  _ = before.change_order(1_500, now)
  var tap = Dispenser.restore(Config { ..usual, overfill_per_mille: 100 }, before.save().bytes, [])
  expect tap.sale?.phase == :paused(:power_cut) and tap.sale?.remaining_ml() == 1_100

  now = 0
  expect tap.change_order(2_000, now) == :closed
  expect tap.sale?.phase == :paused(:power_cut) and tap.sale?.remaining_ml() == 1_600
  expect tap.resume(now) == :open and pulses_to_close(edit tap, edit now) == 900
  receipt = wait_for_receipt(edit tap, edit now)
  expect receipt.number == 1 and amounts(receipt) == (2_000, 2_200, 2_000)
}

test "a restored fill finishes at once if a change and the new overfill leave its can full" {
  var before = pouring_a_liter(), now: Time = 0
  _ = pulses(edit before, 200, edit now)
  var tap = Dispenser.restore(no_overfill, before.save().bytes, [])
  expect tap.change_order(400, 0) == :closed and tap.sale?.phase == :finished
  expect tap.resume(0) fails :not_paused

  receipt = tap.collect() else panic("the fill didn't finish")
  expect amounts(receipt) == (400, 400, 400) and receipt.interruption == :power_cut
  expect receipt.as_test_fill(400) is none
}

test "an order that's doubled as the valve closes early is topped up to its new measure" {
  var kiosk = Kiosk(:water(15.0))
  var driver = experienced(edit kiosk)
  fills = driver.totals.fills
  _ = driver.start(10_000, kiosk.now)
  kiosk.can_ml = 0.0
  while driver.valve() is :open { kiosk.run(edit driver, 1ms) }
  closed_at = driver.sale?.switched_at else panic("the receipt wasn't collected")

  kiosk.run(edit driver, each(0ms, 50ms, 99ms))
  expect driver.change_order(20_000, kiosk.now) == :closed
  while driver.sale?.phase == :closing(none) { kiosk.run(edit driver, 1ms) }
  expect driver.valve() == :open and 3_000_000 <= kiosk.now - closed_at <= 3_100_000

  expect kiosk.finish(edit driver) is some(Receipt { charged_ml: 20_000, interruption: none, .. })
  expect 20_000.0 <= kiosk.can_ml < 20_100.0
  expect driver.totals.fills == fills + 1
}

test "an order that's lowered to about what the can has gets no more than the valve's overrun" {
  var kiosk = Kiosk(:water(15.0))
  var driver = experienced(edit kiosk)
  _ = driver.start(20_000, kiosk.now)
  kiosk.can_ml = 0.0
  while kiosk.can_ml < 10_000.0 { kiosk.run(edit driver, 1ms) }

  counted_ml = driver.sale?.delivered_ml() else panic("the receipt wasn't collected")
  expect driver.change_order(5_000, kiosk.now) fails :already_poured

  ordered_ml = each(counted_ml, 10_100, 10_280)
  _ = driver.change_order(ordered_ml, kiosk.now)
  expect kiosk.finish(edit driver)?.charged_ml == ordered_ml

  // The overrun is 1.2 s at 250 ml a second.
  expect F64(ordered_ml) <= kiosk.can_ml < 10_350.0
}
