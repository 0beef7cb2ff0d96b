import random
import ./fairmeasure { CalibrationError, Interruption, calibrate }

fn uncalibrated() -> Dispenser { Dispenser(config, data_sheet_curve()) }

test "the valve takes over a second to stop the water" {
  var kiosk = Kiosk(:water(12.0)), driver = uncalibrated()
  _ = driver.start(20_000, kiosk.now)
  kiosk.run(edit driver, 5s)
  _ = driver.cancel(kiosk.now)
  kiosk.can_ml = 0.0
  expect kiosk.finish(edit driver) is not none

  // That's 200 ml a second, for the delay and two thirds of the travel.
  expect (kiosk.can_ml - 240.0).abs() < 1.0
}

test "the meter misses an eighth of a trickle" {
  var kiosk = Kiosk(:water(1.0)), driver = uncalibrated()
  receipt = kiosk.fill(edit driver, 1_000) else panic("the fill paused")
  expect 0.87 < F64(receipt.delivered_ml) / kiosk.can_ml < 0.89
}

test "the driver knows the fastest water from air" {
  var kiosk = Kiosk(:water(40.0)), driver = uncalibrated()
  expect kiosk.fill(edit driver, 5_000) is not none
  expect driver.totals.sale_pulses == kiosk.pulses
}

test "a main that's dry or full of air pauses the fill" {
  (supply, reason) =
    each((Supply.water(0.0), Interruption.no_water), (Supply.air, Interruption.air))
  var kiosk = Kiosk(supply), driver = uncalibrated()
  expect kiosk.fill(edit driver, 5_000) is none
  expect driver.sale?.phase == :paused(reason) and kiosk.can_ml == 0.0
}

// Returns the milliliters that the meter counted beyond the order.
fn Kiosk.overfill(edit self, edit driver: Dispenser, ordered_ml: Order) -> Int {
  (@fill(edit driver, ordered_ml) else panic("the fill paused")).delivered_ml - ordered_ml
}

test "one can teaches the driver when to close, for other pressures too" {
  var kiosk = Kiosk(:water(20.0)), driver = uncalibrated()
  expect kiosk.overfill(edit driver, 5_000) > 380

  kiosk.supply = :water(each(4.0, 12.0, 35.0))
  expect 0 <= kiosk.overfill(edit driver, 5_000) < 110
  for _ in 0..10 { _ = kiosk.overfill(edit driver, 5_000) }
  expect 0 <= kiosk.overfill(edit driver, 5_000) < 30
}

test "a can is topped up when the valve closes sooner than it used to" {
  var kiosk = Kiosk(:water(20.0)), driver = uncalibrated()
  _ = kiosk.overfill(edit driver, 5_000)
  kiosk.valve_travel_seconds = 0.3
  _ = driver.start(5_000, kiosk.now)
  while driver.valve() is :open { kiosk.run(edit driver, 100ms) }
  kiosk.run(edit driver, 2s)
  expect (driver.sale?.remaining_ml() else 0) > 150

  receipt = kiosk.finish(edit driver) else panic("the fill paused")
  expect 5_000 <= receipt.delivered_ml < 5_100 and receipt.interruption is none
}

test "a cup that's smaller than the valve's overrun is filled, and not flooded" {
  var kiosk = Kiosk(:water(20.0)), driver = uncalibrated()
  _ = kiosk.overfill(edit driver, 5_000)
  lead = driver.lead_micros()
  expect 0 <= kiosk.overfill(edit driver, each(1, 100, 250)) < 60
  expect driver.lead_micros() == lead
}

const five_rates: List<F64> = [1.5, 4.0, 10.0, 22.0, 38.0]

// A driver that has had a test fill at each rate. They're full cans, since in a small one the
// valve's ramps blur the rate.
fn calibrated(edit kiosk: Kiosk, rates: [F64] = five_rates) -> Dispenser {
  var driver = uncalibrated()
  supply = kiosk.supply
  fills = rates.map(flow => {
    kiosk.supply = :water(flow)
    receipt = kiosk.fill(edit driver, 20_000) else panic("the fill paused")
    measured_ml = kiosk.can_ml.round().to_int() else panic("the can holds no number")
    receipt.as_test_fill(measured_ml) else panic("the fill was disturbed")
  })

  driver.set_curve(calibrate(fills))
  kiosk.supply = supply
  driver
}

test "after calibration, a can really gets its measure at rates that weren't tested" {
  var kiosk = Kiosk(:water(each(2.0, 6.0, 15.0, 30.0)))
  var driver = calibrated(edit kiosk)
  receipt = kiosk.fill(edit driver, 20_000) else panic("the fill paused")
  expect 20_000.0 <= kiosk.can_ml < 20_100.0
  expect (F64(receipt.delivered_ml) - kiosk.can_ml).abs() < 30.0
}

test "with more test fills than a curve has points, each of their rates still gets its measure" {
  rates = [1.0, 1.5, 2.5, 4.0, 6.5, 10.0, 16.0, 25.0, 40.0]
  var kiosk = Kiosk(:water(20.0))
  var driver = calibrated(edit kiosk, rates)
  for flow in rates {
    kiosk.supply = :water(flow)
    expect kiosk.fill(edit driver, 20_000) is not none
    expect 20_000.0 <= kiosk.can_ml < 20_150.0
  }
}

test "air anywhere in a fill doesn't leave the can short" {
  var kiosk = Kiosk(:water(20.0))
  var driver = calibrated(edit kiosk)
  _ = driver.start(5_000, kiosk.now)
  kiosk.can_ml = 0.0

  // The valve opens until 1.7 s, and closes from about 14.5 s. The longest air outlasts dry_micros.
  air_starts = each(0s, 500ms, 7s, 14s, 15s)
  kiosk.run(edit driver, air_starts)
  kiosk.supply = :air
  kiosk.run(edit driver, each(300ms, 4s, 20s))
  kiosk.supply = :water(20.0)
  if driver.sale?.phase == :paused(:air) { _ = driver.resume(kiosk.now) }

  expect kiosk.finish(edit driver)?.charged_ml == 5_000

  // Air that takes the very end of a fill leaves the valve wide open with little left to pour. So
  // the can may get the valve's whole overrun of 400 ml, on top of 106 ml of coasting.
  expect 5_000.0 <= kiosk.can_ml < if air_starts == 15s { 5_520.0 } else { 5_250.0 }
}

test "air through a valve that has barely opened passes for only so much water" {
  var bench = Kiosk(:water(20.0))
  curve = calibrated(edit bench).curve

  // The valve starts to move at 200 ms, and if it keeps opening, the rotor races by 330 ms.
  for open_ms in 200..400 {
    var kiosk = Kiosk(:air), driver = Dispenser(config, curve)
    _ = driver.start(20_000, kiosk.now)
    kiosk.run(edit driver, Duration.from_ms(open_ms))
    _ = driver.cancel(kiosk.now)
    receipt = kiosk.finish(edit driver) else panic("the fill was canceled")
    expect receipt.charged_ml < if open_ms < 330 { 220 } else { 40 }
  }
}

test "a trickle gets its overfill, though the valve's overrun is less than that" {
  var kiosk = Kiosk(:water(1.0)), driver = uncalibrated()
  expect kiosk.overfill(edit driver, 20_000) >= 40
}

test "a valve that drips or jams open still ends the sale, and the rest is a leak" {
  var kiosk = Kiosk(:water(20.0))
  var driver = calibrated(edit kiosk)
  lead = driver.lead_micros()
  kiosk.valve_leak = each(0.1, 1.0)
  expect kiosk.fill(edit driver, 5_000)?.charged_ml == 5_000
  if kiosk.valve_leak == 1.0 { expect driver.lead_micros() == lead }

  leaked_before = driver.totals.leaked_ml()
  kiosk.can_ml = 0.0
  kiosk.run(edit driver, 1m)
  expect driver.totals.is_leaking and driver.totals.leaks == 1
  expect 0.99 < F64(driver.totals.leaked_ml() - leaked_before) / kiosk.can_ml < 1.01
}

fn expect_full_cans(seed: Int) {
  var rng = random.new(seed), kiosk = Kiosk(:water(20.0))
  var driver = calibrated(edit kiosk)
  for _ in 0..4 {
    kiosk.valve_travel_seconds = 1.2 + 0.6 * rng.float()
    _ = driver.start(20_000, kiosk.now)
    kiosk.can_ml = 0.0
    while driver.sale?.phase != :finished {
      kiosk.supply = :water(3.0 + 33.0 * rng.float())
      kiosk.run(edit driver, Duration.from_ms(rng.between(100, 30_000)))
      if rng.chance(0.2) {
        _ = driver.pause(kiosk.now)
        kiosk.run(edit driver, Duration.from_ms(rng.between(100, 6_000)))
        _ = driver.resume(kiosk.now) catch _ { continue }  // The can was full already.
      }
    }

    // At worst a surge or a late pause adds the valve's whole overrun, of 1.4 s at 600 ml a second.
    expect driver.collect()?.charged_ml == 20_000
    expect 20_000.0 <= kiosk.can_ml < 20_900.0
  }

  expect driver.totals.sale_pulses == kiosk.pulses
}

test "every can is full though the pressure jumps, the valve varies and customers pause" (
  seed: Int,
) {
  expect_full_cans(seed)
}

test "a can that stops just past its order, by a meter that reads high, isn't left short" {
  expect_full_cans(2)
}

// What's in a main that gives water and air by turns.
fn sputtering(flow: F64, water_ms: Int, air_ms: Int, elapsed_ms: Int) -> Supply {
  if elapsed_ms % (water_ms + air_ms) < water_ms { :water(flow) } else { :air }
}

// Orders 20 liters from such a main, and presses nothing. Returns when the fill has finished or
// paused.
fn Kiosk.sputter(edit self, edit driver: Dispenser, flow: F64, water_ms: Int, air_ms: Int) {
  _ = driver.start(20_000, @now)
  @can_ml = 0.0
  @run_sputtering(edit driver, flow, water_ms, air_ms)
}

fn Kiosk.run_sputtering(edit self, edit driver: Dispenser, flow: F64, water_ms: Int, air_ms: Int) {
  var elapsed_ms = 0
  while driver.sale?.phase is some(:pouring | :closing(_)) {
    @supply = sputtering(flow, water_ms, air_ms, elapsed_ms)
    @run(edit driver, 1ms)
    elapsed_ms += 1
  }
}

test "a sputtering main pauses the fill, and doesn't flood the can" {
  (water_ms, limit_ml) = each((500, 2_000.0), (1_000, 3_500.0), (3_000, 9_000.0))
  var kiosk = Kiosk(:water(15.0))
  var driver = calibrated(edit kiosk)
  kiosk.sputter(edit driver, 15.0, water_ms, 200)
  expect kiosk.can_ml < limit_ml
  expect driver.sale?.phase == :paused(:air)
}

test "a burst of air every ten seconds doesn't interrupt the fill" {
  var kiosk = Kiosk(:water(15.0))
  var driver = calibrated(edit kiosk)
  kiosk.sputter(edit driver, 15.0, 10_000, 200)
  expect driver.collect() is some(Receipt { charged_ml: 20_000, interruption: none, .. })
  expect 20_000.0 <= kiosk.can_ml <= 21_000.0
}

type LitersAMinute = Int where 2 <= it <= 40
type SpellMs = Int where 1 <= it <= 12_000

test "however the main sputters, a can gets only so much more than its count" (
  flow: LitersAMinute,
  water_ms: SpellMs,
  air_ms: SpellMs,
) {
  set_time_limit(120s)
  var kiosk = Kiosk(:water(15.0))
  var driver = calibrated(edit kiosk)
  kiosk.sputter(edit driver, F64(flow), water_ms, air_ms)
  sale = driver.sale else panic("the receipt wasn't collected")

  // That's the allowance, the valve's overrun of 1.2 s, and whatever passes while the rotor races.
  // The last is small, unless the water is so brief that the rotor races on until dry_micros is up.
  ml_a_second = F64(flow) / 0.06
  racing_ml = if water_ms >= 100 { 200.0 } else { 10.0 * ml_a_second }
  expect kiosk.can_ml - F64(sale.delivered_ml()) < 1_000.0 + 1.2 * ml_a_second + racing_ml
}

test "a sputtering main raises the alarm if the valve is stuck open, and not if it's sound" {
  var kiosk = Kiosk(:water(15.0))
  var driver = calibrated(edit kiosk)
  is_stuck = each(true, false)
  kiosk.valve_leak = if is_stuck { 1.0 } else { 0.0 }
  kiosk.can_ml = 0.0
  for elapsed_ms in 0..60_000 {
    kiosk.supply = sputtering(15.0, 100, 200, elapsed_ms)
    kiosk.run(edit driver, 1ms)
    expect driver.totals.is_leaking or kiosk.can_ml < 200.0
  }

  expect driver.totals.is_leaking == is_stuck and driver.totals.leaks == Int(is_stuck)
}

// A driver that has been calibrated, and has then served eight cans.
pub fn experienced(edit kiosk: Kiosk, rates: [F64] = five_rates) -> Dispenser
    fails Refusal | CalibrationError {
  var driver = calibrated(edit kiosk, rates)
  for _ in 0..8 { expect kiosk.fill(edit driver, 20_000) is not none }
  driver
}

test "a power cut between sales loses nothing that was learned" {
  var kiosk = Kiosk(:water(15.0))
  var driver = experienced(edit kiosk)
  kiosk.supply = :water(35.0)
  var restored = Dispenser.restore(config, driver.save().bytes, [])
  expect restored.lead_micros() == driver.lead_micros()
  expect restored.curve == driver.curve and restored.totals == driver.totals

  var after_cut = copy kiosk
  after_cut.cut_power(1m)
  expect after_cut.fill(edit restored, 20_000) is not none
  expect 20_000.0 <= after_cut.can_ml < 20_100.0

  expect kiosk.fill(edit driver, 20_000) is not none
  expect restored.lead_micros() == driver.lead_micros()
}

test "a power cut in the middle of a can leaves it full, and not much more" {
  var kiosk = Kiosk(:water(15.0))
  var driver = experienced(edit kiosk)
  var slots: [List<u8>; 2] = [[], []]
  _ = driver.start(20_000, kiosk.now)
  kiosk.can_ml = 0.0
  for _ in 0..40 {
    kiosk.run(edit driver, 1s)
    record = driver.save()
    slots[Int(record.slot)] = record.bytes
  }

  kiosk.run(edit driver, 900ms)
  kiosk.cut_power(1m)
  driver = Dispenser.restore(config, slots[0], slots[1])
  _ = driver.resume(kiosk.now)
  expect kiosk.finish(edit driver)
    is some(Receipt { charged_ml: 20_000, interruption: some(:power_cut), .. })
  expect 20_000.0 <= kiosk.can_ml < 20_700.0
}

test "an order that's doubled as the valve closes early is topped up to its new measure" {
  var kiosk = Kiosk(:water(15.0))
  var driver = experienced(edit kiosk)
  fills = driver.totals.fills
  _ = driver.start(10_000, kiosk.now)
  kiosk.can_ml = 0.0
  while driver.valve() is :open { kiosk.run(edit driver, 1ms) }
  closed_at = driver.sale?.switched_at else panic("the receipt wasn't collected")

  kiosk.run(edit driver, each(0ms, 50ms, 99ms))
  expect driver.change_order(20_000, kiosk.now) == :closed
  while driver.sale?.phase == :closing(none) { kiosk.run(edit driver, 1ms) }
  expect driver.valve() == :open and 3_000_000 <= kiosk.now - closed_at <= 3_100_000

  expect kiosk.finish(edit driver) is some(Receipt { charged_ml: 20_000, interruption: none, .. })
  expect 20_000.0 <= kiosk.can_ml < 20_100.0
  expect driver.totals.fills == fills + 1
}

test "an order that's lowered to about what the can has gets no more than the valve's overrun" {
  var kiosk = Kiosk(:water(15.0))
  var driver = experienced(edit kiosk)
  _ = driver.start(20_000, kiosk.now)
  kiosk.can_ml = 0.0
  while kiosk.can_ml < 10_000.0 { kiosk.run(edit driver, 1ms) }

  counted_ml = driver.sale?.delivered_ml() else panic("the receipt wasn't collected")
  expect driver.change_order(5_000, kiosk.now) fails :already_poured

  ordered_ml = each(counted_ml, 10_100, 10_280)
  _ = driver.change_order(ordered_ml, kiosk.now)
  expect kiosk.finish(edit driver)?.charged_ml == ordered_ml

  // The overrun is 1.2 s at 250 ml a second.
  expect F64(ordered_ml) <= kiosk.can_ml < 10_350.0
}

const down_to_a_trickle: List<F64> = [0.3, 4.0, 10.0, 22.0, 38.0]

// Sells 20 liters from a main that gives water and nothing by turns. Returns what's in the can.
fn Kiosk.surge(edit self, edit driver: Dispenser, flow: F64, water_ms: Int, gap_ms: Int) -> F64 {
  _ = driver.start(20_000, @now)
  @can_ml = 0.0
  while driver.sale?.phase is some(:pouring | :closing(_)) {
    @supply = :water(flow)
    @run(edit driver, Duration.from_ms(water_ms))
    @supply = :water(0.0)
    @run(edit driver, Duration.from_ms(gap_ms))
  }

  expect driver.collect()?.charged_ml == 20_000
  @can_ml
}

test "a main that comes in surges doesn't leave the can short" {
  (flow, water_ms, gap_ms) = each((2.0, 200, 800), (2.0, 1_000, 1_000), (4.0, 100, 100))
  var kiosk = Kiosk(:water(15.0))
  var driver = experienced(edit kiosk, each(down_to_a_trickle, five_rates))
  expect 20_000.0 <= kiosk.surge(edit driver, flow, water_ms, gap_ms) < 20_100.0
}

test "surges that are very brief or close together leave the can as short as README.md says" {
  (flow, water_ms, gap_ms, usual_ml, trickle_ml) = each(
    (2.0, 100, 800, 19_860.0, 16_300.0),
    (2.0, 50, 800, 19_620.0, 12_800.0),
    (8.0, 10, 800, 18_780.0, 12_250.0),
    (2.0, 200, 50, 19_890.0, 19_730.0),
  )

  (rates, can_ml) = each((five_rates, usual_ml), (down_to_a_trickle, trickle_ml))
  var kiosk = Kiosk(:water(15.0))
  var driver = experienced(edit kiosk, rates)
  expect (kiosk.surge(edit driver, flow, water_ms, gap_ms) - can_ml).abs() < 10.0
}

// Orders 20 liters, and so many times gives 10 seconds of water and then air until the fill has
// paused. It's resumed as the water comes back. Returns what's in the can at the end.
fn Kiosk.fill_through_air(edit self, edit driver: Dispenser, pauses: Int) -> F64 {
  _ = driver.start(20_000, @now)
  @can_ml = 0.0
  for _ in 0..pauses {
    @run(edit driver, 10s)
    @supply = :air
    expect @finish(edit driver) is none and driver.sale?.phase == :paused(:air)
    @supply = :water(15.0)
    _ = driver.resume(@now)
  }

  expect @finish(edit driver)?.charged_ml == 20_000
  @can_ml
}

test "with a worn valve, pauses for air don't leave the can short" {
  var kiosk = Kiosk(:water(15.0))
  var driver = experienced(edit kiosk)
  kiosk.valve_leak = each(0.1, 0.05, 0.02)
  expect 20_000.0 <= kiosk.fill_through_air(edit driver, pauses: each(5, 1)) < 20_700.0
}

// Orders 20 liters from a froth, and resumes the fill so many times. The water clears at the last.
// Returns what's in the can at the end.
fn Kiosk.fill_through_froth(
  edit self,
  edit driver: Dispenser,
  flow: F64,
  water_ms: Int,
  pauses: Int,
) -> F64 {
  _ = driver.start(20_000, @now)
  @can_ml = 0.0
  for _ in 0..pauses {
    @run_sputtering(edit driver, flow, water_ms, air_ms: 1)
    _ = driver.resume(@now)
  }

  @supply = :water(15.0)
  expect @finish(edit driver)?.charged_ml == 20_000
  @can_ml
}

test "pauses for froth on a weak main don't leave the can short" {
  var kiosk = Kiosk(:water(15.0))
  var driver = experienced(edit kiosk)
  expect 20_000.0 <= kiosk.fill_through_froth(edit driver, 1.5, 6, pauses: each(5, 1)) < 20_500.0
}

// README.md's limits on air that passes for water, in the order of its columns. Each main has 1 ms
// of air after each `water_ms`.
table SlowAir   | leak: F64 | flow: F64 | water_ms: Int | limits_ml: (Int, Int, Int, Int) {
  sound_valve   | 0.0       | 0.0       | 0             | (40, 0, 220, 120)
  worn_valve    | 0.05      | 0.0       | 0             | (110, 0, 1_050, 190)
  badly_worn    | 0.1       | 0.0       | 0             | (180, 300, 1_900, 270)
  worst_worn    | 0.125     | 0.0       | 0             | (220, 500, 2_350, 320)
  weak_froth    | 0.0       | 1.5       | 6             | (90, 0, 400, 400)
  dry_froth     | 0.0       | 0.0       | 6             | (190, 350, 450, 400)
  worn_in_froth | 0.1       | 0.0       | 6             | (210, 450, 650, 450)
}

test "air passes for no more water than README.md says" {
  set_time_limit(120s)
  air = each(SlowAir.all)
  (opening_ml, five_pauses_ml, quick_stop_ml, empty_cup_ml) = air.limits_ml
  var bench = Kiosk(:water(15.0))
  var taught = experienced(edit bench)
  saved = taught.save().bytes
  bench.valve_leak = air.leak

  for (coasting_pulses, short_ml) in [(u16(48), five_pauses_ml), (100, 0)] {
    var kiosk = copy bench
    var driver = Dispenser.restore(Config { ..config, coasting_pulses }, saved, [])
    can_ml = kiosk.fill_through_froth(edit driver, air.flow, air.water_ms, pauses: 5)
    expect F64(20_000 - short_ml) <= can_ml < 20_600.0
  }

  for open_ms in 9..1_200 by 10 {
    var kiosk = copy bench, driver = Dispenser.restore(config, saved, [])
    _ = driver.start(20_000, kiosk.now)
    for elapsed_ms in 0..open_ms + 3_100 {
      if elapsed_ms == open_ms { _ = driver.cancel(kiosk.now) }
      kiosk.supply = sputtering(air.flow, air.water_ms, 1, elapsed_ms)
      kiosk.run(edit driver, 1ms)
    }

    receipt = driver.collect() else panic("the fill was canceled")
    expect F64(receipt.charged_ml) - kiosk.can_ml < F64(quick_stop_ml)
  }

  for ordered_ml in empty_cup_ml..1_000 by 20 {
    var kiosk = copy bench, driver = Dispenser.restore(config, saved, [])
    _ = driver.start(ordered_ml, kiosk.now)
    kiosk.can_ml = 0.0
    kiosk.run_sputtering(edit driver, air.flow, air.water_ms, air_ms: 1)
    sale = driver.sale else panic("the receipt wasn't collected")
    expect sale.phase == :paused(:air)
    if ordered_ml > 800 {
      expect F64(sale.delivered_ml()) - kiosk.can_ml < F64(opening_ml)
    }
  }
}
