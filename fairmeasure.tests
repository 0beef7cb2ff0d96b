import ./tests/helpers { idle, ms, pulses, race_then, simple, usual, wait_for_valve }

test "a fill opens the valve, closes it at the measure and gives one receipt" {
  var tap = idle(simple), now: Time = 0
  expect tap.valve() == :closed and tap.start(100, now) == :open
  expect pulses(edit tap, 49, edit now) == :open
  expect tap.pulse(now + 10 * ms) == :closed
  now += 10 * ms

  _ = pulses(edit tap, 5, edit now, period: 20 * ms)
  expect tap.collect() is none
  expect wait_for_valve(edit tap, edit now) == :closed
  expect tap.start(100, now) fails :busy

  expect tap.collect() is some(Receipt { delivered_ml: 110, charged_ml: 100, .. })
  expect tap.collect() is none
  expect (tap.totals.fills, tap.totals.charged_ml, tap.totals.delivered_ml()) == (1, 100, 110)
}

test "air doesn't count toward the can" {
  var tap = idle(simple), now: Time = 0
  _ = tap.start(100, now)
  _ = pulses(edit tap, 10, edit now)
  expect pulses(edit tap, 500, edit now, period: 1 * ms) == :open
  _ = pulses(edit tap, 11, edit now)
  expect tap.sale?.remaining_ml() == 60
  expect (tap.totals.sale_pulses, tap.totals.air_pulses) == (20, 501)
}

test "nothing but air closes the valve, even with no tick" {
  var tap = idle(simple), now: Time = 0
  _ = tap.start(100, now)
  expect pulses(edit tap, 12_000, edit now, period: 1 * ms) == :closed
  expect tap.sale?.phase == :paused(:air)
}

test "water through a shut valve is leakage, even during a pause" {
  var tap = idle(simple), now: Time = 0
  _ = pulses(edit tap, 3, edit now, period: 500 * ms)
  _ = tap.start(100, now)
  _ = pulses(edit tap, 10, edit now)
  expect tap.pause(now) == :closed

  // The first comes while the valve is closing, and the second just as that time is up.
  _ = pulses(edit tap, 5, edit now, period: 500 * ms)
  expect (tap.totals.sale_pulses, tap.totals.leak_pulses, tap.totals.leaked_ml()) == (11, 7, 14)
  expect tap.resume(now) == :open and tap.sale?.remaining_ml() == 78
}

test "a canceled fill is charged for what it got, and is counted as interrupted" {
  var tap = idle(simple), now: Time = 0
  _ = tap.start(100, now)
  _ = pulses(edit tap, 10, edit now)
  expect tap.cancel(now) == :closed
  expect tap.resume(now) fails :not_paused
  _ = wait_for_valve(edit tap, edit now)
  expect tap.collect()?.charged_ml == 20 and tap.totals.interrupted_fills == 1
}

test "fills and their receipts are numbered from 1, and a refused start takes no number" {
  var tap = idle(simple), now: Time = 0
  for number in 1..=3 {
    _ = tap.start(100, now)
    expect tap.start(100, now) fails :busy
    expect tap.sale?.number == number
    _ = tap.cancel(now)
    _ = wait_for_valve(edit tap, edit now)
    expect tap.collect()?.number == number
  }
}

test "the buttons do nothing when there's no customer" {
  var tap = idle(simple)
  expect tap.pause(0) == :closed and tap.cancel(0) == :closed and tap.collect() is none
  expect tap.resume(0) fails :not_paused
}

test "the curve can change between sales, but not during one" {
  var tap = idle(simple), now: Time = 0
  tap.set_curve(Curve.flat(5_000_000))
  _ = tap.start(100, now)
  expect tap.set_curve(Curve.flat(9_000_000)) fails :busy
  _ = pulses(edit tap, 10, edit now)
  expect tap.sale?.remaining_ml() == 50
}

test "the leak alarm comes on once for each spell, and goes off when a can gets water" {
  var tap = idle(simple), now: Time = 0
  for spell in 1..=2 {
    _ = pulses(edit tap, 25, edit now, period: 500 * ms)
    expect not tap.totals.is_leaking
    _ = pulses(edit tap, 1, edit now, period: 500 * ms)
    expect tap.totals.is_leaking
    _ = pulses(edit tap, 100, edit now, period: 500 * ms)
    expect tap.totals.leaks == spell

    _ = tap.start(2, now)
    _ = pulses(edit tap, 1, edit now)
    _ = wait_for_valve(edit tap, edit now)
    expect tap.collect() is not none and not tap.totals.is_leaking
  }
}

type Disturbance = calm | air | reopening

test "a closing teaches the driver, unless it has air in it or the valve opens again" {
  var tap = idle(simple), now: Time = 0
  _ = tap.start(1_000, now)
  _ = pulses(edit tap, 520, edit now)
  _ = wait_for_valve(edit tap, edit now)
  _ = tap.collect()
  expect tap.lead_micros() == 175 * ms

  // This closing lets through 5 pulses, where the first let through 20.
  _ = tap.start(1_000, now)
  while pulses(edit tap, 1, edit now) is :open {}
  _ = pulses(edit tap, 5, edit now)
  disturbance = each(Disturbance.all)
  match disturbance {
    :calm => {}
    :air => _ = pulses(edit tap, 1, edit now, period: 1 * ms)
    :reopening => expect tap.pause(now) == :closed and tap.resume(now) == :open
  }

  _ = wait_for_valve(edit tap, edit now)
  expect tap.lead_micros() == if disturbance is :calm { 68_750 } else { 175 * ms }
}

test "a fill pauses on the pulse that passes the allowance, and resumes with a new one" {
  var tap = idle(), now: Time = 0
  _ = tap.start(20_000, now)
  _ = pulses(edit tap, 10, edit now)
  for _ in 0..10 { _ = race_then(edit tap, 50, edit now) }
  expect race_then(edit tap, 20, edit now) == :open and tap.sale?.doubtful == 1_000_000_000
  expect pulses(edit tap, 1, edit now) == :closed
  _ = wait_for_valve(edit tap, edit now)
  expect tap.sale?.phase == :paused(:air) and tap.sale?.remaining_ml() == 19_940
  expect (tap.totals.sale_pulses, tap.totals.air_pulses, tap.totals.leak_pulses) == (30, 512, 0)

  _ = tap.resume(now)
  expect pulses(edit tap, 27, edit now) == :open and tap.sale?.remaining_ml() == 19_940
  expect pulses(edit tap, 9_989, edit now) == :open
  expect pulses(edit tap, 1, edit now) == :closed
  _ = wait_for_valve(edit tap, edit now)
  expect tap.collect()
    is some(Receipt { delivered_ml: 20_040, charged_ml: 20_000, interruption: some(:air), .. })
}

test "racing pulses don't use up the allowance" {
  var tap = idle(), now: Time = 0
  _ = tap.start(20_000, now)
  _ = pulses(edit tap, 10, edit now)
  _ = pulses(edit tap, 4_000, edit now, period: 1 * ms)
  expect pulses(edit tap, 10_057, edit now) == :open
  expect pulses(edit tap, 1, edit now) == :closed
  _ = wait_for_valve(edit tap, edit now)
  receipt = tap.collect() else panic("the fill didn't finish")
  expect (receipt.delivered_ml, receipt.charged_ml, receipt.air_pulses) == (20_040, 20_000, 4_048)
  expect receipt.interruption is none
}

// This allowance is five pulses.
const wary = Config { ..usual, doubtful_allowance_ml: 10 }

test "passing the allowance doesn't interrupt a can that's full" {
  var tap = idle(wary), now: Time = 0
  _ = tap.start(100, now)
  expect pulses(edit tap, 50, edit now) == :open
  expect pulses(edit tap, 1, edit now) == :closed
  _ = race_then(edit tap, 20, edit now)
  _ = wait_for_valve(edit tap, edit now)
  expect tap.collect()
    is some(Receipt { delivered_ml: 102, charged_ml: 100, interruption: none, .. })
}

// A fill of 1,000 ml that closed early, 30 ml short of its order, and then passed its allowance.
fn closing_early_past_allowance(edit now: Time) -> Dispenser {
  var tap = idle(wary)
  _ = tap.start(1_000, now)
  _ = pulses(edit tap, 520, edit now)  // The last 19 teach it the valve's lag.
  _ = wait_for_valve(edit tap, edit now)
  _ = tap.collect()

  _ = tap.start(1_000, now)
  while pulses(edit tap, 1, edit now) is :open {}
  _ = race_then(edit tap, 48, edit now)
  expect tap.sale?.remaining_ml() == 30
  tap
}

test "passing the allowance while the valve closes prevents a top-up" {
  var now: Time = 0
  var tap = closing_early_past_allowance(edit now)
  expect wait_for_valve(edit tap, edit now) == :closed
  expect tap.sale?.phase == :paused(:air) and tap.sale?.interruption == :air
  expect tap.resume(now) == :open and tap.sale?.remaining_ml() == 30
}

test "no more water is counted in the closing that passed the allowance" {
  var now: Time = 0
  var tap = closing_early_past_allowance(edit now)
  _ = pulses(edit tap, 16, edit now)
  _ = wait_for_valve(edit tap, edit now)
  expect tap.sale?.phase == :paused(:air) and tap.sale?.remaining_ml() == 30
}

test "a fill that's already stopping keeps its reason when it passes the allowance" {
  var tap = idle(wary), now: Time = 0
  _ = tap.start(100, now)
  _ = pulses(edit tap, 10, edit now)
  reason = each(Interruption.requested, Interruption.canceled, Interruption.no_water)
  if reason is :no_water { now += tap.config.dry_micros }
  _ = match reason {
    :requested => tap.pause(now)
    :canceled => tap.cancel(now)
    else => tap.tick(now)
  }

  _ = pulses(edit tap, 1, edit now)
  _ = race_then(edit tap, 20, edit now)
  expect wait_for_valve(edit tap, edit now) == :closed and tap.sale?.doubtful == 40_000_000
  expect tap.sale?.interruption == reason
  expect tap.sale?.phase == if reason is :canceled { Phase.finished } else { Phase.paused(reason) }
}

test "a doubtful pulse is worth what the curve gives for its period" {
  var tap = idle(wary), now: Time = 0
  tap.set_curve(calibrate([
    TestFill { pulses: 1, micros: 10 * ms, measured_ml: 1 },
    TestFill { pulses: 1, micros: 40 * ms, measured_ml: 4 },
  ]))

  (period, allowed) = each((10 * ms, 10), (20 * ms, 5), (40 * ms, 2))
  _ = tap.start(100, now)
  _ = pulses(edit tap, 2, edit now, period: 1 * ms)
  expect pulses(edit tap, allowed, edit now, period) == :open
  expect pulses(edit tap, 1, edit now, period) == :closed
}

test "suspect pulses raise the alarm, and doubtful ones neither add to them nor end it" {
  var tap = idle(), now: Time = 0
  _ = pulses(edit tap, 1, edit now, period: 1_000 * ms)
  _ = race_then(edit tap, 24, edit now)
  expect not tap.totals.is_leaking
  _ = pulses(edit tap, 1, edit now)
  expect tap.totals.is_leaking
  expect (tap.totals.pulses, tap.totals.leak_pulses, tap.totals.air_pulses) == (27, 1, 26)
  expect (tap.totals.leaked_ml(), tap.totals.suspect_ml(), tap.totals.leaks) == (2, 50, 1)

  _ = tap.start(1_000, now)
  _ = pulses(edit tap, 23, edit now)
  expect tap.sale?.doubtful == 46_000_000
  expect tap.totals.is_leaking and tap.totals.suspect_ml() == 50
  _ = pulses(edit tap, 1, edit now)
  expect tap.sale?.delivered_ml() == 2 and not tap.totals.is_leaking
  expect (tap.totals.suspect_ml(), tap.totals.leaks) == (50, 1)
}

test "racing pulses aren't suspect" {
  var tap = idle(), now: Time = 0
  _ = pulses(edit tap, 10_001, edit now, period: 1 * ms)
  expect (tap.totals.leak_pulses, tap.totals.air_pulses) == (1, 10_000)
  expect tap.totals.suspect == 0 and not tap.totals.is_leaking
}

test "a paused fill's coasting pulses are doubtful until the valve has shut, and then suspect" {
  var tap = idle(), now: Time = 0
  _ = tap.start(100, now)
  _ = pulses(edit tap, 2, edit now, period: 1 * ms)
  _ = tap.pause(now)

  // The third comes just as the closing time is up.
  _ = pulses(edit tap, 28, edit now, period: 1_000 * ms)
  expect tap.sale?.doubtful == 4_000_000 and tap.sale?.remaining_ml() == 98
  expect (tap.totals.suspect_ml(), tap.totals.leaked) == (52, 0) and tap.totals.is_leaking
}

test "a weight that's over four times the count, or under a quarter of it, makes no test fill" {
  var tap = idle(), now: Time = 0
  _ = tap.start(20_000, now)
  _ = pulses(edit tap, 10_020, edit now)
  _ = wait_for_valve(edit tap, edit now)
  receipt = tap.collect() else panic("the fill didn't finish")
  expect receipt.delivered_ml == 20_040

  for measured_ml in [5_010, 20_000, 80_160] {
    expect receipt.as_test_fill(measured_ml)
      == TestFill { pulses: 10_020, micros: 100_200 * ms, measured_ml }
  }

  for measured_ml in [20, 5_009, 80_161, Int.max_value(), 0, -20_000, Int.min_value()] {
    expect receipt.as_test_fill(measured_ml) is none
  }
}

test "pause keeps the reason of a fill that stopped for no water, until something else stops it" {
  var tap = idle()
  _ = tap.start(1_000, 0)
  expect tap.tick(10_000 * ms) == :closed and tap.pause(11_000 * ms) == :closed
  var now: Time = 13_000 * ms
  expect tap.tick(now) == :closed and tap.sale?.phase == :paused(:no_water)
  expect tap.pause(now) == :closed and tap.sale?.phase == :paused(:no_water)

  reason = each(Interruption.no_water, Interruption.canceled, Interruption.requested)
  _ = if reason is :canceled { tap.cancel(now) } else { tap.resume(now) }
  if reason is :requested {
    expect tap.pause(now) == :closed and tap.resume(now) == :open
  }

  while tap.valve() is :open { _ = pulses(edit tap, 1, edit now) }
  _ = wait_for_valve(edit tap, edit now)
  expect tap.collect()?.interruption == reason
}

test "pause keeps the reason of a fill that stopped for air" {
  var tap = idle(wary), now: Time = 0
  _ = tap.start(100, now)
  _ = pulses(edit tap, 1, edit now)
  expect race_then(edit tap, 6, edit now) == :closed
  expect tap.pause(now) == :closed and tap.sale?.phase == :closing(:air)
  _ = wait_for_valve(edit tap, edit now)
  expect tap.pause(now) == :closed and tap.sale?.phase == :paused(:air)
}

test "a pause in an early closing is the fill's reason, since air hasn't stopped it yet" {
  var now: Time = 0
  var tap = closing_early_past_allowance(edit now)
  expect tap.sale?.phase == :closing(none)
  _ = tap.pause(now)
  expect wait_for_valve(edit tap, edit now) == :closed and tap.sale?.phase == :paused(:requested)
}

// Its curve runs straight from a period of 10 ms to one of 110.
fn sloped_tap(fast_ml: Int = 2, slow_ml: Int = 3, config: Config = usual) -> Dispenser {
  Dispenser(config, calibrate([
    TestFill { pulses: 1, micros: 10 * ms, measured_ml: fast_ml },
    TestFill { pulses: 1, micros: 110 * ms, measured_ml: slow_ml },
  ]))
}

// Sends a pulse at each time, and returns the nanoliters that each was sold or leaked as.
fn Dispenser.worths(edit self, times: [Time]) -> List<Int> {
  times.map(at => {
    before = @totals.delivered + @totals.leaked
    _ = @pulse(at)
    @totals.delivered + @totals.leaked - before
  })
}

test "water whose period more than doubles is worth no more than at the previous pace" {
  var tap = sloped_tap()
  is_sold = each(true, false)
  if is_sold { _ = tap.start(1_000, 0) }
  expect tap.worths([10_000, 20_000, 40_000, 80_001, 1_080_001, 2_080_001])
    == [3_000_000, 2_000_000, 2_100_000, 2_100_000, 2_300_010, 3_000_000]

  expect tap.sale?.poured == if is_sold { some(14_500_010) } else { none }
  expect tap.totals.leaked == if is_sold { 0 } else { 14_500_010 }
}

test "on a curve that falls, water after a gap is worth what its own period gives" {
  var tap = sloped_tap(fast_ml: 3, slow_ml: 2)
  expect tap.worths([0, 10 * ms, 120 * ms]) == [2_000_000, 3_000_000, 2_000_000]
}

test "the previous pace may be that of a racing pulse, or of one that's out of order" {
  var tap = sloped_tap(config: Config { ..usual, coasting_pulses: 0 })
  expect tap.worths([500 * ms, each(501 * ms, 0), 900 * ms]) == [3_000_000, 0, 2_000_000]
}

test "a doubtful or suspect pulse keeps its worth after a gap, and sets the pace" {
  var tap = sloped_tap(config: Config { ..usual, coasting_pulses: 1 })
  if each(true, false) { _ = tap.start(1_000, 0) }
  expect tap.worths([0, 1 * ms, 61 * ms, 900 * ms]) == [3_000_000, 0, 0, 2_500_000]
  expect (tap.sale?.doubtful else tap.totals.suspect) == 2_500_000
}

test "a restored driver's first pulse has a period of a minute, and follows no gap" {
  var tap = sloped_tap()
  _ = tap.worths([0, 10 * ms])
  tap = Dispenser.restore(usual, tap.save().bytes, [])
  expect tap.worths([0, 110 * ms]) == [3_000_000, 3_000_000]
}

// A fill of 1,000 ml that has had 100 pulses, been paused, and had 100 more as the valve closes.
fn closing_for_a_pause(has_raced: Bool) -> Dispenser {
  var tap = idle(), now: Time = 0
  _ = tap.start(1_000, now)
  _ = pulses(edit tap, 100, edit now)
  now += 1 * ms
  if has_raced { _ = tap.pulse(now) }
  _ = tap.pause(now)
  _ = pulses(edit tap, 100, edit now)
  tap
}

test "coasting isn't used up while the valve closes, but is once the fill resumes" {
  expect closing_for_a_pause(has_raced: false).sale?.remaining_ml() == 600

  var tap = closing_for_a_pause(has_raced: true)
  expect tap.sale?.remaining_ml() == 800
  expect tap.totals.air_pulses == 101 and tap.sale?.doubtful == 200_000_000

  var now: Time = each(4_001 * ms, 2_500 * ms)
  _ = tap.tick(now)
  _ = tap.resume(now)
  _ = pulses(edit tap, 48, edit now)
  expect tap.totals.air_pulses == 149 and tap.sale?.remaining_ml() == 800
  _ = pulses(edit tap, 1, edit now)
  expect tap.sale?.remaining_ml() == 798
}

test "coasting is used up from the moment that the closing time is over" {
  var tap = closing_for_a_pause(has_raced: true), now: Time = 3_981 * ms
  _ = pulses(edit tap, 1 + 48, edit now)
  expect tap.sale?.doubtful == 202_000_000
  expect (tap.totals.suspect_ml(), tap.totals.leaked_ml()) == (96, 0)
  _ = pulses(edit tap, 1, edit now)
  expect (tap.totals.suspect_ml(), tap.totals.leaked_ml()) == (96, 2)
}

test "a race in one fill's closing leaves its coasting for the next, even an hour later" {
  var tap = idle(), now: Time = 0
  _ = tap.start(1_000, now)
  _ = pulses(edit tap, 501, edit now)
  _ = race_then(edit tap, 100, edit now)
  _ = tap.tick(8_010 * ms)
  receipt = tap.collect() else panic("the fill didn't finish")
  expect (receipt.delivered_ml, receipt.charged_ml, receipt.air_pulses) == (1_002, 1_000, 101)
  expect receipt.interruption is none

  now = 3_600_000 * ms
  _ = tap.start(1_000, now)
  _ = pulses(edit tap, 48, edit now)
  expect tap.sale?.air_pulses == 48 and tap.sale?.remaining_ml() == 1_000
  _ = pulses(edit tap, 1, edit now)
  expect tap.sale?.remaining_ml() == 998
}

test "a race in a closing leaves no fewer due, even if a restored driver's settings give none" {
  record = closing_for_a_pause(has_raced: true).save()
  var tap = Dispenser.restore(Config { ..usual, coasting_pulses: 0 }, record.bytes, [])
  var now: Time = 0
  _ = tap.resume(now)
  _ = tap.cancel(now)
  _ = pulses(edit tap, 1, edit now)
  _ = race_then(edit tap, 100, edit now)
  _ = wait_for_valve(edit tap, edit now)
  expect tap.collect()?.charged_ml == 200 and tap.meter.coasting == 48
}

type Forgery =
  | number_zero
  | last_number
  | endless_coasting
  | charge_for_the_current_can
  | can_beyond_the_books
  | water_pulse_beyond_the_books
  | air_pulse_beyond_the_books

test "a record with a right checksum is passed over if its figures break a rule" {
  var tap = idle(simple), now: Time = 0
  sound = tap.save()
  _ = tap.start(100, now)
  _ = pulses(edit tap, 10, edit now)
  var saved = Contents { ..tap.contents(), number: 2 }
  expect Dispenser.restore(tap.config, sound.bytes, record.encode(saved).bytes).last_record == 2

  match each(Forgery.all) {
    :number_zero => saved.number = 0
    :last_number => saved.number = Int.max_value()
    :endless_coasting => saved.coasting = 1 << 16
    :charge_for_the_current_can => {
      saved.totals[Int(totals.Field.fills)] = 1
      saved.totals[Int(totals.Field.charged_ml)] = 1
    }
    :can_beyond_the_books => saved.sale[Int(sale.Field.poured)] += 1
    :water_pulse_beyond_the_books => saved.sale[Int(sale.Field.water_pulses)] += 1
    :air_pulse_beyond_the_books => saved.sale[Int(sale.Field.air_pulses)] += 1
  }

  forged = record.encode(saved)
  expect Dispenser.restore(tap.config, [], forged.bytes) fails NoSoundRecord {}
  expect Dispenser.restore(tap.config, sound.bytes, forged.bytes).last_record == 1
}

test "an old record whose order was lowered below its count still restores" {
  var tap = idle(simple), now: Time = 0
  _ = tap.start(100, now)
  _ = pulses(edit tap, 10, edit now)
  var saved = Contents { ..tap.contents(), number: 1 }
  saved.sale[Int(sale.Field.ordered_ml)] = 1
  saved.sale[Int(sale.Field.target)] = 1_000_000
  tap = Dispenser.restore(tap.config, record.encode(saved).bytes, [])
  expect tap.collect() is some(Receipt { delivered_ml: 20, charged_ml: 1, .. })
}

// Kiosks keep records, so if this has to change, so does the version in record.stet.
test "the figures of a record, worked by hand" {
  var tap = idle(), now: Time = 0
  _ = tap.start(1_000, now)
  _ = pulses(edit tap, 521, edit now)
  _ = wait_for_valve(edit tap, edit now)
  _ = tap.collect()
  _ = pulses(edit tap, 3, edit now)
  _ = tap.start(100, now)
  _ = pulses(edit tap, 10, edit now)
  _ = race_then(edit tap, 4, edit now)
  _ = tap.pause(now)
  _ = wait_for_valve(edit tap, edit now)
  _ = pulses(edit tap, 7, edit now)

  saved = record.decode(tap.save().bytes) else panic("the record is damaged")
  ml = 1_000_000
  expect (saved.number, saved.coasting) == (1, 37) and saved.shutoff == [1, 200_000, 12_500]
  expect saved.curve[..4] == [0, 2 * ml, 0, 2 * ml]
  expect saved.totals == [546, 531, 12, 3, 1_062 * ml, 6 * ml, 14 * ml, 0, 0, 14 * ml, 1, 0, 1_000]
  expect saved.sale == [100, 100_200_000, 20 * ml, 8 * ml, 10, 5, 100 * ms, 1, 1, 0]
}
