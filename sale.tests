const settings = Config {
  racing_period: 30,
  coasting_pulses: 0,
  closing_micros: 1_000,
  dry_micros: 5_000,
  overfill_per_mille: 0,
}

// A sale of 10 ml that has had 2.5 ml by the time 100.
fn begun() -> Sale {
  var sale = start(1, 10, 0, settings)
  sale.add_water(100, 2_500_000, 100)
  sale
}

test "what overflows the order is delivered but not charged for" {
  var sale = begun()
  sale.add_water(100, 7_500_000, 200)
  expect sale.phase == :closing(none)

  sale.add_water(100, 3_000_000, 300)
  sale.advance(1_199, settings)
  expect sale.receipt() is none

  sale.advance(1_200, settings)
  expect sale.receipt()
    is some(Receipt { delivered_ml: 13, charged_ml: 10, interruption: none, .. })
}

test "a paused fill counts what passed as the valve closed, and resumes with the rest" {
  var sale = begun()
  sale.interrupt(:requested, 150)
  sale.add_water(100, 1_000_001, 200)
  sale.advance(1_150, settings)
  expect sale.phase == :paused(:requested) and not sale.is_receiving(1_150, settings)

  expect sale.resume(90_000) and sale.phase == :pouring
  expect sale.remaining() == 6_499_999
  expect (sale.delivered_ml(), sale.remaining_ml()) == (3, 7)
}

test "a fill can resume before the valve has shut" {
  var sale = begun()
  expect not sale.resume(120)
  sale.interrupt(:requested, 150)
  expect sale.resume(160) and sale.phase == :pouring
}

test "a can that fills while the valve closes for a pause is finished" {
  var sale = begun()
  sale.interrupt(:requested, 150)
  sale.add_water(100, 7_500_000, 200)
  expect not sale.resume(300)
  sale.advance(1_150, settings)
  expect sale.receipt()?.charged_ml == 10
}

test "a canceled fill is charged for its whole milliliters, and can't come back" {
  var sale = begun()
  if each(false, true) {
    sale.interrupt(:requested, 150)
    sale.advance(1_150, settings)
  }

  sale.cancel(2_000)
  sale.interrupt(:requested, 2_001)
  expect not sale.resume(2_002)
  sale.advance(3_000, settings)
  expect sale.receipt() is some(Receipt { charged_ml: 2, interruption: some(:canceled), .. })
}

test "a fill pauses itself when the water stops, and says whether air came instead" {
  var sale = begun()
  reason = each(Interruption.no_water, Interruption.air)
  if reason is :air { sale.add_air() }
  sale.advance(5_099, settings)
  expect sale.phase == :pouring

  sale.advance(5_100, settings)
  sale.advance(6_100, settings)
  expect sale.phase == :paused(reason) and sale.remaining() == 7_500_000
}

test "a test fill has the pulses and the time that water flowed, without the wait for a top-up" {
  var sale = start(1, 6, 1_000, settings)
  sale.add_water(900_000, 2_000_000, 1_300)
  sale.add_water(100, 2_000_000, 1_400, is_enough: true)
  sale.advance(2_400, settings)
  sale.add_water(1_200, 2_000_000, 2_600)
  sale.advance(3_600, settings)
  expect sale.receipt()?.as_test_fill(7) == TestFill { pulses: 3, micros: 600, measured_ml: 7 }
}

test "a fill with air or a pause in it isn't a test fill" {
  var sale = begun()
  if each(false, true) {
    sale.add_air()
  } else {
    sale.interrupt(:requested, 150)
    expect sale.resume(160)
  }

  sale.add_water(100, 7_500_000, 200)
  sale.advance(1_200, settings)
  expect sale.receipt() is some(receipt) and receipt.as_test_fill(10) is none
}

test "a can that has its order but not its overfill can still be paused and resumed" {
  var sale = start(1, 10, 0, Config { ..settings, overfill_per_mille: 100 })
  sale.add_water(100, 10_999_999, 100)
  expect sale.phase == :pouring and sale.remaining() == 0

  sale.interrupt(:requested, 200)
  sale.advance(1_200, settings)
  expect sale.phase == :paused(:requested) and sale.resume(1_300)
  sale.add_water(100, 1, 1_400)
  expect sale.phase == :closing(none)

  // Stopping a can that's full doesn't count as an interruption.
  sale.cancel(1_500)
  sale.advance(2_400, settings)
  expect sale.receipt() is some(Receipt { charged_ml: 10, interruption: some(:requested), .. })
}

test "an early closing that delivers the order but not its overfill is topped up" {
  var sale = start(1, 10, 0, Config { ..settings, overfill_per_mille: 100 })
  sale.add_water(100, 10_500_000, 100, is_enough: true)
  sale.advance(1_100, settings)
  expect sale.phase == :pouring
}

test "neither water nor a top-up renews the allowance" {
  wary = Config { ..settings, doubtful_allowance_ml: 3 }
  var sale = start(1, 10, 0, wary)
  sale.add_doubt(3_000_000, 50, wary)
  sale.add_water(100, 2_000_000, 100, is_enough: true)
  sale.advance(1_100, wary)
  expect sale.phase == :pouring

  sale.add_doubt(1, 1_200, wary)
  expect sale.phase == :closing(:air)
}

fn Sale.restored(self, config: Config = settings) -> Sale {
  restore(@number, @figures(), config) else panic("its figures were refused")
}

test "a fill that was closing or paused for a reason is restored as paused for it" {
  var sale = begun()
  reason = each(Interruption.requested, Interruption.no_water, Interruption.air)
  sale.interrupt(reason, 150)
  sale.add_doubt(2_000_000_000, 160, settings)
  if each(false, true) { sale.advance(1_150, settings) }
  expect sale.restored().phase == :paused(reason) and sale.restored().remaining() == 7_500_000
}

test "a fill that was resumed, or closing early, is restored as paused for the power cut" {
  var sale = begun()
  sale.interrupt(:requested, 150)
  expect sale.resume(160)
  sale.add_water(100, 1, 200, is_enough: each(false, true))
  restored = sale.restored()
  expect restored.phase == :paused(:power_cut) and restored.remaining() == 7_499_999
  expect restored.restored() == restored
}

test "a restored fill is paused for air if it's past the new allowance" {
  var sale = begun()
  sale.add_doubt(3_000_000, 150, settings)
  expect sale.restored(Config { ..settings, doubtful_allowance_ml: 3 }).phase == :paused(:power_cut)
  expect sale.restored(Config { ..settings, doubtful_allowance_ml: 2 }).phase == :paused(:air)
}

test "a can that filled up as it was paused is restored as finished" {
  var sale = begun()
  sale.interrupt(:requested, 150)
  sale.add_water(100, 7_500_000, 200)
  expect sale.restored().receipt()
    is some(Receipt { charged_ml: 10, interruption: some(:requested), .. })
}

test "a second power cut doesn't make a test fill of a can that missed pulses in the first" {
  var sale = begun()
  sale.add_water(100, 7_500_000, 200)
  expect sale.restored().restored().receipt() is some(receipt) and receipt.as_test_fill(10) is none
}

table Forgery             | field: Field       | figure: Int {
  no_order                | :ordered_ml        | 0
  target_under_the_order  | :target            | 9_999_999
  overfill_of_no_setting  | :target            | 12_550_001
  water_without_a_pulse   | :water_pulses      | 0
  pulse_of_over_a_minute  | :flow_micros       | 60_000_001
  unknown_reason          | :interruption      | 6
  stopped_for_no_reason   | :is_stopped        | 1
  neither_missed_nor_kept | :has_missed_pulses | 2
}

test "figures that no fill gives are refused" {
  var figures = begun().figures()
  forgery = each(Forgery.all)
  figures[Int(forgery.field)] = forgery.figure
  expect restore(1, figures, settings) is none
}
