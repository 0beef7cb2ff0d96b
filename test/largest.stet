// Runs the largest order that there is through a built program, with the largest overfill, at the
// very end of the clock's range. The meter is a bulk one, which gives a pulse for each liter.
// After each pulse, the order is lowered and raised again, until the count has passed it, and a
// record is saved and restored. The receipt comes from a restored driver.
import fairmeasure { Config, Curve, Dispenser, Time, Valve }

const largest_order = 0xffff_ffff
const period = 50_000

fn main() {
  config = Config {
    racing_period: 10_000,
    coasting_pulses: 2,
    closing_micros: 0xffff_ffff,
    overfill_per_mille: 255,
  }

  var driver = Dispenser(config, Curve.flat(1_000_000_000))
  var now = Int.max_value() - 6_000_000 * period
  var valve = driver.start(largest_order, now)
  while valve is :open {
    now += period
    valve = driver.pulse(now)
    if valve is :open { valve = lower_and_raise(edit driver, now) }

    restored = Dispenser.restore(config, driver.save().bytes, [])
    if restored.sale?.remaining() != driver.sale?.remaining() { panic("a record lost water") }
  }

  _ = driver.tick(Int.max_value())
  driver = Dispenser.restore(config, driver.save().bytes, [])
  receipt = driver.collect() else panic("the fill didn't finish")
  if receipt.charged_ml != largest_order { panic("{receipt.charged_ml} ml were charged") }
  if receipt.delivered_ml != 5_390_184_000 { panic("{receipt.delivered_ml} ml were delivered") }
}

fn lower_and_raise(edit driver: Dispenser, now: Time) -> Valve {
  is_below_count = driver.sale is some(fill) and fill.delivered_ml() >= largest_order
  _ = driver.change_order(largest_order - 1, now) catch e {
    if e != :already_poured or not is_below_count { panic("{e}") }
    return driver.valve()
  }

  if is_below_count { panic("the order went below the can's count") }
  driver.change_order(largest_order, now)
}
