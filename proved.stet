// The laws that span several calls of a driver. They're in the parts below, and this file has the
// calls that they range over. It's only for proofs, and users can't import it.

part proofs/fills, proofs/stopping, proofs/days, proofs/storage, proofs/power_cut

import ./fairmeasure {
  Config, Curve, Dispenser, Order, Period, Phase, Receipt, Record, Sale, Time, Totals, Valve,
  is_held, is_owed_water, record_size,
}

// Anything that can happen during a fill, at any time and in any order.
pub type Event =
  | pulse(Time)
  | tick(Time)
  | pause(Time)
  | resume(Time)
  | cancel(Time)
  | change_order(Order, Time)

fn apply(edit driver: Dispenser, event: Event) {
  match event {
    :pulse(at) => _ = driver.pulse(at)
    :tick(at) => _ = driver.tick(at)
    :pause(at) => _ = driver.pause(at)
    :resume(at) => _ = driver.resume(at) catch _ { return }
    :cancel(at) => _ = driver.cancel(at)
    :change_order(ml, at) => _ = driver.change_order(ml, at) catch _ { return }
  }
}

// Any call that changes a driver, except `save`. That only changes the record's number, and is a
// `Step` of its own in proofs/power_cut.stet.
pub type Call = event(Event) | start(Order, Time) | set_curve(Curve) | collect

fn make(edit driver: Dispenser, call: Call) -> Receipt? {
  match call {
    :event(event) => apply(edit driver, event)
    :start(ordered_ml, now) => _ = driver.start(ordered_ml, now) catch _ { return none }
    :set_curve(curve) => driver.set_curve(curve) catch _ { return none }
    :collect => return driver.collect()
  }

  none
}
