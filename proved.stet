// Laws about whole fills. This file is only here for its proofs, and users can't import it.
import ./fairmeasure { Dispenser, Order, Receipt, Time }

// Anything that can happen during a fill, at any time and in any order.
pub type Event = pulse(Time) | tick(Time) | pause(Time) | resume(Time) | cancel(Time)

fn apply(edit driver: Dispenser, event: Event) {
  match event {
    :pulse(at) => _ = driver.pulse(at)
    :tick(at) => _ = driver.tick(at)
    :pause(at) => _ = driver.pause(at)
    :resume(at) => _ = driver.resume(at) catch _ { return }
    :cancel(at) => _ = driver.cancel(at)
  }
}

// The customer pays for no more than they ordered, and no more than was booked to sales while they
// were served. Unless they cancel, they get all of it.
pub fn serve(edit driver: Dispenser, ordered_ml: Order, now: Time, events: [Event]) -> Receipt? {
  spec before = old driver.totals.delivered

  claim if result is some(receipt) {
    receipt.charged_ml <= ordered_ml
      and receipt.charged_ml * 1_000_000 <= driver.totals.delivered - before
  }

  claim if result is not none and not events.any(event => event is :cancel(_)) {
    driver.totals.delivered - before >= ordered_ml * 1_000_000
  }

  _ = driver.start(ordered_ml, now) catch _ { return none }
  for index, event in events {
    invariant driver.sale is some(fill)
      and fill.ordered_ml == ordered_ml
      and fill.poured == driver.totals.delivered - before
      and (fill.interruption != :canceled or events[..index].any(past => past is :cancel(_)))

    apply(edit driver, event)
  }

  driver.collect()
}

// However long a fill is paused, and whatever leaks or blows through the meter in that time, the
// valve stays shut, and the fill then resumes with exactly what remained.
pub fn wait_then_resume(edit driver: Dispenser, events: [Event], now: Time) -> Bool {
  require driver.sale?.phase is some(:paused(_))
  require events.all(event => event is :pulse(_) | :tick(_) | :pause(_))

  claim result
  claim driver.sale?.remaining() == (old driver.sale)?.remaining()

  for event in events {
    invariant driver.sale?.phase is some(:paused(_))
    invariant fairmeasure.is_same_fill(old driver.sale, driver.sale)  // The can gains nothing.

    apply(edit driver, event)
    if driver.valve() is :open { return false }
  }

  (driver.resume(now) catch _ { return false }) is :open
}

// Whatever happens during a fill, the valve is never open once more than the allowance of doubtful
// water has passed since it was started or last resumed. The result is how much has.
pub fn stay_within_allowance(
  edit driver: Dispenser,
  ordered_ml: Order,
  now: Time,
  events: [Event],
) -> ProofOnly<Int> {
  spec allowance = old driver.config.doubtful_allowance_ml * 1_000_000

  claim driver.valve() is :closed or result <= allowance

  _ = driver.start(ordered_ml, now) catch _ { return proof_only(0) }
  spec var doubtful = 0
  for event in events {
    invariant driver.valve() is :closed or doubtful <= allowance
    invariant driver.sale is some(fill) and fill.doubtful == doubtful

    spec was_closed = driver.valve() is :closed
    spec doubtful += if event is :pulse(at) { driver.doubtful_worth(at) } else { 0 }
    apply(edit driver, event)
    spec has_resumed = event is :resume(_) and was_closed and driver.valve() is :open
    spec doubtful = if has_resumed { 0 } else { doubtful }
  }

  proof_only(doubtful)
}
