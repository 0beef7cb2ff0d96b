// Laws about whole fills. This file is only here for its proofs, and users can't import it.
import ./fairmeasure { Dispenser, Order, Receipt, Time, is_held, is_owed_water }

// Anything that can happen during a fill, at any time and in any order.
pub type Event = pulse(Time) | tick(Time) | pause(Time) | resume(Time) | cancel(Time)

fn apply(edit driver: Dispenser, event: Event) {
  match event {
    :pulse(at) => _ = driver.pulse(at)
    :tick(at) => _ = driver.tick(at)
    :pause(at) => _ = driver.pause(at)
    :resume(at) => _ = driver.resume(at) catch _ { return }
    :cancel(at) => _ = driver.cancel(at)
  }
}

// The customer pays for no more than they ordered, and no more than was booked to sales while they
// were served. Unless they cancel, they get all of it.
pub fn serve(edit driver: Dispenser, ordered_ml: Order, now: Time, events: [Event]) -> Receipt? {
  spec before = old driver.totals.delivered

  claim if result is some(receipt) {
    receipt.charged_ml <= ordered_ml
      and receipt.charged_ml * 1_000_000 <= driver.totals.delivered - before
  }

  claim if result is not none and not events.any(event => event is :cancel(_)) {
    driver.totals.delivered - before >= ordered_ml * 1_000_000
  }

  _ = driver.start(ordered_ml, now) catch _ { return none }
  for index, event in events {
    invariant driver.sale is some(fill)
      and fill.ordered_ml == ordered_ml
      and fill.poured == driver.totals.delivered - before
      and (fill.interruption != :canceled or events[..index].any(past => past is :cancel(_)))

    apply(edit driver, event)
  }

  driver.collect()
}

// However long a fill is paused, and whatever leaks or blows through the meter in that time, the
// valve stays shut, and the fill then resumes with exactly what remained.
pub fn wait_then_resume(edit driver: Dispenser, events: [Event], now: Time) -> Bool {
  require driver.sale?.phase is some(:paused(_))
  require events.all(event => event is :pulse(_) | :tick(_) | :pause(_))

  claim result
  claim driver.sale?.remaining() == (old driver.sale)?.remaining()

  for event in events {
    invariant driver.sale?.phase is some(:paused(_))
    invariant fairmeasure.is_same_fill(old driver.sale, driver.sale)  // The can gains nothing.

    apply(edit driver, event)
    if driver.valve() is :open { return false }
  }

  (driver.resume(now) catch _ { return false }) is :open
}

// Whatever happens during a fill, the valve is never open once more than the allowance of doubtful
// water has passed since it was started or last resumed. The result is how much has.
pub fn stay_within_allowance(
  edit driver: Dispenser,
  ordered_ml: Order,
  now: Time,
  events: [Event],
) -> ProofOnly<Int> {
  spec allowance = old driver.config.doubtful_allowance_ml * 1_000_000

  claim driver.valve() is :closed or result <= allowance

  _ = driver.start(ordered_ml, now) catch _ { return proof_only(0) }
  spec var doubtful = 0
  for event in events {
    invariant driver.valve() is :closed or doubtful <= allowance
    invariant driver.sale is some(fill) and fill.doubtful == doubtful

    spec was_closed = driver.valve() is :closed
    spec doubtful += if event is :pulse(at) { driver.doubtful_worth(at) } else { 0 }
    apply(edit driver, event)
    spec has_resumed = event is :resume(_) and was_closed and driver.valve() is :open
    spec doubtful = if has_resumed { 0 } else { doubtful }
  }

  proof_only(doubtful)
}

// After `pause`, the valve stays shut until `resume`, even if a top-up was due. Once it has had its
// time to close, a tick finds the fill paused, or finished if it's full or was canceled.
pub fn pause_and_wait(edit driver: Dispenser, now: Time, events: [Event], later: Time) -> Bool {
  require driver.sale is some(fill)
    and later - max(now, fill.switched_at) >= driver.config.closing_micros
  require events.all(event => event is not :resume(_))

  claim result
  claim driver.sale is some(fill)
    and fill.phase == if is_owed_water(fill) { :paused(:requested) } else { :finished }

  if driver.pause(now) is :open { return false }
  for event in events {
    invariant driver.sale is some(fill)
      and later - fill.switched_at >= driver.config.closing_micros
      and (fill.phase is :closing(some(:requested)) | :paused(:requested)
        or not is_owed_water(fill))

    apply(edit driver, event)
    if driver.valve() is :open { return false }
  }

  driver.tick(later) is :closed
}

// After `cancel`, nothing opens the valve again, not even `resume`. Once it has had its time to
// close, a tick makes the receipt ready, and collecting that frees the tap.
pub fn cancel_and_collect(edit driver: Dispenser, now: Time, events: [Event], later: Time) -> Bool {
  require driver.sale is some(fill)
    and later - max(now, fill.switched_at) >= driver.config.closing_micros

  claim result and driver.sale is none

  if driver.cancel(now) is :open { return false }
  for event in events {
    invariant driver.sale is some(fill)
      and later - fill.switched_at >= driver.config.closing_micros
      and not is_owed_water(fill)

    apply(edit driver, event)
    if driver.valve() is :open { return false }
  }

  driver.tick(later) is :closed and driver.collect() is not none
}

// A fill that paused itself waits for `resume` too, even if the water comes back.
pub fn stay_held(edit driver: Dispenser, events: [Event]) -> Bool {
  require driver.sale?.phase is some(:closing(some(_)) | :paused(_))
  require events.all(event => event is not :resume(_))

  claim result

  for event in events {
    invariant driver.sale is some(fill) and (is_held(fill) or fill.phase is :finished)

    apply(edit driver, event)
    if driver.valve() is :open { return false }
  }

  true
}
