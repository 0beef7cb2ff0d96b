// Laws about one fill: what it's charged, and what the buttons do to it.

part of proved

// As `apply`, but it keeps the customer's own note of their latest order that wasn't refused.
fn apply_and_note(edit driver: Dispenser, event: Event, edit ordered_ml: Order) {
  :change_order(ml, at) = event else return apply(edit driver, event)
  _ = driver.change_order(ml, at) catch _ { return }
  ordered_ml = ml
}

// The customer pays for no more than they last ordered, and no more than was booked to sales while
// they were served. Unless they cancel, they get all of it.
pub fn serve(
  edit driver: Dispenser,
  edit ordered_ml: Order,
  now: Time,
  events: [Event],
) -> Receipt? {
  spec before = old driver.totals.delivered

  claim if result is some(receipt) {
    receipt.ordered_ml == ordered_ml
      and receipt.charged_ml <= ordered_ml
      and receipt.charged_ml * 1_000_000 <= driver.totals.delivered - before
  }

  claim if result is not none and not events.any(event => event is :cancel(_)) {
    driver.totals.delivered - before >= ordered_ml * 1_000_000
  }

  _ = driver.start(ordered_ml, now) catch _ { return none }
  serve_the_rest(edit driver, edit ordered_ml, events)
}

// The same goes for the rest of a fill that's under way, such as one that was restored.
pub fn serve_the_rest(edit driver: Dispenser, edit ordered_ml: Order, events: [Event]) -> Receipt? {
  require driver.sale?.ordered_ml == ordered_ml

  spec before = old driver.totals.delivered

  claim if result is some(receipt) {
    (old driver.sale) is some(fill)
      and receipt.number == fill.number
      and receipt.ordered_ml == ordered_ml
      and receipt.charged_ml <= ordered_ml
      and receipt.charged_ml * 1_000_000 <= fill.poured + driver.totals.delivered - before
      and (driver.totals.delivered - before >= max(ordered_ml * 1_000_000 - fill.poured, 0)
        or fill.interruption == :canceled
        or events.any(event => event is :cancel(_)))
  }

  begun = driver.sale else return none
  for index, event in events {
    invariant driver.sale is some(fill)
      and fill.ordered_ml == ordered_ml
      and fill.poured == begun.poured + driver.totals.delivered - before
    invariant driver.sale?.number == begun.number and driver.totals.delivered >= before
    invariant driver.sale?.interruption != :canceled
      or begun.interruption == :canceled
      or events[..index].any(past => past is :cancel(_))

    apply_and_note(edit driver, event, edit ordered_ml)
  }

  driver.collect()
}

// However long a fill is paused, and whatever leaks or blows through the meter in that time, the
// valve stays shut, and the fill then resumes with exactly what remained.
pub fn wait_then_resume(edit driver: Dispenser, events: [Event], now: Time) -> Bool {
  require driver.sale?.phase is some(:paused(_))
  require events.all(event => event is :pulse(_) | :tick(_) | :pause(_))

  claim result
  claim driver.sale?.remaining() == (old driver.sale)?.remaining()

  for event in events {
    invariant driver.sale?.phase is some(:paused(_))  // None of these events ends the pause.
    invariant fairmeasure.is_same_fill(old driver.sale, driver.sale)  // The can gains nothing.

    apply(edit driver, event)
    if driver.valve() is :open { return false }
  }

  (driver.resume(now) catch _ { return false }) is :open
}

// After `pause`, the valve stays shut until `resume`, even if a top-up was due. Once it has had its
// time to close, a tick finds the fill paused, or finished if it's full or was canceled.
pub fn pause_and_wait(edit driver: Dispenser, now: Time, events: [Event], later: Time) -> Bool {
  require driver.sale is some(fill)
    and later - max(now, fill.switched_at) >= driver.config.closing_micros
  require events.all(event => event is not :resume(_))

  spec reason = match (old driver.sale)?.phase {
    some(:closing(some(earlier)) | :paused(earlier)) => earlier
    else => :requested
  }

  claim result
  claim driver.sale is some(fill)
    and fill.phase == if is_owed_water(fill) { :paused(reason) } else { :finished }

  if driver.pause(now) is :open { return false }
  for event in events {
    invariant driver.sale is some(fill)
      and later - fill.switched_at >= driver.config.closing_micros
      and (fill.phase == :closing(reason)
        or fill.phase == :paused(reason)
        or not is_owed_water(fill))

    apply(edit driver, event)
    if driver.valve() is :open { return false }
  }

  driver.tick(later) is :closed
}

// After `cancel`, nothing opens the valve again, not even `resume`. Once it has had its time to
// close, a tick makes the receipt ready, and collecting that frees the tap.
pub fn cancel_and_collect(edit driver: Dispenser, now: Time, events: [Event], later: Time) -> Bool {
  require driver.sale is some(fill)
    and later - max(now, fill.switched_at) >= driver.config.closing_micros

  claim result and driver.sale is none

  if driver.cancel(now) is :open { return false }
  for event in events {
    invariant driver.sale is some(fill)
      and later - fill.switched_at >= driver.config.closing_micros
      and not is_owed_water(fill)

    apply(edit driver, event)
    if driver.valve() is :open { return false }
  }

  driver.tick(later) is :closed and driver.collect() is not none
}

// A fill that paused itself waits for `resume` too, even if the water comes back. Until
// then it keeps its reason, however often pause is pressed, unless it's canceled.
pub fn stay_held(edit driver: Dispenser, events: [Event]) -> Bool {
  require driver.sale?.phase is some(:closing(some(_)) | :paused(_))
  require events.all(event => event is not :resume(_))

  claim result
  claim driver.sale?.interruption == (old driver.sale)?.interruption
    or events.any(event => event is :cancel(_))

  for index, event in events {
    invariant driver.sale is some(fill) and (is_held(fill) or fill.phase is :finished)
    invariant driver.sale?.interruption == (old driver.sale)?.interruption
      or events[..index].any(past => past is :cancel(_))

    apply(edit driver, event)
    if driver.valve() is :open { return false }
  }

  true
}

// Once a closing valve has coasting pulses due, nothing more in that closing is counted into the
// can, whatever closed it. This holds even if more are due than the settings give, as after a cut.
pub fn coast_until_shut(edit driver: Dispenser, events: [Event]) {
  require driver.sale?.phase is some(:closing(_))
  proved require driver.meter_state().coasting > 0

  claim driver.sale?.poured == (old driver.sale)?.poured

  for event in events {
    invariant driver.sale?.poured == (old driver.sale)?.poured
    invariant driver.meter_state().coasting >= (old driver).meter_state().coasting

    apply(edit driver, event)
    if driver.sale?.phase is not some(:closing(_)) { return }
  }
}
