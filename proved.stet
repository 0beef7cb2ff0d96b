// Laws about fills, days and power cuts. This file is only for proofs, and users can't import it.
import ./fairmeasure {
  Config, Curve, Dispenser, Order, Period, Phase, Receipt, Record, Sale, Time, Totals, Valve,
  is_held, is_owed_water, record_size,
}

// Anything that can happen during a fill, at any time and in any order.
pub type Event =
  | pulse(Time)
  | tick(Time)
  | pause(Time)
  | resume(Time)
  | cancel(Time)
  | change_order(Order, Time)

fn apply(edit driver: Dispenser, event: Event) {
  match event {
    :pulse(at) => _ = driver.pulse(at)
    :tick(at) => _ = driver.tick(at)
    :pause(at) => _ = driver.pause(at)
    :resume(at) => _ = driver.resume(at) catch _ { return }
    :cancel(at) => _ = driver.cancel(at)
    :change_order(ml, at) => _ = driver.change_order(ml, at) catch _ { return }
  }
}

// As `apply`, but it keeps the customer's own note of their latest order that wasn't refused.
fn apply_and_note(edit driver: Dispenser, event: Event, edit ordered_ml: Order) {
  :change_order(ml, at) = event else return apply(edit driver, event)
  _ = driver.change_order(ml, at) catch _ { return }
  ordered_ml = ml
}

// The customer pays for no more than they last ordered, and no more than was booked to sales while
// they were served. Unless they cancel, they get all of it.
pub fn serve(
  edit driver: Dispenser,
  edit ordered_ml: Order,
  now: Time,
  events: [Event],
) -> Receipt? {
  spec before = old driver.totals.delivered

  claim if result is some(receipt) {
    receipt.ordered_ml == ordered_ml
      and receipt.charged_ml <= ordered_ml
      and receipt.charged_ml * 1_000_000 <= driver.totals.delivered - before
  }

  claim if result is not none and not events.any(event => event is :cancel(_)) {
    driver.totals.delivered - before >= ordered_ml * 1_000_000
  }

  _ = driver.start(ordered_ml, now) catch _ { return none }
  serve_the_rest(edit driver, edit ordered_ml, events)
}

// The same goes for the rest of a fill that's under way, such as one that was restored.
pub fn serve_the_rest(edit driver: Dispenser, edit ordered_ml: Order, events: [Event]) -> Receipt? {
  require driver.sale?.ordered_ml == ordered_ml

  spec before = old driver.totals.delivered

  claim if result is some(receipt) {
    (old driver.sale) is some(fill)
      and receipt.number == fill.number
      and receipt.ordered_ml == ordered_ml
      and receipt.charged_ml <= ordered_ml
      and receipt.charged_ml * 1_000_000 <= fill.poured + driver.totals.delivered - before
      and (driver.totals.delivered - before >= max(ordered_ml * 1_000_000 - fill.poured, 0)
        or fill.interruption == :canceled
        or events.any(event => event is :cancel(_)))
  }

  begun = driver.sale else return none
  for index, event in events {
    invariant driver.sale is some(fill)
      and fill.ordered_ml == ordered_ml
      and fill.poured == begun.poured + driver.totals.delivered - before
    invariant driver.sale?.number == begun.number and driver.totals.delivered >= before
    invariant driver.sale?.interruption != :canceled
      or begun.interruption == :canceled
      or events[..index].any(past => past is :cancel(_))

    apply_and_note(edit driver, event, edit ordered_ml)
  }

  driver.collect()
}

// However long a fill is paused, and whatever leaks or blows through the meter in that time, the
// valve stays shut, and the fill then resumes with exactly what remained.
pub fn wait_then_resume(edit driver: Dispenser, events: [Event], now: Time) -> Bool {
  require driver.sale?.phase is some(:paused(_))
  require events.all(event => event is :pulse(_) | :tick(_) | :pause(_))

  claim result
  claim driver.sale?.remaining() == (old driver.sale)?.remaining()

  for event in events {
    invariant driver.sale?.phase is some(:paused(_))  // None of these events ends the pause.
    invariant fairmeasure.is_same_fill(old driver.sale, driver.sale)  // The can gains nothing.

    apply(edit driver, event)
    if driver.valve() is :open { return false }
  }

  (driver.resume(now) catch _ { return false }) is :open
}

// Resumes a paused fill, such as one that was restored, or else starts a new one.
fn open_tap(edit driver: Dispenser, ordered_ml: Order, now: Time) -> Valve {
  if driver.sale?.phase is some(:paused(_)) {
    driver.resume(now)
  } else {
    driver.start(ordered_ml, now)
  }
}

// Whatever happens during a fill, the valve is never open once more than the allowance of doubtful
// water has passed since it was started or last resumed. The result is how much has.
pub fn stay_within_allowance(
  edit driver: Dispenser,
  ordered_ml: Order,
  now: Time,
  events: [Event],
) -> ProofOnly<Int> {
  spec allowance = old driver.config.doubtful_allowance_ml * 1_000_000

  claim driver.valve() is :closed or result <= allowance

  _ = open_tap(edit driver, ordered_ml, now) catch _ { return proof_only(0) }
  spec var doubtful = 0
  for event in events {
    // The rule holds after each event, and not just after the last.
    invariant driver.valve() is :closed or doubtful <= allowance
    invariant driver.sale is some(fill) and fill.doubtful == doubtful

    spec was_closed = driver.valve() is :closed
    spec doubtful += if event is :pulse(at) { driver.doubtful_worth(at) } else { 0 }
    apply(edit driver, event)
    spec has_resumed = event is :resume(_) and was_closed and driver.valve() is :open
    spec doubtful = if has_resumed { 0 } else { doubtful }
  }

  proof_only(doubtful)
}

// After `pause`, the valve stays shut until `resume`, even if a top-up was due. Once it has had its
// time to close, a tick finds the fill paused, or finished if it's full or was canceled.
pub fn pause_and_wait(edit driver: Dispenser, now: Time, events: [Event], later: Time) -> Bool {
  require driver.sale is some(fill)
    and later - max(now, fill.switched_at) >= driver.config.closing_micros
  require events.all(event => event is not :resume(_))

  spec reason = match (old driver.sale)?.phase {
    some(:closing(some(earlier)) | :paused(earlier)) => earlier
    else => :requested
  }

  claim result
  claim driver.sale is some(fill)
    and fill.phase == if is_owed_water(fill) { :paused(reason) } else { :finished }

  if driver.pause(now) is :open { return false }
  for event in events {
    invariant driver.sale is some(fill)
      and later - fill.switched_at >= driver.config.closing_micros
      and (fill.phase == :closing(reason)
        or fill.phase == :paused(reason)
        or not is_owed_water(fill))

    apply(edit driver, event)
    if driver.valve() is :open { return false }
  }

  driver.tick(later) is :closed
}

// After `cancel`, nothing opens the valve again, not even `resume`. Once it has had its time to
// close, a tick makes the receipt ready, and collecting that frees the tap.
pub fn cancel_and_collect(edit driver: Dispenser, now: Time, events: [Event], later: Time) -> Bool {
  require driver.sale is some(fill)
    and later - max(now, fill.switched_at) >= driver.config.closing_micros

  claim result and driver.sale is none

  if driver.cancel(now) is :open { return false }
  for event in events {
    invariant driver.sale is some(fill)
      and later - fill.switched_at >= driver.config.closing_micros
      and not is_owed_water(fill)

    apply(edit driver, event)
    if driver.valve() is :open { return false }
  }

  driver.tick(later) is :closed and driver.collect() is not none
}

// A fill that paused itself waits for `resume` too, even if the water comes back. Until
// then it keeps its reason, however often pause is pressed, unless it's canceled.
pub fn stay_held(edit driver: Dispenser, events: [Event]) -> Bool {
  require driver.sale?.phase is some(:closing(some(_)) | :paused(_))
  require events.all(event => event is not :resume(_))

  claim result
  claim driver.sale?.interruption == (old driver.sale)?.interruption
    or events.any(event => event is :cancel(_))

  for index, event in events {
    invariant driver.sale is some(fill) and (is_held(fill) or fill.phase is :finished)
    invariant driver.sale?.interruption == (old driver.sale)?.interruption
      or events[..index].any(past => past is :cancel(_))

    apply(edit driver, event)
    if driver.valve() is :open { return false }
  }

  true
}

// Once a closing valve has coasting pulses due, nothing more in that closing is counted into the
// can, whatever closed it. This holds even if more are due than the settings give, as after a cut.
pub fn coast_until_shut(edit driver: Dispenser, events: [Event]) {
  require driver.sale?.phase is some(:closing(_))
  proved require driver.meter_state().coasting > 0

  claim driver.sale?.poured == (old driver.sale)?.poured

  for event in events {
    invariant driver.sale?.poured == (old driver.sale)?.poured
    invariant driver.meter_state().coasting >= (old driver).meter_state().coasting

    apply(edit driver, event)
    if driver.sale?.phase is not some(:closing(_)) { return }
  }
}

// What someone could note of a fill by watching its valve and how its pulses are booked. Nothing
// here is read from the sale's own timers or its tally of doubt, so a slip in those would show.
spec data Watch {
  switched_at: Int,            // When the valve was last told to open or close.
  dry_since: Int,              // When it last opened, or the can last got water.
  has_seen_air: Bool = false,  // Since then.
  doubtful: Int = 0,           // Since the fill was started or last resumed.
}

spec fn Watch.after_pulse(self, before: Dispenser, after: Dispenser, at: Time) -> Watch {
  if after.totals.sale_pulses > before.totals.sale_pulses {
    Watch { ..self, dry_since: at, has_seen_air: false }
  } else if after.totals.air_pulses > before.totals.air_pulses {
    Watch { ..self, has_seen_air: true, doubtful: @doubtful + before.doubtful_worth(at) }
  } else {
    self
  }
}

spec fn Watch.after_switch(self, valve: Valve, event: Event) -> Watch {
  at = event.time()
  if valve is :closed { return Watch { ..self, switched_at: at } }
  Watch {
    switched_at: at,
    dry_since: at,
    doubtful: if event is :resume(_) { 0 } else { @doubtful },
  }
}

spec fn Event.time(self) -> Int {
  match self {
    :pulse(at) | :tick(at) | :pause(at) | :resume(at) | :cancel(at) | :change_order(_, at) => at
  }
}

// The phase that a pulse or a tick has to leave a fill in, unless it closes the valve for a can
// that's about to be full.
spec fn Watch.due_phase(self, phase: Phase, is_owed: Bool, at: Int, config: Config) -> Phase {
  is_past_allowance = @doubtful > config.doubtful_allowance_ml * 1_000_000
  if phase is :pouring {
    if is_past_allowance { return :closing(:air) }
    if at < @dry_since + config.dry_micros { return :pouring }
    return if @has_seen_air { :closing(:air) } else { :closing(:no_water) }
  }

  :closing(reason) = phase else return phase
  if at < @switched_at + config.closing_micros { return phase }
  if not is_owed { return :finished }
  if reason is some(cause) { return :paused(cause) }
  if is_past_allowance { :paused(:air) } else { :pouring }
}

// Whether a pulse or a tick did just what was due, and recorded no other interruption.
spec fn Watch.allows(self, before: Sale?, after: Sale?, at: Int, config: Config) -> Bool {
  earlier = before else return false
  later = after else return false
  due = @due_phase(earlier.phase, is_owed_water(later), at, config)
  may_be_enough = earlier.phase is :pouring and due is :pouring and later.poured > earlier.poured
  if later.phase != due and not (may_be_enough and later.phase is :closing(none)) { return false }
  match later.phase {
    :closing(some(reason)) | :paused(reason) => later.interruption == reason
    :pouring | :closing(none) | :finished => later.interruption == earlier.interruption
  }
}

// A fill pauses itself on the very pulse or tick that finds it dry for `dry_micros` or past its
// allowance, with the right reason, and at no other time. Once the valve has shut, the fill
// finishes, pauses or is topped up.
pub fn stop_exactly_when_due(
  edit driver: Dispenser,
  ordered_ml: Order,
  now: Time,
  events: [Event],
) -> ProofOnly<Bool> {
  require driver.sale?.phase is none | some(:paused(_))

  claim result

  _ = open_tap(edit driver, ordered_ml, now) catch _ { return proof_only(false) }
  spec var watch = Watch { switched_at: now, dry_since: now }
  spec var is_right = true
  for event in events {
    invariant is_right
    invariant driver.sale is some(fill)
      and fill.switched_at == watch.switched_at
      and fill.doubtful == watch.doubtful
    invariant if driver.sale is some(fill) and fill.phase is :pouring {
      fill.dry_spell_start() == watch.dry_since
        and fill.dry_spell_has_air() == watch.has_seen_air
        and watch.doubtful <= driver.config.doubtful_allowance_ml * 1_000_000
    }

    spec before = driver
    apply(edit driver, event)
    spec watch = if event is :pulse(at) { watch.after_pulse(before, driver, at) } else { watch }
    spec is_button = event is :pause(_) | :resume(_) | :cancel(_) | :change_order(_, _)
    spec is_right = is_right
      and (is_button or watch.allows(before.sale, driver.sale, event.time(), driver.config))

    spec has_switched = driver.valve() != before.valve()
    spec watch = if has_switched { watch.after_switch(driver.valve(), event) } else { watch }
  }

  proof_only(is_right)
}

const tick_micros = 100_000

// A meter that jams or falls silent never leaves the tap running, or the customer waiting. With ten
// ticks a second, the fill pauses or finishes within a closing, a dry top-up and another closing.
pub fn fall_silent(
  edit driver: Dispenser,
  ordered_ml: Order,
  started_at: Time,
  events: [Event],
  silent_from: Time,
  ticks: Size,
) {
  require driver.sale?.phase is none | some(:paused(_))
  require started_at <= silent_from
  proved require every event in events { event.time() <= silent_from }

  spec longest_closing = old driver.config.closing_micros + tick_micros
  spec closed_by = silent_from + longest_closing + old driver.config.dry_micros + tick_micros

  claim if silent_from + ticks * tick_micros >= closed_by + longest_closing {
    driver.sale?.phase is some(:paused(_) | :finished)
  }

  _ = open_tap(edit driver, ordered_ml, started_at) catch _ { return }
  for event in events {
    invariant driver.sale is some(fill)
      and max(fill.switched_at, fill.dry_spell_start()) <= silent_from

    apply(edit driver, event)
  }

  for done in 0..ticks {
    invariant driver.sale is some(fill) and match fill.phase {
      :closing(none) =>
        fill.switched_at <= silent_from and done * tick_micros < driver.config.closing_micros
      :pouring => fill.dry_spell_start() <= silent_from + longest_closing
        and silent_from + (done + 1) * tick_micros < closed_by
      :closing(some(_)) => fill.switched_at <= closed_by
        and silent_from + done * tick_micros < closed_by + longest_closing
      :paused(_) | :finished => true
    }

    _ = driver.tick(silent_from + (done + 1) * tick_micros)
  }
}

// Any call that changes a driver.
pub type Call = event(Event) | start(Order, Time) | set_curve(Curve) | collect

fn make(edit driver: Dispenser, call: Call) -> Receipt? {
  match call {
    :event(event) => apply(edit driver, event)
    :start(ordered_ml, now) => _ = driver.start(ordered_ml, now) catch _ { return none }
    :set_curve(curve) => driver.set_curve(curve) catch _ { return none }
    :collect => return driver.collect()
  }

  none
}

// The laws about days hold however the driver began.
pub type Origin = new(Curve) | restored(first: List<u8>, second: List<u8>)

fn power_on(config: Config, origin: Origin) -> Dispenser? {
  claim if origin is :new(_) {
    result is some(driver)
      and accounts(driver.totals) == (0, 0, 0, 0, 0, 0)
      and (driver.totals.alarm_tally(), driver.totals.leaks) == (0, 0)
      and (driver.totals.fills, driver.totals.interrupted_fills) == (0, 0)
  }

  match origin {
    :new(curve) => Dispenser(config, curve)
    :restored(first, second) => Dispenser.restore(config, first, second) catch _ { return none }
  }
}

// The leak alarm is on exactly while the leakage and the suspect pulses since a can last got water
// are worth more than `leak_alarm_ml`, and `leaks` is the number of times that it has come on.
pub fn report_leaks(config: Config, origin: Origin, calls: [Call]) -> ProofOnly<Bool> {
  claim result

  var driver = power_on(config, origin) else return proof_only(true)
  spec tolerance = config.leak_alarm_ml * 1_000_000
  spec var lost = driver.totals.alarm_tally()
  spec var alarms = driver.totals.leaks
  for call in calls {
    invariant driver.config == config and driver.totals.alarm_tally() == lost

    spec before = driver.totals
    spec suspect = if call is :event(:pulse(at)) { driver.suspect_worth(at) } else { 0 }
    _ = make(edit driver, call)
    spec has_got_water = driver.totals.delivered > before.delivered
    spec leaked = driver.totals.leaked - before.leaked
    spec lost = if has_got_water { 0 } else { lost + leaked + suspect }
    spec alarms += Int(driver.totals.is_leaking and not before.is_leaking)
  }

  proof_only(driver.totals.is_leaking == (lost > tolerance) and driver.totals.leaks == alarms)
}

const minute = 60_000_000

// A gap of over twice the previous pulse's period never makes water, sold or leaked, count for more
// than at that pulse's pace. The periods here come from the calls, and not from the meter.
pub fn discount_gaps(config: Config, origin: Origin, calls: [Call]) -> ProofOnly<Bool> {
  claim result

  var driver = power_on(config, origin) else return proof_only(true)
  spec var last_at: Time? = none
  spec var pace: Period = minute
  spec var is_fair = true
  for call in calls {
    invariant is_fair
    invariant driver.meter_state().last_pulse_at == last_at
    invariant driver.meter_state().last_period == pace

    spec before = driver.totals.delivered + driver.totals.leaked
    _ = make(edit driver, call)
    :event(:pulse(at)) = call else continue
    spec gap = if last_at is some(last) { at - last } else { minute }
    spec period: Period = gap.clamp(0, minute)
    spec worth = driver.totals.delivered + driver.totals.leaked - before
    spec is_fair = is_fair and (period <= 2 * pace or worth <= driver.curve.pulse_volume(pace))
    spec last_at = at
    spec pace = period
  }

  proof_only(is_fair)
}

// `fills` is the number of receipts, and `interrupted_fills` is the number of those whose fill was
// ever stopped before its can was full, even if it then finished. A top-up doesn't count.
pub fn count_fills(config: Config, origin: Origin, calls: [Call]) -> ProofOnly<Bool> {
  claim result

  var driver = power_on(config, origin) else return proof_only(true)
  spec var fills = driver.totals.fills
  spec var interrupted = driver.totals.interrupted_fills
  spec var was_held = driver.sale?.interruption is not none
  for call in calls {
    invariant was_held == (driver.sale is some(fill) and fill.interruption is not none)

    if make(edit driver, call) is not none {
      spec fills += 1
      spec interrupted += Int(was_held)
    }

    spec was_held = driver.sale is some(fill) and (was_held or is_held(fill))
  }

  proof_only(driver.totals.fills == fills and driver.totals.interrupted_fills == interrupted)
}

// However many customers are served, the books have every pulse and every receipt's charge, and the
// kiosk never charges for more than it delivered. Only a pulse changes what the accounts hold.
pub fn balance_books(config: Config, origin: Origin, calls: [Call]) -> ProofOnly<Bool> {
  claim result

  var driver = power_on(config, origin) else return proof_only(true)
  spec var pulses = driver.totals.pulses
  spec var charged_ml = driver.totals.charged_ml
  for call in calls {
    before = accounts(driver.totals)
    if make(edit driver, call) is some(receipt) {
      spec charged_ml += receipt.charged_ml
    }

    is_pulse = call is :event(:pulse(_))
    if not is_pulse and accounts(driver.totals) != before { return proof_only(false) }
    spec pulses += Int(is_pulse)
  }

  proof_only(
    driver.totals.pulses == pulses
      and driver.totals.charged_ml == charged_ml
      and charged_ml * 1_000_000 <= driver.totals.delivered
  )
}

fn accounts(totals: Totals) -> (Int, Int, Int, Int, Int, Int) {
  (
    totals.sale_pulses,
    totals.air_pulses,
    totals.leak_pulses,
    totals.delivered,
    totals.leaked,
    totals.suspect,
  )
}

// The kiosk's storage. A write goes from the first byte to the last, and may stop anywhere.
type Slots { first: [u8; record_size], second: [u8; record_size] }
pub type Written = Int where 0 <= it <= record_size

// Whether one slot has this driver's record, if it has made one, and the other awaits the next.
spec fn Slots.keep(self, saved: Dispenser) -> Bool {
  next = saved.last_record + 1
  if next == 1 { return awaits(@first, 1) and awaits(@second, 2) }
  saved.has_room_to_count()
    and if next % 2 == 1 {
      awaits(@first, next) and saved.is_saved_in(@second)
    } else {
      awaits(@second, next) and saved.is_saved_in(@first)
    }
}

// Whether a slot is torn, blank or has the record from two before, and doesn't end as `next` will.
spec fn awaits(slot: [u8; record_size], next: Int) -> Bool {
  end = slot[record_size - 1]
  number = slot.load_le64(0)
  end != next % 256
    and (slot[0] != end or number is 0 | 0xffff_ffff_ffff_ffff or number == next - 2)
}

fn Slots.write(edit self, record: Record, written: Written) {
  match record.slot {
    :first => overwrite(edit @first, record.bytes, written)
    :second => overwrite(edit @second, record.bytes, written)
  }
}

fn overwrite(edit slot: [u8; record_size], bytes: [u8; record_size], written: Written) {
  claim if written == 0 { slot == old slot } else { slot[0] == bytes[0] }
  claim if written == record_size {
    slot == bytes
  } else {
    slot[record_size - 1] == (old slot)[record_size - 1]
  }

  slot[..written].copy_from(bytes[..written])
}

// Saves the driver, and writes so much of the record. `saved` is the driver as it was at the last
// write that finished.
fn Slots.save(edit self, edit driver: Dispenser, written: Written, saved: ProofOnly<Dispenser>) {
  proved require @keep(saved) and driver.last_record == saved.last_record

  claim if driver.has_room_to_count() {
    if written == record_size { @keep(driver) } else { @keep(saved) }
  }

  record = driver.save()
  @write(record, written)
}

fn Slots.restore(self, config: Config, saved: ProofOnly<Dispenser>) -> Dispenser? {
  proved require @keep(saved)

  claim (result is none) == (saved.last_record == 0)
  claim if result is some(driver) {
    driver.is_restored_from(saved, config) and driver.valve() is :closed
  }

  spec latest = if saved.last_record % 2 == 1 { @first } else { @second }
  proof if saved.last_record > 0 { fairmeasure.comes_back(saved, latest, config) }
  Dispenser.restore(config, @first, @second) catch _ { return none }
}

// A cut comes when so many bytes of a record have been written, and the settings may then change.
pub type Step = call(Call) | save | cut(Written, Config)

// A kiosk begins with blank slots. However many cuts there are, each brings the driver back as it
// was at the last write that finished, with the valve shut and just what remained of its fill.
// Restoring only fails if no write has ever finished.
pub fn survive_cuts(config: Config, curve: Curve, blank: u8, steps: [Step]) -> ProofOnly<Bool> {
  require blank is 0 | 255

  claim result

  var driver = Dispenser(config, curve)
  var slots = Slots { first: [blank; record_size], second: [blank; record_size] }
  spec var saved = driver
  spec var is_right = true
  for step in steps {
    // So the next write never goes to the slot that has the last whole record.
    invariant slots.keep(saved) and driver.last_record == saved.last_record

    if step is :call(call) {
      _ = make(edit driver, call)
      continue
    }

    written: Written = if step is :cut(count, _) { count } else { record_size }
    slots.save(edit driver, written, proof_only(saved))
    if not driver.has_room_to_count() { break }
    spec saved = if written == record_size { driver } else { saved }

    :cut(_, settings) = step else continue
    driver = slots.restore(settings, proof_only(saved)) else Dispenser(settings, curve)
    spec is_right = is_right
      and driver.valve() is :closed
      and (saved.last_record == 0
        or (driver.is_restored_from(saved, settings)
          and driver.sale?.remaining() == saved.sale?.remaining()))
  }

  proof_only(is_right)
}
