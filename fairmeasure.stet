// A driver for a water kiosk with a pulse meter and a slow valve.
//
// It touches no hardware and reads no clock. Tell a Dispenser what happened and when, and set the
// valve to whatever it answers.

pub module

import ./calibration
import ./config
import ./curve
import ./meter { Meter }
import ./record { Contents }
import ./sale
import ./shutoff { Shutoff }
import ./totals
import ./units

pub type Time = units.Time
pub type Micros = units.Micros
pub type Period = units.Period
pub type Order = units.Order
pub type Nanoliters = units.Nanoliters
pub type PulseVolume = units.PulseVolume
pub type Config = config.Config
pub type Curve = curve.Curve
pub type TestFill = calibration.TestFill
pub type CalibrationError = calibration.CalibrationError
pub type Sale = sale.Sale
pub type Phase = sale.Phase
pub type Interruption = sale.Interruption
pub type Receipt = sale.Receipt
pub type Totals = totals.Totals
pub type Record = record.Record
pub type Slot = record.Slot

// The bytes in every record, and so in each of the kiosk's two slots.
pub const record_size = record.size

pub type Valve = open | closed
pub type Refusal = busy | not_paused | no_fill | already_full | already_canceled | already_poured

Refusal is Shown {
  fn text(self) -> Text {
    match self {
      :busy => "the last fill's receipt hasn't been collected"
      :not_paused => "there's no paused fill to resume"
      :no_fill => "there's no fill to change"
      :already_full => "the order can't be changed, since the can is already full"
      :already_canceled => "the order can't be changed, since the fill was canceled"
      :already_poured => "the order can't be less than what's already in the can"
    }
  }
}

pub data NoSoundRecord {}

NoSoundRecord is Shown {
  fn text(self) -> Text { "neither slot holds a sound record" }
}

// Makes a curve from test fills, in any order. Fills at about the same rate are averaged. It fails
// with `inconsistent` if one fill's volume per pulse is over four times another's.
pub fn calibrate(fills: [TestFill]) -> Curve fails CalibrationError { calibration.calibrate(fills) }

// It's unique because a copy would go on counting for the same customer, and give a second receipt.
pub unique type Dispenser {
  pub readonly config: Config,
  pub readonly curve: Curve,

  // The current customer's fill, from `start` until `collect`.
  pub readonly sale: Sale? = none,
  pub readonly totals: Totals,

  // The number of the record that was last saved or restored, or 0 if there's been none.
  pub readonly last_record: Int = 0,
  meter: Meter,
  shutoff: Shutoff,
}
  claim every pub method { identical(@config, old @config) }
  claim every pub method except [set_curve] { identical(@curve, old @curve) }

  // Only a pulse can change how the next one is classified.
  claim every pub method except [pulse] { identical(@meter, old @meter) }

  claim @last_record >= 0
  claim every pub method except [save] { @last_record == old @last_record }
  claim @totals.can_cover(@sale)
  claim if @sale is some(fill) { fill.number == @totals.fills + 1 }

pub fn Dispenser.new(config: Config, curve: Curve) -> Dispenser {
  claim result.sale is none and result.totals.pulses == 0 and result.totals.charged_ml == 0
  claim identical(result.config, config) and identical(result.curve, curve)
  claim result.meter.last_pulse_at is none and result.meter.coasting == 0
  claim result.meter.last_period == units.max_period

  Dispenser { config, curve, totals: totals.empty(), meter: Meter(), shutoff: Shutoff() }
}

// Changes the curve, and keeps the totals and what was learned of the valve. It fails with `busy`
// during a sale, so that each can is measured by one curve.
pub fn Dispenser.set_curve(edit self, curve: Curve) fails Refusal {
  claim fails == (old @sale is not none)
  claim identical(@curve, if succeeds { curve } else { old @curve })
  claim identical(@sale, old @sale) and identical(@totals, old @totals)

  if @sale is not none { fail :busy }
  @curve = curve
}

// What the valve should be told now. Each call that can change this also returns it.
pub fn Dispenser.valve(self) -> Valve {
  claim (result is :open) == (@sale?.phase == :pouring)
  claim if result is :open {
    @sale is some(fill) and fill.poured < fill.target and fill.interruption != :canceled
  }

  if @sale is some(fill) and fill.phase is :pouring { :open } else { :closed }
}

// How long before a can would be full the driver has learned to close the valve. It starts at 0.
pub fn Dispenser.lead_micros(self) -> Micros { @shutoff.lead }

// Call this from the meter's interrupt, with the time of the pulse.
pub fn Dispenser.pulse(edit self, at: Time) -> Valve {
  spec before = old @totals
  spec races = (old @meter.last_pulse_at) is some(last) and at - last < old @config.racing_period
  spec is_air = races or old @meter.coasting > 0
  spec is_sale = not is_air and (old @sale) is some(fill) and fill.is_receiving(at, old @config)
  spec is_leak = not is_air and not is_sale
  spec due = old @meter.coasting
  spec usually_due = if races { old @config.coasting_pulses } else { max(due - 1, 0) }
  spec is_in_closing_time = (old @sale) is some(fill)
    and fill.phase is :closing(_)
    and at < fill.switched_at + old @config.closing_micros

  spec worth = (old self).water_worth(at)
  spec doubt = (old self).doubtful_worth(at)
  spec suspect = (old self).suspect_worth(at)

  // A panic in the interrupt would leave the valve as it was, which may be open.
  claim never panics except [units.plus]
  claim never allocates
  claim terminates

  // The pulse goes to exactly one account.
  claim @totals.pulses == before.pulses + 1
  claim @totals.air_pulses == before.air_pulses + Int(is_air)
  claim @totals.sale_pulses == before.sale_pulses + Int(is_sale)
  claim @totals.leak_pulses == before.leak_pulses + Int(is_leak)

  // A race starts the coasting again, and any other pulse uses one up. But none leaves fewer due
  // during a fill's closing time.
  claim @meter.last_pulse_at == at and @meter.last_period == (old self).period_at(at)
  claim @meter.coasting == if is_in_closing_time { max(usually_due, due) } else { usually_due }

  // Only a sale's pulse adds to the can, and only leakage adds to what leaked.
  claim (@totals.delivered > before.delivered) == is_sale
  claim (@totals.leaked > before.leaked) == is_leak
  claim has_gained(old @sale, @sale, @totals.delivered - before.delivered)
  claim if not is_sale { is_same_fill(old @sale, @sale) }
  claim @totals.charged_ml == before.charged_ml and result == @valve()

  // Either is booked at its worth as water.
  claim @totals.delivered == before.delivered + if is_sale { worth } else { 0 }
  claim @totals.leaked == before.leaked + if is_leak { worth } else { 0 }

  // A doubtful pulse is still air, and nothing else uses up the allowance.
  claim if doubt > 0 {
    @totals.air_pulses == before.air_pulses + 1 and is_same_fill(old @sale, @sale)
  }

  claim if (old @sale) is some(earlier) {
    @sale is some(later) and later.doubtful == earlier.doubtful + doubt
  }

  // A suspect pulse is still air too, and nothing else adds to the suspect total.
  claim @totals.suspect == before.suspect + suspect
  claim if suspect > 0 {
    @totals.air_pulses == before.air_pulses + 1
      and @totals.leaked == before.leaked
      and is_same_fill(old @sale, @sale)
      and @sale?.doubtful == (old @sale)?.doubtful
  }

  if edit @sale is some(fill) and fill.is_receiving(at, @config) {
    // The flow reaches the can, so water is sold, and a coasting pulse is doubtful.
    match @meter.read(at, @config, is_closing: fill.phase is :closing(_)) {
      :water(period, previous) => {
        volume = water_volume(@curve, period, previous)
        @totals.add_pulse(:sale(volume), @config)
        pour(edit fill, edit @shutoff, period, volume, at)
      }
      :coasting(period) => {
        fill.add_air()
        fill.add_doubt(@curve.pulse_volume(period), at, @config)
        book_air(edit @totals, edit @shutoff, @config)
      }
      :racing => {
        fill.add_air()
        book_air(edit @totals, edit @shutoff, @config)
      }
    }
  } else {
    // The valve should be shut, so water is leakage, and a coasting pulse is suspect.
    match @meter.read(at, @config, is_closing: false) {
      :water(period, previous) =>
        @totals.add_pulse(:leakage(water_volume(@curve, period, previous)), @config)
      :coasting(period) => {
        @totals.add_suspect(@curve.pulse_volume(period), @config)
        book_air(edit @totals, edit @shutoff, @config)
      }
      :racing => book_air(edit @totals, edit @shutoff, @config)
    }
  }

  @tick(at)
}

// Books a pulse as air, which also spoils any closing that's being measured.
fn book_air(edit totals: Totals, edit shutoff: Shutoff, config: Config) {
  totals.add_pulse(:air, config)
  shutoff.drop_trial()
}

// A period that more than doubles is likelier to span a stop in the flow than a trickle, whose
// pulses hold more water. So the customer gets the benefit of the doubt.
fn water_volume(curve: Curve, period: Period, previous_period: Period) -> PulseVolume {
  volume = curve.pulse_volume(period)
  if period > 2 * previous_period {
    min(volume, curve.pulse_volume(previous_period))
  } else {
    volume
  }
}

// Adds a pulse to the can, and closes the valve if the water that's on its way will do the rest.
fn pour(edit fill: Sale, edit shutoff: Shutoff, period: Period, volume: PulseVolume, at: Time) {
  require fill.phase is :pouring | :closing(_)

  shutoff.observe(period, volume, at)
  was_open = fill.phase is :pouring
  open_micros = at - fill.switched_at
  wanted = max(fill.target - units.plus(fill.poured, volume), 0)
  fill.add_water(period, volume, at, is_enough: shutoff.will_deliver(wanted, volume, open_micros))
  if was_open and fill.phase is not :pouring { shutoff.begin_trial(volume, open_micros, at) }
}

// Call this about ten times a second. It's how the driver notices that the pulses have stopped.
pub fn Dispenser.tick(edit self, now: Time) -> Valve {
  claim is_same_fill(old @sale, @sale) and identical(@totals, old @totals) and result == @valve()
  claim never panics
  claim never allocates
  claim terminates

  @shutoff.advance(now, @config)
  if edit @sale is some(fill) { fill.advance(now, @config) }
  @valve()
}

// Begins a fill. It fails with `busy` until the last one's receipt has been collected.
pub fn Dispenser.start(edit self, ordered_ml: Order, now: Time) -> Valve fails Refusal {
  claim fails == (old @sale is not none)
  claim if fails { identical(self, old self) } else { result == :open and @valve() == :open }
  claim if succeeds {
    @sale is some(fill) and fill.ordered_ml == ordered_ml and fill.poured == 0
  }

  claim if succeeds {
    @sale is some(fill) and fill.target == ordered_ml * 1_000 * (1_000 + @config.overfill_per_mille)
  }

  claim identical(@totals, old @totals)

  if @sale is not none { fail :busy }
  @sale = sale.start(units.plus(@totals.fills, 1), ordered_ml, now, @config)
  @valve()
}

// Makes `ordered_ml` the fill's whole amount. If the can already has that and its overfill, it's
// full: an open valve closes, and a paused fill finishes. Otherwise the fill carries on as it was.
// It fails with `no_fill`, `already_canceled` or `already_full`, or else with `already_poured` if
// `ordered_ml` is below the fill's `delivered_ml()`. Write a record before money changes hands.
pub fn Dispenser.change_order(edit self, ordered_ml: Order, now: Time) -> Valve fails Refusal {
  claim succeeds
    == ((old @sale) is some(fill) and is_owed_water(fill) and ordered_ml >= fill.poured / 1_000_000)
  claim if fails { identical(self, old self) } else { result == @valve() }
  claim if succeeds { has_new_order(old @sale, @sale, ordered_ml, now, @config) }

  // It costs the customer no water, and never opens the valve onto a can that may have gone.
  claim @sale?.poured == (old @sale)?.poured and identical(@totals, old @totals)
  claim @valve() is :closed or (old self).valve() is :open
  claim identical(@shutoff, old @shutoff)

  // The new order covers every whole milliliter that's been counted, so none is given away.
  claim if succeeds {
    @sale is some(fill) and fill.poured < (fill.ordered_ml + 1) * 1_000_000
  }

  edit fill = @sale else fail :no_fill
  if fill.interruption == :canceled { fail :already_canceled }
  if fill.poured >= fill.target { fail :already_full }
  if ordered_ml < fill.delivered_ml() { fail :already_poured }
  fill.change_order(ordered_ml, now, @config)
  @valve()
}

// Stops the fill until it's resumed. This and `cancel` never fail, so a stop button always works.
// A fill that `air`, `no_water`, `power_cut` or an earlier pause has already stopped is left as it
// is, even if its valve is still closing. So is one that's full or canceled.
pub fn Dispenser.pause(edit self, now: Time) -> Valve {
  claim is_same_fill(old @sale, @sale) and identical(@totals, old @totals)
  claim result == :closed and @valve() == :closed
  claim if (old @sale) is some(fill) and is_held(fill) {
    identical(self, old self)
  } else {
    has_stopped(old @sale, @sale, :requested, now)
  }

  if edit @sale is some(fill) { fill.interrupt(:requested, now) }
  @valve()
}

// Goes on with a fill that was paused, or that paused itself. It fails with `not_paused` if there's
// no such fill, or if the can filled up as the valve closed.
pub fn Dispenser.resume(edit self, now: Time) -> Valve fails Refusal {
  claim is_same_fill(old @sale, @sale) and identical(@totals, old @totals)
  claim if (old @sale)?.phase is some(:paused(_)) { succeeds }
  claim succeeds == ((old @sale) is some(fill) and is_held(fill) and is_owed_water(fill))
  claim if fails { identical(self, old self) } else { result == :open and @valve() == :open }

  edit fill = @sale else fail :not_paused
  if not fill.resume(now) { fail :not_paused }
  @shutoff.drop_trial()
  @valve()
}

// Ends the fill short. Its receipt is ready once the valve has shut. Tell the valve to close, and
// then write a record before money changes hands.
pub fn Dispenser.cancel(edit self, now: Time) -> Valve {
  claim is_same_fill(old @sale, @sale) and identical(@totals, old @totals)
  claim result == :closed and @valve() == :closed
  claim has_stopped(old @sale, @sale, :canceled, now)

  if edit @sale is some(fill) { fill.cancel(now) }
  @valve()
}

// Hands over a finished fill's receipt, once, and frees the tap for the next customer.
pub fn Dispenser.collect(edit self) -> Receipt? {
  claim (result is not none) == ((old @sale)?.phase == :finished)
  claim if result is none { identical(self, old self) }
  claim if result is some(receipt) {
    (old @sale) is some(fill)
      and receipt.number == fill.number
      and receipt.ordered_ml == fill.ordered_ml
      and receipt.delivered_ml == fill.poured / 1_000_000
      and receipt.charged_ml == min(receipt.delivered_ml, fill.ordered_ml)
      and @totals.charged_ml == old @totals.charged_ml + receipt.charged_ml
      and @sale is none
  }

  // A fill is counted when its receipt is collected.
  claim if result is some(receipt) {
    (old @sale) is some(fill)
      and receipt.interruption == fill.interruption
      and @totals.fills == old @totals.fills + 1
      and @totals.interrupted_fills
        == old @totals.interrupted_fills + Int(fill.interruption is not none)
  }

  receipt = try (try @sale).receipt()
  @sale = none
  @totals.add_receipt(receipt)
  receipt
}

// Gives the next record, for the kiosk to write to its slot. Finish that write before starting the
// next record's, so that one slot always holds a whole record.
pub fn Dispenser.save(edit self) -> Record {
  claim identical(@sale, old @sale) and identical(@totals, old @totals)
  claim identical(@shutoff, old @shutoff)
  claim result.number == old @last_record + 1 and @last_record == result.number
  claim (result.slot is :first) == (result.number % 2 == 1)
  claim @is_saved_in(result.bytes)

  // It's called while the valve is open.
  claim never panics except [units.plus]
  claim never allocates
  claim terminates

  @last_record = units.plus(@last_record, 1)
  record.encode(@contents())
}

fn Dispenser.contents(self) -> Contents {
  Contents {
    number: @last_record,
    coasting: Int(@meter.coasting),
    shutoff: @shutoff.figures(),
    curve: @curve.figures(),
    totals: @totals.figures(),
    sale: if @sale is some(fill) { fill.figures() } else { sale.no_figures },
  }
}

// Carries on after a power cut, given whatever the two slots hold. It uses the sound record with
// the higher number, or the first on a tie. A saved fill comes back finished or paused, and the
// clock may start again anywhere.
pub fn Dispenser.restore(config: Config, first: [u8], second: [u8]) -> Dispenser
    fails NoSoundRecord {
  spec first_number = from_record(first, config)?.last_record
  spec second_number = from_record(second, config)?.last_record
  spec uses_first = first_number is some(a) and not (second_number is some(b) and b > a)

  claim fails == (first_number is none and second_number is none)
  claim if succeeds {
    from_record(if uses_first { first } else { second }, config) is some(chosen)
      and identical(result, chosen)
  }

  claim if succeeds {
    result.valve() is :closed and identical(result.config, config)
  }

  claim if succeeds { result.sale?.phase is none | some(:paused(_) | :finished) }
  claim never panics
  claim never allocates
  claim terminates

  from_first = from_record(first, config)
  from_second = from_record(second, config)
  is_second_later = (from_second?.last_record else 0) > (from_first?.last_record else 0)
  (if is_second_later { take from_second } else { take from_first }) else fail NoSoundRecord {}
}

// Whatever the driver is doing, its record is sound under any settings, and brings it all back.
pub proof fn comes_back(saved: Dispenser, bytes: [u8], config: Config) {
  require saved.has_room_to_count() and saved.is_saved_in(bytes)

  claim from_record(bytes, config) is some(driver) and driver.is_restored_from(saved, config)
}

// Returns none if the record isn't sound.
fn from_record(bytes: [u8], config: Config) -> Dispenser? {
  from_contents(try record.decode(bytes), config)
}

fn from_contents(saved: Contents, config: Config) -> Dispenser? {
  if not 1 <= saved.number <= units.max_count { return none }
  books = try totals.restore(saved.totals, config)
  fill: Sale? = if saved.sale == sale.no_figures {
    none
  } else {
    try sale.restore(books.fills + 1, saved.sale, config)
  }

  if not books.can_cover(fill) { return none }
  Dispenser {
    config,
    curve: try curve.restore(saved.curve),
    sale: fill,
    totals: books,
    last_record: saved.number,
    meter: Meter(coasting: try u16.of(saved.coasting)),
    shutoff: try shutoff.restore(saved.shutoff),
  }
}

// The claims here and in proofs/ are written in these terms, which are never compiled.

// A pulse's period runs from the last pulse of any kind, and the first pulse has the longest.
spec fn Dispenser.period_at(self, at: Time) -> Period {
  last = @meter.last_pulse_at else return units.max_period
  (at - last).clamp(0, units.max_period)
}

// What the curve gives for a pulse at this time.
pub spec fn Dispenser.pulse_worth(self, at: Time) -> Int { @curve.pulse_volume(@period_at(at)) }

// What a pulse at this time would be worth if it's water.
pub spec fn Dispenser.water_worth(self, at: Time) -> Int {
  if @period_at(at) <= 2 * @meter.last_period { return @pulse_worth(at) }
  min(@pulse_worth(at), @curve.pulse_volume(@meter.last_period))
}

// This lets the laws in proofs/ compare the private meter with what really happened.
internal spec fn Dispenser.meter_state(self) -> Meter { @meter }

// What a pulse at this time would be worth if it's doubtful, or else 0. It's doubtful if it's air,
// doesn't itself race, and would have belonged to the sale had it been water.
pub spec fn Dispenser.doubtful_worth(self, at: Time) -> Int {
  fill = @sale else return 0
  gap = if @meter.last_pulse_at is some(last) { at - last } else { units.max_period }
  if gap < @config.racing_period or @meter.coasting == 0 { return 0 }
  if fill.is_receiving(at, @config) { @curve.pulse_volume(min(gap, units.max_period)) } else { 0 }
}

// What a pulse at this time would be worth if it's suspect, or else 0. It's suspect if it's air,
// doesn't itself race, and would have been leakage had it been water.
pub spec fn Dispenser.suspect_worth(self, at: Time) -> Int {
  races = @meter.last_pulse_at is some(last) and at - last < @config.racing_period
  reaches_can = @sale is some(fill) and fill.is_receiving(at, @config)
  if @meter.coasting > 0 and not races and not reaches_can { @pulse_worth(at) } else { 0 }
}

// Whether there's the same order as before, with just `more` nanoliters added to its can.
pub spec fn has_gained(before: Sale?, after: Sale?, more: Int) -> Bool {
  earlier = before else return after is none and more == 0
  later = after else return false
  later.ordered_ml == earlier.ordered_ml
    and later.target == earlier.target
    and later.poured == earlier.poured + more
}

pub spec fn is_same_fill(before: Sale?, after: Sale?) -> Bool { has_gained(before, after, 0) }

pub spec fn is_owed_water(fill: Sale) -> Bool {
  fill.poured < fill.target and fill.interruption != :canceled
}

// Whether something has stopped the fill, though the valve may still be closing.
pub spec fn is_held(fill: Sale) -> Bool { fill.phase is :closing(some(_)) | :paused(_) }

// What a stop button does. The closing time runs from when the valve was first told to close, and
// a fill that's full or canceled is left alone.
spec fn has_stopped(before: Sale?, after: Sale?, reason: Interruption, now: Time) -> Bool {
  earlier = before else return after is none
  later = after else return false
  if not is_owed_water(earlier) { return identical(later, earlier) }
  once_shut: Phase = if reason is :canceled { :finished } else { :paused(reason) }
  later.interruption == reason
    and later.phase == (if earlier.phase is :paused(_) { once_shut } else { :closing(reason) })
    and later.switched_at == if earlier.phase is :pouring { now } else { earlier.switched_at }
}

// What a change of order does. Only a can that it leaves full changes the fill's phase.
spec fn has_new_order(before: Sale?, after: Sale?, ml: Order, now: Time, config: Config) -> Bool {
  earlier = before else return false
  later = after else return false
  is_full = later.poured >= later.target
  closes = is_full and earlier.phase is :pouring
  due: Phase = match earlier.phase {
    _ if closes => :closing(none)
    :paused(_) if is_full => :finished
    else => earlier.phase
  }

  later.ordered_ml == ml
    and later.target == ml * 1_000 * (1_000 + config.overfill_per_mille)
    and later.phase == due
    and later.switched_at == (if closes { now } else { earlier.switched_at })
    and later.keeps_the_rest_of(earlier)
}

internal spec fn Dispenser.is_saved_in(self, bytes: [u8]) -> Bool {
  @last_record > 0 and record.holds(bytes, @contents())
}

internal fn Dispenser.has_room_to_count(self) -> Bool {
  max(max(@last_record, @totals.pulses), max(@totals.fills, @totals.leaks)) <= units.max_count
}

internal spec fn Dispenser.is_restored_from(self, saved: Dispenser, config: Config) -> Bool {
  has_the_fill = match saved.sale {
    some(earlier) => @sale is some(later) and later.is_restored_from(earlier, config)
    none => @sale is none
  }

  has_the_fill
    and @last_record == saved.last_record
    and identical(@curve, saved.curve)
    and @totals.are_restored_from(saved.totals, config)
    and @shutoff.is_restored_from(saved.shutoff)
    and @meter.coasting == saved.meter.coasting
    and @meter.last_pulse_at is none
    and @meter.last_period == units.max_period
}
