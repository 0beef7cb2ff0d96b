// One customer's fill, from the order to the receipt.
import ./calibration { TestFill, are_far_apart }
import ./config { Config }
import ./units { Figure, Nanoliters, Order, Period, PulseVolume, Time, nanoliters_per_ml, plus }

// Why a fill stopped before its end. Any but `canceled` leaves it paused. A record holds a reason's
// position, so add new ones at the end.
pub type Interruption = requested | no_water | air | canceled | power_cut

// The valve is told to open only while `pouring`. Water still reaches the can while it's `closing`,
// which holds none if the valve is closing because the can is about to be full.
pub type Phase = pouring | closing(Interruption?) | paused(Interruption) | finished

pub type Sale {
  // Fills are numbered from 1, and a receipt has its fill's number.
  pub readonly number: Int,
  pub readonly ordered_ml: Order,

  // The order, and a little more to cover the meter's error. The can is full when it has this.
  pub readonly target: Nanoliters,
  pub readonly poured: Nanoliters = 0,
  pub readonly phase: Phase = :pouring,

  // The latest interruption, which is kept after the fill resumes.
  pub readonly interruption: Interruption? = none,

  // When the valve was last told to open or close.
  pub readonly switched_at: Time,

  // When water was last seen or the valve was opened, and whether air has been seen since.
  dry_since: Time,
  is_in_air: Bool = false,

  // What the doubtful pulses are worth, since the fill was started or last resumed.
  pub readonly doubtful: Nanoliters = 0,

  pub readonly water_pulses: Int = 0,
  pub readonly air_pulses: Int = 0,

  // The sum of the water pulses' periods, leaving out the rest before each opening.
  flow_micros: Int = 0,

  // Whether it was ever restored from before its valve had shut, so that water went uncounted.
  has_missed_pulses: Bool = false,
}
  // The valve is never open, or waiting to open again, for a can that's full or a canceled fill.
  claim if @phase is :pouring | :paused(_) { @poured < @target and @interruption != :canceled }
  claim @ordered_ml * 1_000_000 <= @target <= @ordered_ml * 1_255_000

  // Only canceling ends a fill short.
  claim if @phase is :finished { @poured >= @target or @interruption == :canceled }
  claim if @phase is :closing(some(reason)) | :paused(reason) { @interruption == reason }

  // Its counts agree with each other.
  claim units.could_measure(@water_pulses, @poured) and @air_pulses >= 0
  claim 0 <= @flow_micros <= @water_pulses * units.max_period

pub type Receipt {
  pub readonly number: Int,
  pub readonly ordered_ml: Order,
  pub readonly delivered_ml: Int,
  pub readonly charged_ml: Int,
  pub readonly interruption: Interruption?,
  pub readonly water_pulses: Int,
  pub readonly air_pulses: Int,
  flow_micros: Int,
  has_missed_pulses: Bool,
}
  claim 0 <= @charged_ml <= @ordered_ml and @charged_ml <= @delivered_ml
  claim @delivered_ml >= @ordered_ml or @interruption == :canceled

// Makes this fill a test fill, given what was really in the can. Returns none if it was
// interrupted, had air in it or was restored from before its valve had shut, since the pulses that
// were counted may then not be those that filled the can. It's also none if `measured_ml` is over
// four times `delivered_ml`, or under a quarter of it.
pub fn Receipt.as_test_fill(self, measured_ml: Int) -> TestFill? {
  spec is_plausible = measured_ml <= 4 * @delivered_ml and @delivered_ml <= 4 * measured_ml

  claim (result is not none)
    == (@interruption is none and @air_pulses <= 0 and not @has_missed_pulses and is_plausible)

  if @interruption is not none or @air_pulses > 0 or @has_missed_pulses { return none }
  if are_far_apart(measured_ml, @delivered_ml) { return none }
  TestFill { pulses: @water_pulses, micros: @flow_micros, measured_ml }
}

// What's still owed of the order.
pub fn Sale.remaining(self) -> Nanoliters {
  claim result == max(@ordered_ml * 1_000_000 - @poured, 0)

  max(@ordered_ml * nanoliters_per_ml - @poured, 0)
}

// These two round in the customer's favor, and add up to the order until it has all been poured.
pub fn Sale.delivered_ml(self) -> Int { @poured / nanoliters_per_ml }

pub fn Sale.remaining_ml(self) -> Int {
  claim @remaining() <= result * 1_000_000 < @remaining() + 1_000_000

  max(@ordered_ml - @delivered_ml(), 0)
}

// Whether the valve must stay shut for the rest of this sale.
fn Sale.is_over(self) -> Bool { @poured >= @target or @interruption == :canceled }

// Whether something has stopped the fill, though the valve may still be closing.
fn Sale.is_stopped(self) -> Bool { @phase is :paused(_) | :closing(some(_)) }

fn Sale.is_past_allowance(self, config: Config) -> Bool {
  @doubtful > Int(config.doubtful_allowance_ml) * nanoliters_per_ml
}

internal fn start(number: Int, ordered_ml: Order, now: Time, config: Config) -> Sale {
  claim result.target == ordered_ml * 1_000 * (1_000 + config.overfill_per_mille)

  target = target_for(ordered_ml, config.overfill_per_mille)
  Sale { number, ordered_ml, target, switched_at: now, dry_since: now }
}

fn target_for(ordered_ml: Order, overfill_per_mille: u8) -> Nanoliters {
  ordered_ml * (1_000 + Int(overfill_per_mille)) * (nanoliters_per_ml / 1_000)
}

// Whether water that passes the meter at this time goes into the customer's can.
internal fn Sale.is_receiving(self, at: Time, config: Config) -> Bool {
  claim result
    == (@phase is :pouring or (@phase is :closing(_) and at < @switched_at + config.closing_micros))

  @phase is :pouring or (@phase is :closing(_) and at - @switched_at < config.closing_micros)
}

// Adds a pulse to the can. The valve closes at the target, or if `is_enough` predicts that it will
// be reached. A wrong prediction only costs a top-up, so none of the rules depends on it.
internal fn Sale.add_water(
  edit self,
  period: Period,
  volume: PulseVolume,
  at: Time,
  is_enough: Bool = false,
) {
  require @phase is :pouring | :closing(_)

  poured = plus(@poured, volume)
  if (is_enough or poured >= @target) and @phase is :pouring { @close(none, at) }
  @poured = poured
  @water_pulses = plus(@water_pulses, 1)
  @flow_micros = plus(@flow_micros, (at - @dry_since).clamp(0, period))
  @dry_since = at
  @is_in_air = false
}

internal fn Sale.add_air(edit self) {
  @air_pulses = plus(@air_pulses, 1)
  @is_in_air = true
}

// Notes that a pulse of air may really have been this much water. A valve that's already closing is
// left to `settle`, since a can that's full by then wasn't interrupted.
internal fn Sale.add_doubt(edit self, volume: PulseVolume, at: Time, config: Config) {
  @doubtful = plus(@doubtful, volume)
  if @phase is :pouring and @is_past_allowance(config) { @interrupt(:air, at) }
}

// Stops the fill until it's resumed. If the valve is already closing, this keeps it from opening
// again for a top-up. A fill that's already stopped keeps its reason.
internal fn Sale.interrupt(edit self, reason: Interruption, now: Time) {
  proved require reason is not :canceled

  if @is_over() or @is_stopped() { return }
  @close(reason, now)
}

// Ends the fill for good. One that's paused finishes at once, since its valve has already shut.
internal fn Sale.cancel(edit self, now: Time) {
  if @is_over() { return }
  if @phase is :paused(_) {
    @phase = :finished
    @interruption = :canceled
  } else {
    @close(:canceled, now)
  }
}

// Opens the valve again, even if it hasn't finished closing. Returns false if the fill isn't
// paused, or if the can filled up as the valve closed.
internal fn Sale.resume(edit self, now: Time) -> Bool {
  if not @is_stopped() or @is_over() { return false }
  @doubtful = 0
  @open(now)
  true
}

// Replaces the order, and works its overfill out afresh. The fill carries on as it was, unless that
// leaves the can full, since the valve may not be open, or wait to open, for a full can.
internal fn Sale.change_order(edit self, ordered_ml: Order, now: Time, config: Config) {
  proved require not @is_over() and ordered_ml >= @delivered_ml()

  target = target_for(ordered_ml, config.overfill_per_mille)
  if @poured >= target {
    match @phase {
      :pouring => @close(none, now)
      :paused(_) => @phase = :finished
      :closing(_) | :finished => {}
    }
  }

  @ordered_ml = ordered_ml
  @target = target
}

// Does whatever has come due by now.
internal fn Sale.advance(edit self, now: Time, config: Config) {
  match @phase {
    :pouring => if now - @dry_since >= config.dry_micros {
      @interrupt(if @is_in_air { :air } else { :no_water }, now)
    }
    :closing(_) => if not @is_receiving(now, config) { @settle(now, config) }
    :paused(_) | :finished => {}
  }
}

// The valve has shut, so what's in the can is known.
fn Sale.settle(edit self, now: Time, config: Config, is_after_cut: Bool = false) {
  proved require @phase is :closing(_)

  if @is_over() {
    @phase = :finished
  } else if @phase is :closing(some(reason)) {
    @pause_for(reason)
  } else if @is_past_allowance(config) {
    @pause_for(:air)
  } else if is_after_cut {
    @pause_for(:power_cut)  // The can may have gone, so the valve mustn't open by itself.
  } else {
    @open(now)  // Less came through than was predicted, so the can is topped up.
  }
}

fn Sale.pause_for(edit self, reason: Interruption) {
  proved require not @is_over() and reason is not :canceled

  @phase = :paused(reason)
  @interruption = reason
}

// Tells the valve to close, for an interruption or else because the can is about to be full. The
// closing time runs from when it was first told. Call it before the can becomes full, since a full
// can may never be pouring.
fn Sale.close(edit self, reason: Interruption?, now: Time) {
  if @phase is :pouring { @switched_at = now }
  @phase = :closing(reason)
  if reason is not none { @interruption = reason }
}

fn Sale.open(edit self, now: Time) {
  require not @is_over()

  @phase = :pouring
  @switched_at = now
  @dry_since = now
  @is_in_air = false
}

internal fn Sale.receipt(self) -> Receipt? {
  if @phase is not :finished { return none }
  delivered_ml = @delivered_ml()
  Receipt {
    number: @number,
    ordered_ml: @ordered_ml,
    delivered_ml,
    charged_ml: min(delivered_ml, @ordered_ml),
    interruption: @interruption,
    water_pulses: @water_pulses,
    air_pulses: @air_pulses,
    flow_micros: @flow_micros,
    has_missed_pulses: @has_missed_pulses,
  }
}

// What's saved of a fill, in a record's order. Its times mean nothing on the next clock, and its
// number is in the books.
internal type Field =
  | ordered_ml
  | target
  | poured
  | doubtful
  | water_pulses
  | air_pulses
  | flow_micros
  | interruption
  | is_stopped
  | has_missed_pulses

internal const figure_count = Field.all.size
internal type Figures = [Figure; figure_count]

// What's saved when there's no fill. A fill never gives these, since its order isn't 0.
internal const no_figures: Figures = [0; figure_count]

internal fn Sale.figures(self) -> Figures {
  claim every field: Field { result[Int(field)] == @figure(field) }

  var figures: Figures = [0; figure_count]
  for i, field in Field.all { figures[i] = @figure(field) }
  figures
}

fn Sale.figure(self, field: Field) -> Figure {
  match field {
    :ordered_ml => @ordered_ml
    :target => @target
    :poured => @poured
    :doubtful => @doubtful
    :water_pulses => @water_pulses
    :air_pulses => @air_pulses
    :flow_micros => @flow_micros
    :interruption => if @interruption is some(reason) { Int(reason) + 1 } else { 0 }
    :is_stopped => Int(@is_stopped())
    :has_missed_pulses => Int(@has_missed_pulses or @phase is :pouring | :closing(_))
  }
}

fn saved(figures: Figures, field: Field) -> Figure { figures[Int(field)] }

// Brings a fill back with its valve already shut. Returns none if no fill has such figures.
internal fn restore(number: Int, figures: Figures, config: Config) -> Sale? {
  claim if result is some(fill) {
    fill.number == number and fill.phase is :paused(_) | :finished
  }

  ordered_ml = try Order.of(saved(figures, :ordered_ml))
  target = saved(figures, :target)
  poured = saved(figures, :poured)
  water_pulses = saved(figures, :water_pulses)
  flow_micros = saved(figures, :flow_micros)
  reason = saved(figures, :interruption)
  stopped = saved(figures, :is_stopped)
  missed = saved(figures, :has_missed_pulses)

  is_possible = target_for(ordered_ml, 0) <= target <= target_for(ordered_ml, u8.max_value())
    and units.could_measure(water_pulses, poured)
    and flow_micros <= i128(water_pulses) * units.max_period
    and stopped <= min(reason, 1)
    and missed <= 1

  if not is_possible { return none }

  interruption = if reason == 0 { none } else { some(try Interruption.all.get(reason - 1)) }

  // The cut closed the valve, whatever the fill was doing. So it's rebuilt as closing, for any
  // reason that had stopped it, and `settle` decides its phase as at the end of any other closing.
  var fill = Sale {
    number,
    ordered_ml,
    target,
    poured,
    phase: :closing(if stopped == 1 { interruption } else { none }),
    interruption,
    switched_at: 0,
    dry_since: 0,
    doubtful: saved(figures, :doubtful),
    water_pulses,
    air_pulses: saved(figures, :air_pulses),
    flow_micros,
    has_missed_pulses: missed == 1,
  }

  fill.settle(0, config, is_after_cut: true)
  fill
}

// These let the laws in proofs/ compare the private fields with what really happened.
internal spec fn Sale.dry_spell_start(self) -> Int { @dry_since }
internal spec fn Sale.dry_spell_has_air(self) -> Bool { @is_in_air }

// Whether the two differ in no more than their orders, targets, phases and times of switching.
internal spec fn Sale.keeps_the_rest_of(self, earlier: Sale) -> Bool {
  (@number, @poured, @interruption) == (earlier.number, earlier.poured, earlier.interruption)
    and (@dry_since, @is_in_air) == (earlier.dry_since, earlier.is_in_air)
    and (@water_pulses, @air_pulses) == (earlier.water_pulses, earlier.air_pulses)
    and (@doubtful, @flow_micros) == (earlier.doubtful, earlier.flow_micros)
    and @has_missed_pulses == earlier.has_missed_pulses
}

// Whether this is the saved fill with all its counts, stopped as a power cut has to leave it.
internal spec fn Sale.is_restored_from(self, saved: Sale, config: Config) -> Bool {
  due: Phase = match saved.phase {
    _ if saved.poured >= saved.target or saved.interruption == :canceled => :finished
    :closing(some(reason)) | :paused(reason) => :paused(reason)
    _ if saved.doubtful > config.doubtful_allowance_ml * 1_000_000 => :paused(:air)
    else => :paused(:power_cut)
  }

  had_shut = saved.phase is :paused(_) | :finished
  @phase == due
    and (due is :paused(_) or @interruption == saved.interruption)
    and @has_missed_pulses == (saved.has_missed_pulses or not had_shut)
    and (@number, @ordered_ml, @target) == (saved.number, saved.ordered_ml, saved.target)
    and (@poured, @doubtful, @flow_micros) == (saved.poured, saved.doubtful, saved.flow_micros)
    and (@water_pulses, @air_pulses) == (saved.water_pulses, saved.air_pulses)
}
