// Runs the driver beside a plain model that's written from the rules in README.md and NOTES.md. The
// model keeps a list of the pulses and works every figure out from that. It only watches the valve,
// and doesn't predict when the driver will close it early.
import fairmeasure {
  Config, Curve, Dispenser, Interruption, Phase, Refusal, TestFill, Valve, calibrate, record_size,
}

const ms = 1_000
const minute = 60_000 * ms

// The nanoliters in a pulse, which rise and then fall with its period. They aren't a whole number
// of milliliters, so that rounding shows, and the slopes are whole, so that the curve is exact.
fn pulse_nl(period: Int) -> Int {
  2_300_001 + 5 * (period - 10 * ms).clamp(0, 90 * ms) - (period - 100 * ms).clamp(0, 1_900 * ms)
}

fn sloped_curve() -> Curve {
  calibrate([10 * ms, 100 * ms, 2_000 * ms].map(period => {
    TestFill { pulses: 1_000_000, micros: 1_000_000 * period, measured_ml: pulse_nl(period) }
  }))
}

const config = Config {
  racing_period: 3 * ms,
  coasting_pulses: 2,
  closing_micros: 200_000,
  dry_micros: 900_000,
  overfill_per_mille: 100,
  leak_alarm_ml: 20,
  doubtful_allowance_ml: 10,
}

table Gap | micros: Int {
  instant | 0
  racing  | 2_999
  fast    | 3_000
  steady  | 20_000
  closing | 200_000
  long    | 900_000
}

type Count = Int where 1 <= it <= 30
type SmallOrder = Int where 1 <= it <= 120

type Step =
  | pulses(Gap, Count)
  | sputter(Gap, Count)
  | wait(Gap)
  | start(SmallOrder)
  | change_order(SmallOrder)
  | pause
  | resume
  | cancel
  | collect

type Account = sale(Int) | air | leakage
type Booking { account: Account, period: Int, nl: Int, is_suspect: Bool, is_closing: Bool }

type Model {
  now: Int = 0,
  powered_at: Int = 0,
  times: List<Int> = [],
  bookings: List<Booking> = [],
  valve: Valve = :closed,
  closed_at: Int? = none,
  customer: Int = 0,
  order: Int? = none,
  is_held: Bool = false,
  is_canceled: Bool = false,
  doubtful_nl: Int = 0,  // Since the fill was started or last resumed.
  opened_at: Int = 0,
  pulses_before_opening: Int = 0,
  stopped_for: Interruption? = none,              // Until the fill is resumed.
  interruptions: Map<Int, Interruption> = Map(),  // The latest of each customer who had any.
  alarms: Int = 0,
}

// The time that the driver is told.
fn Model.clock(self) -> Int { @now - @powered_at }

// Whether too few pulses have followed the last race, leaving out those that came in a closing.
fn Model.is_coasting(self) -> Bool {
  race =
    @bookings.find_last_where(booking => booking.period < config.racing_period) else return false
  @bookings[race + 1..].count(booking => not booking.is_closing) < config.coasting_pulses
}

fn Model.book_pulse(edit self) {
  period = if @times.last() is some(last) { min(@now - last, minute) } else { minute }
  has_previous = @times.last() is some(last) and last >= @powered_at
  @times.push(@now)
  is_closing = @valve is :closed and @closed_at is some(at) and @now < at + config.closing_micros
  races = period < config.racing_period
  is_under_tap = @valve is :open or is_closing
  if @is_coasting() and not races and is_under_tap { @doubtful_nl += pulse_nl(period) }
  account: Account = if races or @is_coasting() {
    :air
  } else if is_under_tap {
    :sale(@customer)
  } else {
    :leakage
  }

  var nl = pulse_nl(period)
  if account is not :air and has_previous {
    previous = @bookings[@bookings.size - 1].period
    if period > 2 * previous { nl = min(nl, pulse_nl(previous)) }
  }

  is_suspect = account is :air and not races and not is_under_tap
  was_leaking = @is_leaking()
  @bookings.push(Booking { account, period, nl, is_suspect, is_closing })
  if @is_leaking() and not was_leaking { @alarms += 1 }
}

fn Model.booked_nl(self, is_counted: fn(Account) -> Bool) -> Int {
  @bookings.sum(booking => if is_counted(booking.account) { booking.nl } else { 0 })
}

fn Model.can_nl(self) -> Int { @booked_nl(account => account == :sale(@customer)) }

fn Model.suspect_nl(self) -> Int {
  @bookings.sum(booking => if booking.is_suspect { booking.nl } else { 0 })
}

fn Model.is_past_allowance(self) -> Bool {
  @doubtful_nl > Int(config.doubtful_allowance_ml) * 1_000_000
}

fn Model.is_owed(self) -> Bool {
  @order is some(ml) and @can_nl() < ml * 1_100_000 and not @is_canceled
}

fn Model.last_water(self) -> Int? {
  @bookings.find_last_where(booking => booking.account is :sale(_))
}

fn Model.is_leaking(self) -> Bool {
  since_water = @bookings[(@last_water() else 0)..]
  lost = since_water.filter(booking => booking.account is :leakage or booking.is_suspect)
  lost.sum(booking => booking.nl) > Int(config.leak_alarm_ml) * 1_000_000
}

fn Model.stop(edit self, reason: Interruption) {
  if not @is_owed() { return }
  @stopped_for = reason
  @interruptions[@customer] = reason
}

fn Model.stop_if_dry(edit self) {
  watered_at = @last_water().map(index => @times[index]) else 0
  if @now < max(@opened_at, watered_at) + config.dry_micros { return }
  is_in_air = @bookings[@pulses_before_opening..].last()?.account == :air
  @stop(if is_in_air { :air } else { :no_water })
}

// Sees the answer to a pulse or a tick, on which a fill may stop itself, finish or be topped up.
fn Model.see_time_pass(edit self, valve: Valve, driver: Dispenser) {
  has_shut = @valve is :closed and @closed_at is some(at) and @now >= at + config.closing_micros
  if @valve is :open { @stop_if_dry() }
  if (@valve is :open or has_shut) and @stopped_for is none and @is_past_allowance() { @stop(:air) }
  @see(valve, driver)

  if has_shut and @order is not none {
    expect driver.sale?.phase == match @stopped_for {
      _ if not @is_owed() => Phase.finished
      some(reason) => Phase.paused(reason)
      none => Phase.pouring
    }
  }
}

fn Model.see(edit self, valve: Valve, driver: Dispenser) {
  if @valve is :open and valve is :closed { @closed_at = @now }
  if @valve is :closed and valve is :open {
    (@opened_at, @pulses_before_opening) = (@now, @times.size)
  }

  @valve = valve
  expect driver.valve() == valve

  if valve is :open {
    expect @order is some(ml) and @can_nl() < ml * 1_100_000
    expect not @is_held and not @is_canceled and not @is_past_allowance()
  }

  expect driver.sale?.remaining() == @order.map(ml => max(ml * 1_000_000 - @can_nl(), 0))
  expect driver.totals.air_pulses == @bookings.count(booking => booking.account is :air)
  expect driver.totals.leaked == @booked_nl(account => account is :leakage)
  expect driver.totals.suspect == @suspect_nl()
  expect driver.totals.suspect_ml() == @suspect_nl() / 1_000_000
  expect driver.totals.delivered == @booked_nl(account => account is :sale(_))
  expect (driver.totals.is_leaking, driver.totals.leaks) == (@is_leaking(), @alarms)
  if driver.sale is some(fill) { expect fill.interruption == @interruptions.get(@customer) }
}

fn Model.step(edit self, edit driver: Dispenser, step: Step) {
  match step {
    :pulses(gap, count) => for _ in 0..count {
      @now += gap.micros
      @book_pulse()
      @see_time_pass(driver.pulse(@clock()), driver)
    }
    :sputter(gap, rounds) => for _ in 0..rounds {
      @step(edit driver, :pulses(:racing, 1))
      @step(edit driver, :pulses(gap, 3))
    }
    :wait(gap) => {
      @now += gap.micros
      @see_time_pass(driver.tick(@clock()), driver)
    }
    :start(ml) => if @order is none {
      @customer += 1
      (@order, @is_held, @is_canceled, @doubtful_nl) = (ml, false, false, 0)
      @stopped_for = none
      @see(driver.start(ml, @clock()), driver)
      expect @valve is :open
    } else {
      expect driver.start(ml, @clock()) fails :busy
    }
    :pause => {
      if @stopped_for is not some(:air | :no_water | :power_cut) { @stop(:requested) }
      @is_held = true
      @see(driver.pause(@clock()), driver)
    }
    :cancel => {
      @stop(:canceled)
      @is_canceled = true
      @see(driver.cancel(@clock()), driver)
    }
    :change_order(ml) => @change_order(edit driver, ml)
    :resume => @resume(edit driver)
    :collect => @collect(edit driver)
  }
}

fn Model.change_order(edit self, edit driver: Dispenser, ml: SmallOrder) {
  (sale, totals) = (driver.sale, driver.totals)
  refusal: Refusal? = match @order {
    none => :no_fill
    _ if @interruptions.get(@customer) == :canceled => :already_canceled
    _ if not @is_owed() => :already_full
    _ if ml < @can_nl() / 1_000_000 => :already_poured
    else => none
  }

  valve = driver.change_order(ml, @clock()) catch e {
    expect refusal == e and (driver.sale, driver.totals) == (sale, totals)
    return
  }

  expect refusal is none and driver.totals == totals
  @order = ml
  expect valve == if @is_owed() { @valve } else { Valve.closed }
  expect driver.sale?.phase == match sale?.phase {
    some(:pouring) if not @is_owed() => some(Phase.closing(none))
    some(:paused(_)) if not @is_owed() => some(Phase.finished)
    else => sale?.phase
  }

  @see(valve, driver)
}

fn Model.resume(edit self, edit driver: Dispenser) {
  is_owed = @is_owed()
  valve = driver.resume(@clock()) catch _ {
    expect not (is_owed and (@is_held or @stopped_for is not none))
    return
  }

  expect is_owed and @stopped_for is not none and @valve is :closed and valve is :open
  (@is_held, @stopped_for, @doubtful_nl) = (false, none, 0)
  @see(valve, driver)
}

fn Model.collect(edit self, edit driver: Dispenser) {
  receipt = driver.collect() else return
  ordered_ml = @order else panic("a receipt came with no order")
  can_ml = @can_nl() / 1_000_000
  expect receipt.number == @customer
  expect (receipt.ordered_ml, receipt.delivered_ml) == (ordered_ml, can_ml)
  expect receipt.charged_ml == if @is_canceled { min(can_ml, ordered_ml) } else { ordered_ml }
  expect @can_nl() >= ordered_ml * 1_100_000 or @is_canceled
  expect receipt.interruption == @interruptions.get(@customer)
  expect (driver.totals.fills, driver.totals.interrupted_fills) == (@customer, @interruptions.size)
  @order = none
}

test "the driver agrees with a list of its pulses" (first: SmallOrder, steps: List<Step>) {
  var driver = Dispenser(config, sloped_curve()), model = Model {}

  // A first sale teaches it a lag, so that the later ones close early and may need a top-up.
  lesson: List<Step> = [:start(50), :pulses(:steady, 27), :wait(:closing), :collect, :start(first)]
  for step in lesson { model.step(edit driver, step) }
  expect driver.lead_micros() > 0

  for step in steps { model.step(edit driver, step) }

  // Whatever happened, canceling frees the tap.
  ending: List<Step> = [:cancel, :wait(:closing), :collect]
  for step in ending { model.step(edit driver, step) }
  expect model.order is none and driver.totals.fills == model.customer
}

// Sees the driver that was restored, after a minute with no power, from a record of this moment.
fn Model.see_restored(edit self, driver: Dispenser) {
  if @stopped_for is none {
    @stop(if @is_past_allowance() { :air } else { :power_cut })
  }

  (@valve, @closed_at, @is_held) = (:closed, @now, true)
  @now += minute
  @powered_at = @now
  @see_time_pass(:closed, driver)
}

type Written = Int where 0 <= it < record_size

// What follows a step. A cut comes when so many bytes of the next record have been written.
type Power = steady | save | cut(Written)

test "through any power cuts, the driver agrees with the list as it was last saved" (
  first: SmallOrder,
  steps: List<(Step, Power)>,
) {
  var driver = Dispenser(config, sloped_curve()), model = Model {}, saved = Model {}
  var slots = [[u8(255); record_size]; 2]
  lesson: List<Step> = [:start(50), :pulses(:steady, 27), :wait(:closing), :collect, :start(first)]
  ending: List<Step> = [:cancel, :wait(:closing), :collect]

  for (step, power) in lesson.map(taught => (taught, Power.save)) + steps {
    model.step(edit driver, step)
    match power {
      :steady => {}
      :save => {
        record = driver.save()
        slots[Int(record.slot)] = record.bytes
        saved = model
      }
      :cut(written) => {
        record = driver.save()
        slots[Int(record.slot)][..written].copy_from(record.bytes[..written])
        driver = Dispenser.restore(config, slots[0], slots[1])
        model = copy saved
        model.see_restored(driver)
      }
    }
  }

  for step in ending { model.step(edit driver, step) }
  expect model.order is none and driver.totals.fills == model.customer
}
