// A simulated kiosk to try the driver on: the mains, a slow valve, a turbine meter and a can.
//
// This stands for the physical world, so it uses floats, and shares no arithmetic with the driver.

pub module

import ./fairmeasure { Config, Curve, Dispenser, Order, Receipt, Refusal, Time, Valve }

const step_micros = 1_000
const step_seconds = 0.001
const tick_micros = 100_000

const ml_per_pulse = 2.2
const friction_liters_a_minute = 0.12  // The rotor doesn't turn for less than this.
const air_pulses_a_second = 2_500.0
const rotor_seconds = 0.004  // The time constant with which the rotor follows the flow.

// Settings that suit the simulated hardware, for flows of up to 40 liters a minute.
pub const config: Config = Config {
  racing_period: 3_000,
  coasting_pulses: 48,
  closing_micros: 3_000_000,
}

// What the meter's data sheet says. It's up to an eighth out at low flows.
pub fn data_sheet_curve() -> Curve { Curve.flat(2_200_000) }

// What's in the mains. Water has the liters a minute that its pressure pushes through an open
// valve.
pub type Supply = water(F64) | air

// The public fields may be changed at any time.
pub type Kiosk {
  pub supply: Supply,

  // The valve waits this long after each command, and then takes this long to go from end to end.
  pub valve_delay_seconds: F64 = 0.2,
  pub valve_travel_seconds: F64 = 1.5,

  // The share of the full flow that gets through the valve when it's shut.
  pub valve_leak: F64 = 0.0,

  // The water that has really left the tap since this was last set to 0.
  pub can_ml: F64 = 0.0,

  pub readonly now: Time = 0,
  pub readonly pulses: Int = 0,

  command: Valve = :closed,
  commanded_at: Time = 0,
  opening: F64 = 0.0,
  rotor_speed: F64 = 0.0,  // In pulses a second.
  rotor_angle: F64 = 0.0,  // In pulses since the last one.
}

pub fn Kiosk.new(supply: Supply) -> Kiosk { Kiosk { supply } }

// Lets time pass, giving the driver its pulses and ticks, and moving the valve as it says.
pub fn Kiosk.run(edit self, edit driver: Dispenser, duration: Duration) {
  end = @now + duration.micros()
  while @now < end {
    flow_share = @move_valve(driver.valve())
    @turn_rotor(edit driver, @pass_flow(flow_share))
    @now += step_micros
    if @now % tick_micros == 0 { _ = driver.tick(@now) }
  }
}

// Runs until the fill has finished or paused, and collects its receipt if it has finished.
pub fn Kiosk.finish(edit self, edit driver: Dispenser) -> Receipt? {
  while driver.sale is some(sale) and sale.phase is :pouring | :closing(_) {
    @run(edit driver, 100ms)
  }

  driver.collect()
}

// Puts an empty can under the tap, orders some water and then does as `finish` does.
pub fn Kiosk.fill(edit self, edit driver: Dispenser, ordered_ml: Order) -> Receipt? fails Refusal {
  _ = driver.start(ordered_ml, @now)
  @can_ml = 0.0
  @finish(edit driver)
}

// Lets time pass with no power. The valve closes by itself, nothing counts what still comes
// through, and the clock then starts again from 0.
pub fn Kiosk.cut_power(edit self, duration: Duration) {
  var nobody = Dispenser(config, data_sheet_curve())  // With no sale, it leaves the valve closed.
  @run(edit nobody, duration)
  (@now, @commanded_at) = (0, 0)
}

// Returns the share of the full flow that the valve lets through.
fn Kiosk.move_valve(edit self, command: Valve) -> F64 {
  if command != @command {
    @command = command
    @commanded_at = @now
  }

  if F64(@now - @commanded_at) / 1e6 >= @valve_delay_seconds {
    travel = step_seconds / @valve_travel_seconds
    @opening = (@opening + if command is :open { travel } else { -travel }).clamp(0.0, 1.0)
  }

  // The pipe limits the flow too, so the first half of closing does little.
  max(@opening * (2.0 - @opening), @valve_leak)
}

// Returns the speed that this flow drives the rotor toward.
fn Kiosk.pass_flow(edit self, share: F64) -> F64 {
  :water(full_flow) = @supply else return air_pulses_a_second * share
  liters_a_minute = full_flow * share
  @can_ml += liters_a_minute / 0.06 * step_seconds

  // Friction makes the rotor slip at low flows, and drag at high ones.
  driving = max(liters_a_minute - friction_liters_a_minute, 0.0)
  driving / 0.06 / (ml_per_pulse * (1.0 + 0.0005 * liters_a_minute))
}

fn Kiosk.turn_rotor(edit self, edit driver: Dispenser, target_speed: F64) {
  @rotor_speed += (target_speed - @rotor_speed) * step_seconds / rotor_seconds
  @rotor_angle += @rotor_speed * step_seconds

  // The rotor's two magnets aren't quite opposite each other, so the periods are uneven.
  loop {
    gap = if @pulses % 2 == 0 { 1.04 } else { 0.96 }
    if @rotor_angle < gap { return }
    @rotor_angle -= gap
    @pulses += 1
    micros_ago = (@rotor_angle / @rotor_speed * 1e6).to_int_clamped(0, step_micros)
    _ = driver.pulse(@now + step_micros - micros_ago)
  }
}
