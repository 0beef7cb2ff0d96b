// Helpers for tests that give a driver its pulses by hand. Those for the simulated kiosk are in
// simulation.tests.
import fairmeasure { Config, Curve, Dispenser, Refusal, Time, Valve }

pub const ms = 1_000

pub const usual: Config = Config {
  racing_period: 3 * ms,
  coasting_pulses: 48,
  closing_micros: 3_000 * ms,
}

// With these, an order takes a round number of pulses, and a race costs only one more.
pub const simple: Config = Config {
  ..usual,
  coasting_pulses: 1,
  closing_micros: 1_000 * ms,
  overfill_per_mille: 0,
}

// Each pulse is 2 ml.
pub fn idle(config: Config = usual) -> Dispenser { Dispenser(config, Curve.flat(2_000_000)) }

pub fn pouring_a_liter(config: Config = usual) -> Dispenser fails Refusal {
  var tap = idle(config)
  _ = tap.start(1_000, 0)
  tap
}

// Sends pulses a period apart, moving the clock on, and returns the answer to the last.
pub fn pulses(edit tap: Dispenser, count: Int, edit now: Time, period: Int = 10 * ms) -> Valve {
  for _ in 0..count {
    now += period
    _ = tap.pulse(now)
  }

  tap.valve()
}

// Sends a racing pulse, and then slow ones.
pub fn race_then(edit tap: Dispenser, slow_pulses: Int, edit now: Time) -> Valve {
  _ = pulses(edit tap, 1, edit now, period: 1 * ms)
  pulses(edit tap, slow_pulses, edit now)
}

pub fn wait_for_valve(edit tap: Dispenser, edit now: Time) -> Valve {
  now += tap.config.closing_micros
  tap.tick(now)
}
