// Times the meter's pulses, and tells air from water.
//
// Air is so much thinner than water that it spins the rotor faster than water could at any mains
// pressure. So one fixed limit finds it, and a real surge is never mistaken for it.
import ./config { Config }
import ./units { Period, Time, max_period }

// Racing and coasting are both air, though a coasting pulse is slow enough to have been water.
pub type Reading = racing | coasting(Period) | water(Period)

pub type Meter {
  pub readonly last_pulse_at: Time? = none,

  // Of the last pulse of any kind. It starts as the longest, so a first pulse never follows a gap.
  pub readonly last_period: Period = max_period,
  pub readonly coasting: u16 = 0,
}

pub fn Meter.new(coasting: u16 = 0) -> Meter { Meter { coasting } }

pub fn Meter.read(edit self, at: Time, config: Config) -> Reading {
  spec races = (old @last_pulse_at) is some(last) and at - last < config.racing_period

  claim (result is not :water(_)) == (races or old @coasting > 0)
  claim (result is :racing) == races
  claim @coasting == if races { config.coasting_pulses } else { max(old @coasting - 1, 0) }
  claim @last_pulse_at == at

  // A time that's out of order makes this 0, so it counts as air and isn't charged for.
  period = if @last_pulse_at is some(last) { (at - last).clamp(0, max_period) } else { max_period }
  @last_pulse_at = at
  @last_period = period

  if period < config.racing_period {
    @coasting = config.coasting_pulses
    return :racing
  }

  if @coasting > 0 {
    @coasting -= 1
    return :coasting(period)
  }

  :water(period)
}

// Leaves at least so many coasting pulses due.
pub fn Meter.keep_coasting(edit self, due: u16) { @coasting = max(@coasting, due) }
