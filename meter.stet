// Times the meter's pulses, and tells air from water.
//
// Air is so much thinner than water that it spins the rotor faster than water could at any mains
// pressure. So one fixed limit finds it, and a real surge is never mistaken for it.
import ./config { Config }
import ./units { Period, Time, max_period }

// Racing and coasting are both air, though a coasting pulse is slow enough to have been water.
// Water also has the period of the pulse before it, which may limit its worth.
pub type Reading = racing | coasting(Period) | water(period: Period, previous: Period)

pub type Meter {
  pub readonly last_pulse_at: Time? = none,

  // Of the last pulse of any kind. It starts as the longest, so a first pulse never follows a gap.
  pub readonly last_period: Period = max_period,
  pub readonly coasting: u16 = 0,
}

pub fn Meter.new(coasting: u16 = 0) -> Meter { Meter { coasting } }

// A race makes `coasting_pulses` due, and any other pulse uses one up. But no pulse leaves fewer
// due while a fill's valve is closing, since that slows air to the pace of water for longer than
// the coasting would last.
pub fn Meter.read(edit self, at: Time, config: Config, is_closing: Bool) -> Reading {
  spec races = (old @last_pulse_at) is some(last) and at - last < config.racing_period
  spec usually_due = if races { config.coasting_pulses } else { max(old @coasting - 1, 0) }

  claim (result is not :water(_, _)) == (races or old @coasting > 0)
  claim (result is :racing) == races
  claim @coasting == if is_closing { max(usually_due, old @coasting) } else { usually_due }
  claim @last_pulse_at == at

  // A time that's out of order makes this 0, so it counts as air and isn't charged for.
  period = if @last_pulse_at is some(last) { (at - last).clamp(0, max_period) } else { max_period }
  previous = @last_period
  @last_pulse_at = at
  @last_period = period

  if period < config.racing_period {
    // More may be due than the settings give, if the driver was restored with new ones.
    @coasting = max(config.coasting_pulses, if is_closing { @coasting } else { 0 })
    return :racing
  }

  if @coasting > 0 {
    if not is_closing { @coasting -= 1 }
    return :coasting(period)
  }

  :water(period, previous)
}
