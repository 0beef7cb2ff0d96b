// Predicts how much water will pass while the valve closes, and learns from each time that it does.
//
// What's learned is a time and not a volume: the valve acts as if the flow went on unchanged for
// its *lag*, and then stopped dead. So what one pressure teaches still holds at the next.
import ./config { Config }
import ./units { Figure, Micros, Nanoliters, Period, PulseVolume, Time, max_period, plus }

// A running mean of the lag, and of how far each measurement was from that mean.
type Estimate { lag: Micros, spread: Micros }

// A closing that's being measured. Its flow at the start was one `volume` every `pace`.
type Trial {
  closed_at: Time,
  open_micros: Int,
  pace: Period,
  volume: PulseVolume,
  passed: Nanoliters = 0,
  last_pulse_at: Time,
}

pub type Shutoff {
  // How long before the can would be full the valve is told to close. It's less than the lag by
  // twice the spread, so that an erratic valve overfills more often than it needs a top-up.
  pub readonly lead: Micros = 0,

  // The period of the flow, smoothed over the last few pulses.
  pace: Period = max_period,
  estimate: Estimate? = none,
  trial: Trial? = none,
}
  claim @lead == (@estimate?.lead() else 0)

pub fn Shutoff.new() -> Shutoff { Shutoff {} }

// Takes note of a pulse of water that went into a can.
pub fn Shutoff.observe(edit self, period: Period, volume: PulseVolume, at: Time) {
  // A period that's far off means that the flow has changed, as when it starts from rest.
  @pace = if @pace <= 2 * period <= 4 * @pace { (3 * @pace + period + 2) / 4 } else { period }

  if edit @trial is some(trial) {
    trial.passed = plus(trial.passed, volume)
    trial.last_pulse_at = at
  }
}

// Whether `wanted` will still come through if the valve is told to close now.
pub fn Shutoff.will_deliver(
  self,
  wanted: Nanoliters,
  volume: PulseVolume,
  open_micros: Int,
) -> Bool {
  // A valve that has only just opened hasn't far to go back.
  lead = min(Int(@lead), open_micros / 2)

  // The prediction is volume * lead / pace. Multiplying out saves a division on every pulse.
  i128(wanted) * @pace <= i128(volume) * lead
}

// Starts to measure a closing.
pub fn Shutoff.begin_trial(edit self, volume: PulseVolume, open_micros: Int, at: Time) {
  @trial = Trial { closed_at: at, open_micros, pace: @pace, volume, last_pulse_at: at }
}

// Forgets a closing that was disturbed, by air or by the valve opening again.
pub fn Shutoff.drop_trial(edit self) { @trial = none }

// Learns from the closing that's being measured, once the valve has had its time.
pub fn Shutoff.advance(edit self, now: Time, config: Config) {
  trial = @trial else return
  if now - trial.closed_at < config.closing_micros { return }
  @trial = none
  if measured_lag(trial, config) is some(lag) and trial.open_micros >= 2 * Int(max(lag, @lead)) {
    @learn(lag)  // Otherwise the valve may not have been fully open.
  }
}

// Returns none if the water hadn't stopped in time, since a jam says nothing about the next
// closing.
fn measured_lag(trial: Trial, config: Config) -> Micros? {
  flowing_micros = trial.last_pulse_at - trial.closed_at
  if flowing_micros > config.closing_micros - 2 * trial.pace { return none }
  lag = try trial.passed.mul_div(trial.pace, trial.volume, :floor)
  if lag > config.closing_micros { none } else { Micros.of(lag) }
}

fn Shutoff.learn(edit self, lag: Micros) {
  estimate = if @estimate is some(known) {
    error = u32((Int(lag) - Int(known.lag)).abs())
    Estimate { lag: blend(known.lag, lag), spread: blend(known.spread, error) }
  } else {
    Estimate { lag, spread: lag / 16 }
  }

  @estimate = estimate
  @lead = estimate.lead()
}

fn Estimate.lead(self) -> Micros { u32(max(Int(@lag) - 2 * Int(@spread), 0)) }

// Moves a running mean a quarter of the way to a new value.
fn blend(mean: Micros, latest: Micros) -> Micros { u32((3 * Int(mean) + Int(latest)) / 4) }

internal const figure_count = 3
internal type Figures = [Figure; figure_count]

// What's saved: whether anything has been learned of the valve, and what. The flow's pace and a
// closing that's being measured don't outlast the power.
internal fn Shutoff.figures(self) -> Figures {
  if @estimate is some(known) { [1, Int(known.lag), Int(known.spread)] } else { [0, 0, 0] }
}

internal fn restore(figures: Figures) -> Shutoff? {
  match figures {
    [0, 0, 0] => Shutoff()
    [1, lag, spread] => {
      estimate = Estimate { lag: try Micros.of(lag), spread: try Micros.of(spread) }
      Shutoff { lead: estimate.lead(), estimate }
    }
    else => none
  }
}

// Whether this knows all that the saved one had learned, and is measuring nothing.
internal spec fn Shutoff.is_restored_from(self, saved: Shutoff) -> Bool {
  @estimate == saved.estimate and @lead == saved.lead and @trial is none
}
