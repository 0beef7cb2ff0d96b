// The kiosk's books, since the driver was started.
import ./config { Config }
import ./sale { Receipt }
import ./units { Nanoliters, PulseVolume, nanoliters_per_ml, plus }

// Where a pulse is booked. Air has no volume to book.
pub type Account = sale(PulseVolume) | air | leakage(PulseVolume)

pub type Totals {
  pub readonly pulses: Int = 0,
  pub readonly sale_pulses: Int = 0,
  pub readonly air_pulses: Int = 0,
  pub readonly leak_pulses: Int = 0,
  pub readonly delivered: Nanoliters = 0,
  pub readonly leaked: Nanoliters = 0,

  // What the suspect pulses are worth. They're booked as air, but may be water that leaked.
  pub readonly suspect: Nanoliters = 0,

  // Whether the leak alarm is on, and how many times it has come on.
  pub readonly is_leaking: Bool = false,
  pub readonly leaks: Int = 0,

  // What the leakage and the suspect pulses are worth, since a can last got water.
  lost_since_sale: Nanoliters = 0,

  // These count the receipts that have been collected.
  pub readonly fills: Int = 0,
  pub readonly interrupted_fills: Int = 0,
  pub readonly charged_ml: Int = 0,
}
  claim @pulses == @sale_pulses + @air_pulses + @leak_pulses

pub fn Totals.delivered_ml(self) -> Int {
  claim result * 1_000_000 <= @delivered < (result + 1) * 1_000_000

  @delivered / nanoliters_per_ml
}

pub fn Totals.leaked_ml(self) -> Int {
  claim result * 1_000_000 <= @leaked < (result + 1) * 1_000_000

  @leaked / nanoliters_per_ml
}

pub fn Totals.suspect_ml(self) -> Int {
  claim result * 1_000_000 <= @suspect < (result + 1) * 1_000_000

  @suspect / nanoliters_per_ml
}

internal fn empty() -> Totals { Totals {} }

internal fn Totals.add_pulse(edit self, account: Account, config: Config) {
  @pulses = plus(@pulses, 1)
  match account {
    :sale(volume) => {
      @sale_pulses = plus(@sale_pulses, 1)
      @delivered = plus(@delivered, volume)
      @lost_since_sale = 0
      @is_leaking = false
    }
    :air => @air_pulses = plus(@air_pulses, 1)
    :leakage(volume) => {
      @leak_pulses = plus(@leak_pulses, 1)
      @leaked = plus(@leaked, volume)
      @add_loss(volume, config)
    }
  }
}

// Notes that a pulse of air may really have been this much leakage.
internal fn Totals.add_suspect(edit self, volume: PulseVolume, config: Config) {
  @suspect = plus(@suspect, volume)
  @add_loss(volume, config)
}

fn Totals.add_loss(edit self, volume: PulseVolume, config: Config) {
  @lost_since_sale = plus(@lost_since_sale, volume)
  if not @is_leaking and @lost_since_sale > Int(config.leak_alarm_ml) * nanoliters_per_ml {
    @is_leaking = true
    @leaks = plus(@leaks, 1)
  }
}

internal fn Totals.add_receipt(edit self, receipt: Receipt) {
  @fills += 1
  if receipt.interruption is not none { @interrupted_fills += 1 }
  @charged_ml = plus(@charged_ml, receipt.charged_ml)
}

// This lets proved.stet compare the private field with what really happened.
internal spec fn Totals.alarm_tally(self) -> Int { @lost_since_sale }
