// The kiosk's books, since the driver was new. They carry on when it's restored.
import ./config { Config }
import ./sale { Receipt, Sale }
import ./units { Figure, Nanoliters, PulseVolume, could_measure, nanoliters_per_ml, plus }

// Where a pulse is booked. Air has no volume to book.
pub type Account = sale(PulseVolume) | air | leakage(PulseVolume)

pub type Totals {
  pub readonly pulses: Int = 0,
  pub readonly sale_pulses: Int = 0,
  pub readonly air_pulses: Int = 0,
  pub readonly leak_pulses: Int = 0,
  pub readonly delivered: Nanoliters = 0,
  pub readonly leaked: Nanoliters = 0,

  // What the suspect pulses are worth. They're booked as air, but may be water that leaked.
  pub readonly suspect: Nanoliters = 0,

  // Whether the leak alarm is on, and how many times it has come on.
  pub readonly is_leaking: Bool = false,
  pub readonly leaks: Int = 0,

  // What the leakage and the suspect pulses are worth, since a can last got water.
  lost_since_sale: Nanoliters = 0,

  // These count the receipts that have been collected.
  pub readonly fills: Int = 0,
  pub readonly interrupted_fills: Int = 0,
  pub readonly charged_ml: Int = 0,
}
  claim @pulses == @sale_pulses + @air_pulses + @leak_pulses and @air_pulses >= 0
  claim could_measure(@sale_pulses, @delivered) and could_measure(@leak_pulses, @leaked)
  claim @leaks >= Int(@is_leaking) and @lost_since_sale <= @leaked + @suspect
  claim 0 <= @interrupted_fills <= @fills and 0 <= @charged_ml <= @fills * units.max_order

pub fn Totals.delivered_ml(self) -> Int {
  claim result * 1_000_000 <= @delivered < (result + 1) * 1_000_000

  @delivered / nanoliters_per_ml
}

pub fn Totals.leaked_ml(self) -> Int {
  claim result * 1_000_000 <= @leaked < (result + 1) * 1_000_000

  @leaked / nanoliters_per_ml
}

pub fn Totals.suspect_ml(self) -> Int {
  claim result * 1_000_000 <= @suspect < (result + 1) * 1_000_000

  @suspect / nanoliters_per_ml
}

internal fn empty() -> Totals { Totals {} }

internal fn Totals.add_pulse(edit self, account: Account, config: Config) {
  @pulses = plus(@pulses, 1)
  match account {
    :sale(volume) => {
      @sale_pulses = plus(@sale_pulses, 1)
      @delivered = plus(@delivered, volume)
      @lost_since_sale = 0
      @is_leaking = false
    }
    :air => @air_pulses = plus(@air_pulses, 1)
    :leakage(volume) => {
      @leak_pulses = plus(@leak_pulses, 1)
      @leaked = plus(@leaked, volume)
      @add_loss(volume, config)
    }
  }
}

// Notes that a pulse of air may really have been this much leakage.
internal fn Totals.add_suspect(edit self, volume: PulseVolume, config: Config) {
  @suspect = plus(@suspect, volume)
  @add_loss(volume, config)
}

fn Totals.add_loss(edit self, volume: PulseVolume, config: Config) {
  proved require @lost_since_sale + volume <= @leaked + @suspect

  @lost_since_sale = plus(@lost_since_sale, volume)
  if not @is_leaking and is_alarming(@lost_since_sale, config) {
    @is_leaking = true
    @leaks = plus(@leaks, 1)
  }
}

fn is_alarming(lost: Nanoliters, config: Config) -> Bool {
  lost > Int(config.leak_alarm_ml) * nanoliters_per_ml
}

internal fn Totals.add_receipt(edit self, receipt: Receipt) {
  @fills += 1
  if receipt.interruption is not none { @interrupted_fills += 1 }
  @charged_ml = plus(@charged_ml, receipt.charged_ml)
}

// Whether these books have the current fill's water and pulses, on top of all that's been charged.
internal fn Totals.can_cover(self, current: Sale?) -> Bool {
  uncharged = @delivered - i128(@charged_ml) * nanoliters_per_ml
  fill = current else return uncharged >= 0
  fill.poured <= uncharged and fill.water_pulses <= @sale_pulses and fill.air_pulses <= @air_pulses
}

// What's saved of the books, in a record's order.
internal type Field =
  | pulses
  | sale_pulses
  | air_pulses
  | leak_pulses
  | delivered
  | leaked
  | suspect
  | is_leaking
  | leaks
  | lost_since_sale
  | fills
  | interrupted_fills
  | charged_ml

internal const figure_count = Field.all.size
internal type Figures = [Figure; figure_count]

internal fn Totals.figures(self) -> Figures {
  claim every field: Field { result[Int(field)] == @figure(field) }

  var figures: Figures = [0; figure_count]
  for i, field in Field.all { figures[i] = @figure(field) }
  figures
}

fn Totals.figure(self, field: Field) -> Figure {
  match field {
    :pulses => @pulses
    :sale_pulses => @sale_pulses
    :air_pulses => @air_pulses
    :leak_pulses => @leak_pulses
    :delivered => @delivered
    :leaked => @leaked
    :suspect => @suspect
    :is_leaking => Int(@is_leaking)
    :leaks => @leaks
    :lost_since_sale => @lost_since_sale
    :fills => @fills
    :interrupted_fills => @interrupted_fills
    :charged_ml => @charged_ml
  }
}

fn saved(figures: Figures, field: Field) -> Figure { figures[Int(field)] }

// Returns none if the books don't balance. The alarm follows `config`, whose limit may be new.
internal fn restore(figures: Figures, config: Config) -> Totals? {
  pulses = saved(figures, :pulses)
  sale_pulses = saved(figures, :sale_pulses)
  air_pulses = saved(figures, :air_pulses)
  leak_pulses = saved(figures, :leak_pulses)
  delivered = saved(figures, :delivered)
  leaked = saved(figures, :leaked)
  suspect = saved(figures, :suspect)
  was_leaking = saved(figures, :is_leaking)
  leaks = saved(figures, :leaks)
  lost_since_sale = saved(figures, :lost_since_sale)
  fills = saved(figures, :fills)
  interrupted_fills = saved(figures, :interrupted_fills)
  charged_ml = saved(figures, :charged_ml)

  is_balanced = pulses == i128(sale_pulses) + air_pulses + leak_pulses
    and could_measure(sale_pulses, delivered)
    and could_measure(leak_pulses, leaked)
    and was_leaking <= min(leaks, 1)
    and lost_since_sale <= i128(leaked) + suspect
    and interrupted_fills <= fills
    and charged_ml <= i128(fills) * units.max_order

  if not is_balanced or max(pulses, max(leaks, fills)) > units.max_count { return none }

  is_leaking = is_alarming(lost_since_sale, config)
  Totals {
    pulses,
    sale_pulses,
    air_pulses,
    leak_pulses,
    delivered,
    leaked,
    suspect,
    is_leaking,
    leaks: leaks + Int(is_leaking and was_leaking == 0),
    lost_since_sale,
    fills,
    interrupted_fills,
    charged_ml,
  }
}

// This lets the laws in proofs/ compare the private field with what really happened.
internal spec fn Totals.alarm_tally(self) -> Int { @lost_since_sale }

// Whether these are the saved books, with the alarm set by the limit in `config`.
internal spec fn Totals.are_restored_from(self, saved: Totals, config: Config) -> Bool {
  @is_leaking == (saved.lost_since_sale > config.leak_alarm_ml * 1_000_000)
    and @leaks == saved.leaks + Int(@is_leaking and not saved.is_leaking)
    and self == Totals { ..saved, is_leaking: @is_leaking, leaks: @leaks }
}
