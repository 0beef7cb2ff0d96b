// What the driver has to be told about its kiosk.
import ./units { Micros, Period }

pub data Config {
  // A pulse that comes sooner than this many microseconds after the last one is air. Make it a
  // little shorter than the period of water at the highest mains pressure.
  racing_period: Period,

  // This many pulses after a race are air too, not counting any that come while a fill's valve
  // closes. Air passes for water while the rotor speeds up and slows down, most of all through an
  // opening valve, so make this enough to cover both. Any that were really water are a gift to the
  // customer.
  coasting_pulses: u16,

  // The longest that water keeps flowing once the valve is told to close. Water in that time
  // belongs to the sale, and later water is leakage. Air is booked as air whenever it comes.
  closing_micros: Micros,

  // A fill pauses itself when the valve has been open this long without a pulse of water.
  dry_micros: Micros = 10_000_000,

  // Each can gets at least this many thousandths more than its order, free of charge, to cover the
  // meter's error.
  overfill_per_mille: u8 = 2,

  // A leak is reported once more than this has passed the shut valve since a can last got water. So
  // a stray pulse from a knock in the pipes is booked as leakage, but raises no alarm. Coasting
  // pulses through the shut valve are *suspect*: they're booked as air, but count toward this too.
  leak_alarm_ml: u32 = 50,

  // A fill's coasting pulses are *doubtful*: they're booked as air, but may be water in the can. It
  // pauses itself once they're worth more than this. Starting or resuming renews the allowance.
  doubtful_allowance_ml: u32 = 1_000,
} where racing_period > 0 and closing_micros > 0 and dry_micros > 0
