// What the driver has to be told about its kiosk.
import ./units { Micros, Period }

pub data Config {
  // A pulse that comes sooner than this many microseconds after the last one is air. Make it a
  // little shorter than the period of water at the highest mains pressure.
  racing_period: Period,

  // The longest that water keeps flowing once the valve is told to close. Pulses in that time
  // belong to the sale, and later ones are leakage.
  closing_micros: Micros,

  // A fill pauses itself when the valve has been open this long without a pulse of water.
  dry_micros: Micros = 10_000_000,

  // The rotor is still slowing down after it has raced, so this many more pulses are air too.
  coasting_pulses: u16 = 4,
} where racing_period > 0 and closing_micros > 0 and dry_micros > 0
