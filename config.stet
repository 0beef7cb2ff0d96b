// What the driver has to be told about its kiosk.
import ./units { Period }

pub data Config {
  // A pulse that comes sooner than this many microseconds after the last one is air. Make it a
  // little shorter than the period of water at the highest mains pressure.
  racing_period: Period,

  // The rotor is still slowing down after it has raced, so this many more pulses are air too.
  coasting_pulses: u16 = 4,
} where racing_period > 0
