// The driver's units. They're all integers, so an interrupt never needs the floating-point unit.

// Microseconds on a clock that never wraps or goes back, such as the time since power came on.
pub type Time = Int where it >= 0

// A length of time.
pub type Micros = u32

// A meter that has been quiet for a minute is at rest, so longer gaps are all alike.
pub const max_period = 60_000_000

// The microseconds from one pulse to the next. A faster flow has a shorter period.
pub type Period = Int where 0 <= it <= max_period

// Volumes are kept in nanoliters, so that rounding each of a can's thousands of pulses loses
// nothing that shows in milliliters.
pub type Nanoliters = Int where it >= 0

pub const nanoliters_per_ml = 1_000_000

// Ten liters. A pulse much larger would overflow the curve's fixed-point arithmetic.
pub const max_pulse_volume = 10_000 * nanoliters_per_ml

// The nanoliters that one pulse stands for.
pub type PulseVolume = Int where 1 <= it <= max_pulse_volume

pub const max_order = 0xffff_ffff

// The milliliters that a customer has paid for.
pub type Order = Int where 1 <= it <= max_order

// One of the numbers that a saved record holds.
pub type Figure = Int where it >= 0

// No kiosk counts this many of anything, which would take 146,000 years at a million a second. A
// record that has more is refused, or counting on from it could panic.
pub const max_count = 1 << 62

// Whether so many pulses could have been booked as this volume.
pub fn could_measure(pulses: Int, volume: Int) -> Bool {
  pulses <= volume and volume <= i128(pulses) * max_pulse_volume
}

// Adds to a running total. One of nanoliters has room for nine billion liters, which is over 500
// years of a tap that never closes.
pub fn plus(total: Int, amount: Int) -> Int {
  claim result == total + amount

  total.checked_add(amount) else panic("a running total has outgrown 63 bits")
}
