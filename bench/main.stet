// Times the interrupt over a year at a busy kiosk: 500 cans a day, at changing pressures.
import fairmeasure { Dispenser, TestFill, Time, calibrate }
import ../simulation

const cans = 365 * 500

fn main() {
  fills = List.filled_by(8, i => {
    TestFill { pulses: 9_000, micros: 9_000 * (3_500 << i), measured_ml: 20_000 + 100 * i }
  })

  var driver = Dispenser(simulation.config, calibrate(fills)), now = 0
  started = Clock.monotonic()
  for can in 0..cans {
    period = 4_000 + can * 7_919 % 60_000
    _ = driver.start(20_000, now)
    while driver.collect() is none { now = pour(edit driver, period, now) }
  }

  elapsed = Clock.monotonic() - started
  pulses = driver.totals.pulses
  each_ns = F64(elapsed.micros()) * 1_000.0 / F64(pulses)
  Console.print(
    "{pulses.with_commas()} pulses in {elapsed}, which is {each_ns.to_fixed(1)} ns each"
  )
}

// Gives pulses until a second after the valve is told to close, and returns when it has shut.
fn pour(edit driver: Dispenser, period: Int, start: Time) -> Time {
  var now = start + period
  while driver.pulse(now) is :open { now += period }
  for n in 1..=1_000_000 / period { _ = driver.pulse(now + n * period) }
  now += simulation.config.closing_micros
  _ = driver.tick(now)
  now
}
