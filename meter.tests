const settings = Config { racing_period: 3_000, closing_micros: 1, coasting_pulses: 2 }

// Reads a first pulse, and then one after each gap. Water is shown as w, and air as a.
// The valve is closing for the first `closing_pulses` of them.
fn classify(gaps: [Int], closing_pulses: Int = 0) -> Text {
  var meter = Meter(), at = 1_000_000, shown = ""
  for index, gap in [0] + gaps {
    at += gap
    reading = meter.read(at, settings, is_closing: index < closing_pulses)
    shown.add(if reading is :water(_, _) { "w" } else { "a" })
  }

  shown
}

test "a pulse is air only if it's faster than the limit" {
  expect classify([3_000, 3_001, 2_999]) == "wwwa"
}

test "a surge of pressure is still water" {
  expect classify([90_000, 90_000, 4_000, 4_000]) == "wwwww"
}

test "the pulses after a race are air while the rotor slows" {
  expect classify([9_000, 900, 900, 3_500, 7_000, 9_000]) == "wwaaaaw"
}

test "a second race starts the coasting again" {
  expect classify([900, 5_000, 900, 5_000, 5_000, 5_000]) == "waaaaaw"
}

test "a repeated or earlier time is air, and the meter recovers" {
  expect classify([9_000, each(0, -500_000), 9_000, 9_000, 9_000]) == "wwaaaw"
}

test "the coasting waits until a closing is over" {
  expect classify([900, 5_000, 5_000, 5_000, 5_000, 5_000, 5_000], closing_pulses: 5) == "waaaaaaw"
}

test "water comes with its period, which is the longest one after a rest, and the one before" {
  var meter = Meter()
  expect meter.read(0, settings, is_closing: false) == :water(max_period, max_period)
  expect meter.read(8_000, settings, is_closing: false) == :water(8_000, max_period)
  expect meter.read(Int.max_value(), settings, is_closing: false) == :water(max_period, 8_000)
}
