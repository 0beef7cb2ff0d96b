// Air that's slow enough to pass for water, on the simulated kiosk.
import fairmeasure { Config, Dispenser }
import ../simulation { Kiosk, calibrated, experienced, run_sputtering, sputtering }

// Orders 20 liters, and so many times gives 10 seconds of water and then air until the fill has
// paused. It's resumed as the water comes back. Returns what's in the can at the end.
fn fill_through_air(edit kiosk: Kiosk, edit driver: Dispenser, pauses: Int) -> F64 {
  _ = driver.start(20_000, kiosk.now)
  kiosk.can_ml = 0.0
  for _ in 0..pauses {
    kiosk.run(edit driver, 10s)
    kiosk.supply = :air
    expect kiosk.finish(edit driver) is none and driver.sale?.phase == :paused(:air)
    kiosk.supply = :water(15.0)
    _ = driver.resume(kiosk.now)
  }

  expect kiosk.finish(edit driver)?.charged_ml == 20_000
  kiosk.can_ml
}

// Orders 20 liters from a froth, and resumes the fill so many times. The water clears at the last.
// Returns what's in the can at the end.
fn fill_through_froth(
  edit kiosk: Kiosk,
  edit driver: Dispenser,
  flow: F64,
  water_ms: Int,
  pauses: Int,
) -> F64 {
  _ = driver.start(20_000, kiosk.now)
  kiosk.can_ml = 0.0
  for _ in 0..pauses {
    run_sputtering(edit kiosk, edit driver, flow, water_ms, air_ms: 1)
    _ = driver.resume(kiosk.now)
  }

  kiosk.supply = :water(15.0)
  expect kiosk.finish(edit driver)?.charged_ml == 20_000
  kiosk.can_ml
}

test "air through a valve that has barely opened passes for only so much water" {
  var bench = Kiosk(:water(20.0))
  curve = calibrated(edit bench).curve

  // The valve starts to move at 200 ms, and if it keeps opening, the rotor races by 330 ms.
  for open_ms in 200..400 {
    var kiosk = Kiosk(:air), driver = Dispenser(simulation.config, curve)
    _ = driver.start(20_000, kiosk.now)
    kiosk.run(edit driver, Duration.from_ms(open_ms))
    _ = driver.cancel(kiosk.now)
    receipt = kiosk.finish(edit driver) else panic("the fill was canceled")
    expect receipt.charged_ml < if open_ms < 330 { 220 } else { 40 }
  }
}

test "with a worn valve, pauses for air don't leave the can short" {
  var kiosk = Kiosk(:water(15.0))
  var driver = experienced(edit kiosk)
  kiosk.valve_leak = each(0.1, 0.05, 0.02)
  expect 20_000.0 <= fill_through_air(edit kiosk, edit driver, pauses: each(5, 1)) < 20_700.0
}

test "pauses for froth on a weak main don't leave the can short" {
  var kiosk = Kiosk(:water(15.0))
  var driver = experienced(edit kiosk)
  expect 20_000.0
    <= fill_through_froth(edit kiosk, edit driver, 1.5, 6, pauses: each(5, 1))
    < 20_500.0
}

// Each main has 1 ms of air after each `water_ms`.
table SlowAir   | leak: F64 | flow: F64 | water_ms: Int {
  sound_valve   | 0.0       | 0.0       | 0
  worn_valve    | 0.05      | 0.0       | 0
  badly_worn    | 0.1       | 0.0       | 0
  worst_worn    | 0.125     | 0.0       | 0
  weak_froth    | 0.0       | 1.5       | 6
  dry_froth     | 0.0       | 0.0       | 6
  worn_in_froth | 0.1       | 0.0       | 6
}

type Limits { opening: Int, five_pauses: Int, quick_stop: Int, empty_cup: Int }

// README.md's table of how much air passes for water.
table limits_ml(air: SlowAir) -> Limits {
  :sound_valve   => Limits { opening: 40, five_pauses: 0, quick_stop: 220, empty_cup: 120 }
  :worn_valve    => Limits { opening: 110, five_pauses: 0, quick_stop: 1_050, empty_cup: 190 }
  :badly_worn    => Limits { opening: 180, five_pauses: 300, quick_stop: 1_900, empty_cup: 270 }
  :worst_worn    => Limits { opening: 220, five_pauses: 500, quick_stop: 2_350, empty_cup: 320 }
  :weak_froth    => Limits { opening: 90, five_pauses: 0, quick_stop: 400, empty_cup: 400 }
  :dry_froth     => Limits { opening: 190, five_pauses: 350, quick_stop: 450, empty_cup: 400 }
  :worn_in_froth => Limits { opening: 210, five_pauses: 450, quick_stop: 650, empty_cup: 450 }
}

test "air passes for no more water than README.md says" {
  set_time_limit(120s)
  air = each(SlowAir.all)
  limits = limits_ml(air)
  var bench = Kiosk(:water(15.0))
  var taught = experienced(edit bench)
  saved = taught.save().bytes
  bench.valve_leak = air.leak

  for (coasting_pulses, short_ml) in [(u16(48), limits.five_pauses), (100, 0)] {
    var kiosk = copy bench
    var driver = Dispenser.restore(Config { ..simulation.config, coasting_pulses }, saved, [])
    can_ml = fill_through_froth(edit kiosk, edit driver, air.flow, air.water_ms, pauses: 5)
    expect F64(20_000 - short_ml) <= can_ml < 20_600.0
  }

  for open_ms in 9..1_200 by 10 {
    var kiosk = copy bench, driver = Dispenser.restore(simulation.config, saved, [])
    _ = driver.start(20_000, kiosk.now)
    for elapsed_ms in 0..open_ms + 3_100 {
      if elapsed_ms == open_ms { _ = driver.cancel(kiosk.now) }
      kiosk.supply = sputtering(air.flow, air.water_ms, 1, elapsed_ms)
      kiosk.run(edit driver, 1ms)
    }

    receipt = driver.collect() else panic("the fill was canceled")
    expect F64(receipt.charged_ml) - kiosk.can_ml < F64(limits.quick_stop)
  }

  for ordered_ml in limits.empty_cup..1_000 by 20 {
    var kiosk = copy bench, driver = Dispenser.restore(simulation.config, saved, [])
    _ = driver.start(ordered_ml, kiosk.now)
    kiosk.can_ml = 0.0
    run_sputtering(edit kiosk, edit driver, air.flow, air.water_ms, air_ms: 1)
    sale = driver.sale else panic("the receipt wasn't collected")
    expect sale.phase == :paused(:air)
    if ordered_ml > 800 {
      expect F64(sale.delivered_ml()) - kiosk.can_ml < F64(limits.opening)
    }
  }
}
