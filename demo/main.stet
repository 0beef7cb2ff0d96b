// A morning at a simulated kiosk: calibration, some customers, a power cut and then a worn valve.
import fairmeasure { Dispenser, Receipt, TestFill, calibrate }
import ../simulation { Kiosk }

const can_ml = 20_000

type Slots = [List<u8>; 2]

fn main() {
  var kiosk = Kiosk(:water(12.0))
  var driver = Dispenser(simulation.config, simulation.data_sheet_curve())
  run_test_fills(edit kiosk, edit driver)
  serve_customers(edit kiosk, edit driver)

  // These two follow README.md's routine for saving.
  var slots: Slots = [[], []]
  serve_until_canceled(edit kiosk, edit driver, edit slots)
  serve_through_power_cut(edit kiosk, edit driver, edit slots)

  kiosk.valve_leak = 0.1
  kiosk.run(edit driver, 5m)

  totals = driver.totals
  Console.print("\nThen the valve drips for five minutes. Leak alarm: {totals.is_leaking}")
  Console.print("{totals.fills} fills, {totals.interrupted_fills} of them interrupted")
  Console.print(
    "{totals.delivered_ml()} ml delivered, {totals.charged_ml} charged, {totals.leaked_ml()} leaked"
  )
  Console.print(
    "{totals.pulses} pulses: {totals.sale_pulses} sold, {totals.air_pulses} air, {totals.leak_pulses} leakage"
  )
}

fn run_test_fills(edit kiosk: Kiosk, edit driver: Dispenser) {
  print_row("Test fills, in ml", "metered", "charged", "in the can")
  var fills = List<TestFill>()
  for liters_a_minute in [38.0, 22.0, 10.0, 4.0, 1.5] {
    kiosk.supply = :water(liters_a_minute)
    receipt = kiosk.fill(edit driver, can_ml) else panic("the mains didn't fail")
    print_fill("{liters_a_minute} liters a minute", receipt, kiosk)
    fills.push(receipt.as_test_fill(weigh(kiosk)) else panic("nothing disturbed the fill"))
  }

  driver.set_curve(calibrate(fills))
  Console.print("The valve now closes {driver.lead_micros() / 1_000} ms early.\n")
}

fn serve_customers(edit kiosk: Kiosk, edit driver: Dispenser) {
  print_row("Customers, in ml", "metered", "charged", "in the can")

  serve("the pressure changes", edit kiosk, edit driver, (edit tap, edit controller) => {
    for liters_a_minute in [3.0, 9.0, 2.0] {
      tap.supply = :water(liters_a_minute)
      tap.run(edit controller, 1m)
    }
  })

  serve("a burst of air", edit kiosk, edit driver, (edit tap, edit controller) => {
    tap.supply = :air
    tap.run(edit controller, 4s)
  })

  serve("paused and resumed", edit kiosk, edit driver, (edit tap, edit controller) => {
    _ = controller.pause(tap.now)
    tap.run(edit controller, 1m)
    _ = controller.resume(tap.now) catch _ { panic("the fill was paused") }
  })
}

// Fills a can at 15 liters a minute, apart from what happens to it ten seconds in.
fn serve(
  title: Str,
  edit kiosk: Kiosk,
  edit driver: Dispenser,
  incident: fn(edit Kiosk, edit Dispenser),
) {
  kiosk.can_ml = 0.0
  kiosk.supply = :water(15.0)
  _ = driver.start(can_ml, kiosk.now)
  kiosk.run(edit driver, 10s)
  incident(edit kiosk, edit driver)
  kiosk.supply = :water(15.0)
  print_fill(title, kiosk.finish(edit driver) else panic("the water is back"), kiosk)
}

fn serve_until_canceled(edit kiosk: Kiosk, edit driver: Dispenser, edit slots: Slots) {
  kiosk.can_ml = 0.0
  _ = driver.start(can_ml, kiosk.now)
  save(edit driver, edit slots)
  run_and_save(edit kiosk, edit driver, edit slots, seconds: 10)
  kiosk.supply = :water(0.0)
  run_and_save(edit kiosk, edit driver, edit slots, seconds: 60)

  _ = driver.cancel(kiosk.now)
  save(edit driver, edit slots)  // Any refund waits for this.
  receipt = driver.collect() else panic("the valve had shut already")
  print_fill("the mains fail, canceled", receipt, kiosk)
  save(edit driver, edit slots)
}

// The power fails 40.9 seconds into a can, and only the two slots outlast it.
fn serve_through_power_cut(edit kiosk: Kiosk, edit driver: Dispenser, edit slots: Slots) {
  kiosk.can_ml = 0.0
  kiosk.supply = :water(15.0)
  _ = driver.start(can_ml, kiosk.now)
  save(edit driver, edit slots)
  run_and_save(edit kiosk, edit driver, edit slots, seconds: 40)

  kiosk.run(edit driver, 900ms)
  kiosk.cut_power(10m)
  driver = Dispenser.restore(simulation.config, slots[0], slots[1])
  waiting = driver.sale else panic("the fill was saved")

  _ = driver.resume(kiosk.now)
  while driver.sale?.phase != :finished {
    run_and_save(edit kiosk, edit driver, edit slots, seconds: 1)
  }

  print_fill("a power cut halfway", driver.collect() else panic("the fill has finished"), kiosk)
  save(edit driver, edit slots)
  Console.print("Fill {waiting.number} was restored with {waiting.remaining_ml()} ml to go.")
}

fn run_and_save(edit kiosk: Kiosk, edit driver: Dispenser, edit slots: Slots, seconds: Int) {
  for _ in 0..seconds {
    kiosk.run(edit driver, 1s)
    save(edit driver, edit slots)
  }
}

fn save(edit driver: Dispenser, edit slots: Slots) {
  record = driver.save()
  slots[Int(record.slot)] = record.bytes
}

fn weigh(kiosk: Kiosk) -> Int {
  kiosk.can_ml.round().to_int() else panic("a can's volume is finite")
}

fn print_fill(title: Str, receipt: Receipt, kiosk: Kiosk) {
  print_row("  {title}", "{receipt.delivered_ml}", "{receipt.charged_ml}", "{weigh(kiosk)}")
}

fn print_row(title: Str, metered: Str, charged: Str, in_can: Str) {
  Console.print(
    "{title.pad_end(28)}{metered.pad_start(8)}{charged.pad_start(9)}{in_can.pad_start(12)}"
  )
}
