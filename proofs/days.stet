// Laws about a kiosk's books, over any number of fills.

part of proved

// The laws about days hold however the driver began.
pub type Origin = new(Curve) | restored(first: List<u8>, second: List<u8>)

fn power_on(config: Config, origin: Origin) -> Dispenser? {
  claim if origin is :new(_) {
    result is some(driver)
      and accounts(driver.totals) == (0, 0, 0, 0, 0, 0)
      and (driver.totals.alarm_tally(), driver.totals.leaks) == (0, 0)
      and (driver.totals.fills, driver.totals.interrupted_fills) == (0, 0)
  }

  match origin {
    :new(curve) => Dispenser(config, curve)
    :restored(first, second) => Dispenser.restore(config, first, second) catch _ { return none }
  }
}

// The leak alarm is on exactly while the leakage and the suspect pulses since a can last got water
// are worth more than `leak_alarm_ml`, and `leaks` is the number of times that it has come on.
pub fn report_leaks(config: Config, origin: Origin, calls: [Call]) -> ProofOnly<Bool> {
  claim result

  var driver = power_on(config, origin) else return proof_only(true)
  spec tolerance = config.leak_alarm_ml * 1_000_000
  spec var lost = driver.totals.alarm_tally()
  spec var alarms = driver.totals.leaks
  for call in calls {
    invariant driver.config == config and driver.totals.alarm_tally() == lost

    spec before = driver.totals
    spec suspect = if call is :event(:pulse(at)) { driver.suspect_worth(at) } else { 0 }
    _ = make(edit driver, call)
    spec has_got_water = driver.totals.delivered > before.delivered
    spec leaked = driver.totals.leaked - before.leaked
    spec lost = if has_got_water { 0 } else { lost + leaked + suspect }
    spec alarms += Int(driver.totals.is_leaking and not before.is_leaking)
  }

  proof_only(driver.totals.is_leaking == (lost > tolerance) and driver.totals.leaks == alarms)
}

const minute = 60_000_000

// A gap of over twice the previous pulse's period never makes water, sold or leaked, count for more
// than at that pulse's pace. The periods here come from the calls, and not from the meter.
pub fn discount_gaps(config: Config, origin: Origin, calls: [Call]) -> ProofOnly<Bool> {
  claim result

  var driver = power_on(config, origin) else return proof_only(true)
  spec var last_at: Time? = none
  spec var pace: Period = minute
  spec var is_fair = true
  for call in calls {
    invariant is_fair
    invariant driver.meter_state().last_pulse_at == last_at
    invariant driver.meter_state().last_period == pace

    spec before = driver.totals.delivered + driver.totals.leaked
    _ = make(edit driver, call)
    :event(:pulse(at)) = call else continue
    spec gap = if last_at is some(last) { at - last } else { minute }
    spec period: Period = gap.clamp(0, minute)
    spec worth = driver.totals.delivered + driver.totals.leaked - before
    spec is_fair = is_fair and (period <= 2 * pace or worth <= driver.curve.pulse_volume(pace))
    spec last_at = at
    spec pace = period
  }

  proof_only(is_fair)
}

// `fills` is the number of receipts, and `interrupted_fills` is the number of those whose fill was
// ever stopped before its can was full, even if it then finished. A top-up doesn't count.
pub fn count_fills(config: Config, origin: Origin, calls: [Call]) -> ProofOnly<Bool> {
  claim result

  var driver = power_on(config, origin) else return proof_only(true)
  spec var fills = driver.totals.fills
  spec var interrupted = driver.totals.interrupted_fills
  spec var was_held = driver.sale?.interruption is not none
  for call in calls {
    invariant was_held == (driver.sale is some(fill) and fill.interruption is not none)

    if make(edit driver, call) is not none {
      spec fills += 1
      spec interrupted += Int(was_held)
    }

    spec was_held = driver.sale is some(fill) and (was_held or is_held(fill))
  }

  proof_only(driver.totals.fills == fills and driver.totals.interrupted_fills == interrupted)
}

// However many customers are served, the books have every pulse and every receipt's charge, and the
// kiosk never charges for more than it delivered. Only a pulse changes what the accounts hold.
pub fn balance_books(config: Config, origin: Origin, calls: [Call]) -> ProofOnly<Bool> {
  claim result

  var driver = power_on(config, origin) else return proof_only(true)
  spec var pulses = driver.totals.pulses
  spec var charged_ml = driver.totals.charged_ml
  for call in calls {
    before = accounts(driver.totals)
    if make(edit driver, call) is some(receipt) {
      spec charged_ml += receipt.charged_ml
    }

    is_pulse = call is :event(:pulse(_))
    if not is_pulse and accounts(driver.totals) != before { return proof_only(false) }
    spec pulses += Int(is_pulse)
  }

  proof_only(
    driver.totals.pulses == pulses
      and driver.totals.charged_ml == charged_ml
      and charged_ml * 1_000_000 <= driver.totals.delivered
  )
}

fn accounts(totals: Totals) -> (Int, Int, Int, Int, Int, Int) {
  (
    totals.sale_pulses,
    totals.air_pulses,
    totals.leak_pulses,
    totals.delivered,
    totals.leaked,
    totals.suspect,
  )
}
