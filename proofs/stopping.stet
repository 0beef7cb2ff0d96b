// Laws about when a fill stops by itself.

part of proved

// Resumes a paused fill, such as one that was restored, or else starts a new one.
fn open_tap(edit driver: Dispenser, ordered_ml: Order, now: Time) -> Valve {
  if driver.sale?.phase is some(:paused(_)) {
    driver.resume(now)
  } else {
    driver.start(ordered_ml, now)
  }
}

// Whatever happens during a fill, the valve is never open once more than the allowance of doubtful
// water has passed since it was started or last resumed. The result is how much has.
pub fn stay_within_allowance(
  edit driver: Dispenser,
  ordered_ml: Order,
  now: Time,
  events: [Event],
) -> ProofOnly<Int> {
  spec allowance = old driver.config.doubtful_allowance_ml * 1_000_000

  claim driver.valve() is :closed or result <= allowance

  _ = open_tap(edit driver, ordered_ml, now) catch _ { return proof_only(0) }
  spec var doubtful = 0
  for event in events {
    // The rule holds after each event, and not just after the last.
    invariant driver.valve() is :closed or doubtful <= allowance
    invariant driver.sale is some(fill) and fill.doubtful == doubtful

    spec was_closed = driver.valve() is :closed
    spec doubtful += if event is :pulse(at) { driver.doubtful_worth(at) } else { 0 }
    apply(edit driver, event)
    spec has_resumed = event is :resume(_) and was_closed and driver.valve() is :open
    spec doubtful = if has_resumed { 0 } else { doubtful }
  }

  proof_only(doubtful)
}

// What someone could note of a fill by watching its valve and how its pulses are booked. Nothing
// here is read from the sale's own timers or its tally of doubt, so a slip in those would show.
spec data Watch {
  switched_at: Int,            // When the valve was last told to open or close.
  dry_since: Int,              // When it last opened, or the can last got water.
  has_seen_air: Bool = false,  // Since then.
  doubtful: Int = 0,           // Since the fill was started or last resumed.
}

spec fn Watch.after_pulse(self, before: Dispenser, after: Dispenser, at: Time) -> Watch {
  if after.totals.sale_pulses > before.totals.sale_pulses {
    Watch { ..self, dry_since: at, has_seen_air: false }
  } else if after.totals.air_pulses > before.totals.air_pulses {
    Watch { ..self, has_seen_air: true, doubtful: @doubtful + before.doubtful_worth(at) }
  } else {
    self
  }
}

spec fn Watch.after_switch(self, valve: Valve, event: Event) -> Watch {
  at = event.time()
  if valve is :closed { return Watch { ..self, switched_at: at } }
  Watch {
    switched_at: at,
    dry_since: at,
    doubtful: if event is :resume(_) { 0 } else { @doubtful },
  }
}

spec fn Event.time(self) -> Int {
  match self {
    :pulse(at) | :tick(at) | :pause(at) | :resume(at) | :cancel(at) | :change_order(_, at) => at
  }
}

// The phase that a pulse or a tick has to leave a fill in, unless it closes the valve for a can
// that's about to be full.
spec fn Watch.due_phase(self, phase: Phase, is_owed: Bool, at: Int, config: Config) -> Phase {
  is_past_allowance = @doubtful > config.doubtful_allowance_ml * 1_000_000
  if phase is :pouring {
    if is_past_allowance { return :closing(:air) }
    if at < @dry_since + config.dry_micros { return :pouring }
    return if @has_seen_air { :closing(:air) } else { :closing(:no_water) }
  }

  :closing(reason) = phase else return phase
  if at < @switched_at + config.closing_micros { return phase }
  if not is_owed { return :finished }
  if reason is some(cause) { return :paused(cause) }
  if is_past_allowance { :paused(:air) } else { :pouring }
}

// Whether a pulse or a tick did just what was due, and recorded no other interruption.
spec fn Watch.allows(self, before: Sale?, after: Sale?, at: Int, config: Config) -> Bool {
  earlier = before else return false
  later = after else return false
  due = @due_phase(earlier.phase, is_owed_water(later), at, config)
  may_be_enough = earlier.phase is :pouring and due is :pouring and later.poured > earlier.poured
  if later.phase != due and not (may_be_enough and later.phase is :closing(none)) { return false }
  match later.phase {
    :closing(some(reason)) | :paused(reason) => later.interruption == reason
    :pouring | :closing(none) | :finished => later.interruption == earlier.interruption
  }
}

// A fill pauses itself on the very pulse or tick that finds it dry for `dry_micros` or past its
// allowance, with the right reason, and at no other time. Once the valve has shut, the fill
// finishes, pauses or is topped up.
pub fn stop_exactly_when_due(
  edit driver: Dispenser,
  ordered_ml: Order,
  now: Time,
  events: [Event],
) -> ProofOnly<Bool> {
  require driver.sale?.phase is none | some(:paused(_))

  claim result

  _ = open_tap(edit driver, ordered_ml, now) catch _ { return proof_only(false) }
  spec var watch = Watch { switched_at: now, dry_since: now }
  spec var is_right = true
  for event in events {
    invariant is_right
    invariant driver.sale is some(fill)
      and fill.switched_at == watch.switched_at
      and fill.doubtful == watch.doubtful
    invariant if driver.sale is some(fill) and fill.phase is :pouring {
      fill.dry_spell_start() == watch.dry_since
        and fill.dry_spell_has_air() == watch.has_seen_air
        and watch.doubtful <= driver.config.doubtful_allowance_ml * 1_000_000
    }

    spec before = driver
    apply(edit driver, event)
    spec watch = if event is :pulse(at) { watch.after_pulse(before, driver, at) } else { watch }
    spec is_button = event is :pause(_) | :resume(_) | :cancel(_) | :change_order(_, _)
    spec is_right = is_right
      and (is_button or watch.allows(before.sale, driver.sale, event.time(), driver.config))

    spec has_switched = driver.valve() != before.valve()
    spec watch = if has_switched { watch.after_switch(driver.valve(), event) } else { watch }
  }

  proof_only(is_right)
}

const tick_micros = 100_000

// A meter that jams or falls silent never leaves the tap running, or the customer waiting. With ten
// ticks a second, the fill pauses or finishes within a closing, a dry top-up and another closing.
pub fn fall_silent(
  edit driver: Dispenser,
  ordered_ml: Order,
  started_at: Time,
  events: [Event],
  silent_from: Time,
  ticks: Size,
) {
  require driver.sale?.phase is none | some(:paused(_))
  require started_at <= silent_from
  proved require every event in events { event.time() <= silent_from }

  spec longest_closing = old driver.config.closing_micros + tick_micros
  spec closed_by = silent_from + longest_closing + old driver.config.dry_micros + tick_micros

  claim if silent_from + ticks * tick_micros >= closed_by + longest_closing {
    driver.sale?.phase is some(:paused(_) | :finished)
  }

  _ = open_tap(edit driver, ordered_ml, started_at) catch _ { return }
  for event in events {
    invariant driver.sale is some(fill)
      and max(fill.switched_at, fill.dry_spell_start()) <= silent_from

    apply(edit driver, event)
  }

  for done in 0..ticks {
    invariant driver.sale is some(fill) and match fill.phase {
      :closing(none) =>
        fill.switched_at <= silent_from and done * tick_micros < driver.config.closing_micros
      :pouring => fill.dry_spell_start() <= silent_from + longest_closing
        and silent_from + (done + 1) * tick_micros < closed_by
      :closing(some(_)) => fill.switched_at <= closed_by
        and silent_from + done * tick_micros < closed_by + longest_closing
      :paused(_) | :finished => true
    }

    _ = driver.tick(silent_from + (done + 1) * tick_micros)
  }
}
