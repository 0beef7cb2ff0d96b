// Laws about saving to the kiosk's slots and restoring from them, when the power may fail.

part of proved

// Saves the driver, and writes so much of the record. `saved` is the driver as it was at the last
// write that finished.
fn Slots.save(edit self, edit driver: Dispenser, written: Written, saved: ProofOnly<Dispenser>) {
  proved require @keep(saved) and driver.last_record == saved.last_record

  claim if driver.has_room_to_count() {
    if written == record_size { @keep(driver) } else { @keep(saved) }
  }

  record = driver.save()
  @write(record, written)
}

fn Slots.restore(self, config: Config, saved: ProofOnly<Dispenser>) -> Dispenser? {
  proved require @keep(saved)

  claim (result is none) == (saved.last_record == 0)
  claim if result is some(driver) {
    driver.is_restored_from(saved, config) and driver.valve() is :closed
  }

  spec latest = if saved.last_record % 2 == 1 { @first } else { @second }
  proof if saved.last_record > 0 { fairmeasure.comes_back(saved, latest, config) }
  Dispenser.restore(config, @first, @second) catch _ { return none }
}

// A cut comes when so many bytes of a record have been written, and the settings may then change.
pub type Step = call(Call) | save | cut(Written, Config)

// A kiosk begins with blank slots. However many cuts there are, each brings the driver back as it
// was at the last write that finished, with the valve shut and just what remained of its fill.
// Restoring only fails if no write has ever finished.
pub fn survive_cuts(config: Config, curve: Curve, blank: u8, steps: [Step]) -> ProofOnly<Bool> {
  require blank is 0 | 255

  claim result

  var driver = Dispenser(config, curve)
  var slots = Slots { first: [blank; record_size], second: [blank; record_size] }
  spec var saved = driver
  spec var is_right = true
  for step in steps {
    // So the next write never goes to the slot that has the last whole record.
    invariant slots.keep(saved) and driver.last_record == saved.last_record

    if step is :call(call) {
      _ = make(edit driver, call)
      continue
    }

    written: Written = if step is :cut(count, _) { count } else { record_size }
    slots.save(edit driver, written, proof_only(saved))
    if not driver.has_room_to_count() { break }
    spec saved = if written == record_size { driver } else { saved }

    :cut(_, settings) = step else continue
    driver = slots.restore(settings, proof_only(saved)) else Dispenser(settings, curve)
    spec is_right = is_right
      and driver.valve() is :closed
      and (saved.last_record == 0
        or (driver.is_restored_from(saved, settings)
          and driver.sale?.remaining() == saved.sale?.remaining()))
  }

  proof_only(is_right)
}
