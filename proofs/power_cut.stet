// Laws about saving and restoring.

part of fairmeasure

// Whatever the driver is doing, its record is sound under any settings, and brings it all back.
pub proof fn comes_back(saved: Dispenser, bytes: [u8], config: Config) {
  require saved.has_room_to_count() and saved.is_saved_in(bytes)

  claim from_record(bytes, config) is some(driver) and driver.is_restored_from(saved, config)
}

internal spec fn Dispenser.is_saved_in(self, bytes: [u8]) -> Bool {
  @last_record > 0 and record.holds(bytes, @contents())
}

internal fn Dispenser.has_room_to_count(self) -> Bool {
  max(max(@last_record, @totals.pulses), max(@totals.fills, @totals.leaks)) <= units.max_count
}

internal spec fn Dispenser.is_restored_from(self, saved: Dispenser, config: Config) -> Bool {
  has_the_fill = match saved.sale {
    some(earlier) => @sale is some(later) and later.is_restored_from(earlier, config)
    none => @sale is none
  }

  has_the_fill
    and @last_record == saved.last_record
    and identical(@curve, saved.curve)
    and @totals.are_restored_from(saved.totals, config)
    and @shutoff.is_restored_from(saved.shutoff)
    and @meter.coasting == saved.meter.coasting
    and @meter.last_pulse_at is none
    and @meter.last_period == units.max_period
}
