// Saving and restoring: first what comes back after a cut, and then which records are sound.
import codec
import ../fairmeasure {
  Config, Curve, Dispenser, NoSoundRecord, Receipt, Record, TestFill, Time, Valve, calibrate,
  record_size,
}
import ../record { Contents }
import ../sale
import ../simulation { Kiosk, experienced }
import ../totals
import ./helpers { idle, ms, pouring_a_liter, pulses, race_then, simple, usual, wait_for_valve }

fn restored(saved: Record, config: Config = usual) -> Dispenser {
  match saved.slot {
    :first => Dispenser.restore(config, saved.bytes, [])
    :second => Dispenser.restore(config, [], saved.bytes)
  }
}

// It has sold a liter, whose closing taught it a lead of 175 ms. Its last tick was at 8,010 ms.
fn taught() -> Dispenser {
  var tap = pouring_a_liter(), now: Time = 0
  _ = pulses(edit tap, 521, edit now)
  _ = tap.tick(8_010 * ms)
  expect tap.collect() is not none and tap.lead_micros() == 175 * ms
  tap
}

// Records 1, 2 and 3, which have 800, 600 and 400 ml remaining.
fn three_records() -> (Record, Record, Record) {
  var tap = pouring_a_liter(), now: Time = 0
  records = List.filled_by(3, _ => {
    _ = pulses(edit tap, 100, edit now)
    tap.save()
  })

  (records[0], records[1], records[2])
}

fn remaining_ml(first: [u8], second: [u8]) -> Int? {
  Dispenser.restore(usual, first, second).sale?.remaining_ml()
}

fn alarm(tap: Dispenser) -> (Bool, Int) { (tap.totals.is_leaking, tap.totals.leaks) }

fn save_contents(edit tap: Dispenser) -> Contents {
  record.decode(tap.save().bytes) else panic("the record is damaged")
}

test "a fill that the power cut waits to be resumed, and then gets what remained when it was saved" {
  var before = pouring_a_liter(), now: Time = 0
  _ = pulses(edit before, 200, edit now)
  saved = before.save()
  expect saved.number == 1 and saved.slot == :first
  expect pulses(edit before, 50, edit now) == :open

  var tap = restored(saved)
  expect tap.valve() == :closed
  expect tap.sale?.phase == :paused(:power_cut) and tap.sale?.remaining_ml() == 600
  expect (tap.totals.pulses, tap.totals.delivered_ml()) == (200, 400)
  expect tap.pulse(1_000) == :closed and tap.totals.leaked_ml() == 2

  (fill, books) = (tap.sale, tap.totals)
  now = 60_000 * ms
  expect tap.pause(1_000) == :closed and tap.tick(now) == :closed
  expect tap.sale == fill and tap.totals == books

  expect tap.resume(now) == :open and pulses(edit tap, 300, edit now) == :open
  expect pulses(edit tap, 1, edit now) == :closed
  _ = tap.tick(now + 3_000 * ms)
  receipt = tap.collect() else panic("the fill didn't finish")
  expect (receipt.number, receipt.delivered_ml, receipt.charged_ml) == (1, 1_002, 1_000)
  expect receipt.interruption == :power_cut
  expect (tap.totals.fills, tap.totals.interrupted_fills) == (1, 1)
}

test "a fill that's cut between its order and its overfill still gets the overfill" {
  var before = idle(), now: Time = 0
  _ = before.start(20_000, now)
  _ = pulses(edit before, 10_005, edit now)
  var tap = restored(before.save())
  expect tap.sale?.phase == :paused(:power_cut) and tap.sale?.remaining_ml() == 0

  now = 0
  expect tap.resume(now) == :open and pulses(edit tap, 14, edit now) == :open
  expect pulses(edit tap, 1, edit now) == :closed
  _ = tap.tick(now + 3_000 * ms)
  receipt = tap.collect() else panic("the fill didn't finish")
  expect (receipt.delivered_ml, receipt.charged_ml) == (20_040, 20_000)
  expect receipt.interruption == :power_cut
}

test "a restored fill bars a change of curve until its receipt is collected" {
  var before = pouring_a_liter(), now: Time = 0
  _ = pulses(edit before, 100, edit now)
  var tap = restored(before.save())
  curve = Curve.flat(3_000_000)
  expect tap.set_curve(curve) fails :busy
  _ = tap.cancel(0)
  expect tap.set_curve(curve) fails :busy
  expect tap.collect() is not none
  expect tap.set_curve(curve) succeeds
}

test "the lead comes back, even if the new closing time is shorter" {
  var before = taught()
  tap = restored(before.save(), Config { ..usual, closing_micros: 100 * ms })
  expect tap.lead_micros() == 175 * ms
}

test "a can that was full as the valve closed has its receipt, but makes no test fill" {
  var before = pouring_a_liter(), now: Time = 0
  expect pulses(edit before, 501, edit now) == :closed and now == 5_010 * ms
  var tap = restored(before.save())
  receipt = tap.collect() else panic("the fill didn't finish")
  expect (receipt.number, receipt.delivered_ml, receipt.charged_ml) == (1, 1_002, 1_000)
  expect receipt.interruption is none and receipt.as_test_fill(1_000) is none
}

test "a receipt comes again with the same number, until it's saved as collected" {
  var before = pouring_a_liter(), now: Time = 0
  _ = pulses(edit before, 501, edit now)
  _ = before.tick(8_010 * ms)
  uncollected = before.save()
  receipt = before.collect() else panic("the fill didn't finish")
  expect receipt.number == 1 and receipt.as_test_fill(1_000) is not none

  for _ in 0..2 {
    var tap = restored(uncollected)
    again = tap.collect() else panic("the receipt was lost")
    expect again.number == 1 and again.as_test_fill(1_000) == receipt.as_test_fill(1_000)
    expect tap.totals.charged_ml == 1_000
  }

  var after = restored(before.save())
  expect after.sale is none
  expect after.start(1_000, 0) == :open and after.sale?.number == 2
}

test "a fill that was closing for no water is paused for that" {
  var before = pouring_a_liter()
  expect before.tick(10_000 * ms) == :closed
  tap = restored(before.save())
  expect tap.sale?.phase == :paused(:no_water) and tap.sale?.remaining_ml() == 1_000
}

test "a fill that was canceled has its receipt ready" {
  var before = pouring_a_liter(), now: Time = 0
  _ = pulses(edit before, 100, edit now)
  _ = before.cancel(now)
  var tap = restored(before.save())
  expect tap.collect() is some(Receipt { charged_ml: 200, interruption: some(:canceled), .. })
}

test "the leak alarm goes on counting, and follows a new limit at once" {
  var before = idle(), now: Time = 0
  _ = pulses(edit before, 20, edit now)
  quiet = before.save()
  var tap = restored(quiet)
  _ = pulses(edit tap, 5, edit now)
  expect alarm(tap) == (false, 0)
  _ = pulses(edit tap, 1, edit now)
  expect alarm(tap) == (true, 1)

  ringing = tap.save()
  expect alarm(restored(ringing)) == (true, 1)
  expect alarm(restored(ringing, Config { ..usual, leak_alarm_ml: 100 })) == (false, 1)
  expect alarm(restored(quiet, Config { ..usual, leak_alarm_ml: 30 })) == (true, 1)
}

test "a restored fill keeps its overfill, and the coasting pulses that were due" {
  var before = pouring_a_liter(), now: Time = 11 * ms
  _ = before.pulse(10 * ms)
  _ = before.pulse(now)
  _ = pulses(edit before, 8, edit now)
  var tap = restored(before.save(), Config { ..usual, overfill_per_mille: 100 })

  now = 0
  _ = tap.resume(now)
  _ = pulses(edit tap, 40, edit now)
  expect (tap.totals.air_pulses, tap.totals.sale_pulses) == (49, 1)
  _ = pulses(edit tap, 1, edit now)
  expect (tap.totals.air_pulses, tap.totals.sale_pulses) == (49, 2)
  expect pulses(edit tap, 498, edit now) == :open and pulses(edit tap, 1, edit now) == :closed
  _ = tap.tick(now + 3_000 * ms)
  expect tap.collect() is some(Receipt { delivered_ml: 1_002, air_pulses: 49, .. })

  _ = tap.start(1_000, now + 3_000 * ms)
  expect tap.sale?.target == 1_100_000_000
}

test "a power cut between sales loses nothing that was learned" {
  var kiosk = Kiosk(:water(15.0))
  var driver = experienced(edit kiosk)
  kiosk.supply = :water(35.0)
  var revived = Dispenser.restore(simulation.config, driver.save().bytes, [])
  expect revived.lead_micros() == driver.lead_micros()
  expect revived.curve == driver.curve and revived.totals == driver.totals

  var after_cut = copy kiosk
  after_cut.cut_power(1m)
  expect after_cut.fill(edit revived, 20_000) is not none
  expect 20_000.0 <= after_cut.can_ml < 20_100.0

  expect kiosk.fill(edit driver, 20_000) is not none
  expect revived.lead_micros() == driver.lead_micros()
}

test "a power cut in the middle of a can leaves it full, and not much more" {
  var kiosk = Kiosk(:water(15.0))
  var driver = experienced(edit kiosk)
  var slots: [List<u8>; 2] = [[], []]
  _ = driver.start(20_000, kiosk.now)
  kiosk.can_ml = 0.0
  for _ in 0..40 {
    kiosk.run(edit driver, 1s)
    saved = driver.save()
    slots[Int(saved.slot)] = saved.bytes
  }

  kiosk.run(edit driver, 900ms)
  kiosk.cut_power(1m)
  driver = Dispenser.restore(simulation.config, slots[0], slots[1])
  _ = driver.resume(kiosk.now)
  expect kiosk.finish(edit driver)
    is some(Receipt { charged_ml: 20_000, interruption: some(:power_cut), .. })
  expect 20_000.0 <= kiosk.can_ml < 20_700.0
}

test "the record with the higher number is used, or the first on a tie" {
  (one, two, three) = three_records()
  expect remaining_ml(three.bytes, two.bytes) == 400 and remaining_ml(two.bytes, three.bytes) == 400

  var other = pouring_a_liter()
  tied = other.save()
  expect remaining_ml(one.bytes, tied.bytes) == 800 and remaining_ml(tied.bytes, one.bytes) == 1_000
}

type Damage = changed | shortened | lengthened

test "a damaged record gives way to the one before, and its number and slot are used again" {
  (_, two, three) = three_records()
  damage = each(Damage.all)
  for at in 0..record_size {
    var slot = copy three.bytes[..]
    match damage {
      :changed => slot[at] ^= 1
      :shortened => slot.truncate(at)
      :lengthened => slot.insert(at + 1, three.bytes[at])
    }

    var tap = Dispenser.restore(usual, slot, two.bytes)
    expect tap.sale?.remaining_ml() == 600
    expect tap.save() is Record { number: 3, slot: :first, .. }
  }
}

test "a write that stops at any byte loses only that record" {
  (one, two, three) = three_records()
  for written in 0..=record_size {
    slot = three.bytes[..written] + one.bytes[written..]
    expect remaining_ml(slot, two.bytes) == if written == record_size { 400 } else { 600 }
  }
}

test "restoring fails if both slots are blank" {
  blank = List.filled(each(0, record_size, 512), each(u8(0), u8(255)))
  expect Dispenser.restore(usual, blank, blank) fails NoSoundRecord {}
}

type Forgery =
  | number_zero
  | last_number
  | endless_coasting
  | charge_for_the_current_can
  | can_beyond_the_books
  | water_pulse_beyond_the_books
  | air_pulse_beyond_the_books

test "a record with a right checksum is passed over if its figures break a rule" {
  var tap = idle(simple), now: Time = 0
  sound = tap.save()
  _ = tap.start(100, now)
  _ = pulses(edit tap, 10, edit now)
  var saved = save_contents(edit tap)
  expect Dispenser.restore(tap.config, sound.bytes, record.encode(saved).bytes).last_record == 2

  match each(Forgery.all) {
    :number_zero => saved.number = 0
    :last_number => saved.number = Int.max_value()
    :endless_coasting => saved.coasting = 1 << 16
    :charge_for_the_current_can => {
      saved.totals[Int(totals.Field.fills)] = 1
      saved.totals[Int(totals.Field.charged_ml)] = 1
    }
    :can_beyond_the_books => saved.sale[Int(sale.Field.poured)] += 1
    :water_pulse_beyond_the_books => saved.sale[Int(sale.Field.water_pulses)] += 1
    :air_pulse_beyond_the_books => saved.sale[Int(sale.Field.air_pulses)] += 1
  }

  forged = record.encode(saved)
  expect Dispenser.restore(tap.config, [], forged.bytes) fails NoSoundRecord {}
  expect Dispenser.restore(tap.config, sound.bytes, forged.bytes).last_record == 1
}

// Kiosks keep records, so if this has to change, so does the version in record.stet.
test "the figures of a record, worked by hand" {
  var tap = idle(), now: Time = 0
  _ = tap.start(1_000, now)
  _ = pulses(edit tap, 521, edit now)
  _ = wait_for_valve(edit tap, edit now)
  _ = tap.collect()
  _ = pulses(edit tap, 3, edit now)
  _ = tap.start(100, now)
  _ = pulses(edit tap, 10, edit now)
  _ = race_then(edit tap, 4, edit now)
  _ = tap.pause(now)
  _ = wait_for_valve(edit tap, edit now)
  _ = pulses(edit tap, 7, edit now)

  saved = save_contents(edit tap)
  ml = 1_000_000
  expect (saved.number, saved.coasting) == (1, 37) and saved.shutoff == [1, 200_000, 12_500]
  expect saved.curve[..4] == [0, 2 * ml, 0, 2 * ml]
  expect saved.totals == [546, 531, 12, 3, 1_062 * ml, 6 * ml, 14 * ml, 0, 0, 14 * ml, 1, 0, 1_000]
  expect saved.sale == [100, 100_200_000, 20 * ml, 8 * ml, 10, 5, 100 * ms, 1, 1, 0]
}

// The checksum covers every figure, so this fails if any of them moves.
test "a record of a lead, a curve, a leak and a fill has the checksum that it always had" {
  var tap = taught(), now: Time = 9_000 * ms
  tap.set_curve(calibrate([
    TestFill { pulses: 1, micros: 10 * ms, measured_ml: 2 },
    TestFill { pulses: 1, micros: 110 * ms, measured_ml: 3 },
  ]))

  _ = pulses(edit tap, 30, edit now)
  now = 10_000 * ms
  _ = tap.start(500, now)
  _ = pulses(edit tap, 10, edit now)
  _ = race_then(edit tap, 4, edit now)
  _ = tap.pause(now)
  expect now == 10_141 * ms and tap.sale?.remaining_ml() == 480
  expect (tap.totals.leaked_ml(), tap.totals.is_leaking, tap.totals.leaks) == (60, false, 1)
  expect tap.save().bytes[record_size - 6..] == [0x01, 0xce, 0x21, 0x8b, 0xbe, 0x01]
}

// The driver wrote this before orders could be changed, 200 pulses into an order of 1,000 ml.
const earlier_record = """
  01000000000000000000000000000000000000000000000000000000000000000000000000000000
  000000000000000080841e0000000000000000000000000080841e00000000000000000000000000
  80841e0000000000000000000000000080841e0000000000000000000000000080841e0000000000
  000000000000000080841e0000000000000000000000000080841e00000000000000000000000000
  80841e0000000000c800000000000000c80000000000000000000000000000000000000000000000
  0084d717000000000000000000000000000000000000000000000000000000000000000000000000
  0000000000000000000000000000000000000000000000000000000000000000e803000000000000
  804eb93b000000000084d717000000000000000000000000c8000000000000000000000000000000
  80841e000000000000000000000000000000000000000000010000000000000001255dd55301
  """

test "a record that an earlier version of the driver saved still restores" {
  bytes = codec.from_hex(earlier_record.replace("\n", "")) else panic("that isn't hex")
  tap = Dispenser.restore(usual, bytes, [])
  expect tap.sale?.phase == :paused(:power_cut) and tap.sale?.remaining_ml() == 600
  expect tap.sale?.target == 1_002_000_000 and tap.totals.pulses == 200
}

test "an old record whose order was lowered below its count still restores" {
  var tap = idle(simple), now: Time = 0
  _ = tap.start(100, now)
  _ = pulses(edit tap, 10, edit now)
  var saved = save_contents(edit tap)
  saved.sale[Int(sale.Field.ordered_ml)] = 1
  saved.sale[Int(sale.Field.target)] = 1_000_000
  tap = Dispenser.restore(tap.config, record.encode(saved).bytes, [])
  expect tap.collect() is some(Receipt { delivered_ml: 20, charged_ml: 1, .. })
}
