# fairmeasure
A driver for a water kiosk with a pulse meter and a slow valve. It turns each pulse into a volume by a curve made from test fills, and doesn't charge for the racing pulses of air. It learns how early to close the valve, and tops the can up if too little came through. It reports milliliters delivered, interrupted fills and leaks, and can carry on after a power cut.

It touches no hardware and reads no clock. You tell it what happened and when, and set the valve to what it answers.

## Using it
Add it to your project with `stet add PATH/TO/THIS/FOLDER kiosk/fairmeasure`.

```stet
import kiosk/fairmeasure { Config, Dispenser, TestFill, calibrate }

fn main() {
  curve = calibrate([
    TestFill { pulses: 8_900, micros: 40_000_000, measured_ml: 20_000 },
    TestFill { pulses: 8_400, micros: 600_000_000, measured_ml: 20_000 },
  ])

  config = Config { racing_period: 3_000, coasting_pulses: 48, closing_micros: 3_000_000 }
  var driver = Dispenser(config, curve)

  // This loop stands for the meter's interrupt. Write each answer to the valve's pin.
  var now = 0
  var valve = driver.start(20_000, now)
  while valve is :open {
    now += 8_000
    valve = driver.pulse(now)
  }

  // And this stands for a timer.
  while driver.sale?.phase is some(:closing(_)) {
    now += 100_000
    valve = driver.tick(now)
  }

  if driver.collect() is some(receipt) {
    Console.print("{receipt.delivered_ml} ml delivered, {receipt.charged_ml} ml charged")
  }
}
```
This prints `20042 ml delivered, 20000 ml charged`. The extra is the overfill, 2 parts in 1,000 by default, which covers the meter's error. config.stet explains each setting.

| Call | When |
|-|-|
| `pulse(at)` | In the meter's interrupt |
| `tick(now)` | About ten times a second, always |
| `start(ml, now)` | A customer has paid |
| `change_order(ml, now)` | The customer wants more or less, as shown below |
| `pause(now)`, `resume(now)`, `cancel(now)` | A button is pressed. A fill also pauses itself after 10 seconds with no water, or when the main sputters |
| `collect()` | To take a finished fill's receipt, and free the tap |
| `save()`, `Dispenser.restore(config, first, second)` | To carry on after a power cut, as shown below |
| `sale`, `totals` | To read the current fill's phase and `remaining_ml()`, or the volumes, pulses, interrupted fills and leak alarm so far |

Times are microseconds on a clock that doesn't wrap, so widen a 32-bit timer first. Calls mustn't overlap, so mask the meter's interrupt around the others.

**To calibrate,** begin with `Curve.flat(nanoliters_per_pulse)` from the meter's data sheet. Fill a whole can at each of five or more steady rates, weigh it, and keep `receipt.as_test_fill(measured_ml)`. Then call `driver.set_curve(calibrate(fills))`, and save the driver, whose record has the curve. The driver only notices a gross mistake, so:
- Spread the rates from the slowest flow that the kiosk sees to the fastest. A flow that's slower than any test fill goes on, since a trickle may be all that there is that day. The curve is level beyond its ends, so that flow overfills. Calibrated down to 1.5 liters a minute, the simulated kiosk pours 21 liters for an order of 20 at 1 liter a minute, and 31 at 0.3. But calibrating down to a trickle has a cost too, as "When the main surges" shows.
- Don't stop at two, as the short example above does. On the simulated kiosk, that leaves a can up to about 100 ml short at the rates between them.
- Weigh to within half the overfill, which is 20 ml in a 20-liter can, and check that the valve doesn't drip into the can first.

**A mistyped weight** is refused in two places, and exactly four times passes in both:
- `as_test_fill` gives none if `measured_ml` is more than four times the receipt's `delivered_ml`, or less than a quarter of it. It also gives none for a fill that was interrupted, had air in it or was restored from before its valve had shut. A curve that's itself that far out gets true weights refused, so go back to the data sheet's.
- `calibrate` fails with `inconsistent(smallest, largest)` if one fill's volume per pulse is more than four times another's. Those are positions in your list, from 0, each the first among equals. `no_fills` and `impossible(position)` come first.

Smaller slips get through, as do hand-written fills that are all wrong alike.

**To try it without hardware,** `import kiosk/fairmeasure/simulation` has a `Kiosk` with mains, a valve and a meter. The demo calibrates one, and serves customers through changing pressure, air, a pause and a leak:

    stet build demo/main.stet -o tmp/demo && tmp/demo

## Changing the order
`driver.change_order(ml, now)` makes `ml` the fill's whole amount, and answers with what the valve should be told. So after `start(10_000, now)`, `change_order(20_000, later)` gives 20 liters in all, on one receipt. The new order has the same range as for `start`, may be larger or smaller, and may be changed again. Prices and refunds are the kiosk's business.
- What remains, and the receipt's order and charge, follow the new order. The overfill is worked out afresh, by the present setting.
- A fill that's pouring goes on pouring, and one that's paused stays paused for its reason. One that's closing goes on closing, and is topped up as usual if it's then short.
- The fill keeps its number and its counts. A change isn't an interruption, and renews neither `dry_micros` nor the doubtful allowance.
- It fails with `no_fill`, `already_full` or `already_canceled`, or else with `already_poured` if the new order is below `sale.delivered_ml()`. Exactly that much is accepted. A refusal changes nothing. Money changes hands only once the change has been accepted and its record is written, as "Power cuts" says.

**If the can already has the new order and its overfill, it's full.** An open valve closes at once, a paused fill finishes, and the order can't be changed again. An order that's lowered to the count usually still lacks its overfill, so the fill pours that, or stays paused until it's resumed or canceled. Either way, **what passes while the valve then closes is free**, which on the simulated kiosk is about 300 ml at 15 liters a minute.

## Power cuts
**The valve must close by itself without power.** A restored driver takes it to be shut already.

`driver.save()` gives a record: its `bytes`, its `number`, counting from 1, and its `slot`, which is `first` for odd numbers and `second` for even ones. There are always `record_size` bytes, which is 358, and they mean the same on every processor. The kiosk stores them, by this routine:
1. **Write every record to its slot,** and finish that write before the next. If one fails, write the same record again. Writing one slot mustn't disturb the other, so on flash give each its own sector. Mask the interrupt for `save`, but not for the write.
2. **Save after each `start`, and before opening the valve.**
3. **Save straight after each `cancel` or `change_order`,** or a cut undoes it. If the call closes the valve, tell the valve first. **Money for either changes hands only after that record is written.**
4. **Save about once a second during a fill.**
5. **Save before and after `collect`.** Settle the receipt between the two, or a cut could lose it.
6. **Ignore a receipt whose `number` is already settled.** Fills are numbered from 1. A restored one keeps its number, and later ones go on from there.

```stet
import kiosk/fairmeasure { Config, Curve, Dispenser, record_size }

fn main() {
  config = Config { racing_period: 3_000, coasting_pulses: 48, closing_micros: 3_000_000 }
  var slots = [[u8(255); record_size]; 2]  // This stands for the kiosk's storage.

  var driver = power_on(config, slots)
  _ = driver.start(1_000, 0)
  save(edit driver, edit slots)  // Open the valve only once this is written.
  for n in 1..=250 {
    _ = driver.pulse(n * 10_000)
    if n % 100 == 0 { save(edit driver, edit slots) }
  }

  driver = power_on(config, slots)  // The power has failed, and come back.
  if driver.sale is some(fill) {
    Console.print("fill {fill.number} is {fill.phase}, with {fill.remaining_ml()} ml to go")
  }

  _ = driver.cancel(0)  // Tell the valve to close first.
  save(edit driver, edit slots)  // Give a refund only once this is written.
}

fn save(edit driver: Dispenser, edit slots: [[u8; record_size]; 2]) {
  record = driver.save()
  slots[Int(record.slot)] = record.bytes
}

fn power_on(config: Config, slots: [[u8; record_size]; 2]) -> Dispenser {
  Dispenser.restore(config, slots[0], slots[1]) catch e {
    Log.line("starting new books: {e}")
    Dispenser(config, Curve.flat(2_000_000))
  }
}
```
This prints `fill 1 is paused(power_cut), with 600 ml to go`.

**What came after the last save is lost.** So that water is free, as the last 100 ml are above, and so is what passes while the valve closes. A receipt that was collected may come again. On the simulated kiosk, a cut at 15 liters a minute leaves the can under 700 ml over.

`restore` uses the sound record with the higher number, or the first on a tie, and numbering goes on from there. Give it just the `record_size` bytes of each slot. A record isn't sound if it's blank, has the wrong length, was partly written, fails its CRC-32 or holds figures that would break a rule. If neither is sound, it fails with `NoSoundRecord`. A new driver numbers its records and fills from 1 again, so give it blank slots, and forget which numbers were settled.
- The curve, the totals, what counts toward the leak alarm, what was learned of the valve, the coasting pulses still due and the fill come back exactly. A closing that was still being measured teaches nothing.
- The clock may start again anywhere, and the next pulse is timed as a new driver's first is.
- The settings may be new, and apply at once, except that a saved fill keeps its overfill. If a lower limit turns the leak alarm on, that counts as its coming on.
- A fill that was full or canceled comes back finished. One that was closing or paused for a reason is paused for that reason, and otherwise one that's past its doubtful allowance is paused for `air`. Any other is paused for `power_cut`, and counts as interrupted. Water is leakage until a `start` or a `resume`.

## When the main surges
A slow pulse holds more water than a fast one, and the first pulse after a stop in the flow looks slow. So a pulse of water whose period is more than twice the previous pulse's is worth the lesser of what the curve gives for those two periods.

**Surges of only a pulse or two still pass for a trickle, and calibrating down to a trickle makes that worse.** So do stops that are too brief to double a period. The can is then short, but it's charged in full, and its receipt shows nothing wrong. This is about what an order of 20 liters gets on the simulated kiosk:

| The main, in liters a minute | Pulses in a surge | Calibrated down to 1.5 | Down to 0.3 |
|-|-|-|-|
| 2 for 200 ms, then none for 800 ms | about 3 | a full can | a full can |
| 2 for 100 ms, then none for 800 ms | 1 or 2 | 19,860 ml | 16,300 ml |
| 2 for 50 ms, then none for 800 ms | 1 at most | 19,620 ml | 12,800 ml |
| 8 for 10 ms, then none for 800 ms | 1 at most | 18,780 ml | 12,250 ml |
| 2 for 200 ms, then none for 50 ms | about 3 | 19,890 ml | 19,730 ml |

## When the main sputters
Timing can't always tell water from air. A pulse is *doubtful* if it's booked as air, didn't itself race, and would have belonged to the sale had it been water. It's worth what the curve gives for its period, and is never charged for.

Once a fill's doubtful pulses are worth more than `doubtful_allowance_ml`, which is 1,000 by default, the valve closes on that pulse and the fill pauses for `air`. Starting or resuming renews the allowance. Water and top-ups don't.

A closing valve slows air until it looks like water, so coasting isn't used up during a fill's closing time, whatever closed the valve. While coasting pulses are due, every pulse in that time is air, and is doubtful unless it races. They're used up again once the closing time is over or the fill resumes.

**So a can may exceed its count by the allowance, the pulse that passes it, and what comes through while the valve closes. Each resume allows that again,** so have someone look at the can first, and don't resume automatically. On the simulated kiosk, with at least 100 ms of water between bursts of air, the excess is under 1,500 ml at 15 liters a minute, and under 2,000 ml at 40.

That limit leaves out water that passes while the rotor races, as in a fine froth. Froth gets no limit beyond `dry_micros`, the 10 seconds with no water. Those begin again whenever water is counted, so froth can still add many liters.

A race isn't forgotten at rest, since that errs toward the customer. Its coasting pulses wait for the next flow, even hours later, and on the simulated kiosk that customer gets about 100 ml free. At 0.6 liters a minute they outlast `dry_micros`, so a fill of clear water pauses for `air`.

## The leak alarm
Water that passes the shut valve is leakage. A pulse is *suspect* if it's booked as air, didn't itself race, and would have been leakage had it been water. It's worth what the curve gives for its period. It stays air, so nobody pays for it.

`totals.is_leaking` is true while leakage and suspect pulses together, since a can last got water, are worth more than `leak_alarm_ml`, which is 50 by default. Air alone may set it off, since a shut valve should pass nothing. To see why it's on, read `totals.leaked_ml()` and `totals.suspect_ml()`, which both count from when the driver was new, and round down.

Racing pulses aren't suspect, so water that leaks while the rotor races doesn't count toward the alarm. **A fine froth can hide a stuck valve.** With 1 ms of air in every 6, the simulated kiosk loses 12.5 liters in a minute with the alarm off.

## When air passes for water
Air that's too slow to race, as when it blows through a valve that has barely opened, is counted and charged as water unless coasting pulses are due. A worn valve or a froth makes that worse. These limits were measured on the simulated kiosk, calibrated down to 1.5 liters a minute, with 48 coasting pulses. Each froth has 6 ms between each 1 ms of air, and other mixtures can be worse.

| The main | Valve leaks | Air charged as the valve opens | 20 liters short after five pauses | Air charged in a quick stop | Orders that can finish empty |
|-|-|-|-|-|-|
| Air | nothing | 40 ml | 0 ml | 220 ml | under 120 ml |
| Air | a twentieth | 110 ml | 0 ml | 1,050 ml | under 190 ml |
| Air | a tenth | 180 ml | 300 ml | 1,900 ml | under 270 ml |
| Air | an eighth | 220 ml | 500 ml | 2,350 ml | under 320 ml |
| Froth at 1.5 liters a minute | nothing | 90 ml | 0 ml | 400 ml | under 400 ml |
| Froth with no water | nothing | 190 ml | 350 ml | 450 ml | under 400 ml |
| Froth with no water | a tenth | 210 ml | 450 ml | 650 ml | under 450 ml |

- **As the valve opens,** air is charged until the rotor races. Once water comes, the coasting pulses give about 100 ml back.
- **Each resume into air can cost that again,** since froth, or air through a worn valve, uses up the coasting pulses before the rotor races. The five pauses above had no clear water until the last resume. If the air comes in mid-flow, and each resume waits for the water, the can is full even with a tenth leaking, and under 700 ml over.
- **A quick pause or cancel** closes the valve before the rotor has raced, so the air in that whole closing is charged, and nothing makes up for it.
- **A small order can finish with an empty cup, or nearly, and is charged in full.** Its valve closes early in the same way. A can that's resumed with that little left can finish as short. There's no smallest order or top-up, so the kiosk chooses what sizes to sell.

**More `coasting_pulses` help where the rotor races and water follows.** With 100, every can above is full after five pauses. Each one gives away about 2 ml after every race, and counts toward the doubtful allowance, so keep their worth well under that. They do nothing for air that comes before the first race, so they don't cure a quick stop or a small order.

## What's proved
These hold for any pulses, times, button presses and changes of order, in a new driver or a restored one. A customer's order is the latest that wasn't refused, and a can is full once that order and its overfill have been counted. "Water" and "air" here are what the driver took each pulse for, which the sections above show can be wrong.

**Across a power cut, they cover only what was saved.** A restored driver goes on from its record. So a `cancel` or a change of order that wasn't saved is undone, which is why the routine saves at once, and a receipt may come twice.

### Charges and books
- A pulse that's classified as air adds nothing to the can or the charge. It's air exactly if it came sooner than `racing_period` after the last, or while coasting pulses were due. A race makes `coasting_pulses` of them due, and any other pulse uses one up, except that no pulse in a fill's closing time leaves fewer due.
- Once a closing valve has coasting pulses due, nothing more in that closing is counted into the can or charged.
- A customer is never charged for more than they ordered, or for more than the water booked to their sale.
- Every pulse is booked to exactly one of a sale, air or leakage, and no other call changes those accounts. The total charged is the sum of the receipts, and never more than the total delivered.
- `fills` counts the receipts collected, and `interrupted_fills` counts those whose fill was ever paused or canceled before its can was full.
- A fill and its receipt have the number that follows the count of receipts collected.

### The curve
- A sale's or a leak's pulse is booked at what your curve gives for its period, which is the time since the previous pulse of any kind. If that's more than twice the previous pulse's period, it's booked at the lesser of what the curve gives for the two. So such a gap never makes it count for more than at the previous pace.
- A period counts as a minute if it's longer, or if the pulse is a new or restored driver's first, and as 0 if its time is out of order.
- Only `set_curve` changes the curve, and only between sales.
- A curve passes through its points, stays within two nanoliters of the straight lines between them, and is level beyond its ends.
- `as_test_fill` gives a test fill exactly if the receipt shows no interruption, no air and no pulses missed in a power cut, and the weight is from a quarter of its `delivered_ml` to four times it.
- `calibrate` refuses a list exactly if it's empty, has a fill that no curve can hold, or has one whose volume per pulse is more than four times another's. The error is `inconsistent` exactly if that last is its only fault.

### The valve
- A fill that isn't canceled doesn't finish until its whole order has been counted.
- The driver never says to open the valve without a sale, for a canceled one, or for a can that has its order and overfill.
- The valve is never open once more than the allowance of doubtful water has passed since the fill was started or last resumed. A doubtful pulse is booked as air, and adds nothing to the can's count or the charge.
- The valve closes on the first tick or pulse of air that finds it has been open for `dry_micros` with no water. The reason is `air` if any came in that time, and otherwise `no_water`.
- A fill pauses itself only for such a dry spell or for passing the allowance, whose reason is `air`. Exactly the allowance doesn't stop it. A can that's short after an early closing, and that nothing has stopped, is topped up.
- If the meter falls silent, and the only calls are a `tick` every 100 ms, the fill pauses or finishes within `dry_micros`, twice `closing_micros` and 0.3 seconds. This one assumes that no earlier call gave a time in the future.

### Buttons and changes of order
- After `pause`, or once a fill has paused itself, the valve stays shut until `resume`, even if a top-up was due. A tick after the closing time finds the fill paused, or finished if its can is full or it was canceled.
- `pause` changes nothing in a fill that `air`, `no_water`, `power_cut` or an earlier pause has already stopped, even if its valve is still closing. Until `resume`, only `cancel` changes that fill's reason.
- After `cancel`, nothing opens the valve for that fill again, and a tick after the closing time makes its receipt ready.
- Pausing and resuming don't change what remains. Once the valve has shut for a pause, no pulse changes it either. A paused fill can always be resumed, until it's canceled or a change of order leaves its can full.
- `change_order` is refused exactly if there's no fill, the fill is full or canceled, or the new order is below the whole milliliters counted into the can, and then it changes nothing. It never alters the water counted into the can, the totals or what was learned of the valve, and never opens the valve itself, though a top-up may follow.
- An accepted change gives the fill its new order, with the present overfill. It keeps its number, counts, interruption, dry time and doubtful water. It keeps its phase too, unless the can is then full, when a pouring fill starts to close and a paused one finishes.

### Leaks
- The leak alarm is on exactly while the leakage and the suspect pulses since a can last got water are worth more than `leak_alarm_ml`, and `leaks` counts the times that it came on.
- A suspect pulse is booked as air, and adds nothing to leakage, a can, a charge or a fill's doubtful water. It adds its worth to the suspect total, which nothing else changes.

### Records
- `save` changes nothing but the next record's number. Its record is sound under any settings, and brings back all that "Power cuts" lists, so long as the driver has counted no more than 2^62 pulses, fills, alarms or records.
- A restored fill has exactly the remaining amount that was saved. Whatever the slots hold, a restored driver's valve is closed, and its fill is paused or finished.
- `restore` uses the sound record with the higher number, or the first on a tie, and fails only if neither is sound. A record with the wrong length or any one byte changed isn't sound.
- However many writes are cut off, `restore` gives the driver as it was at the last one that finished. This assumes that the slots began as all zeros or all 255s, that each record is written to its slot before the next is made, and that a write replaces a slot's bytes from first to last. Other damage, as from flash that's erased first, gets through no more often than with a CRC-32, which isn't proved.

### Panics and memory
- `save` and `restore` always end and never allocate. No bytes make `restore` panic, and `save` can only if the record's number overflows.
- `pulse` and `tick` always end, never allocate, and can't panic unless a running total overflows, which takes nine billion liters.

### Where the proofs stop
The proofs stop at the driver's answers. Calling `tick`, keeping calls from overlapping, storing the records and moving the valve are up to you. The ranges of times, orders and settings are checked at run time, and one that's out of range panics. The laws are in proofs/.

## What's only tested
- That the counted water matches the real water. Whole fills are run on the simulated kiosk, whose 20-liter cans come out full and typically under 100 ml over. Nothing has run on real hardware.
- How `calibrate` turns test fills into a curve's points, which fills its errors name, and the counts of pulses and the time that a receipt gives for a test fill.
- Which of its four refusals `change_order` gives, and that records from earlier versions of the driver still restore.
- That a kiosk that follows the saving routine never loses a cancel or a change that money changed hands for.
- The prediction, how it's learned, and that a fill with flowing water reaches its end.
- That a record's bytes are laid out as record.stet says, and that a receipt remembers that its fill was restored from before the valve had shut.
- How much real water a sputtering main or a power cut adds, how much air passes for water, and how short surges leave a can.
- That the interrupt uses only integers. test/integers_only.sh builds `pulse` and `tick` for x86-64, and fails if they or anything that they call, short of a panic's handler, use a floating-point register. It needs `ar`, `nm` and `objdump`, and doesn't look at other processors' code.

bench/main.stet times the interrupt at about 9 ns a pulse on one x86-64 machine, over a year's 1.6 billion pulses.
