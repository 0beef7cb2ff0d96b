# fairmeasure
This package is a driver for a water kiosk with a pulse meter and a slow valve. Its job is to give each can its full measure while the mains pressure changes. It turns the meter's pulses into volumes, doesn't charge for those that it recognizes as air, and learns how early to close the valve. It reports milliliters delivered, interrupted fills and leaks, and can carry on after a power cut.

It touches no hardware and reads no clock. You tell it what happened and when, and set the valve to what it answers.

## Filling a can
Add the package to your project with `stet add PATH/TO/THIS/FOLDER kiosk/fairmeasure`. Then save this as fill.stet, and run it with `stet run fill.stet`.

```stet
import kiosk/fairmeasure { Config, Dispenser, TestFill, calibrate }

fn main() {
  // Five cans were filled and weighed, each at a steady rate. Most of the rates are slow ones.
  curve = calibrate([
    TestFill { pulses: 9_122, micros: 874_000_000, measured_ml: 21_832 },  // 1.5 liters a minute
    TestFill { pulses: 9_114, micros: 312_000_000, measured_ml: 20_716 },  // 4
    TestFill { pulses: 9_121, micros: 124_000_000, measured_ml: 20_412 },  // 10
    TestFill { pulses: 9_134, micros: 57_000_000, measured_ml: 20_427 },   // 22
    TestFill { pulses: 9_148, micros: 34_000_000, measured_ml: 20_571 },   // 38
  ])

  config = Config { racing_period: 3_000, coasting_pulses: 48, closing_micros: 3_000_000 }
  var driver = Dispenser(config, curve)

  // This loop stands for the meter's interrupt. Write each answer to the valve's pin.
  var now = 0
  var valve = driver.start(20_000, now)
  while valve is :open {
    now += 8_000
    valve = driver.pulse(now)
  }

  // And this stands for a timer.
  while driver.sale?.phase is some(:closing(_)) {
    now += 100_000
    valve = driver.tick(now)
  }

  if driver.collect() is some(receipt) {
    Console.print("{receipt.delivered_ml} ml delivered, {receipt.charged_ml} ml charged")
  }
}
```
This prints `20041 ml delivered, 20000 ml charged`. The extra is the *overfill*, a free 2 parts in 1,000 by default, which covers the meter's error. A can is *full* once its order and overfill have been counted. A fill that's canceled sooner is charged for its counted water, up to its order.

Water keeps flowing for a while after the valve is told to close. The *closing time*, `closing_micros`, is the longest that this takes. The driver closes early to allow for that water, and opens again for a *top-up* if too little came. config.stet explains each setting.

| Call | When to make it |
|-|-|
| `pulse(at)` | The meter's interrupt fires. |
| `tick(now)` | A timer fires, about ten times a second, even with no customer. |
| `start(ml, now)` | A customer has paid. |
| `pause(now)`, `resume(now)`, `cancel(now)` | A button is pressed. |
| `change_order(ml, now)` | The customer wants more or less. |
| `collect()` | A fill has finished. This gives its receipt, and frees the tap. |
| `set_curve(curve)` | You've calibrated the meter, and the last receipt has been collected. |
| `save()`, `Dispenser.restore(config, first, second)` | The routine under "Power cuts" says to save, or the power comes on. |

Read `driver.sale` for the current fill's phase and `remaining_ml()`, and `driver.totals` for the books. Times are microseconds on a clock that doesn't wrap, so widen a 32-bit timer first. Calls mustn't overlap, so mask the meter's interrupt around the others. A time, an order or a setting that's out of range panics.

**A fill pauses itself** when a tick or a pulse finds that the valve has been open for `dry_micros`, or 10 seconds by default, with no water. Its reason is `air` if any came in that time, and otherwise `no_water`.

**A change of order** gives the fill's new whole amount. So after `start(10_000, now)`, `change_order(20_000, later)` pours 20 liters in all, on one receipt. It's refused if there's no fill (`no_fill`), the can is full (`already_full`), the fill was canceled (`already_canceled`) or the new order is below `sale.delivered_ml()` (`already_poured`). If the change leaves the can full, an open valve closes at once and a paused fill finishes. Otherwise the fill carries on as it was. Prices and refunds are the kiosk's business.

**To try it without hardware,** `import kiosk/fairmeasure/simulation` has a `Kiosk` with mains, a valve and a meter. The demo calibrates one, and serves customers through changing pressure, air, a power cut and a leak. Run it from this folder:

    stet build demo/main.stet -o tmp/demo && tmp/demo

## Calibrating
A pulse's *period* is the time since the pulse before. A slow pulse holds more water than a fast one, and the *curve* gives the volume for each period. You make it from *test fills*, which are cans that you've weighed.
1. Begin with `Curve.flat(nanoliters_per_pulse)`, from the meter's data sheet.
2. Fill a whole can at each of five or more steady rates, from the slowest that the kiosk sees to the fastest. Crowd the rates toward the slow end, since evenly spread ones left simulated cans up to 23 ml short. Using only two left them up to about 100 ml short.
3. Weigh each to within half the overfill, which is 20 ml in 20 liters, and see that the valve doesn't drip into it first. Leave out the can itself, since a weight that was 1 kg heavy left cans at that rate 845 ml short.
4. Keep each `receipt.as_test_fill(measured_ml)`. That gives none for a fill that was interrupted, had air in it or missed pulses in a power cut.
5. Call `driver.set_curve(calibrate(fills))`, and save the driver.

Only a gross mistake is noticed. `as_test_fill` refuses a weight that's over four times the receipt's `delivered_ml`, or under a quarter of it. If the curve itself is that far out, go back to the data sheet's. `calibrate` fails if there are no fills, if no curve can hold one, or if one's volume per pulse is over four times another's.

## Air and leaks
Air spins the meter's rotor faster than water can. A pulse *races* if its period is under `racing_period`. The rotor then takes a while to slow down, so each race makes `coasting_pulses` more pulses due, and these are *coasting*. Racing and coasting pulses are booked as air, and all others as water. A closing valve slows air until it looks like water, so pulses in a fill's closing time don't use up those that are due.

Water belongs to the sale while the valve is open and for the closing time afterward. At any other time it's *leakage*, even during a pause.

A coasting pulse may really be water, so the driver notes what the curve gives for it, though nobody pays for it:
- It's *doubtful* if water would have belonged to the sale. Once a fill's doubtful pulses are worth more than `doubtful_allowance_ml`, or 1,000 ml by default, the valve closes and the fill pauses for `air`. Only starting or resuming renews this *allowance*. The can may hold more than was counted, so **have someone look at it before resuming.**
- It's *suspect* if water would have been leakage. The leak alarm, `totals.is_leaking`, is on while the leakage and suspect pulses since a can last got water are worth more than `leak_alarm_ml`, or 50 ml by default. So air alone can set it off. To see why it's on, read `totals.leaked_ml()` and `totals.suspect_ml()`, which count from when the driver was new.

## Power cuts
**The valve must close by itself without power,** since a restored driver takes it to be shut.

`driver.save()` gives a *record*, whose `bytes` are always `record_size` long, which is 358, and mean the same on every processor. The kiosk keeps records in two *slots*. A record's `number` counts from 1, and its `slot` is `first` if that's odd and `second` if it's even. Follow this saving routine:
1. **Write every record to its slot,** and finish that write before the next. If one fails, write the same record again. Writing one slot mustn't disturb the other, so on flash give each its own sector. Mask the interrupt for `save`, but not for the write.
2. **Save after each `start`, and before opening the valve.**
3. **Save straight after each `cancel` or `change_order`,** or a cut undoes it. If the call closes the valve, tell the valve first. **Money for either changes hands only after that record is written.**
4. **Save about once a second during a fill.**
5. **Save before and after `collect`.** Settle the receipt between the two, or a cut could lose it.
6. **Ignore a receipt whose `number` is already settled.** Fills are numbered from 1. A restored one keeps its number, and later ones go on from there.

```stet
import kiosk/fairmeasure { Config, Curve, Dispenser, record_size }

fn main() {
  config = Config { racing_period: 3_000, coasting_pulses: 48, closing_micros: 3_000_000 }
  var slots = [[u8(255); record_size]; 2]  // This stands for the kiosk's storage.

  var driver = power_on(config, slots)
  _ = driver.start(1_000, 0)
  save(edit driver, edit slots)  // Open the valve only once this is written.
  for n in 1..=250 {
    _ = driver.pulse(n * 10_000)
    if n % 100 == 0 { save(edit driver, edit slots) }
  }

  driver = power_on(config, slots)  // The power has failed, and come back.
  if driver.sale is some(fill) {
    Console.print("fill {fill.number} is {fill.phase}, with {fill.remaining_ml()} ml to go")
  }

  _ = driver.cancel(0)  // Tell the valve to close first.
  save(edit driver, edit slots)  // Give a refund only once this is written.
}

fn save(edit driver: Dispenser, edit slots: [[u8; record_size]; 2]) {
  record = driver.save()
  slots[Int(record.slot)] = record.bytes
}

fn power_on(config: Config, slots: [[u8; record_size]; 2]) -> Dispenser {
  Dispenser.restore(config, slots[0], slots[1]) catch e {
    Log.line("starting new books: {e}")
    Dispenser(config, Curve.flat(2_000_000))
  }
}
```
This logs that the slots began blank, and then prints `fill 1 is paused(power_cut), with 600 ml to go`. Whatever came after the last save is lost, so the last 100 ml here are free.

`restore` takes just the `record_size` bytes of each slot, and uses the *sound* record with the higher number, or the first on a tie. A record isn't sound if it's blank, has the wrong length, was partly written, fails its CRC-32 or holds figures that would break a rule. If neither is sound, it fails with `NoSoundRecord`. A new driver numbers its records and fills from 1 again, so give it blank slots, and forget which receipts were settled.

The curve, the totals, what counts toward the alarm, what was learned of the valve, the coasting pulses due and the fill all come back. A fill that was full or canceled is finished, and any other is paused. The clock may start again anywhere. New settings apply at once, except that a saved fill keeps its overfill.

## Measured limits
These figures come from the simulated kiosk. Unless they say otherwise, it was calibrated down to 1.5 liters a minute, and had 48 coasting pulses. A *froth* is air and water that alternate every few milliseconds.

### Surges can leave a can short
The first pulse after a stop in the flow looks slow, and so too large. So water whose period is more than twice the previous pulse's is worth the lesser of what the curve gives for the two periods. But surges of only a pulse or two still pass for a trickle, as do stops too brief to double a period, and calibrating down to a trickle makes that worse. **The can is then short but charged in full, and its receipt shows nothing wrong.** An order of 20 liters gets about this much:

| The main, in liters a minute | Pulses in a surge | Calibrated down to 1.5 | Down to 0.3 |
|-|-|-|-|
| 2 for 200 ms, then none for 800 ms | about 3 | a full can | a full can |
| 2 for 100 ms, then none for 800 ms | 1 or 2 | 19,860 ml | 16,300 ml |
| 2 for 50 ms, then none for 800 ms | 1 at most | 19,620 ml | 12,800 ml |
| 8 for 10 ms, then none for 800 ms | 1 at most | 18,780 ml | 12,250 ml |
| 2 for 200 ms, then none for 50 ms | about 3 | 19,890 ml | 19,730 ml |

### Slow air can be charged as water
Air that's too slow to race, as through a valve that has barely opened, is charged as water unless coasting pulses are due. Each froth here has 6 ms between each 1 ms of air, and other mixtures can be worse.

| The main | Valve leaks | Air charged as the valve opens | 20 liters short after five pauses | Air charged in a quick stop | Orders that can finish empty |
|-|-|-|-|-|-|
| Air | nothing | 40 ml | 0 ml | 220 ml | under 120 ml |
| Air | a twentieth | 110 ml | 0 ml | 1,050 ml | under 190 ml |
| Air | a tenth | 180 ml | 300 ml | 1,900 ml | under 270 ml |
| Air | an eighth | 220 ml | 500 ml | 2,350 ml | under 320 ml |
| Froth at 1.5 liters a minute | nothing | 90 ml | 0 ml | 400 ml | under 400 ml |
| Froth with no water | nothing | 190 ml | 350 ml | 450 ml | under 400 ml |
| Froth with no water | a tenth | 210 ml | 450 ml | 650 ml | under 450 ml |

- **As the valve opens,** air is charged until the rotor races. Once water comes, the coasting pulses give about 100 ml back.
- **Each resume into air can cost that again.** The five pauses above had no clear water until the last resume. If the air comes in mid-flow and each resume waits for water, the can is full even with a tenth leaking, and under 700 ml over.
- **A quick pause or cancel** closes the valve before the rotor has raced, so all the air in that closing is charged.
- **A small order can finish with an empty cup, and is charged in full.** A can that's resumed with that little left can finish as short. The driver has no smallest order or top-up, so choose what sizes to sell.

With 100 `coasting_pulses`, every can above is full after five pauses, but quick stops and small orders are no better. Each one gives away about 2 ml after every race, so keep their worth well under the allowance.

### Some water is given away
- A flow that's slower than any test fill goes on, and overfills. An order of 20 liters pours 21 at 1 liter a minute, and 31 at 0.3.
- Until the driver has learned its valve, a can gets all that passes in the closing time for free, which is about 300 ml at 15 liters a minute. So does one whose order is lowered to its count.
- A driver that pours only small orders may never learn its valve. One full can teaches it.
- Bursts of air can put a can over its count by the allowance, the pulse that passes it and what comes in the closing time, and by that again after each resume. With at least 100 ms of water between bursts, that's under 1,500 ml at 15 liters a minute, and under 2,000 ml at 40.
- Water that passes while the rotor races is limited only by `dry_micros`, which begins again whenever water is counted. So a fine froth can add many liters.
- Coasting pulses wait for the next flow, even hours later, and that customer gets about 100 ml free. At 0.6 liters a minute they outlast `dry_micros`, so a fill of clear water pauses for `air`.
- A power cut at 15 liters a minute leaves the can under 700 ml over.

### The leak alarm can be wrong
- Racing pulses aren't suspect, so a fine froth can hide a stuck valve. With 1 ms of air in every 6, one lost 12.5 liters in a minute with the alarm off.
- A drip that's too slow to turn the rotor is never seen.
- The routine doesn't save while the kiosk is idle, so a cut erases a leak that came since the last save, and its alarm.
- A cut of a second or less during a fill can raise the alarm on a sound valve, which is still closing when the driver comes back.

## What's proved
`stet prove` shows that these hold for any pulses, times, button presses and changes of order, in a new driver or a restored one. They stop at the driver's answers, so "water" and "air" are what it took each pulse for. Across a power cut, they cover only what was saved.

- **Charges.** A customer is never charged for air, for more than they ordered, or for more than was counted into their can. Once a closing valve has coasting pulses due, nothing more in that closing is charged. A fill that isn't canceled doesn't finish until its can is full.
- **Books.** Every pulse is booked to exactly one of a sale, air or leakage, by the rules above, including the one for surges. The total charged is the sum of the receipts, and is never more than was delivered. The totals count each receipt, each interrupted fill and each time that the alarm came on.
- **The valve.** It's never told to be open without a sale, for a full can or a canceled fill, or past the allowance. A fill pauses itself exactly when the dry time or the allowance says, and with the right reason. A short can that nothing has stopped is topped up.
- **A silent meter.** If the only calls are a `tick` every 100 ms, and no earlier call gave a time in the future, a fill pauses or finishes within `dry_micros`, twice the closing time and 0.3 seconds.
- **Pausing.** Once a fill is stopped, the valve stays shut until `resume`, and only `cancel` changes its reason. A paused fill can always be resumed, with exactly what remained when the valve had shut, unless its order was changed.
- **Canceling.** Nothing opens the valve for that fill again, and a tick after the closing time makes its receipt ready.
- **Changing the order.** A change is refused exactly when "Filling a can" says, and then changes nothing. One that's accepted does as that section says. It never alters the can's count or the totals, and never opens the valve itself.
- **Leaks.** The alarm is on exactly when "Air and leaks" says.
- **The curve.** It passes through its points, stays within two nanoliters of the straight lines between them, and is level beyond its ends. Only `set_curve` changes it, and only between sales. `as_test_fill` and `calibrate` refuse exactly what "Calibrating" says.
- **Records.** Saving changes nothing but the record's number. The record is sound under any settings, and brings back all that "Power cuts" lists, so long as no count of pulses, fills, alarms or records has passed 2^62. `restore` chooses between sound records as that section says, and its valve is always closed. A record with the wrong length or any one byte changed isn't sound.
- **Writes that are cut off.** However many there are, `restore` gives the driver as it was at the last write that finished. This assumes that the slots began as all zeros or all 255s, that each record is written before the next is made, and that a write goes from first byte to last. Other damage, as from flash that's erased first, is left to the CRC-32.
- **Panics and memory.** `pulse`, `tick`, `save` and `restore` always end and never allocate. No bytes make `restore` panic, and the others can only if a running total overflows, which for a volume takes nine billion liters.

The claims about one call are beside its code, and the laws that span several are in proofs/.

## What's only tested
Nothing has run on real hardware. `stet test --scripts` checks these, which aren't proved:
- The counted water matches the real water. The simulated kiosk's 20-liter cans come out full, and typically under 100 ml over.
- The driver learns when to close the valve, and a fill with flowing water reaches its end.
- The two tables of limits hold, as do the figures for bursts of air and a power cut. Most of the other figures were only measured.
- A receipt gives the right pulses and time for a test fill, and remembers having missed pulses in a cut. `calibrate` makes the right points of them, and its errors name the right fills.
- `change_order` gives the right one of its four refusals.
- A kiosk that follows the saving routine never loses a cancel or a change that money changed hands for.
- A record's bytes are laid out as record.stet says, and records from earlier versions still restore.
- The interrupt uses only integers. test/integers_only.sh looks for floating-point registers in the x86-64 code of `pulse` and `tick`, and needs `ar`, `nm` and `objdump`.

bench/main.stet times the interrupt over a year's 1.6 billion pulses, and has given from 9 to about 20 ns a pulse on x86-64 machines. NOTES.md has the rules for rarer cases.
