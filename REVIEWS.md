# Reviews

## 2027-01-08, at f9116ee
One bug, which isn't in `change_order`. Below, "calibrated" means the simulated kiosk after test fills at 1.5, 4, 10, 22 and 38 liters a minute, and eight cans.

### What was tried
All of it ran from a separate project that added this package.
- README.md's two examples print what it says, and the demo runs.
- Two million random calls matched a model in Python, on every answer, phase, remaining amount, charge and count. They had 86,000 accepted changes of order, times out of order, and 26,000 restores, with torn writes and new settings. The model took the driver's word for when to close early.
- 20,000 calibrated fills of clear water, with random changes of order, pauses and pressures, left no can short. Nor did raising the order at each 20 ms of a closing, or calibrating from fills whose orders were changed.
- A power cut at each 100 ms of a can, at 15 liters a minute, left it 26 to 582 ml over. Air that arrived at each 5 ms of a closing left no can short. 7,000 sputtering mains, with at least 100 ms of water between bursts, kept to README.md's limits.
- Fine froth, a main full of air, flows of 0.1 to 50 liters a minute, and `calibrate` on a million fills.

### Bug: froth on a weak main leaves the can short, and shorter with each resume
**Input.** Order 20 liters from a main that repeats 5 ms of `:water(1.5)` and 1 ms of `:air`. When the fill has paused for `air`, resume it, and let it finish on `:water(15.0)`.

**Right answer.** A full can. The rotor races here, and for that case README.md says that under 40 ml of air is charged as water, "and the coasting pulses make up for it once water comes". It warns only of tiny orders, a quick pause or cancel, and a can that's resumed near its end. With steady air the promise holds: 38 ml are counted, and the can gets 20,056 ml even after ten resumes.

**What happened.** Each of these calibrated cans was charged for 20,000 ml:

| Between each 1 ms of air | In the can after one pause | After five, with froth until the last |
|-|-|-|
| 5 ms of `:water(1.5)` | 19,938 ml | 19,562 ml |
| 6 ms of `:water(1.5)` | 19,900 ml | 19,474 ml |
| 6 ms of `:water(2.0)` | 19,938 ml | 19,603 ml |
| 5 ms of `:water(0.0)` | 19,751 ml | 18,910 ml |

On the second of those mains, an order of 300 ml finishes uninterrupted and charged in full, with 10 ml in the cup. Cans came out full with such froth at 5 liters a minute, and on a dry main with bursts of 10 to 200 ms.

This needs no calibration. It books 1,881 pulses as air, and charges 235 ml for an empty can:
```stet
var kiosk = Kiosk(:air), driver = Dispenser(simulation.config, simulation.data_sheet_curve())
_ = driver.start(20_000, 0)
for ms in 0..20_000 {
  kiosk.supply = if ms % 6 == 5 { :air } else { :water(0.0) }
  kiosk.run(edit driver, 1ms)
}

_ = driver.cancel(kiosk.now)
receipt = kiosk.finish(edit driver)
```

### Gaps for the owner to decide
README.md or NOTES.md allows each of these, but each could hurt someone. The figures are from the calibrated kiosk.
1. **An order can be lowered below what's in the can.** At 19 liters, a change to 1 ml gave 19,280 ml for a charge of 1 ml. A slip can't be undone either: after 2,000 was typed for 20,000, the correction was refused as `already_full`, and 5,125 ml were charged as 2,000.
2. **Checking `delivered_ml()` first doesn't stop all the free water.** With 995 ml counted, lowering 20 liters to 1,000 ml passes that check. The can got 1,298 ml at 15 liters a minute and 1,759 at 38, for a charge of 1,000. A cancel charges for that overrun.
3. **A cut before the next save undoes a cancel or a change.** A 10-liter fill that was canceled at 4,827 ml came back paused for `power_cut`, and once resumed was charged for 10,000. One that was raised to 20 liters came back as 10. The routine has no save after `cancel`, and README.md says to take more money once a change is accepted, which is before it's saved.
4. **A paused fill that's lowered to exactly its `delivered_ml()` doesn't finish.** That's the natural change for a can that turns out too small. It stays paused with 0 ml remaining, and resuming adds about 40 ml, so the attendant has to cancel after all.
5. **A small order on a main full of air is charged for an empty cup.** Orders of 1, 50 and 100 ml all finished, with no interruption.
6. **A trickle or a froth overfills.** An order of 20 liters poured 31 at 0.3 liters a minute, and 92 at 0.15. With 1 ms of air in every 6, at 40 liters a minute, the can had 6,143 ml when the fill paused, and 139 were counted.
7. **Some leaks raise no alarm.** A stuck valve lost 12.5 liters in a minute of froth. A drip of 75 ml a minute, or 108 liters a day, doesn't turn the rotor at all, which no driver could see and README.md doesn't mention.
