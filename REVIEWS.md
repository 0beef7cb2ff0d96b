# Reviews

## 2027-01-08, at f9116ee
One bug, which isn't in `change_order`. Below, "calibrated" means the simulated kiosk after test fills at 1.5, 4, 10, 22 and 38 liters a minute, and eight cans.

### What was tried
All of it ran from a separate project that added this package.
- README.md's two examples print what it says, and the demo runs.
- Two million random calls matched a model in Python, on every answer, phase, remaining amount, charge and count. They had 86,000 accepted changes of order, times out of order, and 26,000 restores, with torn writes and new settings. The model took the driver's word for when to close early.
- 20,000 calibrated fills of clear water, with random changes of order, pauses and pressures, left no can short. Nor did raising the order at each 20 ms of a closing, or calibrating from fills whose orders were changed.
- A power cut at each 100 ms of a can, at 15 liters a minute, left it 26 to 582 ml over. Air that arrived at each 5 ms of a closing left no can short. 7,000 sputtering mains, with at least 100 ms of water between bursts, kept to README.md's limits.
- Fine froth, a main full of air, flows of 0.1 to 50 liters a minute, and `calibrate` on a million fills.

### Bug: froth on a weak main leaves the can short, and shorter with each resume
**Input.** Order 20 liters from a main that repeats 5 ms of `:water(1.5)` and 1 ms of `:air`. When the fill has paused for `air`, resume it, and let it finish on `:water(15.0)`.

**Right answer.** A full can. The rotor races here, and for that case README.md says that under 40 ml of air is charged as water, "and the coasting pulses make up for it once water comes". It warns only of tiny orders, a quick pause or cancel, and a can that's resumed near its end. With steady air the promise holds: 38 ml are counted, and the can gets 20,056 ml even after ten resumes.

**What happened.** Each of these calibrated cans was charged for 20,000 ml:

| Between each 1 ms of air | In the can after one pause | After five, with froth until the last |
|-|-|-|
| 5 ms of `:water(1.5)` | 19,938 ml | 19,562 ml |
| 6 ms of `:water(1.5)` | 19,900 ml | 19,474 ml |
| 6 ms of `:water(2.0)` | 19,938 ml | 19,603 ml |
| 5 ms of `:water(0.0)` | 19,751 ml | 18,910 ml |

On the second of those mains, an order of 300 ml finishes uninterrupted and charged in full, with 10 ml in the cup. Cans came out full with such froth at 5 liters a minute, and on a dry main with bursts of 10 to 200 ms.

This needs no calibration. It books 1,881 pulses as air, and charges 235 ml for an empty can:
```stet
var kiosk = Kiosk(:air), driver = Dispenser(simulation.config, simulation.data_sheet_curve())
_ = driver.start(20_000, 0)
for ms in 0..20_000 {
  kiosk.supply = if ms % 6 == 5 { :air } else { :water(0.0) }
  kiosk.run(edit driver, 1ms)
}

_ = driver.cancel(kiosk.now)
receipt = kiosk.finish(edit driver)
```

### Gaps for the owner to decide
README.md or NOTES.md allows each of these, but each could hurt someone. The figures are from the calibrated kiosk.
1. **An order can be lowered below what's in the can.** At 19 liters, a change to 1 ml gave 19,280 ml for a charge of 1 ml. A slip can't be undone either: after 2,000 was typed for 20,000, the correction was refused as `already_full`, and 5,125 ml were charged as 2,000.
2. **Checking `delivered_ml()` first doesn't stop all the free water.** With 995 ml counted, lowering 20 liters to 1,000 ml passes that check. The can got 1,298 ml at 15 liters a minute and 1,759 at 38, for a charge of 1,000. A cancel charges for that overrun.
3. **A cut before the next save undoes a cancel or a change.** A 10-liter fill that was canceled at 4,827 ml came back paused for `power_cut`, and once resumed was charged for 10,000. One that was raised to 20 liters came back as 10. The routine has no save after `cancel`, and README.md says to take more money once a change is accepted, which is before it's saved.
4. **A paused fill that's lowered to exactly its `delivered_ml()` doesn't finish.** That's the natural change for a can that turns out too small. It stays paused with 0 ml remaining, and resuming adds about 40 ml, so the attendant has to cancel after all.
5. **A small order on a main full of air is charged for an empty cup.** Orders of 1, 50 and 100 ml all finished, with no interruption.
6. **A trickle or a froth overfills.** An order of 20 liters poured 31 at 0.3 liters a minute, and 92 at 0.15. With 1 ms of air in every 6, at 40 liters a minute, the can had 6,143 ml when the fill paused, and 139 were counted.
7. **Some leaks raise no alarm.** A stuck valve lost 12.5 liters in a minute of froth. A drip of 75 ml a minute, or 108 liters a day, doesn't turn the rotor at all, which no driver could see and README.md doesn't mention.

## 2027-01-08, at b5952e0
A second review, of what the first left out. It found two more bugs, and both leave a can short but charged in full. The first review's bug is still open.

### What was tried
All of it ran on the simulated kiosk, from a separate project that added this package.
- Mains that stop and start with no air in them, under eight different sets of test fills.
- A worn valve together with air, a kiosk that sells only small orders, a main that fails during a closing, very brief power cuts, and a cut while a leak goes on.
- Nothing was wrong in 120 calibrations from 5 to 30 shuffled rates between 1.5 and 38 liters a minute, half of them with weights up to 20 ml out. None of their 2,400 cans was short, and reversing the list changed no volume that was sampled.
- Nor was anything short in 720 orders of 100 ml to 5 liters on a steady main, or in cans that were paused 30 times.

### Bug 1: a main that comes in surges leaves the can short, by liters if it was calibrated down to a trickle
**Input.** Calibrate as README.md says, "from the slowest flow that the kiosk sees". Then order 20 liters from a main whose water stops and starts, with no air and a sound valve.
```stet
var kiosk = Kiosk(:water(0.0)), driver = Dispenser(simulation.config, simulation.data_sheet_curve())
var fills = List<TestFill>()
for rate in [0.3, 4.0, 10.0, 22.0, 38.0] {
  kiosk.supply = :water(rate)
  receipt = kiosk.fill(edit driver, 20_000) else panic("paused")
  fills.push(receipt.as_test_fill(kiosk.can_ml.to_int_clamped(0, 99_999)) else panic("refused"))
}

driver.set_curve(calibrate(fills))
_ = driver.start(20_000, kiosk.now)
kiosk.can_ml = 0.0
while driver.sale?.phase != :finished {
  kiosk.supply = :water(2.0)
  kiosk.run(edit driver, 1s)
  kiosk.supply = :water(0.0)
  kiosk.run(edit driver, 1s)
}
```

**Right answer.** A full can, or else a fill that says something went wrong. SPEC.md has each can get its full measure though the pressure changes. README.md warns of short cans only from air or a poor calibration, and says that a flow slower than any test fill overfills.

**What happened.** Every receipt showed at least 20,040 ml delivered, 20,000 charged, no air and no interruption. So nothing warns the customer or the kiosk. This is what was in the can, by the rate of the slowest test fill:

| The main, in liters a minute | Slowest 1.5 | Slowest 1 | Slowest 0.3 |
|-|-|-|-|
| 2, steady | 20,041 ml | 20,038 ml | 20,040 ml |
| 2 for 2 s, then none for 2 s | 20,027 ml | 19,988 ml | 19,641 ml |
| 2 for 1 s, then none for 1 s (the code above) | 20,011 ml | 19,944 ml | **19,261 ml** |
| 2 for 200 ms, then none for 800 ms | 19,896 ml | 19,567 ml | **16,714 ml** |
| 4 for 100 ms, then none for 100 ms | 19,683 ml | 19,471 ml | 19,459 ml |
| 15 for 200 ms, then none for 800 ms | 19,985 ml | 19,937 ml | 19,500 ml |

The flow needn't jump. With test fills at 0.3 and the usual five rates, one that swells smoothly to 2 liters a minute and dies away, for half of each second, gave 18,286 ml. Calibrating down to 0.3 is also README.md's cure for the trickle that overfills, in the first review's gap 6.

### Bug 2: with a worn valve, each pause for air leaves the can shorter
**Input.** Take the calibrated kiosk, and set `valve_leak`, which the demo sets to 0.1. Order 20 liters at 15 liters a minute, and after 10 seconds fill the main with steady `:air`. When the fill has paused itself, bring the water back and resume.

**Right answer.** A full can. The rotor races for 10 seconds, and for that case README.md says that under 40 ml of air is charged, and is made up for. It says nothing of a worn valve charging for air, and NOTES.md lets sales go on with one. Unlike the first review's bug, this needs no froth or weak main.

**What happened.** Each can was charged for 20,000 ml:

| `valve_leak` | In the can after one pause | After five, with 10 s of water before each |
|-|-|-|
| 0 | 20,096 ml | 20,377 ml |
| 0.02 | 19,958 ml | 19,656 ml |
| 0.05 | 19,746 ml | 18,556 ml |
| 0.1 | 19,377 ml | **16,654 ml** |

At 0.02 and 0.05 the leak alarm never came on during the fill. At 0.13 and 0.2, cans came out full.

This needs no calibration. It books 27,019 pulses as air, and finishes with 800 ml charged for an empty cup:
```stet
var kiosk = Kiosk(:air), driver = Dispenser(simulation.config, simulation.data_sheet_curve())
kiosk.valve_leak = 0.1
receipt = kiosk.fill(edit driver, 800)
```

### More gaps for the owner to decide
README.md or NOTES.md allows each of these.
1. **A likely slip in one weight cheats every customer at that rate.** With the test fill at 10 liters a minute entered 1 kg heavy, as if the can itself were weighed too, an order of 20 liters got 19,171 ml. With it 9 kg heavy, from one wrong digit, the order got 14,174. Neither weight was refused.
2. **A cut erases a leak that came between customers.** The routine has no save while the kiosk is idle. After a night with `valve_leak` at 0.1, the totals had 719 liters leaked and one alarm. After a cut they had neither.
3. **A kiosk that sells only small orders never learns its valve.** After 100 fills at 38 liters a minute, the lead was still 0, and an order of 1 liter got 1,763 ml. At 15 liters a minute, 250 ml got 551. One full can teaches it, as the test fills do if the same driver pours them.
4. **A main that fails during one closing overfills the next dozen cans.** At 30 liters a minute the next can was 474 ml over, and the twelfth 82.
5. **A brief power cut raises the leak alarm on a sound valve.** A cut of 100 ms to 1 s during a fill booked 302 to 105 ml as leakage, since the valve was still closing when the driver came back.
6. **Rates that are spread evenly aren't good enough.** With exact test fills at 0.3, 10, 20, 30 and 40 liters a minute, steady flows of 1 to 4 left cans 4 to 22 ml short. README.md doesn't say to crowd the rates toward the slow end, as the demo does.
