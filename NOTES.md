# Notes

## Open questions
None.

## Rules that must always hold
README.md explains the words. "My order" is the latest one that wasn't refused.
1. I'm never charged for a pulse that was classified as air, even a doubtful or suspect one. Once my closing valve has coasting pulses due, that's every pulse left in that closing.
2. I'm never charged for more than I ordered, or for more than the meter counted into my can.
3. Every pulse belongs to exactly one of a sale, air or leakage.
4. My paused fill resumes with exactly its remaining amount, whatever paused it. After a power cut that's the amount that was saved, and the valve stays shut until I resume, so a cut never costs me water that I paid for.
5. My fill doesn't end until the meter has counted my full measure, unless it's canceled.
6. The valve is open only during a sale. It's never open once my can is full, or once more than the allowance of doubtful water has passed since my fill was started or last resumed.
7. The interrupt uses only integers, and never allocates or loops without end.
8. The alarm is on exactly if more than its limit of leakage and suspect water has passed the shut valve since a can last got water.
9. Pressing pause never erases the reason for which my fill is already stopped.
10. A write that's cut off loses only that record, however many cuts there are.
11. Every rule that holds for a new driver holds for a restored one, and no bytes make restoring panic.
12. Changing my order never alters the water counted into my can or the kiosk's totals, and never takes the order below the milliliters already counted. A change that's refused changes nothing.
13. A gap that more than doubles the period never makes a pulse of water count for more than at the previous pulse's pace.
14. If the kiosk follows the saving routine, no cut undoes my cancel or my change of order once money has changed hands for it.

## Other rules
### Pulses and amounts
- An order is 1 to 4,294,967,295 ml, and a pulse is at most 10 liters, so that the integer arithmetic fits.
- Milliliters are rounded down, except that what remains is rounded up.
- A period counts as a minute if it's longer, or if the pulse is a new or restored driver's first. It counts as 0 if the time is out of order, so that pulse races.
- The leak alarm doesn't stop sales.
- A closing teaches nothing if the valve jams wide open or was only briefly open, if it has air in it, if a change of order began it, if `resume` or a power cut ends it, or if its lag works out longer than `closing_micros`. A valve that only drips may be taken for a slower one.

### Stopping a fill
- A pause has no time limit, and outlasts the water's return. A can that has its order but not its overfill stays paused with 0 ml remaining.
- Pausing, canceling or passing the allowance during an early closing prevents a top-up. The allowance only pauses the fill once the valve has shut, so a pause or a cancel before then is the reason instead, and a can that's full by then finishes with no new interruption.
- A fill is interrupted if anything pauses or cancels it before its can is full. Its receipt gives the latest reason, even if it then resumed and finished, and the totals count it once that's collected. A top-up or a change of order isn't an interruption.
- The buttons do nothing to a fill that's full or canceled.

### Changing the order
- A change works the overfill out afresh, by the present setting. It keeps the fill's number, its counts and what was learned of the valve, and renews neither `dry_micros` nor the allowance. The fill can still become a test fill.
- `already_canceled` comes before `already_full`, and both before `already_poured`. That last applies even to the same order, once the count has passed it.

### Restoring
- An unfinished fill that was closing or paused for a reason comes back paused for it. Any other is paused for `air` if it's past the new allowance, and otherwise for `power_cut`. Its `switched_at` is 0.
- A fill has missed pulses if it was ever restored from before its valve had shut.
- The coasting pulses due come back even if the new `coasting_pulses` is fewer, and a race lowers them only outside a closing time. The lead comes back even if the new `closing_micros` is shorter.
- If a lower limit turns the leak alarm on, that counts as its coming on.
- Whether a record is sound doesn't depend on the settings or its slot. One that counts more than 2^62 pulses, fills, alarms or records isn't, since the driver needs room to go on counting.

### Calibrating
- A curve has at most eight points. Test fills within an eighth of each other's rate are averaged. If there are still too many rates, it keeps the slowest and the fastest, and leaves out those nearest to the line between their neighbors.
- A test fill's volume per pulse is rounded to the nearest nanoliter, and a half to the even one, before fills are compared.
- `calibrate` gives `no_fills` or `impossible(position)` before `inconsistent(smallest, largest)`. Each number is a position in the list, from 0, and the first among equals.
