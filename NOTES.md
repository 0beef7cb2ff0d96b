# Notes

## Open questions
None.

## Rules that must always hold
1. I'm never charged for a pulse that was classified as air, and a doubtful or suspect pulse is still air.
2. I'm never charged for more than I ordered, or for more than the meter counted into my can.
3. Every pulse belongs to exactly one of a sale, air or leakage.
4. My paused fill resumes with exactly its remaining amount, even if it paused itself for air.
5. My fill doesn't end until the meter has counted my full measure, unless it's canceled.
6. The valve is open only during a sale, and never once the can has its order and the small overfill.
7. The interrupt uses only integers, and never allocates or loops without end.
8. The valve is never open once more than the allowance of doubtful water has passed since my fill was started or last resumed. README.md says which pulses are doubtful.
9. If more than the alarm's limit of leakage and suspect water has passed my shut valve since a can last got water, the alarm is on, and otherwise it's off. README.md says which pulses are suspect.
10. Pressing pause never erases the reason for which my fill is already stopped.
11. A power cut never costs me water that I paid for. My restored fill has exactly the remaining amount that was saved, and the valve stays shut until I resume it.
12. A write that's cut off loses only that record, however many cuts there are.
13. Every rule that holds for a new driver holds for a restored one, and no bytes make restoring panic.
14. Changing my order never alters the water that's been counted into my can, or the kiosk's totals.
15. A change that's refused changes nothing.
16. A sudden gap in the flow never makes a pulse of water count for more than at the previous pulse's pace. A gap is sudden if it more than doubles the period.
17. Once my closing valve has coasting pulses due, nothing more in that closing is charged to me.
18. No change takes my order below the milliliters already counted into my can.
19. If the kiosk follows the saving routine, no cut undoes my cancel or my change of order once money has changed hands for it.

## Other rules
- Once an order has been changed, "my order" in every rule is the latest one that wasn't refused.
- A change that leaves the can full can't be undone, since a full can's order can't be changed. If it closes the valve, that closing teaches nothing.
- A canceled fill's change is refused as `already_canceled`, even if its can then filled up as the valve closed.
- Once the count has passed the order, a change to that same order is refused as `already_poured` too.
- A fill whose order was changed can still become a test fill.
- If the doubtful allowance has changed, the new one decides whether a restored fill is paused for `air` or `power_cut`.
- Whether a record is sound doesn't depend on the settings, or on the slot that it's found in.
- A record isn't sound if it counts more than 2^62 pulses, fills, alarms or records. No kiosk gets that far, and a restored driver needs room to go on counting.
- The coasting pulses that were due come back, even if the new `coasting_pulses` is fewer, and a race lowers them to the new number only outside a closing time. The lead comes back too, even if the new `closing_micros` is shorter.
- A restored fill's `switched_at` is 0, since the old clock's times mean nothing.
- A fill that was restored from before its valve had shut can't become a test fill, even if it's saved and restored again.
- A pause has no time limit.
- A canceled fill is charged for its counted water. Prices and refunds are the kiosk's business.
- Water that passes in `closing_micros` after the valve is told to close belongs to the sale. Water after that is leakage, even during a pause, and isn't charged for.
- Charges are rounded down to whole milliliters.
- A can is full when it has its order and the overfill. One that's paused between the two stays paused with 0 ml remaining, until it's resumed or canceled, or a change of order leaves it full.
- A fill that paused itself waits for `resume`, even if the water comes back, since the can may have gone.
- Pausing or canceling while the valve makes its last closing prevents a top-up.
- So does passing the allowance, and the fill then pauses for air once the valve has shut. If the can is full by then, it finishes with no new interruption. A pause or a cancel that comes before the valve has shut is the reason instead, even if the allowance was passed first.
- A fill gives its latest interruption, so canceling it, or pausing it after it has resumed, replaces an earlier reason. The buttons do nothing to a fill that's full or canceled.
- A fill is counted as interrupted if it was paused, even by a power cut, or canceled before its can was full, even if it then finished. A top-up isn't an interruption.
- Nothing is known of the valve at the start, so the first can gets its whole overrun for free. A valve that jams wide open, a very short opening, a closing that has air in it or is cut short by `resume`, or one whose lag works out longer than `closing_micros`, teaches nothing. One that only drips may be taken for a slower valve.
- A pulse whose time is before the last one's is air.
- The leak alarm doesn't stop sales.
- A curve has at most eight points. Test fills within an eighth of each other's rate are averaged. If there are still too many rates, it keeps the slowest and the fastest, and leaves out those nearest to the line between their neighbors.
- A test fill's volume per pulse is rounded to the nearest nanoliter, and a half to the even one, before fills are compared.
- The curve can't be changed during a sale.
- An order is 1 to 4,294,967,295 ml, and a pulse is at most 10 liters, so that the integer arithmetic fits.
