# Notes

## Open questions
- **Should a paused fill survive a power cut?** SPEC.md names no storage, so the driver keeps none. A kiosk that wants this has to save the remaining amount itself, and order it again.
- **How long may a fill stay paused?** SPEC.md doesn't say, so it waits until the kiosk resumes or cancels it.
- **Is a fill that ends short charged in part?** We assume so: the customer is charged for the water that they got. Prices and refunds are the kiosk's business.

## Rules that must always hold
1. I'm never charged for a pulse that was classified as air.
2. I'm never charged for more than I ordered, or for more than the meter counted into my can.
3. Every pulse belongs to exactly one of a sale, air or leakage.
4. My paused fill resumes with exactly its remaining amount.
5. My fill doesn't end until the meter has counted my full measure, unless it's canceled.
6. The valve is open only during a sale, and never once the can has its order and the small overfill.
7. The interrupt uses only integers, and never allocates or loops without end.
