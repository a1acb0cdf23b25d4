# Reviews

## 2027-01-08, of 7ec9f3d

Tried in Chromium, on the built page:

- 300 generated aisles of 1 to 30 bins, with weights, assumptions and hours out to their limits,
  against a separate model in exact fractions. Every plan and total agreed. So did the parts, scores
  and stamps on one sheet of each aisle, at its own value and at both ends of each band.
- Odd numbers and text, typed and pasted, and sorting the list. Two tabs, a save cut short and full
  storage. Real PDFs on Letter and A4. Double clicks, and pasting twice and undoing in either order.
- Pasting, planning, undoing and reloading with 500 to 10,005 bins. The slowest step took 10 s.

### Bugs

Each starts with the sample bins and the default weights and assumptions.

1. **A double click can change a weight for every bin, without warning.**
   - Input: in a window of 1,366 × 768, scroll to the very bottom, and double-click the middle of
     "Flange nuts" on the crew list. Clicks 0.05 to 0.3 s apart all did it.
   - Right: its sheet opens and nothing else changes, as with one click. She only asked to see a bin.
   - Seen: the weight of packs opened goes from 2 to 7, and a reload keeps it. There's no notice and
     no Undo. The crew is now told to weigh Ball bearings instead of counting them, and the totals
     go from 40.9, $18.14, 16 and 286.31 to 38.2, $29.77, 2 and 315.63.
   - It depends on where the name is in the window. "M6 washers" takes the weight of money from 5 to
     7, and at 1,366 × 650 three of the five names change a weight.
   - The paste dialog does it too. At 768 × 1,024, paste a valid list and double-click "Replace all
     bins". The weight of minutes goes from 4 to 8, and Undo leaves it there. "Add and update" makes
     it 6, and "Cancel" 10.

2. **Undoing two pastes, the older first, loses the original figure.**
   - Input, with `|` for a tab: "Add and update" with `|M6 washers|24000|0.04|100|90`, and then with
     `|M6 washers|2500|0.04|100|90`. The two notices read the same. Press Undo on the lower one,
     which is the older, and then on the other.
   - Right: 2,400 pieces, trusted, as when the newer is undone first. Both pastes have been undone,
     and she has changed nothing else for Undo to keep.
   - Seen: the first Undo changes nothing, and the second leaves 24,000 pieces, to be weighed. No
     Undo remains, so the 2,400 is gone.
   - Likewise, "Replace all bins" twice with a list of three, undone in that order, leaves eight
     bins: the five samples and the three pasted ones.

### For the owner to decide

These follow from choices or gaps that README.md names.

- **Rounding each bin's minutes up adds up over an aisle,** by as much as 6 seconds a bin. 500 bins
  of 8 loose pieces are 53.3 minutes' work at 0.8 s a piece. With 1 hour available, the list totals
  100.0 minutes and says "40.0 minutes short".
- **Undoing "Replace all bins" can list a bin twice.** Paste `|M6 washers|2400|0.04|100|90`, retype
  its quantity and press Undo. The edited bin stays beside the restored one, both are in the totals,
  and nothing says so.
- **"Replace all bins" can only be undone for a minute, and not after a reload.** It doesn't ask
  first, it's next to "Add and update", and the page has no way to export the bins.
- **A crew row can be split between two printed pages.** With 80 bins like `A-1|Hex nuts|2400|3|100|90`
  on Letter, the quantity and value of A-22 are at the top of the next page, just above A-23.
- **The boxes can still hide the end of an entry on screen.** At 1,366 pixels the Location box holds
  9 characters, so "Aisle 12 bay 11" reads "Aisle 12…". At 1,199 pixels the Item box holds 17.
