# Reviews

## 2027-01-08, of 7ec9f3d

Tried in Chromium, on the built page:

- 300 generated aisles of 1 to 30 bins, with weights, assumptions and hours out to their limits,
  against a separate model in exact fractions. Every plan and total agreed. So did the parts, scores
  and stamps on one sheet of each aisle, at its own value and at both ends of each band.
- Odd numbers and text, typed and pasted, and sorting the list. Two tabs, a save cut short and full
  storage. Real PDFs on Letter and A4. Double clicks, and pasting twice and undoing in either order.
- Pasting, planning, undoing and reloading with 500 to 10,005 bins. The slowest step took 10 s.

### Bugs

Each starts with the sample bins and the default weights and assumptions.

1. **A double click can change a weight for every bin, without warning.**
   - Input: in a window of 1,366 × 768, scroll to the very bottom, and double-click the middle of
     "Flange nuts" on the crew list. Clicks 0.05 to 0.3 s apart all did it.
   - Right: its sheet opens and nothing else changes, as with one click. She only asked to see a bin.
   - Seen: the weight of packs opened goes from 2 to 7, and a reload keeps it. There's no notice and
     no Undo. The crew is now told to weigh Ball bearings instead of counting them, and the totals
     go from 40.9, $18.14, 16 and 286.31 to 38.2, $29.77, 2 and 315.63.
   - It depends on where the name is in the window. "M6 washers" takes the weight of money from 5 to
     7, and at 1,366 × 650 three of the five names change a weight.
   - The paste dialog does it too. At 768 × 1,024, paste a valid list and double-click "Replace all
     bins". The weight of minutes goes from 4 to 8, and Undo leaves it there. "Add and update" makes
     it 6, and "Cancel" 10.

2. **Undoing two pastes, the older first, loses the original figure.**
   - Input, with `|` for a tab: "Add and update" with `|M6 washers|24000|0.04|100|90`, and then with
     `|M6 washers|2500|0.04|100|90`. The two notices read the same. Press Undo on the lower one,
     which is the older, and then on the other.
   - Right: 2,400 pieces, trusted, as when the newer is undone first. Both pastes have been undone,
     and she has changed nothing else for Undo to keep.
   - Seen: the first Undo changes nothing, and the second leaves 24,000 pieces, to be weighed. No
     Undo remains, so the 2,400 is gone.
   - Likewise, "Replace all bins" twice with a list of three, undone in that order, leaves eight
     bins: the five samples and the three pasted ones.

### For the owner to decide

These follow from choices or gaps that README.md names.

- **Rounding each bin's minutes up adds up over an aisle,** by as much as 6 seconds a bin. 500 bins
  of 8 loose pieces are 53.3 minutes' work at 0.8 s a piece. With 1 hour available, the list totals
  100.0 minutes and says "40.0 minutes short".
- **Undoing "Replace all bins" can list a bin twice.** Paste `|M6 washers|2400|0.04|100|90`, retype
  its quantity and press Undo. The edited bin stays beside the restored one, both are in the totals,
  and nothing says so.
- **"Replace all bins" can only be undone for a minute, and not after a reload.** It doesn't ask
  first, it's next to "Add and update", and the page has no way to export the bins.
- **A crew row can be split between two printed pages.** With 80 bins like `A-1|Hex nuts|2400|3|100|90`
  on Letter, the quantity and value of A-22 are at the top of the next page, just above A-23.
- **The boxes can still hide the end of an entry on screen.** At 1,366 pixels the Location box holds
  9 characters, so "Aisle 12 bay 11" reads "Aisle 12…". At 1,199 pixels the Item box holds 17.

## 2027-01-08, of 8f18b9f

The code is as it was above, so those two bugs still stand. This review looked elsewhere, in Chromium
on the released site. Touch was emulated, and no real phone was tried.

- Touch at phone and tablet sizes, the keyboard, Ctrl+Z, dark mode and forced colors.
- 540 random edits, pastes, removals, sorts and Undos. After every 15, the page read the same as it
  did when reloaded.
- Going Back after another tab's edits, killing the browser 0.3 s after a key, blocked storage, and
  losing the network before a long aisle is planned.
- Opening bins from a sorted list. PDFs in landscape, on A5, and with a notice or the dialog open.
- 15,000 and 25,000 bins in 200 hours. Pasting, planning and reloading each took 22 s at most.

### Bugs

Each starts with the sample bins and the default weights and assumptions.

1. **Scrolling by touch can change a weight for every bin, without warning.**
   - Input: on a touch screen of 768 × 1,024, put a finger on the left end of the "Money at risk"
     scale, well away from its thumb, and swipe 250 pixels straight up. It's the same at 390 × 844
     and 820 × 1,180. On the two smaller screens, each of the three scales spans the sheet.
   - Right: the page scrolls, and nothing else changes. She only wanted to read further down.
   - Seen: the page scrolls, and the weight of money goes from 5 to 0. There's no notice and no Undo,
     and a reload keeps it. The crew is now told to trust the packs of Flange nuts and of the $12.50
     Ball bearings, and the money at risk goes from $18.14 to $61.16.
   - The other two scales do it too, and take whatever weight is under the finger. A swipe that starts
     on the ruler tries a value, which isn't saved. A bare slider in Chromium also moves like this.
   - It takes no second click, so a cure for the double click above may leave it.

2. **Ctrl+Z after a paste or a removal changes a saved figure that's out of sight.**
   - Input, with `|` for a tab: at 1,366 × 768, select "Time to set up the scale", type 120 a key at a
     time and press Enter. Scroll to the top, and "Add and update" with
     `|M6 washers|24000|0.04|100|90`. While the notice offers Undo, press Ctrl+Z once.
   - Right: either the paste is undone or nothing happens, and the scale still takes 120 seconds.
   - Seen: the paste stays, and the scale now takes 1 second, which is neither her figure nor the
     earlier 300. The box is 400 pixels below the window, the page doesn't scroll to it, nothing says
     so, and a reload keeps it. Ball bearings are now to be weighed, and the totals go from 67.7
     minutes and $24.11 to 56.1 and $35.74.
   - Likewise, "Hours available" went from 0.65 to 0.6, and from 12 to no limit. After "Remove bin",
     "Time to count a piece" went from 2 back to 0.8. Ctrl+Shift+Z puts it right, if she notices.

### For the owner to decide

- **An inner space makes another bin that looks the same.** With `A-1|Hex nuts` on the board, "Add and
  update" adds a bin for `A-1|Hex  nuts`, with two spaces, and another for a no-break space. The crew
  list shows "A-1 Hex nuts" three times, and all are in the totals. The notice does say "Added 2 bins".
- **A removal's Undo and a paste's can lose a figure, as two pastes' can.** Paste M6 washers as 24,000,
  remove that bin, undo the paste and then undo the removal. It ends at 24,000, and the 2,400 is gone.
- **Adding a digit to a number as it's shown is refused.** A 0 after "2,400" makes "2,4000". The hint
  asks for "a whole number from 1 to 10,000,000", and doesn't say that the comma is at fault.
- **A tried value can make the sheet contradict itself.** At 0.65 hours, try $2.938 on Ball bearings.
  Weighing is stamped, above "To fit the hours, the crew is told instead: Weigh against a sample".
- **On a phone, the page opens a little too wide,** and slides sideways: by 12 pixels at 390, and 18 at
  430. Nothing is hidden, and it fits with reduced motion, or in a desktop window of that width.
