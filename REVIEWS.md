# Reviews

## 2027-01-08, at 04636d6

One small bug, in the Name field. None was found in the plan, the flotation, the templates or the paint.

### What was tried

All but the third item were on the built page, in Chromium.

- 715 random links, with many sliders at their ends, read back from the drawings: whole slices, the swamped stamp, the count of layers, labels inside their parts, parts on their sheets, staggered joints, the quoted length, and the paint in the step, sheets and picture.
- 120 boats weighed by a much finer sum. Capacities were within 0.3%, and the quoted drafts within 6 mm. Twelve were also loaded to their capacity, and 10 kg past it.
- 12,000 hulls from a copy of the surface's formula. None narrowed upward, widened toward an end, missed a station or had a buttock in two stretches.
- Back, Forward and reload after long drags, repeated changes and half-typed weights. Odd weights, odd names and mangled links. Print and Download straight after typing a weight, by touch too. The largest model's download, and printing from a phone's screen in dark mode.

No real paper and no other browser were tried.

### Bugs

1. **The Name field takes only 12 of most emoji** (small).
   - Input: clear Name, and type 🚤 13 times.
   - Right answer: all 13. README.md says that a name has up to 24 characters, and a link with 24 of 🚤 shows them all.
   - What it did: it stopped at 12, with no message.

### For the owner to decide

These may all be deliberate. The first three could spoil a model.

1. **The printed sheets say to stack with "the red lines together", which is wrong for the top layers.** On a fresh page, layer 17's only red line is the dashed one that shows where layer 18 goes. Setting it on layer 16's dashed line puts it 35 mm too far aft. The step that explains dashed lines is on the screen alone, and so are those on butting parts and on tabs. None is printed or downloaded.
2. **"Butt each layer's parts together in letter order" is wrong for a layer in two pieces.** In `?cm=60&card=40&sheets=small`, 30a and 30b belong 299 mm apart. On the sheets, their square ends look just like the joint between 30b and 30c. The next step does say to set square ends on the dashed lines, but not which ends those are.
3. **Some pieces are too small to cut or glue, with no warning.** In `?shape=45-100-0-0-14-100-100-100-100-0&cm=15&card=10`, layer 30 is 1.9 by 2.7 mm, and rests on 0.9 mm of layer 29. In `?shape=100-0-97-100-0-100-80-100-100-51&cm=15&card=10`, the keel is 0.7 mm broad. README.md names the first kind.
4. **A swamped boat's templates don't say that she's swamped.** With `?kg=60000`, the painting line just goes. Only the sliders' panel says why, and that isn't printed.
5. **Back can undo several changes at once.** Type a weight of 30 and Enter, and then 40 and Enter, with no click between. Back goes to the weight before 30, and Forward can't reach 30 either.
6. **A name of very wide signs crosses the plan's border,** as README.md warns. 24 of ‱ are 1,584 units wide, on a plan of 1,500.

## 2027-01-08, a second review, at 26305e5

Two small bugs, both in how the model's tab looks on the screen. None was found in the plan, the crossings or the templates' shapes. The code hasn't changed since the review above, so all that it lists is still open.

### What was tried

This looked where that review didn't. All of it was on the built page, in Chromium. Touch, phones, input methods and high contrast were emulated.

- All 14,244 crossings that the finder offers for 60 boats. Each is marked on both of its slices in all three views, and its measurements match the scale bar. Pointing, tapping and pinching were tried on a zoomed plan too.
- The templates of 250 models of up to 38 cm, against the stations in their own body plans. They agree within 0.07 mm at 51,225 places. Every piece rests on the layer below, and every square end has its dashed line.
- The picture of the stack, turned to its limits and let go of outside its frame. "Layers glued" while the count of layers changes.
- Every notch of the fleet and weight sliders by keyboard. Editing in the middle of a name, undo, paste, and Japanese and Chinese input. Names with `&`, `#`, `<`, `/` or Arabic, through Copy link and both downloads.
- Screens from 320 pixels wide, upright and on their sides.
- Printing while zoomed or scrolled, with the finder's list or a toast open, and after changing paper. Printing the downloaded files.
- The 224-sheet model, which answered each of five controls within 0.3 s. Opening its tab 30 times didn't grow the memory.

No real paper and no other browser were tried.

### Bugs

1. **In dark high contrast, the sheets' words can't be read on the screen** (small).
   - Input: turn on forced colors with a dark theme, as Windows' contrast themes do, and open Cardboard model.
   - Right answer: each sheet's heading, painting line, ruler and margin numbers can be read, as the framed plan's lettering still can.
   - What it did: it showed them in #1c1a17 on black paper. Only the parts, the tabs and their labels stand out.
2. **The picture of the stack can show a far piece in front of a near one** (cosmetic).
   - Input: `?shape=30-100-70-35-65-100-15-20-55-100&cm=15&card=52`. Focus the picture, and press Right 14 times and Up twice.
   - Right answer: the stern is nearer, so layer 6's stern piece hides part of its bow piece's square end.
   - What it did: the square end covers the front of the stern piece, so the two seem to run into each other.

### For the owner to decide

These may all be deliberate. The first could waste paper and cardboard, and the second can lose a design.

1. **Printing the downloaded templates cuts parts in two.** The file is one long picture, with no page breaks. Download `?cm=60&card=40&sheets=small`, open the file in Chromium, and print it on A4 on its side. The ruler measures 50 mm, but from the seventh page on, page breaks run through 24 of the 95 parts. A fresh page's file, on upright A4, shrinks to 74%. The page's own Print button is right, but nothing says not to print the file.
2. **On a phone, a scroll that starts on a slider changes the boat.** A swipe straight up from the Length slider took her from 14 to 26.8 m. One from "Tug to yacht" replaced her shape and weight. Chromium does that to any slider, and Back undoes it, but sliders fill much of the space that's left to scroll by.
3. **On a phone, the model's tab has the boat's sliders below every sheet.** At 390 pixels wide, Weight is 2,000 pixels below the picture on a fresh page, and 10,000 for the 60 cm cutter on small paper. So the paint can't be watched as her weight changes.
4. **The waterline can be above the top of the model.** README.md names this gap. `?shape=30-40-19-35-65-0-15-20-55-100&kg=37000&cm=15&card=60` says "3 layers make a stack 18 mm high" and "Her waterline is 21 mm above the keel."
5. **The finder takes a crossing's name in one order only, and counts a space at the end.** "level 3 meets station 8" finds nothing, though "station 8 meets level 3" does. "level 3" lists 19 crossings, but with a space after it only 6, since those with stations drop out.
