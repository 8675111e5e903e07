# Reviews

## 2027-01-08, at 04636d6

One small bug, in the Name field. None was found in the plan, the flotation, the templates or the paint.

### What was tried

All but the third item were on the built page, in Chromium.

- 715 random links, with many sliders at their ends, read back from the drawings: whole slices, the swamped stamp, the count of layers, labels inside their parts, parts on their sheets, staggered joints, the quoted length, and the paint in the step, sheets and picture.
- 120 boats weighed by a much finer sum. Capacities were within 0.3%, and the quoted drafts within 6 mm. Twelve were also loaded to their capacity, and 10 kg past it.
- 12,000 hulls from a copy of the surface's formula. None narrowed upward, widened toward an end, missed a station or had a buttock in two stretches.
- Back, Forward and reload after long drags, repeated changes and half-typed weights. Odd weights, odd names and mangled links. Print and Download straight after typing a weight, by touch too. The largest model's download, and printing from a phone's screen in dark mode.

No real paper and no other browser were tried.

### Bugs

1. **The Name field takes only 12 of most emoji** (small).
   - Input: clear Name, and type 🚤 13 times.
   - Right answer: all 13. README.md says that a name has up to 24 characters, and a link with 24 of 🚤 shows them all.
   - What it did: it stopped at 12, with no message.

### For the owner to decide

These may all be deliberate. The first three could spoil a model.

1. **The printed sheets say to stack with "the red lines together", which is wrong for the top layers.** On a fresh page, layer 17's only red line is the dashed one that shows where layer 18 goes. Setting it on layer 16's dashed line puts it 35 mm too far aft. The step that explains dashed lines is on the screen alone, and so are those on butting parts and on tabs. None is printed or downloaded.
2. **"Butt each layer's parts together in letter order" is wrong for a layer in two pieces.** In `?cm=60&card=40&sheets=small`, 30a and 30b belong 299 mm apart. On the sheets, their square ends look just like the joint between 30b and 30c. The next step does say to set square ends on the dashed lines, but not which ends those are.
3. **Some pieces are too small to cut or glue, with no warning.** In `?shape=45-100-0-0-14-100-100-100-100-0&cm=15&card=10`, layer 30 is 1.9 by 2.7 mm, and rests on 0.9 mm of layer 29. In `?shape=100-0-97-100-0-100-80-100-100-51&cm=15&card=10`, the keel is 0.7 mm broad. README.md names the first kind.
4. **A swamped boat's templates don't say that she's swamped.** With `?kg=60000`, the painting line just goes. Only the sliders' panel says why, and that isn't printed.
5. **Back can undo several changes at once.** Type a weight of 30 and Enter, and then 40 and Enter, with no click between. Back goes to the weight before 30, and Forward can't reach 30 either.
6. **A name of very wide signs crosses the plan's border,** as README.md warns. 24 of ‱ are 1,584 units wide, on a plan of 1,500.
