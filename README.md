# Half Hull Drawing Office

A web page that draws the lines of a boat, floats her, and gives you a framed plan and templates for a cardboard half model. It's written in Stet, whose pages are experimental, and it has been tried only in Chromium.

    stet run --watch     # serves it, and needs Node 22.15 or later
    stet prove           # proves the claims
    stet test            # runs the tests, some of them in Chromium
    stet test --scripts  # also prints the built page to PDF, and tries its themes and input methods

## Using it

- Slide from **tug to yacht**, and then adjust her bow, stern, width and fullness. The first slider sets all the others, and the weight too.
- Set her **weight**, and she settles to the depth that it demands.
- On the **framed plan**, point at a crossing of two slices, or choose it under **Find a crossing**, to see the same point in all three views. Give her a name, and choose a paper.
- Under **Cardboard model**, set the model's length, from 15 to 80 cm, your cardboard's thickness and the paper to print on. Long layers come in parts, which are laid like bricks. Each sheet says which layers to paint as her bottom. Print at 100% with the page's Print button, and check the 50 mm ruler on each sheet. The steps come first, on a page of their own.
- **Print** and **Download SVG** take whichever tab is open. The boat is kept in the address, so a link shares her and Back undoes a change.

## The rules that it keeps

The proofs are about the geometry and the name, before anything is drawn. These gaps hold for every rule below:
- All that's drawn, worded, printed or downloaded is only tested, by reading it back from the page. So is the way from the sliders and links to the geometry.
- Of the hull's shape, only the proportions of beam, depth and height are proved. It's only tested that she never narrows on the way up, never widens toward an end, and joins smoothly amidships.
- It isn't proved that the code never stops with an error, which Stet calls a panic. No test has seen one.

**The three views agree wherever their slices cross** (plan.stet, lines.stet and layout.stet).
- Proved: the plan has each station, level and buttock just once, cut from your boat where its number says. Every point of a slice is on her surface.
- Proved: where one slice has a point in another's plane, the other has exactly the same point. If she has the shape described above, two slices do have such a point where they cross below the deck.
- Proved: the views have one scale, and any two agree on the measurement that they share. The space for each is on the paper, and clear of the others.
- Only tested: that every slice meets the hull, and that its curve is whole, in order, stops at the deck and misses no crossing. That's tried on generated hulls, and on all 1,024 combinations of the shape sliders' ends.

**A hull that can't carry its weight is swamped, and gets no waterline** (flotation.stet and plan.stet).
- Only tested: how much water she displaces at each depth, which is held to within 1% of a second method. The proofs take those figures as right.
- Proved: the hull that's floated is the one that's sliced. She's swamped just when she outweighs the water that she'd displace up to the lowest point of her deck, and that's the capacity that's worked out for her.
- Proved: otherwise her draft is the first millimeter that displaces her weight. It's never above the deck, and less weight never makes it deeper. The plan has one waterline, at that draft, and has none if she's swamped.

**There's one template for each cardboard layer, numbered from the keel up** (model.stet).
- Proved: there are as many templates as there are whole layers in her height. They're numbered 1, 2, 3 and so on, and each is cut halfway up its own layer.
- Proved: a template is one piece up to the dip in the deck, and one or two above it. It keeps all of the outline that was traced for it, but for a stern piece that would rest on less than 4 mm of the layer below.
- Checked on every call, with a panic if it fails: that a layer above the dip has a piece at all.
- Only tested: that the traced outline has the hull's shape, runs from stern to bow and misses no piece, and that every piece rests on the layer below and has a mark to line it up by.

**A layer's parts make exactly its one template, on either paper** (kit.stet and joints.stet).
- Proved: the parts of each piece, butted in order, make that piece, with nothing lost or doubled. A separate stern piece is lettered along with the bow's parts, but isn't butted to them.
- Proved: a piece stays whole just when it's no longer than its paper allows. Any other has the number of parts given under "Size, paper and parts", each from 40 mm to that length.
- Only tested: that the lengths allowed for each paper are the right ones.

**She has no weak seam** (kit.stet and joints.stet).
- Proved: every joint is at least 20 mm from every joint in the layers just above and below. In one of those layers, a single part reaches 20 mm to each side of it. It's at least 5 mm from its own layer's red marks.
- Checked on every call, with a panic if it fails: that each joint has such a place at all. In a one-off run of 240,000 random models on both papers, every joint had at least 17 places to choose from, a millimeter apart.

**Everything to cut is whole on one sheet** (paging.stet).
- Proved: each part is in just one row, in order from the keel up and from stern to bow. A row is at least 3 mm higher than its parts and their tabs. No two rows overlap, and all are below the space that's kept for the heading.
- Proved: a part's ends, its breadth and its tab all fit on its sheet, provided that the parts stay within the hull's length and half her beam.
- Only tested: that they do stay within those, and that two pieces in one row are apart.
- Only tested, by printing to PDF in test/print.mjs: that each sheet comes out whole and at true size, on a page of its own. That's tried for each length up to 38 cm on its usual papers, for a model in parts on each of the four papers, and for the largest model on A4. The plan takes one page. Nothing has been printed on real paper.

**Everything to cut is labeled just once, on itself or on its tab** (numbering.stet).
- Proved: the label is the layer's number. In a layer that has a joint, it also has a letter, in order from a. In any other, a stern piece and a bow piece have the same label.
- Proved: each label has either a box or a tab. A box is between its part's ends, has its corners in the hull, and holds type of at least 2.5 mm, if a character is no wider than 0.6 of the type's size. A tab is 8 to 11 mm long, is joined to its part, and has room in its row.
- Only tested: that a label really lies inside the line that's cut along, that a part under 2.5 mm broad always gets a tab and one of 10 by 10 mm never does, and that a tab touches nothing else and can be snipped off to leave the true shape.

**A model over 38 cm has cardboard of at least 2 mm** (model.stet).
- Proved: thinner cardboard becomes 2 mm just when she's over 38 cm, and nothing else changes.

**The length that's quoted is that of the stack** (model.stet).
- Proved: it's the distance from the aftmost point of any piece to the foremost, at the model's scale, to the nearest millimeter.

**The model's waterline is the plan's, at the model's scale** (paint.stet).
- Proved: a model has a waterline just when its plan has. Its height is the plan's at the model's scale, to the nearest millimeter with a half going up.
- Proved: a layer belongs to the bottom just when its middle is at or below the exact height, and only layers that she has are counted. The paint ends within half a layer, plus half a millimeter, of the quoted height, unless she runs out of layers below there.
- Only tested: that the step, every sheet and the picture agree on which layers to paint, and that the words are clear of the ruler and the parts. That layers and joints can be made out on the red was judged by eye.

**Her weight never changes what's cut out** (hull.stet).
- Proved: at any weight she has the very same hull.
- Only tested: that her weight doesn't reach the templates in some other way. Each part keeps its shape, its label and its place on the sheets, from 1 t to swamped.

**The steps are the same everywhere, and never butt two parts that don't meet** (directions.stet and kit.stet).
- Proved: in a layer that has letters, each part ends at the very corner where the next one starts, unless its label is in the list of gaps. All that's in that list is the last part of a separate stern piece.
- Only tested: that the step quotes that list, with each label once and from the keel up.
- Only tested: that the screen, the paper and the download have the same steps, that the page of steps is whole and clear of sheet 1, and that the solid red lines are all at one place along the boat.

**A name has up to 24 characters** (commission.stet).
- Proved: the name that's read from the address, which is the only place where it's kept, has no more than 24.
- Only tested: that all 24 are let in, and that it's the new characters that are refused or cut. That's tried with typing, pasting and an emulated input method.

## The directions

- Print gives **To build her**, with her name and all its steps, on a page of its own before sheet 1, on the same paper. The download has that page above sheet 1. It isn't counted as a sheet, and the screen has the steps only beside the picture of the stack.
- The downloaded templates are one long picture, for a drawing program or a cutter. Printing that file runs page breaks through parts, even when the ruler measures 50 mm. So the first step says to use the page's Print button.
- Layers are stacked by their solid red lines, as the steps and each sheet's heading say. A dashed line shows where a square end of the layer above goes.
- The step on butting goes on to name each separate stern piece that has a letter, from the keel up, as in "But leave a gap after 30a, which is a separate stern piece."

## Size, paper and parts

- Over 38 cm, the cardboard is at least 2 mm. Anything thinner, from a slider or a link, becomes 2 mm, and stays so if she's shortened again. **Materials** says why whenever she's over 38 cm in 2 mm.
- Until you choose, **Print on** follows the length: A4 or Letter up to 24 cm, and A3 or Tabloid beyond. Pressing either button is a choice, even the one that's already shown. It's kept in the address as `sheets=small` or `sheets=large`, and anything else there is no choice.
- A piece stays whole up to 240 mm on small paper, and 380 mm on large. A longer one is cut across, into its length divided by 200 mm (340 mm on large paper) parts, rounded up. Each is at least 40 mm long, and no longer than a whole piece may be.
- A joint is at least 20 mm from every joint in the layers just above and below, and at least 5 mm from its own layer's red marks. One of those two layers runs unbroken for 20 mm each side of it. It isn't a square end, so it has no dashed line.
- A joint goes as near as those rules allow to 15 mm from where equal parts would meet: aft of there in an odd layer, and forward in an even one.
- In a layer that has a joint, everything to cut is lettered from the stern, as 7a, 7b, 7c. Any other layer keeps its plain number.
- If the model's length fits across the paper, a layer has one row, with its pieces where they lie along the boat. Otherwise each thing to cut has a row of its own, and starts at the margin. Rows run from the keel up, and from stern to bow.
- Only a model that has joints gets a count of its parts, a step on butting them, and lines for them in the picture of the stack.
- In any theme, even with forced colors, a sheet is white paper with its usual inks, on the screen and in the download. test/themes.mjs compares their pixels.
- The layers, the scale, the quoted length and the rule for a stern piece don't depend on the paper.
- Even the largest model, of over 200 sheets, redraws within a second. test/print.mjs times that, and goes by the quickest of ten slides.

## Where to paint her

- The model's waterline is her draft at the model's scale. It's quoted to the nearest millimeter, with a half going up.
- A layer belongs to the bottom if its middle is at or below the exact waterline. That's measured in the cardboard itself, so the middle of layer 7 in 5 mm is 32.5 mm up.
- **To build her** gives the waterline and the layers to paint dark red, just before the step on the board. If no layer belongs to the bottom, it gives the waterline alone.
- The same words are a third line in each sheet's heading, in black, and at least 1 mm clear of the parts.
- In the picture of the stack, the bottom's layers are dark red on their faces and edges. Their joints are pale, since a dark line would be lost there.
- A swamped boat has no waterline, so her model has no such step, no such line and no red.

## What the brief left open

- She floats level, in sea water of 1,025 kg to the cubic meter. Trim and stability aren't worked out, so don't build a real boat from this.
- The weight is that of the whole boat, with her load. She's swamped when the sea would pass the lowest point of her deck. She still gets a plan and templates.
- A typed weight may have a decimal comma, with only digits before it and one or two after, as in "12,5". Any other text with a comma is refused, so "1,000" is never guessed at.
- The flat slices are called levels, so that "waterline" only ever means where she floats. They're green on Parchment and Gallery, and pale blue on Blueprint.
- A template is the hull's outline halfway up its layer. Less than a whole layer at the top of the bow is left off. So raked ends lose their tips, and the stack is shorter than the model length that sets its scale. **Materials** quotes the real length, from the aftmost point of any piece to the foremost, without tabs. The 15 cm yacht in 6 mm cardboard comes out 131 mm long.
- A layer's plain number is printed beside each of its rows, and a label inside each line that's cut along. A label is placed as a number is, with its letter counted as a digit.
- A number fits on a piece if a box for it can stand inside the piece, on its straight edge. The box is 3 mm broad, and 2.5, 4 or 5.5 mm long for one, two or three digits. It's tried every 0.2 mm along the edge. That's for type of 2.5 mm, and a piece with room for a larger box gets larger type, up to 4.5 mm. A red mark crosses a number only if there's no other place for it.
- Any other piece has its number on a grey tab of 10 by 6 mm, which is snipped off along a black dotted line. The tab is at the middle of the straight edge. On a piece that's shorter than the tab, it starts at the tip and juts out past the square end.
- Above the dip in the deck, one template may have two pieces, for the stern and the bow. A stern piece is left off if less than 4 mm of it would rest on the layer below. The bow's piece is always kept, so that every layer has a template, though the topmost may rest on only about 1 mm.
- **To build her** has a step on tabs only if the model has a tab, and one on square ends only if it has one of those.
- A name has up to 24 characters, whether it's typed, pasted or in a link. A character is a Unicode code point, so 🚤 is one, and a flag is two. A 25th is refused wherever it's typed, and a paste is cut to fit.
- On the plan, each of the name's ASCII characters is taken to be 1 em wide, and any other 1.4 em, which is enough for emoji. If that wouldn't fit inside the ruled border, the name is lettered just small enough to fit. So a name in ASCII, or of up to 17 characters, is always at full size. A long name of signs that the reader's font draws wider than 1.4 em, such as ﷽, can still cross the border, or run off a printed page. The fit is only tested, in Chromium with the fonts at hand.

## Known limits

- Some pieces are too small to cut, and a keel can be under 1 mm broad.
- The templates don't say that she's swamped. The plan and the weight's panel do.
- Back undoes one control's changes in a row all at once.
- Turned far toward the stern, the stack's picture can show a far piece over a near one.
- On a phone, a scroll that starts on a slider moves it, and the boat's sliders are below all the sheets.
- The finder takes a crossing's name only as it's listed.

## The code

It's all in site/src, but for the scripts in test/, which drive the built page in Chromium.

| Part | Files |
|-|-|
| The hull | design, fleet, weight, surface, hull |
| The rules | tracing, lines, flotation, plan, model, paper, joints, kit, numbering, paging, paint, directions |
| From geometry to drawings and words | layout, outline, camera, crossing, figures, finish |
| The state | commission, office |
| The views | app, controls, gallery, sheet, three_views, workshop, stack, steps_page, template_sheet, outputs |

Of Stet's parts, it uses the look, icons, tabs, toasts, combobox and extra/zoomable. These were left:
- extra/undo, since each change is already a step in the browser's history.
- extra/data_table, since the boat's particulars are lettering inside the SVG, and have to go with it into a file.
- extra/panes, since the sliders need just one width, and the plan takes the rest.
- widgets/tooltips, since a crossing isn't an element, and a tip would cover the lines that it's about.
