# Half Hull Drawing Office

This web page is for people who like drawings of boats on their walls. You shape a hull with sliders, from a stout tug to a slender yacht, and choose her weight. The page floats her, draws her lines in three views as a framed plan, and makes numbered templates for a cardboard model of half her hull.

It's written in Stet, and has no server of its own.

## From a link to a plan and templates

1. Start the page from this folder. That needs Stet, and Node 22.15 or later.

       stet run --watch

2. Open this link. It's the boat that you get by pressing **Trawler** on a fresh page.

   <http://127.0.0.1:8080/?name=Marigold&shape=40-55-60-55-25-90-28-60-15-5&kg=58000&paper=parchment&cm=24&card=30>

   The weight's panel says "Afloat, 2.13 m deep. She can weigh up to 98.5 t." The plan says "THE LINES OF A TRAWLER", and has these figures.

   | Length | Waterline | Beam | Draft | Freeboard | Weight |
   |-|-|-|-|-|-|
   | 16.00 m | 14.89 m | 4.82 m | 2.13 m | 0.76 m | 58 t |

3. Press **Print** to get the framed plan on one page, or **Download SVG** to save it as "Marigold plan.svg".
4. Open the **Cardboard model** tab. It says "20 layers make a stack 60 mm high, at a scale of 1:66.7. The templates take 4 sheets of A4 or Letter." She comes out 239 mm long, and has 22 pieces. One of her steps is "Her waterline is 32 mm above the keel. Paint layers 1 to 11 dark red."
5. Press **Print**, and print at 100%. You get a page of steps, and then the 4 sheets. Check that the ruler on each sheet measures 50 mm, and follow the steps.

## What is proved, and what is only tested

    stet prove           # proves the claims
    stet test            # runs the tests, some of them in Chromium, in about ten minutes
    stet test --scripts  # also runs the scripts in test/, which print, time and drive the built page

The proofs are about the geometry and the name, before anything is drawn. They cover how the three views agree, when she's swamped, and how the model is layered, cut, labeled, laid out and painted. Below, each rule that holds for every input by proof begins with **Proved**. Every other rule is only tested.

These things are only tested too, so even a proved rule depends on them:

- All that's drawn, worded, printed or downloaded is tested by reading it back from the page. So is the way from the sliders and links to the geometry.
- Of the hull's shape, only the proportions of beam, depth and height are proved. It's tested that she never narrows on the way up, never widens toward an end, and joins smoothly amidships.
- The water that she displaces at each depth is tested to within 1% of a second method. The proofs take those figures as right, and the sizes of the papers too.
- It isn't proved that the code never stops with an error, which Stet calls a panic. No test has seen one. Two rules are checked on every call, and would panic if they failed: that a layer above the dip in the deck has a piece, and that each joint has somewhere to go. In a one-off run of 240,000 random models on both papers, every joint had at least 17 places, a millimeter apart.

## The words

The code uses these words in the same way.

| Word | What it means |
|-|-|
| Slice | A cut through the hull. A station runs across her, a buttock runs along her, and a level is flat. "Waterline" only ever means where she floats. |
| Finish | The plan's colors and frame, which the page offers as **Paper**. |
| Layer | One thickness of cardboard in the model. |
| Template | The shape of one layer. |
| Piece | A separate shape in a template. It has a straight edge and a curved side. |
| Part | One thing to cut out, which is a whole piece or a stretch of one. |
| Joint | Where two parts of a piece meet. |
| Square end | Where the deck cuts a piece off. A joint isn't one. |
| Label | What's printed on a part, such as 7 or 7b. It's in a box on the part, or on a tab. |
| Sheet | One printed page of templates. |
| Paper | The size that sheets are printed on. Small is A4 or Letter, and large is A3 or Tabloid. |

## The rules

### The boat and her link

- **Tug to yacht** sets all her other sliders, and her weight too.
- The boat is kept in the address, so a link shares her and Back undoes a change. Any part of a link that's missing or makes no sense keeps its default.
- In a link, `paper` is the finish, `cm` is the model's length, and `card` is the cardboard in tenths of a millimeter. `kg` is rounded down to ten kilograms.
- If the browser refuses **Copy link**, the page says that the link is in the address bar.
- A typed weight may have a decimal comma, with only digits before it and one or two after, as in "12,5". Any other comma is refused, so "1,000" is never guessed at.

### Her name

- **Proved:** the name that's read from the address, which is the only place where it's kept, has at most 24 characters. A character is a Unicode code point, so 🚤 is one, and a flag is two.
- All 24 can be typed, pasted or linked. A 25th is refused wherever it's typed, and a paste is cut to fit. Characters that an SVG file can't hold are left out.
- Titles and files have her name without the spaces around it, or "Unnamed" if it's blank.
- On the plan, a long name is lettered just small enough to fit inside the ruled border. That allows 1 em for an ASCII character and 1.4 for any other, so a name in ASCII, or of up to 17 characters, is at full size.

### Floating

- She floats level, in sea water of 1,025 kg to the cubic meter. Her weight includes her load.
- **Proved:** the hull that's floated is the one that's sliced. Her capacity is the water that she'd displace up to the lowest point of her deck, and she's swamped just when she outweighs it. Her plan then has no waterline.
- **Proved:** otherwise her draft is the first millimeter that displaces her weight, and the plan has one waterline there. It's never above the deck, and less weight never makes it deeper.
- A swamped boat still gets a plan, which is stamped, and templates.
- **Proved:** at any weight she has the very same hull.
- Her weight changes no part's shape, label or place on the sheets.

### The plan

- **Proved:** the plan has each station, level and buttock just once, cut where its number says. Every point of a slice is on her surface.
- **Proved:** where one slice has a point in another's plane, the other has exactly the same point. If the hull has the shape that's tested for, two slices do have such a point where they cross below the deck.
- **Proved:** the three views have one scale, and any two agree on the measurement that they share. The space for each is inside the frame, and clear of the others.
- Every slice meets the hull. Its curve is whole and in order, stops at the deck, and misses no crossing.
- Pointing at a crossing, or choosing it under **Find a crossing**, marks it in all three views. Where two slices cross twice, the finder offers the aft place first.
- Levels are green on Parchment and Gallery, and pale blue on Blueprint.

### Layers and templates

- A model is from 15 to 80 cm long, in cardboard of 1 to 6 mm.
- **Proved:** thinner cardboard becomes 2 mm just when she's over 38 cm, and nothing else changes.
- It stays at 2 mm if she's shortened again. **Materials** says why whenever she's over 38 cm in 2 mm.
- **Proved:** there's one template for each whole layer in her height. They're numbered 1, 2, 3 and so on from the keel, and each is traced halfway up its own layer.
- **Proved:** a template is one piece up to the dip in the deck, and one or two above it. It keeps all that was traced, but for a stern piece that would rest on less than 4 mm of the layer below.
- What's traced has the hull's shape, from stern to bow, and misses no piece. Every piece rests on the layer below, and has a red mark to line it up by. A solid mark is amidships, and a dashed one shows where a square end of the layer above goes.
- **Proved:** the length that **Materials** quotes is from the aftmost point of any piece to the foremost, without tabs, to the nearest millimeter.
- Raked ends lose their tips, so that's less than the length that sets the scale. The 15 cm yacht in 6 mm cardboard comes out 131 mm long.
- None of this depends on the paper.

### Parts and joints

- **Proved:** a piece stays whole up to 240 mm on small paper, and 380 mm on large. A longer one is cut into its length divided by 200 mm (340 mm on large paper) parts, rounded up. Each is at least 40 mm long, and no longer than a whole piece may be.
- **Proved:** a piece's parts, butted in order, make that piece, with nothing lost or doubled.
- **Proved:** she has no weak seam. A joint is at least 20 mm from every joint in the layers just above and below, and in one of those layers a single part reaches 20 mm to each side of it. It's at least 5 mm from its own layer's red marks.
- A joint goes as near as that allows to 15 mm from where equal parts would meet. That's aft of there in an odd layer, and forward in an even one, so parts lie like bricks.
- Only a model that has joints gets a count of its parts, and lines for them in the picture of the stack.

### Labels

- **Proved:** a part's label is its layer's number. In a layer that has a joint, every part also has a letter, in order from a at the stern. That includes a separate stern piece.
- **Proved:** each label has either a box or a tab. A box is between its part's ends, has its corners in the hull, and holds type of at least 2.5 mm, if no character is wider than 0.6 of the type's size. A tab is 8 to 11 mm long, is joined to its part, and has room in its row.
- Each part is labeled just once, inside the line that's cut along. The layer's plain number is also printed beside each of its rows.
- A label goes on its part if a box can stand there, on the straight edge, which is tried every 0.2 mm. The smallest box is 3 mm broad, and 2.5, 4 or 5.5 mm long for one, two or three characters. A larger box gets larger type, up to 4.5 mm. A red mark crosses a label only if there's no other place for it.
- Any other part gets a grey tab of 10 by 6 mm. So one under 2.5 mm broad always has a tab, and one of 10 by 10 mm never does.
- A tab is at the middle of the straight edge. On a shorter part, it starts at the tip and juts out past the square end. It touches nothing else, and snipping it off along its black dots leaves the true shape.

### Sheets and printing

- Until you choose, **Print on** is small paper up to 24 cm, and large beyond. Pressing either button is a choice, even the one that's already shown. A link keeps it as `sheets=small` or `sheets=large`.
- If the model is no longer than a whole piece may be, a layer has one row, with its pieces apart, where they lie along the boat. Otherwise each part has a row of its own, and starts at the margin.
- **Proved:** each part is in just one row, from the keel up and from stern to bow. A row is at least 3 mm higher than its parts and their tabs. No two rows overlap, and all are below the heading's space.
- **Proved:** a part and its tab fit on their sheet, provided that the parts stay within the hull's length and half her beam. That they do is only tested.
- **Print** and **Download SVG** take whichever tab is open. The plan prints on one page. Each sheet prints whole and at true size, on a page of its own. The downloaded templates are one long picture, for a drawing program or a cutter.
- In any theme, even with forced colors, a sheet is white with its usual inks, on the screen and in the download.
- Even the largest model, of over 200 sheets, redraws within a second.

### Paint

- **Proved:** a model has a waterline just when her plan has. Its height is the plan's at the model's scale, to the nearest millimeter with a half going up.
- **Proved:** a layer belongs to her bottom just when its middle is at or below the exact height. That's measured in the cardboard, so the middle of layer 7 in 5 mm is 32.5 mm up. The paint ends within half a layer, plus half a millimeter, of the quoted height, unless she runs out of layers.
- A step gives the waterline and the layers to paint dark red, or the waterline alone if there are none. Each sheet's heading repeats it in black, clear of the ruler and at least 1 mm from the parts.
- In the picture of the stack, the bottom's faces and edges are dark red, and its joints are pale. That they can be made out was judged by eye.
- A swamped boat's model has no such words, and no red.

### The steps

- **To build her** is the same on the screen, on paper and in the download. In those last two it has a page of its own, with her name, before sheet 1. That page isn't counted as a sheet.
- The first step says to use the page's Print button. The second says to stack by the solid red lines, as each sheet's heading does.
- The steps on butting, tabs and square ends are there only if the model has joints, tabs or square ends. The step on paint comes just before the last, which is on the board.
- **Proved:** in a layer that has letters, each part ends at the very corner where the next one starts, unless its label is in the list of gaps. All that's in that list is the last part of a separate stern piece.
- The step on butting quotes that list from the keel up, as in "But leave a gap after 30a, which is a separate stern piece."

## Known limits

- Trim and stability aren't worked out, so don't build a real boat from this.
- Stet's pages are experimental, and this one has been tried only in Chromium. Printing was tried as PDF, and never on real paper. Forced colors and input methods were emulated.
- Printing the downloaded templates runs page breaks through parts, even when the ruler measures 50 mm.
- A long name of signs that the reader's font draws wider than 1.4 em, such as ﷽, can cross the plan's border or run off a printed page.
- The waterline can be above the top layer, since less than a whole layer at the top is left off. `?shape=30-40-19-35-65-0-15-20-55-100&kg=37000&cm=15&card=60` has a stack 18 mm high, and a waterline at 21 mm.
- Some pieces are too small to cut. A keel can be under 1 mm broad, and the top of the bow may rest on only about 1 mm.
- The templates don't say that she's swamped. The plan and the weight's panel do.
- Back undoes one control's changes in a row all at once.
- Turned far toward the stern, the stack's picture can show a far piece over a near one.
- On a phone, a scroll that starts on a slider moves it, and the boat's sliders are below all the sheets.
- The finder takes a crossing's name only as it's listed.

## The code

The program is in site/src.

| What | Files |
|-|-|
| The hull | design, fleet, weight, surface, hull |
| The plan's rules | tracing, lines, flotation, plan, layout, crossing |
| The model's rules | scale, piece, model, paper, joints, cutting, kit, labels, paging, paint, directions |
| From geometry to drawings and words | svg_path, camera, figures, finish |
| The state | boat_name, commission, office |
| The views | app, controls, name_field, gallery, framed_plan, three_views, workshop, stack, printed_page, steps_page, template_sheet, outputs |

A file's tests are beside it, with the same name. Those that span several files are in materials, paper_choice, true_size and paint_on_page, and the helpers that they share are in test_helpers/. The scripts in test/ do what a page test can't.

Of Stet's parts, it uses the look, icons, tabs, toasts, combobox and extra/zoomable. These were left:
- extra/undo, since each change is already a step in the browser's history.
- extra/data_table, since the boat's particulars are lettering inside the SVG, and have to go with it into a file.
- extra/panes, since the sliders need just one width, and the plan takes the rest.
- widgets/tooltips, since a crossing isn't an element, and a tip would cover the lines that it's about.
