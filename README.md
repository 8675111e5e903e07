# Half Hull Drawing Office

A web page that draws the lines of a boat, floats her, and gives you a framed plan and templates for a cardboard half model. It's written in Stet, whose pages are experimental, and it has been tried only in Chromium.

    stet run --watch    # serves it, and needs Node 22.15 or later
    stet prove          # proves the claims
    stet test           # runs the tests, some of them in Chromium

## Using it

- Slide from **tug to yacht**, and then adjust her bow, stern, width and fullness. The first slider sets all the others, and the weight too.
- Set her **weight**, and she settles to the depth that it demands.
- On the **framed plan**, point at a crossing of two lines to see the same point in all three views. Give her a name, and choose a paper.
- Under **Cardboard model**, set the model's length and your cardboard's thickness. Print at 100%, and check the 50 mm ruler on each sheet.
- **Print** and **Download SVG** take whichever tab is open. The boat is kept in the address, so a link shares her and Back undoes a change.

## The rules that it keeps

The proofs are about the geometry, and cover calls that return. All that turns the geometry into drawings and words is only tested, by reading them back from the page.

**The three views agree wherever their slices cross** (lines.stet).
- Proved: each point of a slice is in that slice's plane and on the hull's one surface. If it's in another slice's plane too, that slice has exactly the same point.
- Only tested: that the slices are whole, and have a point at every crossing. That's tried on generated hulls and on all 1,024 combinations of the shape sliders' ends. That the surface's two halves join smoothly is also only tested.

**A hull that can't carry its weight is swamped, and gets no waterline** (flotation.stet and plan.stet).
- Proved, given the measured water that each millimeter of hull displaces: she's swamped just when she outweighs all of it, which is just when she's over the capacity that's worked out for her. Otherwise her draft is the first millimeter that displaces her weight. It's never above the deck, and less weight never makes it deeper. A plan has a waterline just when she floats, and has it at that draft.
- Only tested: the measuring itself, which is held to within 1% of a second method.

**There's one template for each cardboard layer, numbered from the keel up** (model.stet and paging.stet).
- Proved: there are as many templates as there are whole layers in the hull's height. They're numbered 1, 2, 3 and so on, and each is cut at a height inside its own layer. Each gets one row on the paper, and no two rows overlap.
- Only tested: that each has something to cut out, in the hull's shape, that it has a mark to line it up by, and that it fits its paper and prints at true size.

## What the brief left open

- She floats level, in sea water of 1,025 kg to the cubic meter. Trim and stability aren't worked out, so don't build a real boat from this.
- The weight is that of the whole boat, with her load. She's swamped when the sea would pass the lowest point of her deck. She still gets a plan and templates.
- The flat slices are called levels, so that "waterline" only ever means where she floats.
- A template is the hull's outline halfway up its layer. Less than a whole layer at the top of the bow is left off.
- Above the dip in the deck, one template may have two pieces, for the stern and the bow. A stern piece is left off if less than 4 mm of it would rest on the layer below.
- A model is at most 38 cm long, so that no template has to be joined from two sheets.

## The code

It's all in site/src.

| Part | Files |
|-|-|
| The hull | design, fleet, weight, surface, hull |
| The rules | tracing, lines, flotation, plan, model, paging |
| From geometry to drawings and words | layout, outline, camera, crossing, figures, finish |
| The state | commission, office |
| The views | app, controls, gallery, sheet, three_views, workshop, stack, template_sheet, outputs |

Of Stet's parts, it uses the look, icons, tabs, toasts and extra/zoomable. These were left:
- extra/undo, since each change is already a step in the browser's history.
- extra/data_table, since the boat's particulars are lettering inside the SVG, and have to go with it into a file.
- extra/panes, since the sliders need just one width, and the plan takes the rest.
- widgets/tooltips, since a crossing isn't an element, and a tip would cover the lines that it's about.
