# Pleats from a Profile

Bend a line into the side view of a vault, a leaf or a lampshade, and this page gives you the creases that fold one flat sheet into it. Each bend becomes a zigzag that reverses the accordion folds.

It's written in Stet, whose pages are experimental. It has been tried only in Chromium, and no pattern has been folded in real paper.

    stet run              # serves it at http://127.0.0.1:8080
    stet test             # runs the tests, some of them in Chromium
    stet test --scripts   # also checks the built page's pixels, with Python 3
    stet prove            # proves the claims

## Questions for the owner

The page does as each says until you decide.

1. **What should be drawn of a crease that's too short for its gaps?** Two gaps take 4 mm, but zigzags may come within 2 mm of each other, as the Vault's nearly do, and a small size or a leaf's edge leaves creases shorter still. Full gaps would wipe such a crease out. That breaks two older rules: that every crease is in the pattern, and that ridges and valleys differ by two at each meeting point. So where full gaps would leave under 0.1 mm, each of that crease's gaps is a third of its length. A crease that's only a little longer keeps its full gaps, and so is just a speck. A higher limit than 0.1 mm would make those easier to see, and would narrow more gaps.

## Using it

- **Profile.** Pick a design at the top, then drag a point, or pull a + to add a bend. The arrow keys move a point by 1 mm, or 10 with Shift. Delete removes it, Escape takes back a drag, and Ctrl+Z undoes.
- **Pleats.** Set their number, their depth and how far they spread. If zigzags would meet, the pleats get shallower and the span at fault turns yellow. Your depth comes back when there's room.
- **Form.** Drag to turn it, or press Fold it to watch the sheet fold. It can stand on end, with a light inside.
- **Sheet.** Ridges are solid red and valleys are dashed blue. Cut it to a rectangle or a leaf, and leave gaps at its meeting points if you like. Print it on one page or at your size on several, or save it as an SVG.

The last change is saved in the browser, and each open tab keeps its own design until it's reloaded. Copy link puts the whole design in an address. Opening a link doesn't replace what you've saved until you change something.

A copied link has a check in it, so it opens as exactly your design or is refused as damaged. Links from before that check, which have a digit and not a "v" after `design=`, still open. A cut can't be noticed in those, if what's left is a design.

### Size

A design has a Size, a whole percentage from 25 to 400, which is saved, linked, listed and undone with the rest. Presets are at 100%, and so are links, saves and entries from before there were sizes.

- Size multiplies every length alike, and never changes the shape. The board, the sliders' steps and the depth's 2 mm rule stay at 100%.
- The lengths that the page states are at your size, and so is the saved SVG. Depths are to the nearest 0.1 mm. At any size but 100%, a selected point's place is given both on the board and at your size.
- The sheet's stated size is rounded up to a whole millimeter at every size, on the screen, in the dialog and in the captions, so that paper of that size is large enough. A length that's exactly whole stays as it is.
- The folded width and height are measured as on the board, over the outside of the uncut, finished form, whether it stands or lies. They and the spread are shown to the nearest millimeter, with halves going up.
- Type over one of those three, and Size becomes the largest at which that figure, as it's shown, is no more than you typed. If there's none, or it isn't a number, the page says why and changes nothing. It does the same for a Size that isn't a whole number from 25 to 400.

### Gaps at meeting points

Four scores on one spot can wear through the paper. With this switch on, each crease stops 2 mm short of a meeting point that's inside the cut edge, measured along the crease. It starts off. Like your paper, it's remembered by the browser and shared by its tabs, and isn't part of a design.

- A gap is 2 mm of real paper: at your size on the screen and in the SVG, and at the printed size on paper.
- An end that's on the cut edge stays there, and a crease that runs on to the next page has no gap there.
- No crease is lost. If its gaps would leave under 0.1 mm of it, each is a third of its length instead.
- Gaps only take ink away. They don't change the cut edge, the counts of folds, the form, the depth, the warnings, the sheet's size, or the pages and their map.

### Printing

The browser remembers your paper, which starts as A4, is shared by its tabs and isn't part of a design. Each page comes out on one upright sheet of it, and the pattern's area there, across by down, is:

| A4 | US Letter | A3 | Tabloid |
|-|-|-|-|
| 185 × 253 mm | 191 × 235 mm | 272 × 376 mm | 254 × 388 mm |

The pattern takes up the sheet's exact size as printed, with a border of 1 mm all round. If that fits one page either way round, the dialog says so. Otherwise you choose:

- **One page,** at the largest whole size that fits, even under 25%. This is the first choice, and doesn't change your design.
- **Your size, on several pages.** Their areas start at the border's top left and overlap by 10 mm, in the fewest rows and columns that cover it. A page whose area holds none of the cut sheet is left out. Above 100 pages, the dialog gives the count and one page is printed. Your choice comes back when it's allowed again, until the tab is reloaded.

The pattern is turned a quarter turn clockwise only if that gives a larger size on one page, or fewer printed pages. The dialog has a map of the pages, and its folded size, steps and warnings are for the size that will be printed.

Each page has a 50 mm bar for checking the printer, and a caption with the printed size. Pages that join also have their row and column, a dotted green line to trim along, and two green circles in each overlap that land on the neighbor's. Line widths and dashes are the same at every size.

### Earlier designs

A preset, a link or another tab never costs you a saved design of your own, until ten newer ones are listed.

- The saved design goes to the head of "Earlier designs" just before it's replaced by a preset, a design from the list, a link that you've changed, or a change, Undo or Redo in a tab that didn't have it. Nothing else adds to the list, so ordinary editing doesn't fill it.
- A design that's exactly a preset is never listed. One that's already listed moves to the head. The newest ten are kept, and all tabs share them.
- An entry shows its size, unless that's 100%.
- Picking an entry opens the whole design, as one step for Undo. The entry stays, unless it's the tenth and the design that it replaces pushes it off.
- A damaged entry is skipped, and an empty list isn't shown.
- If the browser has no room to list the saved design, the page says that it couldn't save, and leaves that design saved.

### Warnings

They come and go as you edit, change nothing, and don't stop you printing or saving. Both of these measure at your size, and round afterwards. The print dialog gives them for the size that will be printed, and repeats the warning that the paper runs into itself.

- **Zigzags too close to score.** The depth keeps zigzags 2 mm apart along the pleats at 100%, but steep ones can be much closer side by side. The page takes the shortest distance between two neighbors, on the uncut sheet, to the nearest 0.01 mm. Under 1.00, it names the closest pair and gives the figure, and doesn't say that the zigzags stay clear. Of pairs with the same figure, it names the one with the lowest numbers. A note that the pleats are held shallower still shows.
- **Ends that can't be taped.** A profile is a ring when its first and last points are at the same place. The page takes the greatest distance between the two ends of any one pleat line in the finished form, to the nearest 0.1 mm, and warns from 1.0 up. The ends match with an even number of bends, if they meet in the middle of a straight side. A sheet that's cut to a leaf has no ends to tape, and gets no such warning.

## The rules that it keeps

| Rule | Proved, for every design | Only tested |
|-|-|-|
| At each interior meeting point, ridges and valleys differ by exactly two. | Four creases meet at every interior point, three of one kind and one of the other (`creases_of`). That's still so of the pattern's marks, at every such point that's strictly inside the cut edge (`Pattern.new`). | That each crease is marked the way that it folds in the model, and that there are as many pleats as were asked for. |
| Every crease is in the pattern. | There's one crease wherever two facets share a side, and none elsewhere (`creases_of`). An uncut sheet marks each from end to end (`Pattern.new`). | Where the leaf's edge cuts a crease, and that one which only passes through the leaf is marked. |
| Ridges and valleys are marked differently, and the sheet prints. | Nothing. | That the screen, the printout and the file have the pattern's lines, their colors and dashes, and that each page comes out on one sheet of its paper, with a bar of 50 mm. |
| Gaps only take ink away. | With gaps, the pattern keeps its cut edge, its size, and every crease and its kind. An end has a gap just when its crease meets others there, strictly inside the cut edge, and any other end doesn't move (`Pattern.with_gaps`, `Gaps.shorten`). Apart from rounding, what's drawn runs from one point of the line to a later one (`stays_on_its_line`). A gap is 2 mm at the size that it's for, to within 0.001 mm, on a line that's at least 4.101 mm long there, or 2.101 mm if it has one gap (`gap_is_2_mm`). | How wide the gaps are on shorter lines, which is compared with a plain model, and that enough is left to be written. Also the switch, and that the screen and the file ask for gaps at her size, and the printout at the printed size. |
| Paper of the stated size is large enough. | Given a length at 100%, to the nearest nanometer, the figure is the fewest whole millimeters that hold it at a size (`Length.mm_to_hold`). | That the screen, the dialog and the captions give this figure. |
| Size and paper never change the shape. | A design has the same sheet at every size (`size_keeps_the_sheet`). Scaling a pattern multiplies every coordinate by one factor, and turning it is a quarter turn clockwise. Both keep every crease and its kind (`Pattern.at_size`, `Pattern.turned`). | That the printout and the file are scaled and turned by these, and that a pattern at 100% is unchanged. |
| A typed figure gives the largest size that's no larger. | Given the length at 100%, the size is the largest from 25 to 400 whose figure is within the limit, and there's none just when none is (`Length.largest_size`). A length is scaled, and then rounded to the nearest step (`Length.steps_at`). | Measuring the folded size, which is compared with a plain model's, reading what's typed, and that each length that the page states is at her size. |
| One page is as large as fits. | Given the sheet's size and the paper's area, it's at her size if that fits either way round with its border, and otherwise at the largest whole size that does. It's turned just when that size wouldn't fit unturned (`on_one_page`). | The four areas, and that the dialog and the caption give this size. |
| Joined pages give the whole pattern. | The rows and columns are the fewest that cover it (`pages_along`). Each square millimeter of it is on a printed page, or on one that's found to be beyond the cut edge (`nothing_is_missing`), and such an area has no point inside that edge (`shut_out_is_outside`). It's turned just when that takes fewer pages (`on_several_pages`), and at most 100 are printed (`to_print`). Printed pages that are side by side, or one above the other, share two marks, and no mark is cut off (`neighbors_share_targets`, `targets_are_whole`). | That the area which is held up to the edge is the page's own, and that every empty page is left out. Both are compared with a plain model. Also that each page shows its part and its marks in place, neither stretched nor mirrored. |
| Facets keep their size between the sheet and the model. | The model has a piece for every facet of the sheet (`Model.new`). Each side and diagonal is as long as on the sheet, to within 0.001 mm² in its square, at every stage of folding (`Facet`). | That each piece is all the paper that its facet has, cut or uncut, and that the picture shows the model. |
| The paper doesn't tear. | All the facets that have a corner at a meeting point put it in the same place, to within 0.001 mm along each axis, at every stage of folding (`stays_joined`, `has_no_tears`). | That a leaf's facets add up to its outline. The claim leaves out the new corners that the cut makes. |
| Zigzags never cross. | At 100%, along every pleat line, each zigzag stays at least 2 mm from every other, and from both ends of the uncut sheet (`rows_never_cross`). | Turning those positions into the drawing. How close they come side by side is only warned of. |
| When they would, the pleats get shallower and the profile stays unchanged. | A design's sheet has that design's profile, at the depth that was asked for, or else at the last tenth of a millimeter that keeps those 2 mm (`Design.sheet`). Each span is as long as it's drawn, and each zigzag's reach follows from its turn, apart from rounding (`spans_of`). A form takes its profile from its sheet. | That the page shows this sheet, that the finished form passes within 0.1 mm of each point of the profile, and that it's as wide as was asked. |
| Zigzags that are too close to score are warned of. | Given each pair's distance at her size, a pair is found just when one is under 1.00 mm. It's the closest, and the first of any that tie (`find_close_pair`). | Measuring those distances, which are compared with a plain model's, and that the page shows the warning. |
| A ring whose ends can't be taped is warned of. | Given the distance between the ends at her size, it's reported just when the profile is a ring, the sheet isn't a leaf and it's 1.0 mm or more (`find_mismatch`). | Measuring that distance, which is compared with a plain model's, and that the page shows the warning. |
| Earlier designs are kept until ten are newer. | The list has at most ten designs, with no preset and no repeat (`Earlier`). Adding one that isn't a preset puts it first and keeps the others in order, and drops only the tenth, for a design that wasn't listed (`Earlier.add`). | Telling which designs are presets, when a design is added, and that the list is stored, shared between tabs and shown. A browser has no lock on its storage, so two tabs that save within a few milliseconds could lose an entry. |
| A link that's cut short is refused. | Any cut of the text after `design=` is refused (`any_cut_is_refused`), and the whole text passes its check (`whole_link_is_read`). | That the design reads back as it was written, that the checksum catches a lost or changed character, and that the page copies this text and reports the damage. |

The first two rows are about the pattern before any gaps. The tolerances in that table are at 100%, apart from the gap's. It's also proved that the spans found to be tight are just those that hold the depth back, that a drag or a nudge moves no point but its own, and that measuring a profile and choosing its depth can't panic. Which point a drag takes, and where it goes, are only tested. The other proofs are about calls that return, so they don't rule out a panic in placing the creases or making the model. To bound the rounding, the proofs of size and joining rely on limits, such as that the side view stays within 7 m of the origin. Those that aren't proved are checked at run time. The two proofs about where a gap ends are for lines within 10 m of the sheet's corner. The longest sheet is under 6 m, but that isn't proved.

No claim covers a view or a style sheet, so two checks stand between the proofs and what you see:

- **A plain model** (site/src/plain.tests) shares no code with the page. For generated designs and those at the limits, the depth, every crease and every facet that the page draws have to match it. It covers the uncut, finished form from one camera.
- **test/ink.py** reads the built page's pixels for one design, on a light and a dark screen and with the print styles. That covers one page, turned pages and pages at 150%, and a printed gap at two sizes. It also counts and measures the sheets in a PDF, on each paper. Nothing has been sent to a real printer.

The warning that paper runs into itself, the order in which facets are painted, the controls and saving are only tested. The shading was mostly judged by eye.

## What the brief left open

- **A lampshade is a ring that stands on end.** Straight, parallel pleats can't go round an upright axis and follow a curved side view unless their facets twist, which the brief rules out. So the profile is the shade's rim, and its ends are taped together.
- **A profile has 2 to 20 points,** on a board of 240 × 180 mm at 100%, with neighbors at least 10 mm apart. A bend stays about 2° from straight, where its zigzag would be endless, and from doubling back. A dragged point goes to the nearest allowed place within 16 mm each way of the pointer, or else stays where it is. A point can't be removed if that would break these limits.
- **A line may cross itself.** The page then warns that the paper runs into itself, but changes nothing. A ring's ends may meet or lie flat on each other, and two ridges may touch. Other paper that lies flat on paper is warned of too. Only the finished form is checked, and not the stages on the way to it.
- **Paper has no thickness here.**
- **Ctrl+Z in a size field undoes the typing,** as in any text field. The Undo button takes back the size.

## The code

It's all in site/src, with each file's tests beside it. The switch for gaps is tested in scoring.tests. The longer proofs' steps are in site/src/proofs.

| | |
|-|-|
| The rules, from line to creases | profile, editing, spans, sheet, creases, outline, pattern, gaps, closeness |
| Folding and drawing in space | pose, form, clash, seam, folded, model, camera, layers, shading, scene |
| Designs, and what leaves the page | design, display, size, presets, recipe, link, earlier, paging, targets, svg_file |
| Geometry that they share | polygon, paths |
| State | studio, board |
| Views | app, toolbar, warnings, size_fields, printing, page_map, printout, and the four panels |

It uses Stet's look, icons, dialog, toasts, shortcuts, undo, gestures and zoomable. The zoomable part shows the sheet but not the form, where a drag has to turn the camera and not pan a picture. The earlier designs are a row of buttons and not one of Stet's menus, so that she sees her design arrive there.
