# Pleats from a Profile

Bend a line into the side view of a vault, a leaf or a lampshade, and this page gives you the creases that fold one flat sheet into it. Each bend becomes a zigzag that reverses the accordion folds.

It's written in Stet, whose pages are experimental. It has been tried only in Chromium, and no pattern has been folded in real paper.

    stet run              # serves it at http://127.0.0.1:8080
    stet test             # runs the tests, some of them in Chromium
    stet test --scripts   # also checks the built page's pixels, with Python 3
    stet prove            # proves the claims

## Using it

- **Profile.** Pick a design at the top, then drag a point, or pull a + to add a bend. The arrow keys move a point by 1 mm, or 10 with Shift. Delete removes it, Escape takes back a drag, and Ctrl+Z undoes.
- **Pleats.** Set their number, their depth and how far they spread. If zigzags would meet, the pleats get shallower and the span at fault turns yellow. Your depth comes back when there's room. If the browser cancels a touch, for a call or to scroll, the slider goes back, as a dragged point does.
- **Form.** Drag to turn it, or press Fold it to watch the sheet fold. It can stand on end, with a light inside.
- **Sheet.** Ridges are solid red and valleys are dashed blue. Cut it to a rectangle or a leaf, and leave gaps at its meeting points if you like. Print it on one page or at your size on several, or save it as an SVG.

The last change is saved in the browser, and each open tab keeps its own design until it's reloaded. Copy link puts the whole design in an address. Opening a link doesn't replace what you've saved until you change something.

A copied link has a check in it, so it opens as exactly your design or is refused as damaged. Links from before that check, which have a digit and not a "v" after `design=`, still open. A cut can't be noticed in those, if what's left is a design.

### Size

A design has a Size, a whole percentage from 25 to 400, which is saved, linked, listed and undone with the rest. Presets are at 100%, and so are links, saves and entries from before there were sizes.

- Size multiplies every length alike, and never changes the shape. The board, the sliders' steps and the depth's 2 mm rule stay at 100%.
- The lengths that the page states are at your size, and so is the saved SVG. Depths are to the nearest 0.1 mm. At any size but 100%, a selected point's place is given both on the board and at your size.
- The sheet's stated size is rounded up to a whole millimeter at every size, on the screen, in the dialog and in the captions, so that paper of that size is large enough. A length that's exactly whole stays as it is.
- The folded width and height are measured as on the board, over the outside of the uncut, finished form, whether it stands or lies. They and the spread are shown to the nearest millimeter, with halves going up.
- Type over one of those three, and Size becomes the largest at which that figure, as it's shown, is no more than you typed. If there's none, or it isn't a number, the page says why and changes nothing. It does the same for a Size that isn't a whole number from 25 to 400.
- What you type is entered when you press Enter, leave the field, or click or touch anything else. It applies to the design that was showing as you typed, and is its own step for Undo.

### Gaps at meeting points

Four scores on one spot can wear through the paper. With this switch on, each crease stops 2 mm short of a meeting point that's inside the cut edge, measured along the crease. It starts off. Like your paper, it's remembered by the browser and shared by its tabs, and isn't part of a design.

- A gap is 2 mm of real paper: at your size on the screen and in the SVG, and at the printed size on paper.
- On the screen you may have to zoom in to see them. The sheet zooms to 8 times, or further if it's over 1,360 mm long or wide at your size, and its creases get no thicker than 2 pixels. So at the furthest zoom a full gap is bare, however large the sheet, in windows from 390 pixels wide. Only another line that passes within 2 mm of the meeting point can hide it, and no preset has one.
- An end that's on the cut edge stays there, and a crease that runs on to the next page has no gap there.
- On a crease under 6 mm, each gap is a third of its length instead, whether it has one gap or two. That's its length as cut, in real paper. So at least a third of every crease is left.
- Gaps only take ink away. They don't change the cut edge, the counts of folds, the form, the depth, the warnings, the sheet's size, or the pages and their map.

### Printing

The browser remembers your paper, which starts as A4, is shared by its tabs and isn't part of a design. Each page comes out on one upright sheet of it, and the pattern's area there, across by down, is:

| A4 | US Letter | A3 | Tabloid |
|-|-|-|-|
| 185 × 253 mm | 191 × 235 mm | 272 × 376 mm | 254 × 388 mm |

The pattern takes up the sheet's exact size as printed, with a border of 1 mm all round. If that fits one page either way round, the dialog says so. Otherwise you choose:

- **One page,** at the largest whole size that fits, even under 25%. This is the first choice, and doesn't change your design.
- **Your size, on several pages.** Their areas start at the border's top left and overlap by 10 mm, in the fewest rows and columns that cover it. A page whose area holds none of the cut sheet is left out. Above 100 pages, the dialog gives the count and one page is printed. Your choice comes back when it's allowed again, until the tab is reloaded.

The pattern is turned a quarter turn clockwise only if that gives a larger size on one page, or fewer printed pages. The dialog has a map of the pages, and its folded size, steps and warnings are for the size that will be printed.

Each page has a 50 mm bar for checking the printer, and a caption with the printed size. Pages that join also have their row and column, a dotted green line to trim along, and two green circles in each overlap that land on the neighbor's. Line widths and dashes are the same at every size.

### Earlier designs

A preset, a link or another tab never costs you a saved design of your own, until ten newer ones are listed.

- The saved design goes to the head of "Earlier designs" just before it's replaced by a preset, a design from the list, a link that you've changed, or a change, Undo or Redo in a tab that didn't have it. Nothing else adds to the list, so ordinary editing doesn't fill it.
- A design that's exactly a preset is never listed. One that's already listed moves to the head. The newest ten are kept, and all tabs share them.
- An entry shows its size, unless that's 100%.
- Picking an entry opens the whole design, as one step for Undo. The entry stays, unless it's the tenth and the design that it replaces pushes it off.
- A damaged entry is skipped, and an empty list isn't shown.
- If the browser has no room to list the saved design, the page says that it couldn't save, and leaves that design saved.

### Warnings

They come and go as you edit, change nothing, and don't stop you printing or saving. Both of these measure at your size, and round afterwards. The print dialog gives them for the size that will be printed, and repeats the warning that the paper runs into itself.

- **Zigzags too close to score.** The depth keeps zigzags 2 mm apart along the pleats at 100%, but steep ones can be much closer side by side. The page takes the shortest distance between two neighbors, on the uncut sheet, to the nearest 0.01 mm. Under 1.00, it names the closest pair and gives the figure, and doesn't say that the zigzags stay clear. Of pairs with the same figure, it names the one with the lowest numbers. A note that the pleats are held shallower still shows.
- **Ends that can't be taped.** A profile is a ring when its first and last points are at the same place. The page takes the greatest distance between the two ends of any one pleat line in the finished form, to the nearest 0.1 mm, and warns from 1.0 up. The ends match with an even number of bends, if they meet in the middle of a straight side. A sheet that's cut to a leaf has no ends to tape, and gets no such warning.

## The rules that it keeps

The proofs hold for every design, and the names in brackets say where to find them. Two things are only tested throughout:

- **What you see.** The proofs are about the numbers behind the page. That the screen, the dialog, the printout and the file show those numbers, at the right size, is only tested.
- **Measuring.** The proofs about paper, pages, typed figures and warnings start from a measurement: the sheet's width and length, the folded size, or the distance between two zigzags or two ends. That the measurement is right is only tested.

| Rule | Proved | Also only tested |
|-|-|-|
| At each interior meeting point, ridges and valleys differ by exactly two. | Four creases meet at each such point, three of one kind and one of the other (`creases_of`). Cutting the sheet keeps that true at every point inside the cut edge (`Pattern.new`). | That each crease is marked the way that it folds in the model, and that there are as many pleats as you asked for. |
| Every crease is in the pattern. | There's one crease wherever two facets share a side, and none elsewhere (`creases_of`). Before any gaps, an uncut sheet has each from end to end (`Pattern.new`). | Where a leaf's edge cuts a crease, and that a crease is kept if both its ends are cut away. |
| Ridges and valleys are marked differently, and the sheet prints. | Nothing. | The colors and dashes, the 50 mm bar, and that each page comes out on one sheet of your paper. |
| Gaps only take ink away. | Every crease, its kind, the cut edge and the sheet's size are kept. Gaps are only at meeting points inside the cut edge (`Pattern.with_gaps`), and what's left of a crease lies on that crease (`stays_on_its_line`) and is at least a third of it (`leaves_a_third`). | That a very short crease still shows. That's tested on the Vault, but at a leaf's edge one can be too short to draw, even without gaps. |
| A gap is 2 mm of real paper, or a third of its crease if that's less. | A line ends 2 mm from its meeting point, to within 0.001 mm, if it's at least 6 mm long on the paper (`gap_is_2_mm`). A shorter one ends a third of its length from it (`short_gap_is_a_third`). | The switch, and that a gap is bare in print and on the screen. |
| Paper of the stated size is large enough. | Each figure is the fewest whole millimeters that hold the measured length at your size (`Length.mm_to_hold`). | |
| Size and paper never change the shape. | A design has the same sheet at every size (`size_keeps_the_sheet`). Scaling multiplies every length alike, and turning is a quarter turn clockwise. Both keep every crease and its kind (`Pattern.at_size`, `Pattern.turned`). | That a pattern at 100% is unchanged. |
| A typed figure gives the largest size that's no larger. | The size is the largest from 25 to 400 whose rounded figure is within your limit, and the limit is refused only if there's none (`Length.largest_size`, `Length.steps_at`). | Reading what you type, and that it applies to the design that was showing. |
| One page is as large as fits. | It's at your size if that fits either way round, and otherwise at the largest whole size that does. It's turned only if it has to be (`on_one_page`). | The four papers' areas. |
| Joined pages give the whole pattern. | The rows and columns are the fewest that cover the sheet (`pages_along`). A page is left out only if its area has none of the cut sheet (`nothing_is_missing`, `shut_out_is_outside`). The pattern is turned just when that saves pages (`on_several_pages`), and at most 100 are printed (`to_print`). Neighboring pages share two marks, and no mark is cut off (`neighbors_share_targets`, `targets_are_whole`). | That the area which is checked is the one that the page would print, and that every empty page is left out. Also that each page has its part and its marks in place, neither stretched nor mirrored. |
| Facets keep their size between the sheet and the model. | The model has a piece for every facet (`Model.new`). Each side and diagonal is as long as on the sheet, to within 0.04 mm, at every stage of folding (`Facet`). | That each piece is all the paper that its facet has, cut or uncut. |
| The paper doesn't tear. | The facets around a meeting point stay together there, to within 0.002 mm, at every stage of folding (`stays_joined`, `has_no_tears`). | That a leaf's facets add up to its outline. The proof leaves out the new corners that the cut makes. |
| Zigzags never cross. | Along every pleat line, each zigzag stays at least 2 mm from every other, and from both ends of the uncut sheet (`rows_never_cross`). Side by side they can be closer. | Turning those positions into the pattern's lines. |
| When they would, the pleats get shallower and the profile stays unchanged. | The sheet is made from your profile, at the depth that you asked for, or else at the deepest tenth of a millimeter that keeps those 2 mm (`Design.sheet`). Each span is as long as you drew it, and each zigzag is shaped for its bend (`spans_of`). The spans that hold the depth back are found exactly (`Design.tightest_spans`). | That the finished form has your profile, to within 0.1 mm at each point, and the spread that you asked for. |
| Zigzags that are too close to score are warned of. | A pair of neighbors is found just when one measures under 1.00 mm. It's the closest, and the first of any that tie (`find_close_pair`). Nothing warns of other lines that are close, such as narrow pleats. | |
| A ring whose ends can't be taped is warned of. | It's found just when the ends measure 1.0 mm or more apart, the sheet isn't a leaf, and the profile ends exactly where it starts (`find_mismatch`). | |
| A drag or a nudge moves just one point. | No other point moves (`dragged`, `nudged`). | Which point a drag takes, and where it goes. |
| Earlier designs are kept until ten are newer. | The list has at most ten designs, with no preset and no repeat (`Earlier`). Adding a design puts it first and keeps the others in order. Only the tenth is ever dropped, and only for a design that wasn't listed (`Earlier.add`). | That a design is added before it's replaced, telling which designs are presets, and storing the list. Two tabs that save within a few milliseconds could lose an entry. |
| A newly copied link that's cut short is refused. | Any cut of the text after `design=` is refused (`any_cut_is_refused`), and the whole text passes its check (`whole_link_is_read`). | That a whole link opens as the same design, and that a lost or changed character is noticed. |

The 2 mm between zigzags and the model's tolerances are at 100%, and grow or shrink with your size.

Measuring a profile and choosing its depth are proved never to panic, but placing the creases and making the model aren't. Some proofs rely on limits, such as that the side view stays within 7 m of the origin, and those that aren't proved are checked as the page runs. Three of those about gaps assume a sheet under 10 m. The longest is under 6 m, but that isn't proved.

Three checks cover what you see:

- **A plain model** (site/src/plain.tests) shares no code with the page. For generated designs and those at the limits, the depth, every crease and every facet that the page draws have to match it. That covers the uncut, finished form from one camera. The gaps, the folded size, the distances in the warnings, and whether ends that lie on one line have to cross are compared with it too.
- **test/ink.py** reads the built page's pixels for one design, on a light and a dark screen and with the print styles. That covers one page, turned pages and pages at 150%, and a gap in print at two sizes. It also counts and measures the sheets in a PDF, on each paper. Nothing has been sent to a real printer.
- **test/gaps_on_screen.py** zooms all the way in, and reads the pixels at the meeting points in view. That covers each preset at 400% in three windows and at 172% in one, and a very long and a very wide sheet.

The warning that paper runs into itself, the order in which facets are painted, the controls and saving are only tested. The shading was mostly judged by eye.

## What the brief left open

- **A lampshade is a ring that stands on end.** Straight, parallel pleats can't go round an upright axis and follow a curved side view unless their facets twist, which the brief rules out. So the profile is the shade's rim, and its ends are taped together.
- **A profile has 2 to 20 points,** on a board of 240 × 180 mm at 100%, with neighbors at least 10 mm apart. A bend stays about 2° from straight, where its zigzag would be endless, and from doubling back. A dragged point goes to the nearest allowed place within 16 mm each way of the pointer, or else stays where it is. A point can't be removed if that would break these limits.
- **A line may cross itself.** The page then warns that the paper runs into itself, but changes nothing. Two ridges may touch, and the line's ends may meet, or lie flat on each other if one can be laid over the other, as for gluing. That can't be done if each runs past any part of the other's zigzag, and the paper beyond both zigzags is on the same side. Other paper that lies flat on paper is warned of too. Paper that goes less than 0.2 mm into paper, at 100%, may count as touching. Only the finished form is checked, and not the stages on the way to it.
- **Paper has no thickness here.**
- **Ctrl+Z in a size field undoes the typing,** as in any text field. The Undo button takes back the size.

## The code

It's all in site/src, with each file's tests beside it. The switch for gaps is tested in scoring.tests. The longer proofs' steps are in site/src/proofs.

| | |
|-|-|
| The rules, from line to creases | profile, editing, spans, sheet, creases, outline, pattern, gaps, closeness |
| Folding and drawing in space | pose, form, clash, seam, folded, model, camera, layers, shading, scene |
| Designs, and what leaves the page | design, display, size, presets, recipe, link, earlier, paging, targets, svg_file |
| Geometry that they share | polygon, paths |
| State | studio, board |
| Views | app, toolbar, warnings, size_fields, printing, page_map, printout, and the four panels |

It uses Stet's look, icons, dialog, toasts, shortcuts, undo, gestures and zoomable. The zoomable part shows the sheet but not the form, where a drag has to turn the camera and not pan a picture. The earlier designs are a row of buttons and not one of Stet's menus, so that she sees her design arrive there.
