# Pleats from a Profile

This page is for people who fold paper. You bend a line into the side view of a vault, a leaf or a lampshade, and it gives you the creases that fold one flat sheet into that shape. Each bend becomes a zigzag that reverses the accordion folds. You see the folded form beside the sheet, which you can print or save as an SVG.

## From a profile to a printed sheet

The page is written in Stet. With Stet installed, run this in the project's folder, and open http://127.0.0.1:8080.

    stet run

This example makes a pleated roof from one sheet of A4.

1. Click **Plain** at the top. The profile is now a straight line.
2. Click the **+** in the middle of the line. The page says "Bend 1 is at (120, 130) mm, and turns 44°", and a zigzag appears across the sheet.
3. Slide **Number** to 4 and **Spread** to 120 mm, and leave **Depth** at 14 mm. The arrow keys move a slider one step at a time. The sheet is now 165 × 216 mm, with 15 ridge folds and 7 valley folds.
4. Click **Print…**. With A4 chosen, the dialog says "The sheet fits one page at 100%", and that the roof will be 205 mm wide and 46 mm high.
5. Click **Print**, and check that the green bar on the paper is 50 mm long.
6. Cut along the black edge, and score each line. Fold the solid red lines up into ridges and the dashed blue ones down into valleys, and gather the pleats until they're 120 mm across.

This link opens the same design: http://127.0.0.1:8080/?design=4_14_120_rectangle_coral_lying_unlit_20-90_120-130_220-90

## The rules

### The profile and the pleats

- Drag a point to move it, or pull a + to add a bend. The arrow keys move a point by 1 mm, or 10 with Shift, and Delete removes it. Ctrl+Z undoes a step, except in a size field, where it undoes the typing.
- Escape takes back a drag. If the browser cancels a touch, for a call or to scroll, the point or the slider goes back too.
- A profile has 2 to 20 points on a board of 240 × 180 mm, with neighbors at least 10 mm apart. A bend stays about 2° from straight, where its zigzag would be endless, and from doubling back. A point can't be removed if that would break these limits. A dragged point goes to the nearest allowed place within 16 mm each way of the pointer, or else stays where it is.
- Along every pleat line, zigzags stay 2 mm from each other and from the ends of the uncut sheet. If your depth would bring them closer, the pleats are held to the deepest tenth of a millimeter that has room, and the spans at fault turn yellow. The profile never gives way, and your depth comes back when there's room.
- Drag the form to turn it, or press Fold it to watch the sheet fold. It can stand on end, with a light inside.
- A profile whose first and last points are at the same place is a ring. A lampshade is a ring that stands on end, with its ends taped together. Its profile is its rim, since straight pleats can't go round an upright axis and follow a curved side view unless their facets twist.

### Size

- Size is a whole percentage from 25 to 400, and is part of the design. Presets are at 100%, as is any link, save or entry that gives no size.
- Size multiplies every length alike, so it never changes the shape. The board, the sliders' steps and the millimeters in the rules above are at 100%. The lengths that the page states are at your size, and so is the SVG. At any size but 100%, a selected point's place is given both ways.
- The sheet's size is always rounded up to whole millimeters, so that paper of that size is large enough. Depths are shown to the nearest 0.1 mm, and the folded width, height and spread to the nearest millimeter, with halves going up.
- The folded width and height are measured as on the board, over the outside of the uncut, finished form, whether it stands or lies.
- Type over a folded figure, and Size becomes the largest at which that figure, as it's shown, is no more than you typed. If there's no such size, or you didn't type a number, the page says why and changes nothing. It does the same for a Size that isn't allowed.
- What you type is entered when you press Enter, leave the field, or click or touch anything else. It applies to the design that was showing as you typed, and is its own step for Undo.

### The sheet and its gaps

- The sheet is cut to a rectangle or a leaf. Ridges are solid red and valleys are dashed blue, and lines and dashes are printed alike at every size.
- Four scores on one spot can wear through the paper. With "Gaps at meeting points" on, each crease stops short of every meeting point that's inside the cut edge. There's no gap at the cut edge, or where a crease runs on to the next page.
- A gap is 2 mm along its crease, or a third of the crease as it's cut if that's less. It's measured in real paper, which is at your size on the screen and in the SVG, and at the printed size in print.
- The sheet zooms to 8 times, or further if it's over 1,360 mm long or wide at your size, and its creases get no thicker than 2 pixels. So at the furthest zoom a full gap is bare, in windows from 390 pixels wide.

### Warnings

There are three warnings. They come and go as you edit, and none changes the design or stops you printing or saving. The print dialog repeats them. The first two measure at your size, or in the dialog at the printed size, and round afterwards.

- **Zigzags are too close to score.** Steep zigzags can be much closer side by side than along the pleats. The page takes the shortest distance between two neighbors on the uncut sheet, to the nearest 0.01 mm. Under 1.00, it names the closest pair with its figure, and no longer says that the zigzags stay clear. Of pairs that tie, it names the one with the lowest numbers.
- **The ends don't match.** For a ring, the page takes the greatest distance between the two ends of any one pleat line in the finished form, to the nearest 0.1 mm, and warns from 1.0 up. Ends match if they meet in the middle of a straight side, and the number of bends is even. A leaf has no ends to tape, so it never gets this warning.
- **The paper runs into itself.** A line may cross itself, but the page warns of paper that passes through paper or lies flat on it. Two ridges may touch. The line's ends may meet, or lie flat on each other if one can be laid over the other, as for gluing. That can't be done if each runs past any part of the other's zigzag, and the paper beyond both zigzags is on the same side.

### Printing

Each page comes out on one upright sheet of your paper. The pattern's area on it, across by down, is as follows.

| A4 | US Letter | A3 | Tabloid |
|-|-|-|-|
| 185 × 253 mm | 191 × 235 mm | 272 × 376 mm | 254 × 388 mm |

The pattern takes up the sheet's exact size as printed, with a border of 1 mm all round. If that fits one page either way round, the dialog says so. Otherwise you have two choices.

- **One page** is the first choice. It's at the largest whole size that fits, even under 25%, and doesn't change your design.
- **Several pages** keep your size. Their areas start at the border's top left and overlap by 10 mm, in the fewest rows and columns that cover it. A page whose area holds none of the cut sheet is left out. Above 100 pages, the dialog gives the count and one page is printed. Your choice comes back when it's allowed again, until the tab is reloaded.

The pattern is turned a quarter turn clockwise only if that gives a larger size on one page, or fewer printed pages. The dialog has a map of the pages, and its folded size and steps are for the printed size.

Each page has a 50 mm bar and a caption with the printed size. Pages that join also have their row and column, a dotted green line to trim along, and two green circles in each overlap that land on the neighbor's.

### Saving and links

- The last change is saved in the browser, and each open tab keeps its own design until it's reloaded.
- Your paper starts as A4, and the gaps start off. The browser remembers both and shares them among its tabs, and neither is part of a design.
- Copy link puts the whole design in an address, with a check, so that it opens as exactly your design or is refused as damaged. A link with no check, which has a digit and not a "v" after `design=`, opens too. A link's design isn't saved until you change something.
- The saved design goes to the head of "Earlier designs" just before it's replaced by a preset, a design from the list, a link that you've changed, or a change, Undo or Redo in a tab that didn't have it. Nothing else adds to the list. If the browser has no room to list it, the page says that it couldn't save, and leaves that design saved.
- The list keeps the newest ten, and all tabs share it. A design that's exactly a preset is never listed, and one that's already listed moves to the head. A damaged entry is skipped, and an empty list isn't shown.
- An entry shows its size, unless that's 100%. Picking it opens the whole design, as one step for Undo. The entry stays, unless it's the tenth and the design that it replaces pushes it off.

## Limits

- Stet's pages are experimental, and this one has been tried only in Chromium. Nothing has been sent to a real printer or folded in real paper, and paper has no thickness here.
- Only the finished form is checked for running into itself, and not the stages on the way. Paper that goes less than 0.2 mm into paper, at 100%, may count as touching.
- Only neighboring zigzags are warned of as too close. Narrow pleats aren't, and nor is a zigzag near the sheet's end.
- A ring that misses closing, even by 1 mm, gets no warning that its ends don't match.
- A valley that's shorter than a dash differs from a ridge only by color, and a crease at a leaf's edge can be too short to draw.
- On the screen, another line that passes within 2 mm of a meeting point can hide its gap. No preset has one.
- Taking turns in two tabs can fill "Earlier designs", and two that save within a few milliseconds could lose an entry. Picking the tenth entry and then Undo can leave it only in Redo.
- A link with no check that's cut short can open as another design.
- A slanting swipe that starts on a slider can change the design.
- Typing just the figure that a field already shows changes nothing.
- At 1090 × 700, a legend that wraps hides the top edge of a long sheet. At 320 pixels wide, the presets make the page scroll sideways. With dark forced colors, the unchosen paper swatches are all black, and the chosen preset's name can't be read.

## What's proved, and what's only tested

    stet prove            # proves the claims
    stet test             # runs the tests, some of them in Chromium
    stet test --scripts   # also runs the scripts in test/, with Python 3

A proof holds for every design, but it's about the numbers behind the page. That the screen, the dialog, the printout and the file show those numbers is only tested. So is measuring the sheet, the folded form and the distances in the warnings, which the proofs about them start from. The names in brackets say where each proof is.

| This is proved | This is only tested |
|-|-|
| Four creases meet at each interior point, three of one kind and one of the other, so ridges and valleys differ by exactly two (`creases_of`). That stays true inside a cut edge (`Pattern.new`). | Each crease is marked the way that it folds, and there are as many pleats as you asked for. |
| There's one crease wherever two facets share a side, and none elsewhere (`creases_of`). Before any gaps, an uncut sheet has each from end to end (`Pattern.new`). | A leaf keeps just the part of each crease that's inside it. |
| The model has a piece for every facet (`Model.new`). Its sides and diagonals are as long as on the sheet at every stage of folding, to within 0.04 mm at 100% (`Facet`). | Each piece is all the paper that its facet has. |
| The facets around a meeting point stay together at every stage, to within 0.002 mm at 100% (`stays_joined`, `has_no_tears`). This leaves out the new corners that a cut makes. | A leaf's facets add up to its outline. |
| Zigzags keep their distance along the pleats, so they never cross (`rows_never_cross`). | The pattern's lines are drawn at those positions. |
| Only the depth gives way, and no more than it must (`Design.sheet`). The spans that hold it back are found exactly (`Design.tightest_spans`). Each span is as long as you drew it, and each zigzag is shaped for its bend (`spans_of`). | The finished form has your spread, and your profile to within 0.1 mm at each point. |
| A drag or a nudge moves no other point (`dragged`, `nudged`). | It takes the right point to the right place. |
| A design has the same sheet at every size (`size_keeps_the_sheet`). Scaling and turning move every crease alike, and keep its kind (`Pattern.at_size`, `Pattern.turned`). | A pattern at 100% is unchanged. |
| Figures are rounded, and a typed one picks its size, as the rules say (`Length.mm_to_hold`, `Length.steps_at`, `Length.largest_size`). | What you type is read rightly, and applies to the design that was showing. |
| Gaps are just where the rules say, and keep every crease, its kind, the cut edge and the sheet's size (`Pattern.with_gaps`). Each has its length, to within 0.001 mm (`gap_is_2_mm`, `short_gap_is_a_third`). What's left of a crease lies on it, and is at least a third of it (`stays_on_its_line`, `leaves_a_third`). | The switch works, a gap is bare in print and on the screen, and the Vault's shortest creases still show. |
| The first two warnings are found just when the rules say, with the right pair and figure (`find_close_pair`, `find_mismatch`). | Paper that runs into itself is found. |
| The size on one page, the rows and columns, the turn and the limit on pages follow the rules (`on_one_page`, `pages_along`, `on_several_pages`, `to_print`). A page is left out only if its area has none of the cut sheet (`nothing_is_missing`, `shut_out_is_outside`). Neighbors share two circles, and none is cut off (`neighbors_share_targets`, `targets_are_whole`). | The papers' areas are right, and are those that get printed. Every empty page is left out. Each page has its part and its marks in place, neither stretched nor mirrored, and takes one sheet. |
| The earlier designs are ten at most, with no preset or repeat (`Earlier`). Adding one puts it first, keeps the others in order, and drops only the tenth, for a design that wasn't listed (`Earlier.add`). | A design is added before it's replaced, presets are recognized, and the list is stored. |
| A copied link is refused wherever it's cut after `design=` (`any_cut_is_refused`), and passes its check when it's whole (`whole_link_is_read`). | A whole link opens as the same design, and a lost or changed character is noticed. |

The inks, the 50 mm bar, the order in which facets are painted, the controls and saving are only tested too. The shading was mostly judged by eye.

Measuring a profile and choosing its depth are proved never to panic, but placing the creases and making the model aren't. Some proofs rely on limits, such as that the side view stays within 7 m of the origin, and those that aren't proved are checked as the page runs. Three proofs about gaps assume a sheet under 10 m. The longest is under 6 m, but that isn't proved.

Three checks cover what you see.

- **site/src/plain.tests** is a plain model that shares no arithmetic with the page. For generated designs and those at the limits, it has to match the depth, the creases and the facets that the page draws, on the uncut, finished form from one camera. The gaps, the folded size, the warnings' distances, and ends that lie on one line are compared with it too.
- **test/ink.py** reads the built page's pixels for one design, on a light and a dark screen and in print. It also counts and measures the sheets in a PDF, on each paper.
- **test/gaps_on_screen.py** reads the pixels at meeting points at the furthest zoom, on large sheets in three windows.

## The code

It's all in site/src, with each file's tests beside it, and the longer proofs' steps in site/src/proofs.

| Part | Files |
|-|-|
| The rules, from line to creases | profile, editing, spans, sheet, creases, outline, pattern, gaps, closeness |
| Folding and drawing in space | pose, form, clash, seam, folded, model, camera, layers, shading, scene |
| Designs, and what leaves the page | design, display, size, presets, recipe, link, earlier, paging, targets, inks, svg_file |
| Geometry that they share | polygon, paths |
| State | studio (the design and Undo), derived (what follows from it), saving, address, scoring (the switch for gaps), board |
| Views | app, toolbar, warnings, size_fields, printing, page_map, printout, and the four panels |
| Helpers for tests | samples, plain, measuring, acting, reading, and test/support for the scripts |

It uses Stet's look, icons, dialog, toasts, shortcuts, undo, gestures and zoomable. The zoomable part shows the sheet but not the form, where a drag has to turn the camera and not pan a picture. The earlier designs are a row of buttons and not one of Stet's menus, so that you see your design arrive there.
