# Pleats from a Profile

Bend a line into the side view of a vault, a leaf or a lampshade, and this page gives you the creases that fold one flat sheet into it. Each bend becomes a zigzag that reverses the accordion folds.

It's written in Stet, whose pages are experimental. It has been tried only in Chromium, and no pattern has been folded in real paper.

    stet run       # serves it at http://127.0.0.1:8080
    stet test      # runs the tests, some of them in Chromium
    stet prove     # proves the claims

## Using it

- **Profile.** Pick a design at the top, then drag a point, or pull a + to add a bend. The arrow keys move a point by 1 mm, or 10 with Shift. Delete removes it, Escape takes back a drag, and Ctrl+Z undoes.
- **Pleats.** Set their number, their depth and how far they spread. If zigzags would meet, the pleats get shallower and the span at fault turns yellow. Your depth comes back when there's room.
- **Form.** Drag to turn it, or press Fold it to watch the sheet fold. It can stand on end, with a light inside.
- **Sheet.** Ridges are solid red and valleys are dashed blue. Cut it to a rectangle or a leaf. Print it on one page or at full size on several, or save it as an SVG.

The last change is saved in the browser, and each open tab keeps its own design. Copy link puts the whole design in an address. Opening a link doesn't replace what you've saved until you change something.

## The rules that it keeps

| Rule | Proved, for every design | Only tested |
|-|-|-|
| At each interior meeting point, ridges and valleys differ by exactly two. | In the sheet's list of creases, four meet at every interior point, three of one kind and one of the other (`creases_of`). | That this still holds after the sheet is cut, that the list is what's drawn, and that each crease is marked the way that it folds in the model. |
| Facets keep their size between the sheet and the model. | Putting a facet in space keeps the distance between any two of its points, to within 0.001 mm² in its square (`keeps_distances`). | That the model is built from those facets, and that they stay joined at every stage of folding. |
| Zigzags never cross. | Along every pleat line, each zigzag stays at least 2 mm from every other, and from both ends of the uncut sheet (`rows_never_cross`). | Turning those positions into the drawing. |
| When they would, the pleats get shallower and the profile stays unchanged. | The sheet's spans are measured from the profile alone, whatever the depth. The depth is what was asked for, or else the last tenth of a millimeter that every span has room for (`Sheet.new`). | That the measures of length, angle and room are right, and that the finished form passes within 0.1 mm of each point of the profile. |

It's also proved that a drag or a nudge moves no point but its own, and that the one-page scale is the largest whole percentage, up to 100, that fits the printed area. The proofs are about calls that return: they don't rule out a panic. The rest is only tested, including the order in which facets are painted, the controls, saving, links and printing. The shading was mostly judged by eye.

## What the brief left open

- **A lampshade is a ring that stands on end.** Straight, parallel pleats can't go round an upright axis and follow a curved side view unless their facets twist, which the brief rules out. So the profile is the shade's rim, and its ends are taped together.
- **A profile has 2 to 20 points,** on a board of 240 × 180 mm, with neighbors at least 10 mm apart. A bend stays about 2° from straight, where its zigzag would be endless, and from doubling back. A dragged point goes to the nearest place that's allowed, and a point can't be removed if that would break these limits.
- **A line may cross itself.** The page then warns that the paper runs into itself, but changes nothing. That check samples the finished, uncut form, so it can miss a slight graze, or warn of paper that a leaf's outline cuts away.
- **Paper has no thickness here.**

## The code

It's all in site/src, with each file's tests beside it.

| | |
|-|-|
| The rules, from line to creases | profile, editing, spans, sheet, creases, outline, pattern |
| Folding and drawing in space | pose, form, clash, model, camera, layers, shading, scene |
| Designs, and what leaves the page | design, display, presets, recipe, paging, svg_file |
| Geometry that they share | polygon, paths |
| State | studio, board |
| Views | app, toolbar, printing, and the four panels |

It uses Stet's look, icons, dialog, toasts, shortcuts, undo, gestures and zoomable. The zoomable part shows the sheet but not the form, where a drag has to turn the camera and not pan a picture.
