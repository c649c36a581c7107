# Reviews

## 2027-01-09, of b197810

Two bugs, both small. Nothing wrong was found in what's printed or saved, and no saved design was lost. A design is written here as it follows `?design=`.

### What was tried

All of it was on the built page, in Chromium. Nothing was printed or folded in real paper.

- About 3,000 generated designs were compared with a separate model, with rings, leaves, gaps, sizes from 25% to 400% and all four papers. The creases on the screen, in the SVG and in the printout all matched. So did the stated sizes, the pages, and which warnings showed. The warning that paper runs into itself was compared only on uncut sheets.
- Two tabs that take turns, full and blocked storage, a refused clipboard, malformed links, and every cut of a copied link.
- Undo during a gesture, odd text in the size fields, a phone's width, printing with the dialog open, and a PDF of 50 pages, which took 7 s.

### Bugs

1. **On a large sheet, the gaps don't show on the screen, however far she zooms in.**
   - Input: in a window of 1400 × 900, take the Vault, set Size to 400 and turn on "Gaps at meeting points". Press Zoom in three times, which is as far as it goes.
   - Right: bare paper at each meeting point, as there is at 100% and 200%. The ticket says "The gaps show on the sheet on the screen", and README.md says that a gap is 2 mm at her size there.
   - Seen: the ridges still join, and the pixel on the meeting point is full ridge red, (194, 59, 34). The switch seems to have done nothing, though the SVG and the printout have their gaps. It's the same for the Lampshade at 300% in a window of 1280 × 720, and at 172%, which is 300 mm across, at 390 × 800.
2. **A folded figure that's typed without Enter gives the wrong size if she next clicks a slider.**
   - Input: take the Vault, and type 300 over Folded spread. Without pressing Enter, click the Spread slider's track a tenth of the way along, which is 58 mm.
   - Right: Size 136% and a spread of 79 mm, as she gets if she presses Enter first. She typed over the figure of a design that spread 220 mm, and 136% is the largest size at which that's no more than 300.
   - Seen: Size 400%, a spread of 232 mm and a sheet of 818 × 1338 mm. Likewise, on Plain, typing 20 for Folded height and clicking Depth at 2 mm gives 400% in place of 146%. Undo then takes back the typing and the click together, where they're otherwise two steps.

### For the owner to decide

These follow the rules as they're written, but could cost her paper or work.

- **Short creases get less than 2 mm.** This is README.md's open question, and it arises on the first design that she sees. Thirteen of the Vault's ridges have gaps of 0.9 mm, or 0.6 mm on one A4 page, and nothing tells her.
- **A short valley has no dashes.** With gaps, the upturned Vault, `7_14_220_rectangle_coral_lying_unlit_20-146_32-92_68-48_120-30_172-48_208-92_220-146`, has 13 valleys that are 0.9 mm long, and a dash is 1.6 mm. On a black-and-white printer they'd look like ridges.
- **Only zigzags are warned of as too close to score.** `20_1_40_rectangle_gold_lying_unlit_size25_0-0_0-50_30-50` has pleat lines 0.35 mm apart, drawn 0.3 mm wide, with no warning on the page or in the dialog. Nor is there one for a zigzag that's 0.5 mm from the sheet's end, as in `7_40_220_rectangle_gold_lying_unlit_size25_0-0_20-0_200-60`.
- **A ring that misses closing by 1 mm gets no warning about its ends.** `6_10_190_rectangle_ivory_standing_lit_120-20_40-20_120-160_200-20_121-20` has none, though its ends are 10 mm apart and can't be taped. A dragged end doesn't snap to the other, so such a miss is easy to make.
- **Two tabs can flush "Earlier designs".** When she takes turns in two tabs, each nudge lists the other tab's design. Twelve nudges filled all ten places with near copies.
- **An old link that's cut short opens as another design,** as README.md says. The Vault's, less its last character, gives a sheet of 295 × 361 mm without complaint.

## 2027-01-09, a second look, of 3c12fb7

Two more bugs. The first could waste her paper, and the second is small. The code is the same as in the review above, so its two bugs are still open.

### What was tried

It was all on the built page, in Chromium, with touch emulated. Nothing was printed or folded in real paper.

- The form of about 2,200 generated designs, cut and uncut, standing and lying, was compared with a separate model. Each was seen from four cameras, some of them partway through folding. The facets matched, and so did what hides what, wherever the paper doesn't cross itself. The warning that paper runs into itself agreed too, on leaves as well.
- About 600 lines that cross themselves only at a bend, or where two spans lie on each other. That found bug 1.
- About 4,000 random actions, by mouse, keys and touch: drags that leave the board, Escape, Delete, sliders, presets, earlier designs, Undo and Redo. After each, the page showed what was saved, and Undo and Redo retraced the steps exactly.
- Interrupted touches, double clicks, Back and Forward, Ctrl+Z with the focus in ten places, windows from 320 pixels wide, forced colors, and the true scale of the lines in an A4 PDF.

### Bugs

1. **A loop whose two ends pass through each other can get no warning.**
   - Input: `7_14_220_rectangle_coral_lying_unlit_30-40_170-40_210-140_30-140_70-40_210-40`. It's a tube on a flat base, with a foot on each side. The first and last spans lie on one line, and each runs 40 mm past the other's bend.
   - Right: "The paper runs into itself", on the page and in the print dialog. It can't be folded, since the first span has to be under the last at bend 4, and over it at bend 1. README.md says that a line which crosses itself is warned of, and so is paper that lies flat on paper, apart from a ring's ends. This isn't a ring, as its ends are 180 mm apart.
   - Seen: no warning and no red ring, at any depth from 1 to 40 mm. The only note is "The zigzags stay clear", and the dialog offers 6 pages with no warning. Move either end, bend 1 or bend 4 up or down by 1 mm, and the warning shows. Of 500 generated loops of this shape, 162 had none.
2. **If a touch on a slider is interrupted, the page shows a design that isn't saved.**
   - Input: in a fresh browser at 390 × 800 with touch, slide the Vault's Number from 7 to 14. Have the touch canceled before the finger lifts, as a phone may do for a call. Here that was DevTools' `touchCancel`.
   - Right: either 14 pleats, saved and one step for Undo, or 7 again. README.md says "The last change is saved in the browser".
   - Seen: the page stays at 14 pleats and a sheet of 450 × 335 mm, but nothing is saved and Undo is disabled. A tap on a heading doesn't change that. After a reload there are 7 pleats.

### For the owner to decide

- **Paper can pass through itself on the way to a form that's clear.** README.md says that only the finished form is checked. `2_25_177_rectangle_indigo_lying_unlit_70-101_58-72_87-68_98-96_74-99_63-79` has no such warning, but with the folding slider at 90 its first and last spans cut through each other. She'd have to bend the paper to get past. It's rare: under 1 in 200 generated designs that end up clear.
- **Looking at the tenth earlier design can lose it.** With ten listed and an unlisted design of her own open, she picks the tenth, and presses Undo to go back. The tenth is now neither listed nor saved. Only Redo has it, until she edits or reloads.
- **On a phone, scrolling can change the design.** A swipe up the page that began on the Number slider's track scrolled, and also saved 17 pleats in place of 7. That's how Chromium's sliders work, and Undo takes it back, if she notices.
- **Three flaws in looks.** At 1090 × 700, a legend that wraps hides the top edge of a long sheet. At 320 pixels wide, the presets make the page scroll sideways. With dark forced colors, the unchosen paper swatches are all black, and the chosen preset's name can't be read.
