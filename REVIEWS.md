# Reviews

## 2027-01-09, of b197810

Two bugs, both small. Nothing wrong was found in what's printed or saved, and no saved design was lost. A design is written here as it follows `?design=`.

### What was tried

All of it was on the built page, in Chromium. Nothing was printed or folded in real paper.

- About 3,000 generated designs were compared with a separate model, with rings, leaves, gaps, sizes from 25% to 400% and all four papers. The creases on the screen, in the SVG and in the printout all matched. So did the stated sizes, the pages, and which warnings showed. The warning that paper runs into itself was compared only on uncut sheets.
- Two tabs that take turns, full and blocked storage, a refused clipboard, malformed links, and every cut of a copied link.
- Undo during a gesture, odd text in the size fields, a phone's width, printing with the dialog open, and a PDF of 50 pages, which took 7 s.

### Bugs

1. **On a large sheet, the gaps don't show on the screen, however far she zooms in.**
   - Input: in a window of 1400 × 900, take the Vault, set Size to 400 and turn on "Gaps at meeting points". Press Zoom in three times, which is as far as it goes.
   - Right: bare paper at each meeting point, as there is at 100% and 200%. The ticket says "The gaps show on the sheet on the screen", and README.md says that a gap is 2 mm at her size there.
   - Seen: the ridges still join, and the pixel on the meeting point is full ridge red, (194, 59, 34). The switch seems to have done nothing, though the SVG and the printout have their gaps. It's the same for the Lampshade at 300% in a window of 1280 × 720, and at 172%, which is 300 mm across, at 390 × 800.
2. **A folded figure that's typed without Enter gives the wrong size if she next clicks a slider.**
   - Input: take the Vault, and type 300 over Folded spread. Without pressing Enter, click the Spread slider's track a tenth of the way along, which is 58 mm.
   - Right: Size 136% and a spread of 79 mm, as she gets if she presses Enter first. She typed over the figure of a design that spread 220 mm, and 136% is the largest size at which that's no more than 300.
   - Seen: Size 400%, a spread of 232 mm and a sheet of 818 × 1338 mm. Likewise, on Plain, typing 20 for Folded height and clicking Depth at 2 mm gives 400% in place of 146%. Undo then takes back the typing and the click together, where they're otherwise two steps.

### For the owner to decide

These follow the rules as they're written, but could cost her paper or work.

- **Short creases get less than 2 mm.** This is README.md's open question, and it arises on the first design that she sees. Thirteen of the Vault's ridges have gaps of 0.9 mm, or 0.6 mm on one A4 page, and nothing tells her.
- **A short valley has no dashes.** With gaps, the upturned Vault, `7_14_220_rectangle_coral_lying_unlit_20-146_32-92_68-48_120-30_172-48_208-92_220-146`, has 13 valleys that are 0.9 mm long, and a dash is 1.6 mm. On a black-and-white printer they'd look like ridges.
- **Only zigzags are warned of as too close to score.** `20_1_40_rectangle_gold_lying_unlit_size25_0-0_0-50_30-50` has pleat lines 0.35 mm apart, drawn 0.3 mm wide, with no warning on the page or in the dialog. Nor is there one for a zigzag that's 0.5 mm from the sheet's end, as in `7_40_220_rectangle_gold_lying_unlit_size25_0-0_20-0_200-60`.
- **A ring that misses closing by 1 mm gets no warning about its ends.** `6_10_190_rectangle_ivory_standing_lit_120-20_40-20_120-160_200-20_121-20` has none, though its ends are 10 mm apart and can't be taped. A dragged end doesn't snap to the other, so such a miss is easy to make.
- **Two tabs can flush "Earlier designs".** When she takes turns in two tabs, each nudge lists the other tab's design. Twelve nudges filled all ten places with near copies.
- **An old link that's cut short opens as another design,** as README.md says. The Vault's, less its last character, gives a sheet of 295 × 361 mm without complaint.
