@media screen {
  .printout { display: none }
}

/* Inside its margins, each paper has over 4 mm to spare across its area, and 23 mm down. */
@page a4 { size: 210mm 297mm }
@page letter { size: 8.5in 11in }
@page a3 { size: 297mm 420mm }
@page tabloid { size: 11in 17in }
.paper-a4 { page: a4 }
.paper-letter { page: letter }
.paper-a3 { page: a3 }
.paper-tabloid { page: tabloid }

.definitions { position: absolute; width: 0; height: 0 }
figure { margin: 0; break-inside: avoid; color: black; font-size: 9pt; line-height: 1.25 }
figure + figure { break-before: page }
figure svg { display: block; flex: none; max-width: none }
figcaption { height: 10mm; margin: 0 1mm; color: inherit; font: inherit }
.area { margin: 0 1mm }

/* What isn't part of the pattern is green, which no crease or cut is. */
.printout { --guide: #1a9641 }
.scale-check { display: flex; align-items: center; gap: 3mm; height: 6mm; margin: 0 1mm 3mm }
.bar { width: 50mm; height: 2mm; fill: var(--guide) }
.target { fill: none; stroke: var(--guide); stroke-width: 0.2 }

/* Tiles are trimmed along this line. */
.tile { outline: 0.6mm dotted var(--guide) }
