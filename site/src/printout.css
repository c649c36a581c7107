@media screen {
  .printout { display: none }
}

/* Inside its margins, each paper has over 4 mm to spare across its area, and 23 mm down. */
@page a4 { size: 210mm 297mm }
@page letter { size: 8.5in 11in }
@page a3 { size: 297mm 420mm }
@page tabloid { size: 11in 17in }
.paper-a4 { page: a4 }
.paper-letter { page: letter }
.paper-a3 { page: a3 }
.paper-tabloid { page: tabloid }

.definitions { position: absolute; width: 0; height: 0 }
figure { margin: 0; break-inside: avoid }
figure + figure { break-before: page }
figcaption { margin: 0 0 3mm; color: black; font-size: 9pt }
figure svg { display: block; max-width: none; margin: 0 1mm }

/* Tiles are trimmed along this line. */
.tile { outline: 0.2mm dotted #888 }
