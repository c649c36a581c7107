.steps { margin: 0; padding-inline-start: 1.25rem; color: var(--muted-foreground); font-size: 0.9rem }
.steps li + li { margin-top: 0.3rem }

@media screen {
  .printout { display: none }
}

.definitions { position: absolute; width: 0; height: 0 }
figure { margin: 0; break-inside: avoid }
figure + figure { break-before: page }
figcaption { margin: 0 0 3mm; color: black; font-size: 9pt }
figure svg { display: block; max-width: none; margin: 0 1mm }

/* Tiles are trimmed along this line. */
.tile { outline: 0.2mm dotted #888 }
