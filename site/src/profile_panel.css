/* The board looks like a cutting mat, in light and dark alike. */
#board {
  --mat: #24443c;
  --chalk: #fdf8ec;
  --picked: #ff9e70;
  display: block;
  width: 100%;
  border-radius: 12px;
  background: var(--mat);
  outline: none;
  touch-action: none;
  user-select: none;
}

#board path { fill: none; stroke-linejoin: round; stroke-linecap: round }
#board .grid { stroke: #ffffff1c; stroke-width: 0.35 }
#board .pleats { fill: #ffffff1f; stroke: #ffffff55; stroke-width: 0.4 }
#board .tight { stroke: #f2b134; stroke-width: 5.5; opacity: 0.8 }
#board .line { stroke: var(--chalk); stroke-width: 1.4 }
#board .clash { fill: #ff5a4d55; stroke: #ff7a6b; stroke-width: 1 }

.knob, .plus { cursor: grab; outline: none }
.dragging, .dragging * { cursor: grabbing }

.knob circle { fill: var(--chalk); stroke: var(--mat); stroke-width: 1 }
.knob text { fill: #1b2f2a; font-size: 6.8px; font-weight: 700; text-anchor: middle; dominant-baseline: central }
.knob:hover circle, .knob.selected circle { fill: var(--picked) }
.knob:focus-visible circle { stroke: var(--chalk) }

.plus circle { fill: var(--mat); stroke: #ffffff80; stroke-width: 0.5 }
.plus path { stroke: var(--chalk); stroke-width: 0.8 }
.plus:hover circle, .plus:focus-visible circle { stroke: var(--picked); stroke-width: 1.5 }
.dragging .plus { opacity: 0 }
