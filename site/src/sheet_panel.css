/* The padding keeps a long sheet clear of the legend, the switch and the zoom buttons. */
#pattern { width: 100%; height: 100%; padding-block: 3.5rem 1.75rem }
#pattern path { fill: none; vector-effect: non-scaling-stroke; stroke-width: calc(1.2 * var(--pen)) }
#pattern .paper { fill: #fffdf8; stroke: #4a443c; stroke-width: var(--pen) }
#pattern .ridge { stroke: var(--ridge); stroke-linecap: round }
#pattern .valley { stroke: var(--valley); stroke-dasharray: calc(4 * var(--dash)) calc(2.5 * var(--dash)) }

.sheet-key {
  position: absolute;
  inset: 0 0 auto;
  display: grid;
  justify-items: center;
  gap: 0.35rem;
  padding: 0.7rem 0.5rem 0.4rem;
  background: var(--well);
}

.sheet-key label, .legend { font-size: 0.85rem }
.legend { display: flex; flex-wrap: wrap; justify-content: center; gap: 0 1rem; margin: 0; padding: 0; list-style: none }
.legend li { display: flex; align-items: center; gap: 0.5rem; margin: 0 }
.legend li::before { content: ""; width: 1.5rem; border-top: 2px solid var(--ridge) }
.legend .valley::before { border-top: 2px dashed light-dark(var(--valley), #6aa7e8) }

#sheet-size { position: absolute; inset: auto auto 0.75rem 0.6rem; padding: 0.1rem 0.4rem; border-radius: 6px; background: var(--well) }

#pattern .tight { fill: #f2b13450 }
#pattern .selected { stroke: #ff9e7099; stroke-width: calc(6 * var(--pen)); stroke-linejoin: round }
.bend-numbers { fill: var(--muted-foreground); text-anchor: middle; dominant-baseline: central }
