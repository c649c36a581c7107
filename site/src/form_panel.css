.well { background: radial-gradient(circle at 45% 35%, light-dark(#fbf8f1, #3a352f), var(--well) 80%) }

/* A finger can still scroll the page past the form, which fills a phone's screen. */
#form { cursor: grab; touch-action: pan-y; user-select: none; outline-offset: -2px; border-radius: inherit }
#form:active { cursor: grabbing }

.shadow { fill: light-dark(#4b3520, #000); opacity: 0.22; filter: blur(5px) }
.facets { stroke-width: 0.45; stroke-linejoin: round }

.folding { display: flex; align-items: center; gap: 0.6rem; font-size: 0.85rem }
.folding button { flex: none; margin-inline-end: 0.6rem }
.folding input { flex: 1; min-width: 0; margin: 0 }

.well.lit { background: radial-gradient(circle closest-side, #8a5220, #41260f 65%, #17100b 135%) }

.well.lit::after {
  content: "";
  position: absolute;
  inset: 0;
  background: radial-gradient(circle closest-side, #fff2c8, transparent 80%);
  mix-blend-mode: soft-light;
  pointer-events: none;
}

.hint { position: absolute; inset: 0.7rem auto auto 0.9rem; pointer-events: none }
.toggles { position: absolute; inset: auto auto 0.7rem 0.9rem; display: flex; gap: 1.25rem; color: var(--foreground) }
.toggles label { font-size: 0.85rem }

.swatches { display: flex; gap: 0.55rem; padding-inline-end: 4px }
.swatches button { width: 1.5rem; height: 1.5rem; min-height: 0; padding: 0; border: 1px solid #0003; border-radius: 50% }
.swatches [aria-pressed="true"] { box-shadow: 0 0 0 2px var(--desk), 0 0 0 3.5px var(--foreground) }
