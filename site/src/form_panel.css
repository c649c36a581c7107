.well { background: radial-gradient(circle at 45% 35%, light-dark(#fbf8f1, #3a352f), var(--well) 80%) }

/* A finger can still scroll the page past the form, which fills a phone's screen. */
#form { cursor: grab; touch-action: pan-y; user-select: none; outline-offset: -2px; border-radius: inherit }
#form:active { cursor: grabbing }

.shadow { fill: light-dark(#4b3520, #000); opacity: 0.22; filter: blur(5px) }
.facets { stroke-width: 0.45; stroke-linejoin: round }

.folding { display: flex; align-items: center; gap: 0.6rem; font-size: 0.85rem }
.folding button { flex: none; margin-inline-end: 0.6rem }
.folding input { flex: 1; min-width: 0; margin: 0 }
