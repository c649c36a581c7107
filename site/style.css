@import "stet/look";

@palette { color: #b8432b; gray: warm; buttons: ink }

:root {
  --font-heading: "Iowan Old Style", "Palatino Linotype", Palatino, Georgia, serif;
  --desk: light-dark(#f4efe6, #171513);
  --well: light-dark(#e9e2d5, #24211e);
  --ridge: #c23b22;
  --valley: #1f63ad;
  --tight: light-dark(#c77700, #f2b134);
}

@media screen {
  body { background: var(--desk) }
}

/* The frame */

.app { display: flex; flex-direction: column; gap: 0.9rem; padding: 1rem }
.masthead { display: flex; flex-wrap: wrap; align-items: center; gap: 0.75rem 2rem }
.masthead h1 { margin: 0; font-size: 1.6rem; font-weight: 600; line-height: 1.15 }
.masthead p { margin: 0; font-size: 0.875rem }

.bench {
  display: grid;
  gap: 1.1rem 1.4rem;
  grid-template: "profile" "form" "size" "pleats" "sheet" / minmax(0, 1fr);
}

.profile-panel { grid-area: profile }
.pleats-panel { grid-area: pleats }
.form-panel { grid-area: form }
.sheet-panel { grid-area: sheet }
.size-fields { grid-area: size }

.panel { display: flex; flex-direction: column; gap: 0.5rem; min-width: 0 }
.panel > header { display: flex; align-items: center; justify-content: space-between; gap: 0.5rem; min-height: 2rem }
.panel h2 { margin: 0; font-family: var(--font-heading); font-size: 1.15rem; font-weight: 600 }
.panel p { margin: 0; font-size: 0.85rem }

/* A well holds a drawing, and takes whatever height its panel has left. */
.well { position: relative; flex: 1; min-height: 22rem; border-radius: 12px; background: var(--well); overflow: hidden }
.well > :first-child { position: absolute; inset: 0; width: 100%; height: 100% }

@media (min-width: 44rem) {
  .bench { grid-template: "profile pleats" "size size" "form sheet" minmax(32rem, auto) / minmax(0, 1fr) minmax(0, 1fr) }
}

@media (min-width: 68rem) {
  .app { min-height: 100dvh; padding: 1rem 1.5rem 1.25rem }
  .bench {
    flex: 1;
    grid-template: "profile form sheet" auto "pleats form sheet" 1fr "pleats size size" auto / minmax(0, 29fr) minmax(0, 44fr) minmax(0, 27fr);
  }
}

/* Notes on whether the design can be folded */

.note { display: grid; grid-template-columns: auto 1fr; gap: 0.5rem; padding: 0.55rem 0.7rem; border-radius: 8px; background: var(--well) }
.note svg { margin-top: 0.15rem }
.note strong { font-weight: 600 }
.note.limited { background: color-mix(in srgb, var(--tight) 18%, var(--desk)) }
.note.limited svg { color: var(--tight) }
.note.clashing { background: color-mix(in srgb, var(--ridge) 18%, var(--desk)) }

/* Paper gets only the printout. */

@page { margin: 10mm }

@media print {
  .app { display: none }
}
