.presets { display: flex; gap: 0.15rem; margin-inline: auto }
.presets button { flex-direction: column; gap: 0; height: auto; min-width: 3.9rem; padding: 0.25rem 0.5rem; font-size: 0.78rem }
.presets [aria-pressed="true"] { background: var(--well) }
.presets svg { width: 2.3rem; height: 1.75rem }
.presets path, .swatch path { fill: none; stroke: var(--primary-text); stroke-width: 11; stroke-linecap: round; stroke-linejoin: round }

#earlier { display: flex; align-items: center; gap: 0 0.75rem }
#earlier h2 { flex: none; margin: 0; font-size: 0.85rem; font-weight: 600 }
#earlier ul { display: flex; min-width: 0; margin: 0; padding: 0; list-style: none; overflow-x: auto }
#earlier li { flex: none; margin: 0 }
#earlier button { gap: 0.4rem; height: auto; padding: 0.25rem 0.4rem; font-size: 0.78rem; line-height: 1.2; text-align: start; outline-offset: -2px }
#earlier small { display: block }

/* Paper is as light on a dark screen, so the line on it stays dark. */
.swatch { display: flex; padding: 0.15rem; border: 1px solid #0003; border-radius: 6px }
.swatch svg { width: 2rem; height: 1.5rem }
.swatch path { stroke: #33261c }

.actions { display: flex; gap: 0.25rem }

@media (max-width: 44rem) {
  .presets { order: 1; width: 100%; justify-content: space-between; gap: 0 }
  #earlier { display: block }
  .presets button { min-width: 0; padding-inline: 0.35rem }
}
