.presets { display: flex; gap: 0.15rem; margin-inline: auto }
.presets button { flex-direction: column; gap: 0; height: auto; min-width: 3.9rem; padding: 0.25rem 0.5rem; font-size: 0.78rem }
.presets [aria-pressed="true"] { background: var(--well) }
.presets svg { width: 2.3rem; height: 1.75rem }
.presets path { fill: none; stroke: var(--primary-text); stroke-width: 11; stroke-linecap: round; stroke-linejoin: round }

.actions { display: flex; gap: 0.25rem }

@media (max-width: 44rem) {
  .presets { order: 1; width: 100%; justify-content: space-between; gap: 0 }
  .presets button { min-width: 0; padding-inline: 0.35rem }
}
