.layer-stray .token { background: #ffb07d; box-shadow: 0 0 0 3px #fffaf0 }

.layers .sortable-row:not(.lifted) { position: relative }
.layers .lifted { background: var(--sheet) }
.layers .sortable-gap { background: color-mix(in srgb, var(--lab) 14%, transparent) }

/* The handle sits in the soil, so that the years keep the same place as in the other trench. */
.layers .sortable-handle { position: absolute; top: 50%; left: calc(var(--soil-width) - 2.1rem); z-index: 1; margin: 0; color: #fffaf0; translate: 0 -50% }

/* A pale ring shows on every soil. It's drawn inward, clear of the pale token and page beside it. */
.layers .sortable-handle:focus-visible { outline-color: currentColor; outline-offset: -6px }

.verdict { --tone: var(--lagoon); padding: .7rem 1rem; border-radius: 10px; background: color-mix(in srgb, var(--tone) 11%, transparent) }
.verdict.strain { --tone: var(--caution) }
.verdict.conflict { --tone: var(--alarm) }
.verdict h3 { color: var(--tone) }

@media (width <= 40rem) {
  .layers .sortable-handle { top: 1.6rem; left: calc(var(--soil-width) - 1.9rem) }
}

@media (width < 20rem) {
  .layers .sortable-handle { top: 2.4rem; right: 0; left: auto }
}
