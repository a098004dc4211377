.layer-stray .token { background: #ffb07d; box-shadow: 0 0 0 3px #fffaf0 }

.layers .sortable-row:not(.lifted) { position: relative }
.layers .lifted { background: var(--sheet) }
.layers .sortable-gap { background: color-mix(in srgb, var(--lab) 14%, transparent) }

/* The handle sits in the soil, so that the years keep the same place as in the other trench. */
.layers .sortable-handle { position: absolute; top: 50%; left: calc(var(--soil-width) - 2.1rem); z-index: 1; margin: 0; color: #fffaf0; translate: 0 -50% }

/* A pale ring shows on every soil. It's drawn inward, clear of the pale token and page beside it. */
.layers .sortable-handle:focus-visible { outline-color: currentColor; outline-offset: -6px }

/* The box keeps to its row's corner, however the words beside it wrap. */
#stray .summary { position: relative; padding-right: var(--use-room); --use-room: 3.2rem }
.use { position: absolute; top: .3rem; right: 0; display: flex; align-items: center; gap: .3rem; font-size: .8rem; color: var(--soft-ink) }
.use input { margin: 0 }
.push { font-size: .8rem; font-weight: 600; color: var(--caution) }
.hint { margin: 0; font-size: .9rem; line-height: 1.5; color: var(--soft-ink) }

.verdict { --tone: var(--lagoon); padding: .7rem 1rem; border-radius: 10px; background: color-mix(in srgb, var(--tone) 11%, transparent) }
.verdict.strain { --tone: var(--caution) }
.verdict.conflict { --tone: var(--alarm) }
.verdict h3 { color: var(--tone) }

/* Where the years have little room, the notes go under the ranges and the box. */
@media (width <= 40rem), (60rem < width <= 70rem) {
  #stray .summary { padding: .2rem 0 0 }
  #stray .ranges { width: 100% }
  #stray .ranges::before { content: ""; float: right; width: var(--use-room); height: 1.25rem }
}

@media (max-width: 40rem) {
  .layers .sortable-handle { top: 1.6rem; left: calc(var(--soil-width) - 1.9rem) }
}
