/* The words over a row's hills, in all three trenches. steady_row.stet sets their scale. */
.summary { display: flex; flex: none; flex-wrap: wrap; align-items: center; gap: 0 .6rem; min-height: 1.75rem; scale: var(--word-scale, none); transform-origin: top left }
.ranges { margin: 0 auto 0 0; font-size: .85rem; font-variant-numeric: tabular-nums; color: var(--soft-ink) }
.ranges span { white-space: nowrap }
.ranges.combined { font-size: .95rem; font-weight: 700; color: var(--lagoon) }

/* The "Use" box keeps to its row's corner, however the words beside it wrap. */
#stray .summary { position: relative; padding-right: var(--use-room); --use-room: 3.2rem }
.use { position: absolute; top: .3rem; right: 0; display: flex; align-items: center; gap: .3rem; font-size: .8rem; color: var(--soft-ink) }
.use input { margin: 0 }
.push { font-size: .8rem; font-weight: 600; color: var(--caution) }

.chance { margin: 0; font-size: .85rem; font-variant-numeric: tabular-nums; white-space: nowrap; color: var(--soft-ink) }
.chance b { font-size: .95rem; color: var(--lagoon) }
#asking .badge { margin-left: auto }

/* The year's line passes behind a row's words. */
.crossed .summary > * { z-index: 1; pointer-events: none }
.crossed .chance { background: var(--sheet) }

@media (width <= 60rem) {
  .crossed .chance { background: var(--sand) }
}

/* Where the years have little room, the notes go under the ranges and the box. */
@media (width <= 40rem), (60rem < width <= 70rem) {
  #stray .summary { padding: .2rem 0 0 }
  #stray .ranges { width: 100% }
  #stray .ranges::before { content: ""; float: right; width: var(--use-room); height: 1.25rem }
}

@media (width <= 40rem) {
  .summary { align-content: start; min-height: 2.9rem; padding-top: .2rem }
  .ranges { font-size: .78rem }
  #asking .summary { flex-flow: column; align-items: start }
  .chance { font-size: .78rem }
  .chance b { font-size: .85rem }
  #asking .badge { margin-left: 0 }
}

@media (width < 20rem) {
  .summary { min-height: 0 }
  .chance b { display: block }
}
