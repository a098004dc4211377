#asking .slider b { color: var(--lagoon) }
.legend .key-later::before { background: color-mix(in srgb, var(--lagoon) 16%, transparent); box-shadow: inset 0 0 0 1px var(--lagoon) }

.whole { fill: var(--lagoon); fill-opacity: .16; stroke: var(--lagoon) }
.before { fill: var(--lagoon) }

.chance { margin: 0; font-size: .85rem; font-variant-numeric: tabular-nums; white-space: nowrap; color: var(--soft-ink) }
.chance b { font-size: .95rem; color: var(--lagoon) }
#asking .badge { margin-left: auto }

.passage figcaption .caution { --tone: var(--caution); margin: 0; padding: .7rem 1rem; border-radius: 10px; background: color-mix(in srgb, var(--tone) 11%, transparent); color: var(--tone); font-weight: 600 }
.passage figcaption .caution.conflict { --tone: var(--alarm) }

@media (max-width: 40rem) {
  .chance { width: 100%; font-size: .78rem }
  .chance b { font-size: .85rem }
  #asking .badge { margin-left: 0 }
}
