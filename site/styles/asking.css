#asking h3 { margin: 0; font-size: 1.25rem }
#asking .slider b { color: var(--lagoon) }

.whole, .key-later { fill: var(--lagoon); fill-opacity: .16; stroke: var(--lagoon) }
.before, .key-before { fill: var(--lagoon) }

/* The line is dragged in a field that lies over the years of every layer. */
.crossed { position: relative; padding-top: 2.1rem; user-select: none }
.crossed .field { position: absolute; inset: 0 0 0 calc(var(--soil-width) + var(--soil-gap)); height: auto; cursor: ew-resize }

/* A finger drags the line from here, and can still scroll the page up and down. */
.year-line { position: absolute; inset-block: 0; width: 44px; translate: -50% 0; cursor: grab; touch-action: pan-y }
.year-line::before { content: ""; position: absolute; inset: 2rem 21px 0; border-left: 2px solid var(--ink) }

.year-line > span {
  display: grid;
  place-content: center;
  justify-items: center;
  width: 2.75rem;
  height: 2rem;
  margin-left: calc(50% - 2.75rem / 2);
  border-radius: 8px;
  background: var(--ink);
  color: var(--sheet);
  font: 700 .8rem/1 var(--font-sans);
}

.caution { --tone: var(--caution); margin: .4rem 0 0; padding: .7rem 1rem; border-radius: 10px; background: color-mix(in srgb, var(--tone) 11%, transparent); color: var(--tone); font-weight: 600 }
.caution.conflict { --tone: var(--alarm) }

.pair { display: flex; flex-wrap: wrap; gap: .8rem }
.pair label { flex: 1; min-width: max-content; max-width: 13rem }
.lengths { padding-inline: .5rem }
.lengths .strip { height: 5.5rem }
.passage .lengths .year-title { margin: 0; font-size: .8rem }

@media (width > 60rem) {
  #asking [role=status] + h3 { margin-block: 1.2rem .5rem }
}

@media (width < 20rem) {
  .lengths .year-labels span:nth-child(even) { display: none }
  .crossed .soil { z-index: 1; pointer-events: none }
}
