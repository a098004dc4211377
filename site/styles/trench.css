.trench { --soil-width: 13.5rem; --soil-gap: 1.4rem; padding-right: .5rem }
.layers { display: grid; gap: 0; margin: 0; padding: 0; list-style: none }
.layers > li { display: block; margin: 0; padding: 0; border: 0; border-radius: 0; background: none }
.layer, .trench-edge { display: grid; grid-template-columns: var(--soil-width) minmax(0, 1fr); gap: var(--soil-gap) }

/* steady_row.stet sets the height, and only while a sample is held. */
.layer { grid-template-rows: minmax(0, 1fr); height: var(--row-height, auto) }

.trench-edge { font-size: .8rem; color: var(--soft-ink) }
.trench-edge > span { padding-block: .2rem .5rem; font-weight: 600 }
.legend { display: flex; flex-wrap: wrap; align-content: start; justify-content: end; gap: 0 1rem; margin: .2rem 0 0 }
.legend svg { display: inline-block; width: .8rem; height: .8rem; margin-right: .3rem; overflow: visible; vertical-align: -.05rem }

.layer-stray { --earth: #6b6036; --pattern-shift: 190px }
.layer-coconut { --earth: #6a4f36; --pattern-shift: 0 }
.layer-pearl { --earth: #86623d; --pattern-shift: 70px; --flip: -1 }
.layer-candlenut { --earth: #57504b; --pattern-shift: 150px }
.layer-clam { --earth: #7c4f32; --pattern-shift: 30px; --flip: -1 }
.layer-charcoal { --earth: #3f342e; --pattern-shift: 110px }

.soil { position: relative; isolation: isolate; display: flex; align-items: center; gap: .65rem; padding: .5rem .8rem; color: #fffaf0 }
.soil h4 { margin: 0; font: 700 .95rem/1.2 var(--font-sans); color: inherit }
.soil small { font-size: .8rem; color: inherit }

/* Each layer overlaps the one above it with an uneven edge. */
.soil::before {
  content: "";
  position: absolute;
  inset: -8px 0 0;
  z-index: -1;
  background: var(--earth) url(/shell-hash.svg) var(--pattern-shift) var(--pattern-shift);
  scale: var(--flip, 1) 1;
  clip-path: polygon(0 5px, 12% 2px, 27% 1px, 41% 5px, 55% 7px, 70% 4px, 86% 0, 100% 3px, 100% 100%, 0 100%);
}

.token { display: grid; flex: none; place-items: center; width: 2.4rem; height: 2.4rem; border-radius: 50%; background: #fbf1dc; color: #5b3f22 }
.token svg { width: 1.4rem; height: 1.4rem }

.dates { display: flex; flex-direction: column; justify-content: space-between; overflow-y: clip; border-top: 1px solid var(--hairline) }
.summary { display: flex; flex: none; flex-wrap: wrap; align-items: center; gap: 0 .6rem; min-height: 1.75rem; scale: var(--word-scale, none); transform-origin: top left }
.ranges { margin: 0 auto 0 0; font-size: .85rem; font-variant-numeric: tabular-nums; color: var(--soft-ink) }
.ranges span { white-space: nowrap }
.ranges.combined { font-size: .95rem; font-weight: 700; color: var(--lagoon) }
.years { position: relative; height: 3.2rem; min-height: 0 }
.years .hills { transition: fill .4s }
.years.alone .hills, .key-alone { fill: var(--driftwood) }

.guesses { display: grid; gap: .7rem; padding-top: 1rem; border-top: 1px solid var(--hairline) }
.guesses p { margin: 0; font-size: .95rem; line-height: 1.5 }

.dot { position: absolute; width: 6px; height: 6px; border: 1px solid var(--sheet); border-radius: 50%; background: var(--ink); translate: -50% 0 }
.pin { --tone: var(--ink); position: absolute; inset-block: 0; border-left: 2px solid var(--tone); transition: left .25s }
.pin.too-young { --tone: var(--alarm) }
.pin b { position: absolute; top: 0; left: 0; padding: 0 .35rem; border-radius: 4px; background: var(--tone); color: var(--sheet); font-size: .75rem; white-space: nowrap }

@media (max-width: 40rem) {
  .trench { --soil-width: 5.6rem; --soil-gap: .8rem }
  .soil { flex-direction: column; justify-content: center; gap: .2rem; padding: .4rem .15rem .7rem; text-align: center }
  .soil h4 { font-size: .78rem }
  .soil small { display: block; font-size: .68rem }
  .summary { align-content: start; min-height: 2.9rem; padding-top: .2rem }
  .ranges { font-size: .78rem }
  .token { width: 1.9rem; height: 1.9rem }
  .token svg { width: 1.1rem; height: 1.1rem }
  .trench .year-labels span:nth-child(even) { display: none }
}
