.trench { --soil-width: 13.5rem; --soil-gap: 1.4rem; padding-right: .5rem }
.layers { display: grid; gap: 0; margin: 0; padding: 0; list-style: none }
.layers > li { display: block; margin: 0; padding: 0; border: 0; border-radius: 0; background: none }
.layer, .trench-edge { display: grid; grid-template-columns: var(--soil-width) minmax(0, 1fr); gap: var(--soil-gap) }
.layer { grid-template-rows: minmax(0, 1fr) }
.steady-row > .layer { height: 100% }

.trench-edge { font-size: .8rem; color: var(--soft-ink) }
.trench-edge > span { padding-block: .2rem .5rem; font-weight: 600 }
.legend { display: flex; flex-wrap: wrap; align-content: start; justify-content: end; gap: 0 1rem; margin: .2rem 0 0 }
.legend svg { display: inline-block; width: .8rem; height: .8rem; margin-right: .3rem; overflow: visible; vertical-align: -.05rem }

.layer-stray { --earth: #6b6036; --pattern-shift: 190px }
.layer-coconut { --earth: #6a4f36; --pattern-shift: 0 }
.layer-pearl { --earth: #86623d; --pattern-shift: 70px; --flip: -1 }
.layer-candlenut { --earth: #57504b; --pattern-shift: 150px }
.layer-clam { --earth: #7c4f32; --pattern-shift: 30px; --flip: -1 }
.layer-charcoal { --earth: #3f342e; --pattern-shift: 110px }

.soil { position: relative; isolation: isolate; display: flex; align-items: center; gap: .65rem; padding: .5rem .8rem; color: #fffaf0 }
.soil h4 { margin: 0; font: 700 .95rem/1.2 var(--font-sans); color: inherit }
.soil small { font-size: .8rem; color: inherit }

/* Each layer overlaps the one above it with an uneven edge. */
.soil::before {
  content: "";
  position: absolute;
  inset: -8px 0 0;
  z-index: -1;
  background: var(--earth) url(/shell-hash.svg) var(--pattern-shift) var(--pattern-shift);
  scale: var(--flip, 1) 1;
  clip-path: polygon(0 5px, 12% 2px, 27% 1px, 41% 5px, 55% 7px, 70% 4px, 86% 0, 100% 3px, 100% 100%, 0 100%);
}

.token { display: grid; flex: none; place-items: center; width: 2.4rem; height: 2.4rem; border-radius: 50%; background: #fbf1dc; color: #5b3f22 }
.token svg { width: 1.4rem; height: 1.4rem }

.dates { display: flex; flex-direction: column; justify-content: space-between; overflow-y: clip; border-top: 1px solid var(--hairline) }
.years { position: relative; height: 3.2rem; min-height: 0 }
.years .hills { transition: fill .4s }
.years.alone .hills, .key-alone { fill: var(--driftwood) }

@media (width <= 40rem) {
  .trench { --soil-width: 5.6rem; --soil-gap: .8rem }
  .soil { flex-direction: column; justify-content: center; gap: .2rem; padding: .4rem .15rem .7rem; text-align: center }
  .soil h4 { font-size: .78rem }
  .soil small { display: block; font-size: .68rem }
  .token { width: 1.9rem; height: 1.9rem }
  .token svg { width: 1.1rem; height: 1.1rem }
  .trench .year-labels span:nth-child(even) { display: none }
}

/* There's no room for the soil beside the years, so it goes above them. */
@media (width < 20rem) {
  .trench { --soil-width: 0px; --soil-gap: 0px; padding-left: .5rem }
  .layer, .trench-edge { grid-template-columns: minmax(0, 1fr) }
  .layer { grid-template-rows: auto minmax(0, 1fr) }
  .trench-edge .year-labels { order: -1 }
  .legend { justify-content: start; margin: 0 0 .4rem }
  .soil { flex-direction: row; justify-content: start; gap: .4rem; padding: .5rem .4rem .3rem; text-align: left }
  .soil::before { inset: 0 }

  /* Without a space, the hills would seem to belong to the soil under them. */
  .layer { padding-top: .9rem }
}
