/* The drawings stretch to fit, so their lines keep a width in pixels and their labels are HTML. */
.chart svg *, .strip *, .legend svg * { vector-effect: non-scaling-stroke }

.chart { padding-inline: 2.4rem .5rem; user-select: none }
.age-title, .year-title { margin: 0; font-size: .8rem; font-weight: 600 }
.age-title { margin: 0 0 .4rem -2.4rem; color: var(--lab) }
.year-title { text-align: center; color: var(--lagoon) }

.field { position: relative; height: clamp(15rem, 35vh, 24rem); cursor: ns-resize }
.field.held, .field.held * { cursor: grabbing }
.field > svg, .strip { display: block; width: 100%; height: 100% }
.chart .strip { height: 5.5rem }

.age-label, .year-labels span { position: absolute; font-size: .75rem; color: var(--soft-ink) }
.age-label { right: calc(100% + .4rem); translate: 0 50% }
.year-labels { position: relative; height: 1.35rem; border-top: 1px solid var(--soft-ink) }
.year-labels span { top: .15rem; translate: -50% 0 }

.rule { stroke: var(--hairline); stroke-opacity: .7 }
.curve, .match { fill: none; stroke-linejoin: round }
.curve { stroke: var(--ink); stroke-width: 2 }
.match { stroke: var(--lagoon); stroke-width: 6 }
.beam { fill: var(--lagoon); fill-opacity: .13 }

.band rect { fill: var(--lab); fill-opacity: .16 }
.band path { fill: var(--lab); fill-opacity: .8 }
.band line { stroke: var(--lab); stroke-width: 1.5 }

/* A finger drags the band from here, and scrolls the page from anywhere else. */
.handle {
  position: absolute;
  inset-inline: 0;
  display: flex;
  justify-content: end;
  align-items: center;
  height: 44px;
  translate: 0 50%;
  cursor: grab;
  touch-action: none;
}

.handle > span {
  display: flex;
  align-items: center;
  gap: .2rem;
  padding: .3rem .7rem .3rem .45rem;
  border-radius: 2rem;
  background: var(--lab);
  color: var(--sheet);
  font-weight: 700;
  font-variant-numeric: tabular-nums;
  box-shadow: 0 2px 6px #0004;
}

.correction { position: absolute; inset-inline: 0; border-top: 1.5px dashed var(--lab); font-size: .8rem; color: var(--lab) }
.correction span { position: absolute; right: 0 }
.correction .from { bottom: 100% }

.correction .amount {
  inset: 0 2.6rem 1.375rem auto;
  display: flex;
  align-items: center;
  padding-right: .5rem;
  border-right: 2px solid;
  font-weight: 700;
  line-height: 1;
}

.correction .amount::after {
  content: "";
  position: absolute;
  inset: 100% -7px auto auto;
  border: 6px solid transparent;
  border-top-color: currentColor;
}

.outline-name { position: relative }
.outline-name span { position: absolute; bottom: 3.2rem; margin-left: .3rem; font-size: .8rem; color: var(--soft-ink) }

.hills, .key-combined { fill: var(--lagoon) }
.hills .possible { fill-opacity: .3 }
.outline, .key-outline { fill: var(--driftwood); fill-opacity: .16; stroke: var(--driftwood); stroke-dasharray: 3 3 }

/* Low down in a narrow chart, the handle would hide the part of the curve that the band meets. */
@media (width <= 75rem) {
  .handle.low { justify-content: start; padding-left: 7% }
}

@media (width <= 34rem) {
  .chart .year-labels span:nth-child(even) { display: none }
}

@media (width < 20rem) {
  .chart .year-labels span:not(:nth-child(4n + 1)) { display: none }
  .correction { text-align: right }
  .correction .amount { right: .6rem }
}
