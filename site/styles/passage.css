/* A passage has its story and controls on the left, and its figure on the right. */
.passage {
  display: grid;
  grid-template: "story figure" auto "controls figure" 1fr / 21.5rem minmax(0, 1fr);
  gap: 1.1rem 2.75rem;
  width: var(--page-width);
  margin: auto;
  padding-block: 2rem 4rem;
}

.passage + .passage { border-top: 1px solid var(--hairline); padding-top: 3.5rem }

.story { grid-area: story; font-size: 1rem; line-height: 1.55 }
.story h2 { margin: 0; font-size: 1.75rem; line-height: 1.15 }
.story p { margin: .8rem 0 0 }
.story .prompt { padding-left: .8rem; border-left: 3px solid var(--lab); font-weight: 600 }

.story h2 small {
  display: block;
  margin-bottom: .4rem;
  font: 700 .75rem var(--font-sans);
  letter-spacing: .1em;
  text-transform: uppercase;
  color: var(--lagoon);
}

.controls { grid-area: controls; display: grid; gap: .9rem; align-content: start }
.choices { display: flex; flex-wrap: wrap; gap: .4rem }
.choices [aria-pressed="true"] { background: var(--ink); border-color: var(--ink); color: var(--sand) }
.hint { margin: 0; font-size: .9rem; line-height: 1.5; color: var(--soft-ink) }

.slider { gap: .15rem }
.slider span { display: flex; justify-content: space-between; gap: .5rem }
.slider b { color: var(--lab); font-variant-numeric: tabular-nums }
.slider input { width: 100% }

.passage figure {
  grid-area: figure;
  align-self: start;
  margin: 0;
  padding: 1.1rem 1.4rem 1.25rem;
  border: 1px solid var(--hairline);
  border-radius: 16px;
  background: var(--sheet);
  box-shadow: 0 14px 30px -22px light-dark(#6b5326, #000);
}

.passage figcaption { margin-top: .8rem; font-size: 1rem; color: inherit }
.passage figcaption h3 { margin: 0; font-size: 1.25rem }
.passage figcaption p { margin: .3rem 0 0; font-size: .95rem; line-height: 1.5 }
.passage figcaption .agreed { color: var(--lagoon) }

.periods { display: flex; flex-wrap: wrap; align-items: center; gap: .4rem; margin: .5rem 0 0; padding: 0; list-style: none }
.periods li { margin: 0; font-variant-numeric: tabular-nums }
.period { display: grid; padding: .35rem .75rem; border-radius: 10px; background: color-mix(in srgb, var(--lagoon) 12%, transparent) }
.period strong { color: var(--lagoon); font-size: 1.05rem }
.period span { font-size: .85rem }
.gap { width: 5.2rem; font-size: .75rem; line-height: 1.2; text-align: center; color: var(--soft-ink) }

/* In one column, the controls go above whatever changes height as they're used, which would
   otherwise move a slider from under the finger. */
@media (width <= 60rem) {
  .passage { display: flex; flex-direction: column; max-width: 44rem; padding-bottom: 2.5rem }
  .passage figure { display: contents }
  .controls { order: 1 }
  #stray .controls, #asking .controls { order: 0 }
  .passage figcaption { order: 2; margin: 0 }
}

@media (width <= 34rem) {
  .periods { display: grid; gap: .15rem }
  .period { display: flex; justify-content: space-between; align-items: baseline }
  .gap { width: auto }
}

@media (width < 20rem) {
  .story h2 { font-size: 1.5rem }
  .slider span { flex-direction: column; gap: 0 }
  .period { flex-wrap: wrap; column-gap: .5rem }
}
