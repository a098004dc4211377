.ending { padding: 4rem max(1rem, 50% - 30rem); background: #0d4149; color: #f3eedf; text-align: center }
.ending h2 { margin: 0; font-size: 1.75rem }
.ending h3 { margin: 3.25rem 0 1.25rem; font-size: 1.3rem }
.no-answer { max-width: 40rem; margin: 1rem auto; font-size: 1.15rem; font-weight: 600; color: var(--alarm) }
.answer { margin: .6rem 0; font: clamp(1.9rem, 5vw, 3.2rem)/1.15 var(--font-heading) }
.answer strong { color: #ffc596; white-space: nowrap }
.reason { max-width: 40rem; margin: auto; font-size: 1.05rem; line-height: 1.6 }

.questions { display: grid; grid-template-columns: repeat(auto-fit, minmax(min(14rem, 100%), 1fr)); gap: 1rem; margin: 0; padding: 0; list-style: none; text-align: left }
.questions li { margin: 0; padding: 1.2rem; border-radius: 14px; background: #ffffff12 }
.questions svg { width: 1.6rem; height: 1.6rem; color: #8fe0dc }
.questions h4 { margin: .5rem 0 .3rem; font: 700 1.05rem var(--font-sans); color: inherit }
.questions p { margin: 0; font-size: .95rem; line-height: 1.5 }

.invented { margin: 2.5rem 0 0; font-size: .95rem }
.method { max-width: 44rem; margin: 1rem auto 0; border: 0; font-size: .95rem; line-height: 1.55; text-align: left }
.method summary { width: fit-content; margin: auto; color: #8fe0dc }
.method summary:focus-visible { outline-color: currentColor }
.method li { margin-top: .6rem }

@media (width < 20rem) {
  .answer strong { white-space: normal }
}
