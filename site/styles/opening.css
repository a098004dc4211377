.opening { position: relative; isolation: isolate; background: linear-gradient(light-dark(#d5ecec, #0c1a2b), light-dark(#fbefd9, #1d3a44) 80%) }
.opening::before { content: ""; position: absolute; inset: 0; z-index: -1; background: url(/shore.svg) center bottom / auto 270px repeat-x }

.opening hgroup { width: var(--page-width); margin: auto; padding-block: 2rem 4.5rem }
.opening h1 { margin: 0; font-size: clamp(2.3rem, 4.6vw, 3.4rem); line-height: 1.05 }
.opening em { color: var(--lagoon); white-space: nowrap }
.opening p { max-width: min(35rem, 48vw); margin: .75rem 0 0; font-size: 1.08rem; color: var(--ink) }

@media screen and (prefers-color-scheme: dark) {
  .opening::before { filter: brightness(.62) }
}

/* On a narrow screen the island goes under the words. */
@media (width <= 60rem) {
  .opening hgroup { max-width: 44rem; padding-bottom: 10.5rem }
  .opening p { max-width: 35rem }
  .opening::before { background-position: right -530px bottom; background-size: auto 180px }
}

@media (width < 20rem) {
  .opening em { white-space: normal }
}
