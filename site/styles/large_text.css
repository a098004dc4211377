/* A window is only this narrow, counted in letters, if the reader has enlarged the text. */
@media (width < 20rem) {
  .opening em, .answer strong { white-space: normal }
  .story h2 { font-size: 1.5rem }
  .chart .year-labels span:not(:nth-child(4n + 1)), .lengths .year-labels span:nth-child(even) { display: none }
  .correction { text-align: right }
  .correction .amount { right: .6rem }
  .slider span { flex-direction: column; gap: 0 }
  .period { flex-wrap: wrap; column-gap: .5rem }

  /* There's no room for the soil beside the years, so it goes above them. */
  .trench { --soil-width: 0px; --soil-gap: 0px; padding-left: .5rem }
  .layer, .trench-edge { grid-template-columns: minmax(0, 1fr) }
  .layer { grid-template-rows: auto minmax(0, 1fr) }
  .trench-edge .year-labels { order: -1 }
  .legend { justify-content: start; margin: 0 0 .4rem }
  .soil { flex-direction: row; justify-content: start; gap: .4rem; padding: .5rem .4rem .3rem; text-align: left }
  .soil::before { inset: 0 }
  .layers .sortable-handle { top: 2.4rem; right: 0; left: auto }
  .summary { min-height: 0 }

  /* Without a space, the hills would seem to belong to the soil under them. */
  .layer { padding-top: .9rem }

  .crossed .soil { z-index: 1; pointer-events: none }
  .chance b { display: block }
}
