/* A printer may leave out every background, so nothing here counts on one. */
@media print {
  :root, .ending { color-scheme: light }
  h2, label, .trench, .layer, .chart, .lengths { break-inside: avoid }
  h2, h3 { break-after: avoid }

  .soil, .layers .sortable-handle { color: var(--ink) }
  .soil::before { opacity: .2 }
  .dot { border: 3px solid var(--ink) }

  .handle > span, .year-line > span, .pin b, .choices [aria-pressed="true"] {
    border: 1px solid;
    background: var(--sheet);
    color: var(--tone, var(--ink));
    box-shadow: none;
  }

  .ending { border-top: 1px solid var(--hairline); background: none; color: var(--ink) }
  .no-answer, .answer strong, .questions svg, .method summary { color: inherit }
}
