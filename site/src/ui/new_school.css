@variant sideways {
  .new-school { width: 48rem; max-width: calc(100vw - 1.5rem) }
  form { display: grid; grid-template-columns: 3fr 2fr; align-items: start; gap: 10px 20px }
  form > * { margin-block: 0 }
  h2, .alert, footer { grid-column: 1 / -1 }
}

@variant small-sideways {
  .new-school { padding: 12px 16px }
  form { row-gap: 6px }
  .new-school, label, legend, .alert { font-size: 0.75rem }
  small { font-size: 0.7rem }
  .alert { padding-block: 4px }
}
