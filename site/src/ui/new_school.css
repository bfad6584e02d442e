@media (width >= 600px) and (height < 560px) {
  .new-school { width: 48rem; max-width: calc(100vw - 1.5rem) }
  form { display: grid; grid-template-columns: 3fr 2fr; align-items: start; gap: 10px 20px }
  form > * { margin-block: 0 }
  h2, .alert, footer { grid-column: 1 / -1 }
}
