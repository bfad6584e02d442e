h2 { color: var(--gold); font-size: 1.7rem }
.stats { grid-template-columns: repeat(3, 1fr); margin-block: 16px }
.grade dd { color: var(--gold) }
.best { margin-bottom: 16px }
footer { display: flex; flex-wrap: wrap; justify-content: end; gap: 8px }

@variant narrow-phone {
  .victory { padding: 16px; font-size: 0.85rem }
  h2, .stats dd { font-size: 1.4rem }
  .stats { gap: 8px }
}

@variant sideways {
  .victory { width: 40rem; max-width: calc(100vw - 1.5rem) }
  .stats { grid-template-columns: repeat(6, 1fr); margin-block: 10px }
}
