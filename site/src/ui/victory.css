h2 { color: var(--gold); font-size: 1.7rem }
.stats { grid-template-columns: repeat(3, 1fr); margin-block: 16px }
.grade dd { color: var(--gold) }
footer { display: flex; flex-wrap: wrap; justify-content: end; gap: 8px }
