.report-card { width: min(47rem, 100vw - 1.5rem); max-width: none }
h2 { outline: none }
.schools { --row-background: var(--slate); --background: var(--slate); max-height: calc(100dvh - 13rem) }
strong { color: var(--gold) }
footer { display: flex; justify-content: end; margin-top: 12px }
