.help { width: min(60rem, 100vw - 1.5rem); max-width: none; font-size: 0.92rem }
h2 { outline: none }
p, ul { margin-block: 10px }

.rule {
  padding: 8px 14px;
  border-radius: 10px;
  background: #4a4030;
  color: var(--gold);
  font-weight: 700;
}

.reference { display: grid; grid-template-columns: 1fr 1fr; gap: 20px }
.shortcuts > div { min-height: 0; padding-block: 3px }
dd { color: var(--muted-foreground) }
footer { display: flex; justify-content: end; margin-top: 12px }

@variant help-in-one-column {
  .reference { grid-template-columns: 1fr }
}
