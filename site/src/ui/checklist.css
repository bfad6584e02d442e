ul {
  display: flex;
  justify-content: center;
  gap: 6px;
  margin: 0;
  padding: 0;
  list-style: none;
}

li {
  display: flex;
  align-items: center;
  gap: 7px;
  margin: 0;
  padding: 4px 10px 4px 7px;
  border: 1px dashed #5b5583;
  border-radius: 10px;
  font-size: 0.78rem;
  line-height: 1.2;
  white-space: nowrap;
  transition: background 0.4s;
}

svg { width: 24px; height: 24px; filter: saturate(0.5) opacity(0.75) }
strong, small { display: block }
small { color: var(--muted-foreground) }

.found { border: 1px solid var(--gold); background: #4a4030 }
.found svg { filter: none }
.found small { color: var(--gold) }

@variant checklist-without-names {
  ul { gap: 4px }
  li { flex: 1; flex-direction: column; gap: 0; padding: 2px }
  small { font-size: 0.62rem }
  strong { display: none }
  svg { width: 18px; height: 18px }
}
