.status-bar {
  display: flex;
  align-items: center;
  justify-content: space-between;
  gap: 16px;
  min-height: 36px;
  padding: 3px 14px;
  border-radius: 10px;
  background: var(--slate);
  font-size: 0.92rem;
  line-height: 1.25;
  transition: background 0.2s;
}

.refused { background: #6b2439 }
p { margin: 0 }

.score {
  display: flex;
  gap: 14px;
  color: var(--muted-foreground);
  font-size: 0.8rem;
  font-variant-numeric: tabular-nums;
  white-space: nowrap;
}

strong { color: var(--gold) }

/* Its height stays the same, so that the map never moves under a finger. */
@variant status-in-two-lines {
  .status-bar { height: 46px; font-size: 0.85rem }
}

@variant status-in-small-print {
  .status-bar { font-size: 0.72rem }
}

@variant phone {
  .status-bar { gap: 8px }
}

@variant upright {
  .status-bar { height: 64px; padding: 3px 10px }
}

@variant short-upright {
  .status-bar { height: 58px; padding: 0 8px; font-size: 0.68rem }
}

@variant sideways {
  .status-bar { height: 34px; padding: 0 10px; font-size: 0.75rem }
  .score { gap: 10px; font-size: 0.72rem }
}

@variant small-sideways {
  .status-bar { height: 44px; font-size: 0.72rem }
}

@variant narrow-phone {
  .score { flex-direction: column; gap: 0; font-size: 0.7rem; text-align: end }
}
