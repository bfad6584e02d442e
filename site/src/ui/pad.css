.pad {
  display: grid;
  align-content: center;
  justify-items: center;
  gap: 8px;
  min-width: 0;
  padding: 10px;
  border: 2px solid transparent;
  border-radius: 14px;
  background: var(--slate);
}

.pad.walking { border-color: var(--pupil) }

.name {
  display: flex;
  align-items: center;
  gap: 10px;
  width: auto;
  color: var(--pupil);
  font-size: 1.5rem;
}

.name small {
  padding: 1px 10px;
  border: 1px solid currentcolor;
  border-radius: 999px;
  font-size: 0.75rem;
}

.walking .name small {
  border-color: var(--pupil);
  background: var(--pupil);
  color: var(--night);
}

.whereabouts {
  margin: 0;
  color: var(--muted-foreground);
  font-size: 0.85rem;
  text-align: center;
}

.keys {
  display: grid;
  grid-template: ". forward ." "left back right";
  grid-auto-columns: 1fr;
  gap: 5px;
}

.key {
  display: grid;
  place-content: center;
  justify-items: center;
  width: 58px;
  height: 54px;
  border-radius: 9px;
  background: var(--pupil);
  box-shadow: inset 0 -4px rgb(0 0 0 / 0.25);
  color: var(--night);
  font-weight: 700;
  line-height: 1.2;
  touch-action: none;
  user-select: none;
}

.key:hover { filter: brightness(1.1) }
.key:active { translate: 0 2px }
.key small { color: inherit; font-size: 0.62rem; font-weight: 400 }
.forward { grid-area: forward }
.left { grid-area: left }
.back { grid-area: back }
.right { grid-area: right }

/* It's where its key is on a keyboard, and is hollow so that it isn't mistaken for a move. */
.take_back {
  grid-area: 1 / 1;
  background: none;
  box-shadow: inset 0 0 0 2px var(--pupil);
  color: var(--pupil);
}

.otis .take_back { grid-area: 1 / 3 }
.take_back:disabled { opacity: 0.4; filter: none; translate: none }

/* With no keyboard, a letter would mean nothing. */
.arrow { display: none }

@variant no-keyboard {
  .cap, .key small { display: none }
  .arrow { display: flex }
}

@variant small-pads {
  .pad { gap: 3px; padding: 5px }
  .name { font-size: 1.05rem }
  .whereabouts { font-size: 0.7rem }
  .key { width: 48px; height: 42px }
}

@variant short-phone {
  .pad { gap: 1px; padding: 2px 2px 4px }
  .name { font-size: 0.9rem; line-height: 1.2 }
  .name small { padding-block: 0; font-size: 0.65rem }
  .whereabouts { max-width: 100%; overflow: hidden; text-overflow: ellipsis; white-space: nowrap }
  .keys { gap: 3px }
  .key { height: 38px }
}

@variant small-sideways {
  .name { gap: 6px }
  .whereabouts { font-size: 0.6rem }
  .key { width: 40px }
}
