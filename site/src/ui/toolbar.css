.toolbar { display: flex; gap: 2px }

/* With the words under the icons, the header still has room for five pieces of equipment. */
@variant toolbar-words-below {
  button { flex-direction: column; gap: 2px; height: auto; padding: 3px 6px; font-size: 0.7rem; line-height: 1.2 }
  button > :first-child { font-size: 0.95rem }
}

@variant toolbar-without-words {
  span { display: none }
}

@variant phone {
  .toolbar { gap: 0 }
  button { min-width: 0; padding-inline: 7px }
}

@variant toolbar-squeezed {
  button { padding-inline: 5px }
}
