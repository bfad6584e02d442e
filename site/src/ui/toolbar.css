.toolbar { display: flex; gap: 2px }

@media (width < 1150px) {
  span { display: none }
}

@media (width < 720px) {
  .toolbar { gap: 0 }
  button { min-width: 0; padding-inline: 7px }
}
