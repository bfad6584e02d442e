.toolbar { display: flex; gap: 2px }

/* With the words under the icons, the header still has room for five pieces of equipment. */
@media (1150px <= width < 1500px) {
  button { flex-direction: column; gap: 2px; height: auto; padding: 3px 6px; font-size: 0.7rem; line-height: 1.2 }
  button > :first-child { font-size: 0.95rem }
}

@media (width < 1150px), (height < 360px) {
  span { display: none }
}

@media (width < 720px), (height < 560px) {
  .toolbar { gap: 0 }
  button { min-width: 0; padding-inline: 7px }
}

@media (width < 385px), (width < 720px) and (height < 560px) {
  button { padding-inline: 5px }
}
