// What the marks on the map mean.

table Mark  | meaning: Str {
  dot       | "Can walk here"
  lit       | "In the watcher’s sight"
  window    | "Window"
  door      | "Swing door"
  partition | "Tall screen"
  balcony   | "Stairs, balcony"
}

pub view MapKey() {
  <ul class="map-key" aria-label="Key to the map">
    for mark in Mark.all {
      <li><span class="swatch swatch-{mark.name}"></span>{mark.meaning}</li>
    }
  </ul>
}
