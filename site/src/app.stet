import ./play/controls
import ./ui/map { MapView }
import ./ui/pane { Pane }

view Page() {
  <main class="game dark" on.keydown={controls.press(event)} on.keyup={controls.release(event)}>
    <header><h1>"Seen From Your Friend"</h1></header>
    <div class="panes">
      <Pane who={:juno}/>
      <Pane who={:otis}/>
    </div>
    <MapView/>
  </main>
}
