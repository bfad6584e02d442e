import widgets/toasts
import ./play/controls
import ./ui/checklist { Checklist }
import ./ui/map { MapView }
import ./ui/pad { Pad }
import ./ui/pane { Pane }
import ./ui/status { Status }

view Page() {
  <main class="game dark" on.keydown={controls.press(event)} on.keyup={controls.release(event)}>
    <header>
      <hgroup><h1>"Seen From Your Friend"</h1></hgroup>
      <Checklist/>
    </header>
    <div class="panes">
      <Pane who={:juno}/>
      <Pane who={:otis}/>
    </div>
    <Status/>
    <div class="desk">
      <Pad who={:juno}/>
      <MapView/>
      <Pad who={:otis}/>
    </div>
    <toasts.ToastList/>
  </main>
}
