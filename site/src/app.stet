import widgets/dialog
import widgets/shortcuts
import widgets/toasts
import widgets/tooltips
import ./play/commands
import ./play/controls
import ./play/dialogs
import ./play/session
import ./ui/checklist { Checklist }
import ./ui/help { Help }
import ./ui/map { MapView }
import ./ui/new_school { NewSchool }
import ./ui/pad { Pad }
import ./ui/pane { Pane }
import ./ui/report_card { ReportCard }
import ./ui/status { Status }
import ./ui/toolbar { Toolbar }
import ./ui/victory { Victory }

view Page() {
  var listener = shortcuts.Listener()

  fn hear(event: KeyEvent) {
    if controls.press(event) { return }
    order = @listener.press(event, commands.keyed) else return
    if order.repeats or not event.repeat { commands.carry_out(order) }
  }

  <main class="game dark" on.keydown={hear(event)} on.keyup={controls.release(event)}>
    <header>
      <hgroup><h1>"Seen From Your Friend"</h1><p>{session.journal.title()}</p></hgroup>
      <Checklist/>
      <Toolbar/>
    </header>
    <div class="panes">
      <Pane who={:juno}/>
      <Pane who={:otis}/>
    </div>
    <Status/>
    <div class="desk">
      <Pad who={:juno}/>
      <MapView/>
      <Pad who={:otis}/>
    </div>
    match dialogs.current {
      some(:new_school) => <NewSchool/>
      some(:report_card) => <ReportCard/>
      some(:victory) => <Victory/>
      some(:help) => <Help/>
      none => {}
    }
    <dialog.ConfirmDialog/>
    <toasts.ToastList/>
    <tooltips.Tooltips/>
  </main>
}
