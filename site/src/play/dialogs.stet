// Which dialog is open, if any.
import ./controls
import ./session

pub type Dialog = new_school | report_card | victory | help

pub var current: Dialog? = none

pub fn open(dialog: Dialog) {
  controls.stop_walking()
  @current = dialog
}

pub fn close() { @current = none }

// The wait leaves time to see the views change places.
task celebrate {
  run while session.game.is_won()

  await sleep(2500ms)
  await until @current is none
  open(:victory)
}
