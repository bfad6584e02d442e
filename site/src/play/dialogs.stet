// Which dialog is open, if any.
import ./controls

pub type Dialog = new_school

pub var current: Dialog? = none

pub fn open(dialog: Dialog) {
  controls.stop_walking()
  @current = dialog
}

pub fn close() { @current = none }
