// The things that players can do besides moving, with a key and a button for each.
import icons
import widgets/shortcuts { Command }
import ./controls
import ./dialogs
import ./session
import ./sounds

// An order that `repeats` is carried out again and again while its key is held.
pub table Order | label: Str    | keys: Str | repeats: Bool | icon: icons.Drawing {
  undo          | "Undo"        | "u"       | true          | icons.undo_2
  undo_leap     | "Undo leap"   | "l"       | false         | icons.rewind
  hint          | "Hint"        | "h"       | false         | icons.lightbulb
  new_school    | "New school"  | "n"       | false         | icons.school
  report_card   | "Report card" | "r"       | false         | icons.graduation_cap
  mute          | "Mute"        | "m"       | false         | icons.volume_2
  help          | "Help"        | "?"       | false         | icons.circle_question_mark
}

fn Order.command(self) -> Command<Order> { Command { id: self, label: @label, keys: @keys } }

pub const keyed: List<Command<Order>> =
  Order.all.map(order => order.command()) + [Command { ..Order.undo.command(), keys: "mod+z" }]

pub fn is_possible(order: Order) -> Bool {
  match order {
    :undo => not session.game.past.is_empty()
    :undo_leap => session.game.now.leaps > 0
    :hint => not session.game.is_won()
    :new_school | :report_card | :mute | :help => true
  }
}

pub fn carry_out(order: Order) {
  if not is_possible(order) { return }
  if order != :mute { controls.stop_walking() }
  match order {
    :undo => session.undo()
    :undo_leap => session.undo_leap()
    :hint => give_or_follow_hint()
    :new_school => dialogs.open(:new_school)
    :report_card => dialogs.open(:report_card)
    :mute => sounds.toggle()
    :help => dialogs.open(:help)
  }
}

fn give_or_follow_hint() {
  if session.hint is some(hint) {
    controls.send(hint.who, hint.square)
  } else {
    session.ask_for_hint()
  }
}
