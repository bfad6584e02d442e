// The things that players can do besides moving, with a key and a button for each.
import icons
import widgets/shortcuts { Command }
import ../architect/layout { Scale }
import ./controls
import ./dialogs
import ./journal { Journal, Number }
import ./session
import ./theater

pub table Order | label: Str   | keys: Str | icon: icons.Drawing {
  undo          | "Undo"       | "u"       | icons.undo_2
  hint          | "Hint"       | "h"       | icons.lightbulb
  new_school    | "New school" | "n"       | icons.school
}

pub const all: List<Command<Order>> = Order.all.map(order => Command {
  id: order,
  label: order.label,
  keys: order.keys,
}) + [Command { id: Order.undo, label: "Undo", keys: "mod+z" }]

pub fn is_possible(order: Order) -> Bool {
  match order {
    :undo => not session.game.past.is_empty()
    :hint => not session.game.is_won()
    :new_school => true
  }
}

pub fn carry_out(order: Order) {
  if not is_possible(order) { return }
  controls.stop_walking()
  match order {
    :undo => session.undo()
    :new_school => dialogs.open(:new_school)
    :hint => if session.hint is some(hint) {
      controls.send(hint.who, hint.square)
    } else {
      session.ask_for_hint()
    }
  }
}

pub fn start_school(scale: Scale, number: Number) {
  dialogs.close()
  session.begin(Journal { scale, number })
  theater.skip_ahead()
}
