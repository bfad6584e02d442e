// The dialog that explains the game.
import widgets/dialog
import widgets/shortcuts
import ../play/commands { Order }
import ../play/dialogs
import ../play/keys { Key }
import ../rules/pair { Who }
import ./map_key { MapKey }

const juno_letters = Key.all.filter(key => key != :take_back).map(key => key.title(:juno)).join(" ")

pub view Help() {
  <dialog.Dialog class="help" aria-label="How to play" on.close={dialogs.close()}>
    <h2 tabindex="-1" autofocus>"How to play"</h2>
    <p>
      "After a mishap in science class, Juno and Otis each see through the other’s eyes. "
      "Find all the equipment, and then stand side by side to swap back."
    </p>
    <p class="rule">
      "A pupil can step only when their friend can see both the square they’re on and the one they’re going to."
    </p>
    <ul>
      <li>
        <strong>"Take turns. "</strong>
        "One watches while the other walks. Heads turn by themselves, and you can drag a view to look around."
      </li>
      <li>
        <strong>"Swing doors "</strong>
        "can’t be seen through. Watch from a nearby window, where both sides of the door show."
      </li>
      <li>
        <strong>"Mazes "</strong>"hide a pupil at every corner. Send the friend up to the balcony."
      </li>
      <li>
        <strong>"Walk "</strong>
        "Juno with {juno_letters} and Otis with the arrow keys. Or click a pupil on the map, and then a dot. "
        "Pointing at a dot shows what can be seen from there."
      </li>
      <li>
        <strong>"A leap "</strong>
        "is a run of steps by one pupil, however long. Turning is free, and so is whatever you undo."
      </li>
      <li>
        <strong>"Par "</strong>
        "is the fewest leaps that can win the school. To match it, choose good places to watch from."
      </li>
      <li>
        <strong>"Grades "</strong>
        "are A at par, B at up to one and a half times par, and C beyond that. "
        "A game that had a hint gets a Pass. Your best in each school goes on the report card."
      </li>
      <li>
        <strong>"Take back "</strong>
        "undoes one pupil’s latest move, and leaves the friend where they are. "
        "It’s refused if the friend’s later moves couldn’t have been made without it."
      </li>
    </ul>
    <div class="reference">
      <MapKey/>
      <dl class="shortcuts">
        for order in Order.all {
          <div>
            <dt>{order.label}</dt>
            <dd>
              for i, command in commands.keyed.filter(it => it.id == order) key i {
                if i > 0 { " or " }
                <shortcuts.KeyCaps keys={command.keys}/>
              }
            </dd>
          </div>
        }
        for who in Who.all {
          <div>
            <dt>"Take back for {who.title}"</dt><dd><kbd>{Key.take_back.title(who)}</kbd></dd>
          </div>
        }
      </dl>
    </div>
    <footer><button class="primary" on.click={dialogs.close()}>"Play"</button></footer>
  </dialog.Dialog>
}
