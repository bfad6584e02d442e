// The dialog for choosing a school.
import widgets/dialog
import ../architect/layout { Scale }
import ../play/dialogs
import ../play/journal { Number, highest_number }
import ../play/saving
import ../play/session

pub view NewSchool() {
  var scale = session.journal.scale
  var number = Number.of(1 + Random.below(highest_number))

  <dialog.Dialog class="new-school" aria-label="New school" on.close={dialogs.close()}>
    <form on.submit={if @number is some(chosen) { saving.start_school(@scale, chosen) }}>
      <h2>"New school"</h2>
      <fieldset>
        <legend>"Size"</legend>
        for choice in Scale.all {
          <label>
            <input
              type="radio"
              name="scale"
              aria-label={choice.title}
              checked={@scale == choice}
              on.change={@scale = choice}
            />
            <span>
              "{choice.title} "
              <small class="muted">
                "{2 * choice.rooms_in_wing} rooms, {choice.pieces} things to find"
              </small>
            </span>
          </label>
        }
      </fieldset>
      <label>
        "School number"
        <input inputmode="numeric" aria-label="School number" value={edit @number}/>
        <small>
          "From 1 to {highest_number}. Give a friend the size and number, and they’ll get the same school."
        </small>
      </label>
      if session.is_under_way {
        <p class="alert warning">"This ends your game in {session.journal.title()}."</p>
      }
      <footer>
        <button type="button" on.click={dialogs.close()}>"Cancel"</button>
        <button class="primary" disabled={@number is none}>"Start"</button>
      </footer>
    </form>
  </dialog.Dialog>
}
