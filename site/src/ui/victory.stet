// The dialog at the end of a game.
import widgets/dialog
import ../play/dialogs
import ../play/saving
import ../play/session
import ../play/words

pub view Victory() {
  live next = session.journal.sequel()

  <dialog.Dialog class="victory" aria-label="Swapped back" on.close={dialogs.close()}>
    <h2>"Swapped back!"</h2>
    <p>"Juno and Otis have their own eyes again, just in time for lunch."</p>
    <dl class="stats">
      <div class="grade"><dt>"Grade"</dt><dd>{session.grade?.title else ""}</dd></div>
      <div><dt>"Leaps"</dt><dd>"{session.game.now.leaps}"</dd></div>
      <div><dt>"Par"</dt><dd>"{session.game.school.par()}"</dd></div>
      <div><dt>"Steps"</dt><dd>"{session.game.now.steps}"</dd></div>
      <div><dt>"Mapped"</dt><dd>"{session.percent_mapped}%"</dd></div>
      <div><dt>"Hints"</dt><dd>"{session.journal.hints()}"</dd></div>
    </dl>
    if saving.report_card.row_for(session.journal) is some(row) {
      <p class="best">"Best in this school: " <strong>{words.describe(row.best)}</strong></p>
    }
    <footer>
      <button on.click={dialogs.close()}>"Stay here"</button>
      <button on.click={saving.start_school(session.journal.scale, session.journal.number)}>
        "Play again"
      </button>
      <button class="primary" autofocus on.click={saving.start_school(@next.scale, @next.number)}>
        "On to {@next.title()}"
      </button>
    </footer>
  </dialog.Dialog>
}
