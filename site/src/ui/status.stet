// The line under the views, which explains a refusal or says what to do next, and keeps the score.
import ../play/session
import ../play/words

pub view Status() {
  <div class="status-bar" class.refused={session.refused is not none}>
    <p role="status">
      {session.refused?.reason else words.advice(session.game, session.walker, session.hint)}
    </p>
    <p class="score">
      <strong>
        "{session.game.now.leaps.with_noun("leap", "leaps")}, par {session.game.school.par()}"
      </strong>
      <span>{session.game.now.steps.with_noun("step", "steps")}</span>
      <span>"{session.percent_mapped}% mapped"</span>
    </p>
  </div>
}
