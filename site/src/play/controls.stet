// The keys that move the pupils. A keyboard repeats only the last key that was pressed, so held
// keys are repeated here, where two players can each hold one.
import ../rules/game { Move }
import ../rules/pair { Who }
import ./session

// Keys go by their places, so that Juno's make the same shape on any keyboard.
table binding(code: Str) -> (Who, Move)? {
  "KeyW"       => (:juno, :forward)
  "KeyA"       => (:juno, :turn_left)
  "KeyS"       => (:juno, :back)
  "KeyD"       => (:juno, :turn_right)
  "ArrowUp"    => (:otis, :forward)
  "ArrowLeft"  => (:otis, :turn_left)
  "ArrowDown"  => (:otis, :back)
  "ArrowRight" => (:otis, :turn_right)
  else         => none
}

pub fn press(event: KeyEvent) {
  if event.ctrl or event.meta or event.alt { return }
  (who, move) = binding(event.code) else return
  event.prevent_default()
  if event.repeat { return }
  if session.play(who, move) and move is :forward | :back { keep_walking(who, move) }
}

pub fn release(event: KeyEvent) {
  (who, move) = binding(event.code) else return
  if move is :forward | :back { keep_walking.stop_for(who) }
}

action keep_walking(who: Who, move: Move) {
  restart if running for who

  await sleep(280ms)
  while session.play(who, move) { await sleep(200ms) }
}

// A key that's let go in another window is never reported.
task let_go {
  loop {
    await Window.wait_for(["blur"])
    keep_walking.stop()
  }
}
