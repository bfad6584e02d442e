// The keys and clicks that move the pupils. A keyboard repeats only the last key that was pressed,
// so held keys are repeated here, where two players can each hold one.
import ../rules/game { Move }
import ../rules/grid { Direction, Square }
import ../rules/pair { Who }
import ./keys { Key }
import ./session
import ./words

const stride_time = 190ms

// The key that each pupil's player is holding to walk, if any.
var held = Map<Who, Move>()

// Returns false if the key isn't one of the pupils'.
pub fn press(event: KeyEvent) -> Bool {
  if event.ctrl or event.meta or event.alt { return false }
  (who, key) = keys.with_code(event.code) else return false
  event.prevent_default()
  if event.repeat { return true }

  if key.move is some(move) and move is :forward | :back { @held[who] = move }
  if tap(who, key) and @held.has(who) { keep_walking(who) }
  true
}

pub fn release(event: KeyEvent) {
  (who, key) = keys.with_code(event.code) else return
  if @held.get(who) == key.move { @held.swap_remove(who) }
}

// Does what the key or its button does, just once. Returns true if the pupil made a move.
pub fn tap(who: Who, key: Key) -> ignorable Bool {
  if key.move is some(move) { return nudge(who, move) }
  take_back(who)
  false
}

// Makes one move, in place of any walk that the pupil was on.
fn nudge(who: Who, move: Move) -> Bool {
  follow.stop_for(who)
  keep_walking.stop_for(who)
  session.play(who, move, chooses: true)
}

// One that does nothing leaves the friend's walk alone.
fn take_back(who: Who) {
  if session.take_back(who) { stop_walking() }
}

// A click on a pupil chooses them, and a click anywhere else sends the chosen one there.
pub fn choose_square(square: Square) {
  if session.game.is_won() or session.game.school.room_at(square) is none { return }
  if Who.all.first_where(who => session.game.now.pair.square(who) == square) is some(who) {
    session.choose_walker(who)
  } else if session.range_of(session.walker).has(square) {
    send(session.walker, square)
  } else {
    session.refuse(square, words.out_of_range(session.walker))
  }
}

pub fn send(who: Who, square: Square) {
  @held.swap_remove(who)
  follow(who, session.range_of(who).steps_to(square))
}

pub fn stop_walking() {
  @held.clear()
  follow.stop()
}

// The first wait is longer, so that a tap is never taken for two steps.
action keep_walking(who: Who) {
  restart if running for who

  await sleep(stride_time + 110ms)
  while @held.get(who) is some(move) and session.play(who, move) { await sleep(stride_time) }
}

// Each step is judged as it's taken, since the friend may have moved in the meantime.
action follow(who: Who, steps: List<Direction>) {
  restart if running for who

  for i, direction in steps {
    if not session.play(who, :go(direction), chooses: i == 0) { return }
    await sleep(stride_time)
  }

  session.look_away_from_wall(who)
}

// A key that's let go in another window is never reported.
task let_go {
  loop {
    await Window.wait_for(["blur"])
    @held.clear()
  }
}
