// A game and its map, kept together with the journal that they can be rebuilt from.
import ../architect/architect
import ../architect/layout { Scale }
import ../rules/atlas { Atlas }
import ../rules/game { Game, Move, is_win, scene_at }
import ../rules/grade { Grade }
import ../rules/grid { Square }
import ../rules/pair { Refusal, Who, is_allowed }
import ../rules/taking_back {
  has_all_moves_but, has_moves_so_far, is_needed_for, is_refused_if_needed, is_without,
  stays_without,
}
import ./attention { Attention }
import ./journal { Entry, Journal, Number }

pub data State { game: Game, atlas: Atlas }

pub type Playthrough { pub readonly journal: Journal, pub readonly state: State }
  // Nothing happens to the game or the map that the journal doesn't record.
  claim identical(some(@state), replayed(@journal.scale, @journal.number, @journal.entries))

// Plays the journal through, from the start of its school.
pub fn Playthrough.new(take journal: Journal) -> Playthrough {
  claim result.journal == old journal

  var state = opening(journal.scale, journal.number) else panic("every number has a school")
  for i, entry in journal.entries {
    invariant identical(some(state), replayed(journal.scale, journal.number, journal.entries[..i]))

    _ = state.apply(entry)
  }

  Playthrough { journal, state }
}

// Does what the entry says and records it, or says why it can't be done.
pub fn Playthrough.record(edit self, entry: Entry, attention: Attention) -> ignorable Refusal? {
  spec before = old @state.game
  spec plan = before.school.plan
  claim if result is none { @journal.entries == old @journal.entries + [entry] }
  claim if result is not none { identical(self, old self) }
  claim @journal.scale == old @journal.scale and @journal.number == old @journal.number

  // Every move and Undo in the page comes through here, so the brief's rules have to hold here too.
  claim if entry is :move(who, move) and move.heading(before.now.facing(who)) is some(direction) {
    (result is none)
        == (is_allowed(plan, before.now.pair, who, direction) and not is_win(plan, before.now))
      and if result is none {
        @state.game.now.pair == before.now.pair.stepped(who, direction)
      }
  }

  claim match entry {
    :move(_, _) => if result is none { @state.game.past == before.past + [before.now] }
    :undo => before.past.is_empty() or @state.game.past + [@state.game.now] == before.past
    :hint => identical(@state.game, before)
  }

  // Each Undo brings back the attention of the latest move that's left, however many came between.
  spec kept = old @journal.before_moves
  claim if result is none {
    match entry {
      :move(_, _) => @journal.before_moves == kept + [attention]
      :undo => @journal.before_moves == kept[..max(0, kept.size - 1)]
      :hint => @journal.before_moves == kept
    }
  }

  claim if result is none {
    @journal.restored == if entry == :undo { kept.last() } else { none }
  }

  // Not even Undo rubs out the map.
  claim every square: Square {
    if (old @state.atlas).has(square) { @state.atlas.has(square) }
  }

  refusal = @state.apply(entry)
  if refusal is none { @journal.add(entry, attention) }
  refusal
}

// Records Undos until the count of leaps has dropped by one.
pub fn Playthrough.undo_leap(edit self, attention: Attention) {
  spec before = old @state.game
  claim if before.now.leaps <= 0 { identical(self, old self) }

  // It goes back to just before the leap's first step, and no further.
  claim if before.now.leaps > 0 {
    @state.game.now.leaps == before.now.leaps - 1 and is_undone_from(before, @state.game)
  }

  leaps = copy @state.game.now.leaps
  while leaps > 0 and @state.game.now.leaps == leaps {
    invariant is_undone_from(before, @state.game) and leaps - 1 <= @state.game.now.leaps <= leaps

    @record(:undo, attention)
  }
}

// The game is at one of its earlier scenes, and all that were undone belong to its last leap.
spec fn is_undone_from(before: Game, game: Game) -> Bool {
  kept = game.past.size
  kept <= before.past.size
    and game.past == before.past[..kept]
    and game.now == scene_at(before.past, before.now, kept)
    and every i in kept + 1..before.past.size { before.past[i].leaps == before.now.leaps }
}

// Takes back the pupil's latest move, or says why one of the friend's later moves couldn't have
// been made without it. It records Undos, and then the friend's moves again. So the rules judge
// each of those afresh, and a tab that has an earlier version of the page can still read the
// journal.
pub fn Playthrough.take_back(edit self, who: Who) -> Refusal? {
  spec before = old @state.game
  spec moves = before.past.size
  spec kept = before.moves_before_latest(who) else 0

  // It never moves or turns the friend, rubs out the map or takes a hint back.
  claim @state.game.now.pair.square(who.friend()) == before.now.pair.square(who.friend())
  claim @state.game.now.facing(who.friend()) == before.now.facing(who.friend())
  claim keeps_map_and_hints(old self, self)

  claim if result is not none or not before.has_move_to_take_back(who) { identical(self, old self) }
  claim if before.has_move_to_take_back(who) {
    (result is not none) == any i in kept + 1..moves { is_needed_for(before, kept, who, i) }
  }

  claim if before.has_move_to_take_back(who) and result is none {
    has_all_moves_but(before, kept, @state.game)
      and is_without(before, kept, who, moves, @state.game.now)
      and @journal.restored == Attention.on(who)
  }

  if not @state.game.has_move_to_take_back(who) { return none }

  var changed = copy self, later = List<(Move, Attention)>()
  while changed.state.game.now.last_mover != who {
    invariant keeps_map_and_hints(self, changed)
    invariant kept < changed.state.game.past.size
      and changed.state.game.past.size == moves - later.size
    invariant changed.state.game.past == before.past[..moves - later.size]
    invariant changed.state.game.now == before.scene(moves - later.size)
    invariant every i in 0..later.size { later[i].0 == before.scene(moves - i).last_move }

    move = copy changed.state.game.now.last_move
    changed.record(:undo, Attention.on(who))
    later.push((move, changed.journal.restored else Attention.on(who.friend())))
  }

  changed.record(:undo, Attention.on(who))
  for left, (move, attention) in reverse later {
    invariant keeps_map_and_hints(self, changed)
    invariant changed.state.game.past.size == moves - left - 1
    invariant has_moves_so_far(before, kept, changed.state.game)
    invariant is_without(before, kept, who, moves - left, changed.state.game.now)
    invariant every i in kept + 1..moves - left { not is_needed_for(before, kept, who, i) }

    spec scene = changed.state.game.now
    spec made = moves - left - 1
    proof is_refused_if_needed(before, kept, who, made, scene)
    if changed.record(:move(who.friend(), move), attention) is some(refusal) {
      prove is_needed_for(before, kept, who, made)
      return refusal
    }

    prove not is_needed_for(before, kept, who, made)
    proof stays_without(before, kept, who, made, scene, changed.state.game.now)
  }

  changed.journal.restored = Attention.on(who)
  self = changed
  none
}

spec fn keeps_map_and_hints(before: Playthrough, after: Playthrough) -> Bool {
  identical(after.state.game.school, before.state.game.school)
    and after.journal.is_in_school_of(before.journal)
    and after.journal.hints() == before.journal.hints()
    and every square: Square {
      if before.state.atlas.has(square) { after.state.atlas.has(square) }
    }
}

// The grade that the game has earned, if it stands won.
pub fn Playthrough.grade(self) -> Grade? {
  spec game = @state.game
  claim (result is not none) == is_win(game.school.plan, game.now)
  claim if result is some(grade) {
    grade == Grade.of(game.now.leaps, game.school.par(), @journal.entries.has(:hint))
  }

  if not @state.game.is_won() { return none }
  Grade.of(@state.game.now.leaps, @state.game.school.par(), @journal.entries.has(:hint))
}

// Changes to another journal's game. If that only adds entries, the school isn't designed again.
pub fn Playthrough.change_to(edit self, journal: Journal) {
  claim @journal == journal

  if not journal.begins_with(@journal) {
    self = Playthrough(journal)
    return
  }

  known = @journal.entries.size
  for entry in journal.entries[known..] {
    _ = @state.apply(entry)
    @journal.entries.push(entry)
  }

  (@journal.before_moves, @journal.restored) = (journal.before_moves, journal.restored)
}

// A reload gives back the same game, with the same moves to undo, and the same map.
pub proof fn reload_is_exact(playthrough: Playthrough) {
  claim if Playthrough(playthrough.journal) returns reloaded {
    identical(reloaded.state, playthrough.state)
  }
}

// A move and then Undo leaves both pupils, and where each is looking, as they were before it.
pub proof fn undo_brings_back_the_views(
  playthrough: Playthrough,
  who: Who,
  move: Move,
  before: Attention,
  meanwhile: Attention,
) {
  claim if after_undoing(playthrough, who, move, before, meanwhile) is some(undone) {
    undone.state.game.now == playthrough.state.game.now
      and undone.journal.restored == before
      and undone.journal.before_moves == playthrough.journal.before_moves
  }
}

// This is none if the move is refused.
fn after_undoing(
  playthrough: Playthrough,
  who: Who,
  move: Move,
  before: Attention,
  meanwhile: Attention,
) -> Playthrough? {
  var changed = copy playthrough
  if changed.record(:move(who, move), before) is not none { return none }
  changed.record(:undo, meanwhile)
  changed
}

fn State.apply(edit self, entry: Entry) -> Refusal? {
  match entry {
    :move(who, move) => if @game.play(who, move) is some(refusal) { return refusal }
    :undo => @game.undo()
    :hint => {}
  }

  @atlas.survey(@game.school.plan, @game.now.pair)
  none
}

// The results from here on are optional for the proofs, to which a call that panics gives none.

spec fn replayed(scale: Scale, number: Number, entries: [Entry]) -> State? {
  entry = entries.last() else return opening(scale, number)
  applied(try replayed(scale, number, entries[..entries.size - 1]), entry)
}

fn opening(scale: Scale, number: Number) -> State? {
  school = architect.design(scale, number)
  State { atlas: Atlas(school.plan, school.start), game: Game(school) }
}

fn applied(state: State, entry: Entry) -> State? {
  var changed = copy state
  _ = changed.apply(entry)
  changed
}
