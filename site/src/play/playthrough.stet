// A game and its map, kept together with the journal that they can be rebuilt from.
import ../architect/architect
import ../architect/layout { Scale }
import ../rules/atlas { Atlas }
import ../rules/game { Game, is_win }
import ../rules/grid { Square }
import ../rules/pair { Refusal, is_allowed }
import ./journal { Entry, Journal, Number }

pub data State { game: Game, atlas: Atlas }

pub type Playthrough { pub readonly journal: Journal, pub readonly state: State }
  // Nothing happens to the game or the map that the journal doesn't record.
  claim identical(some(@state), replayed(@journal.scale, @journal.number, @journal.entries))

// Plays the journal through, from the start of its school.
pub fn Playthrough.new(take journal: Journal) -> Playthrough {
  claim result.journal == old journal

  var state = opening(journal.scale, journal.number) else panic("every number has a school")
  for i, entry in journal.entries {
    invariant identical(some(state), replayed(journal.scale, journal.number, journal.entries[..i]))

    _ = state.apply(entry)
  }

  Playthrough { journal, state }
}

// Does what the entry says and records it, or says why it can't be done.
pub fn Playthrough.record(edit self, entry: Entry) -> ignorable Refusal? {
  spec before = old @state.game
  spec plan = before.school.plan
  claim if result is none { @journal.entries == old @journal.entries + [entry] }
  claim if result is not none { identical(self, old self) }
  claim @journal.scale == old @journal.scale and @journal.number == old @journal.number

  // Every move and Undo in the page comes through here, so the brief's rules have to hold here too.
  claim if entry is :move(who, move) and move.heading(before.now.facing(who)) is some(direction) {
    (result is none)
        == (is_allowed(plan, before.now.pair, who, direction) and not is_win(plan, before.now))
      and if result is none {
        @state.game.now.pair == before.now.pair.stepped(who, direction)
      }
  }

  claim match entry {
    :move(_, _) => if result is none { @state.game.past == before.past + [before.now] }
    :undo => before.past.is_empty() or @state.game.past + [@state.game.now] == before.past
    :hint => identical(@state.game, before)
  }

  // Not even Undo rubs out the map.
  claim every square: Square {
    if (old @state.atlas).has(square) { @state.atlas.has(square) }
  }

  refusal = @state.apply(entry)
  if refusal is none { @journal.entries.push(entry) }
  refusal
}

// Changes to another journal's game. If that only adds entries, the school isn't designed again.
pub fn Playthrough.change_to(edit self, journal: Journal) {
  claim @journal == journal

  known = @journal.entries.size
  if not journal.is_in_school_of(@journal)
      or journal.entries.size < known
      or journal.entries[..known] != @journal.entries {
    self = Playthrough(journal)
    return
  }

  for entry in journal.entries[known..] {
    _ = @state.apply(entry)
    @journal.entries.push(entry)
  }
}

// A reload gives back the same game, with the same moves to undo, and the same map.
pub proof fn reload_is_exact(playthrough: Playthrough) {
  claim if Playthrough(playthrough.journal) returns reloaded {
    identical(reloaded.state, playthrough.state)
  }
}

fn State.apply(edit self, entry: Entry) -> Refusal? {
  match entry {
    :move(who, move) => if @game.play(who, move) is some(refusal) { return refusal }
    :undo => @game.undo()
    :hint => {}
  }

  @atlas.survey(@game.school.plan, @game.now.pair)
  none
}

// The results from here on are optional for the proofs, to which a call that panics gives none.

spec fn replayed(scale: Scale, number: Number, entries: [Entry]) -> State? {
  entry = entries.last() else return opening(scale, number)
  applied(try replayed(scale, number, entries[..entries.size - 1]), entry)
}

fn opening(scale: Scale, number: Number) -> State? {
  school = architect.design(scale, number)
  State { atlas: Atlas(school.plan, school.start), game: Game(school) }
}

fn applied(state: State, entry: Entry) -> State? {
  var changed = copy state
  _ = changed.apply(entry)
  changed
}
