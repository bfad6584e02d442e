import json
import random { Rng }
import ../rules/grid { Direction }
import ../rules/pair { Pair }
import ../rules/sketches { at }
import ../testing/games { follow_hint, won_by_hints }

fn read_back(text: Str) -> Playthrough {
  Playthrough(json.decode<Journal>(text) catch e { panic("a saved game can be read: {e}") })
}

fn any_entry(edit rng: Rng) -> Entry {
  moves = [Move.turn_left, :turn_right, :forward, :back, :go(Direction.all[rng.below(4)])]
  if rng.chance(0.25) { :undo } else { :move(Who.all[rng.below(2)], moves[rng.below(5)]) }
}

fn any_attention(edit rng: Rng) -> Attention {
  Attention { walker: Who.all[rng.below(2)], leader: Who.all.get(rng.below(3)) }
}

test "a journal reads back as it was written" (journal: Journal) {
  expect json.decode<Journal>(json.encode(journal)) == journal
}

test "a reload gives back the same game and map, all through a long game" {
  set_time_limit(120s)
  scale = each(Scale.small, Scale.medium, Scale.large)
  var playthrough = Playthrough(Journal { scale, number: 3 }), rng = random.new(Int(scale))
  for _ in 0..6 {
    for _ in 0..100 {
      playthrough.record(any_entry(edit rng), any_attention(edit rng))
    }

    for _ in 0..3 { follow_hint(edit playthrough) }
    expect read_back(json.encode(playthrough.journal)) == playthrough
  }

  while follow_hint(edit playthrough) {}
  expect playthrough.state.game.is_won()
  expect read_back(json.encode(playthrough.journal)) == playthrough
}

test "changing to another journal gives the game that loading it would" {
  var playthrough = Playthrough(Journal {})
  follow_hint(edit playthrough)
  (entries, turn) = (copy playthrough.journal.entries, Entry.move(:otis, :turn_left))
  journal = each(
    Journal { entries },
    Journal { entries: entries + [turn, :undo, :move(:juno, :back)] },
    Journal { entries: entries + [:undo], restored: Attention.on(:otis) },
    Journal { entries: entries[..3] },
    Journal { entries: [turn] + entries },
    Journal { number: 2, entries },
    Journal { scale: :medium, entries },
  )
  playthrough.change_to(journal)
  expect playthrough == Playthrough(journal)
}

test "undoing a whole game leaves the first game, and all of the map" {
  var playthrough = won_by_hints(:small, 1)
  (first, last) = (Playthrough(Journal {}).state, copy playthrough.state)
  for _ in last.game.past { playthrough.record(:undo, Attention.on(:juno)) }
  expect playthrough.state == State { game: first.game, atlas: last.atlas }
  expect first.atlas != last.atlas
}

test "a saved game can't play on after the win" {
  playthrough = won_by_hints(:small, 1)
  more: List<Entry> = [:move(:juno, :turn_left), :move(:juno, :back), :move(:otis, :back)]
  reloaded = Playthrough(Journal { entries: playthrough.journal.entries + more })
  expect reloaded.state == playthrough.state
}

// In Town school no. 1, Juno starts at (4, 2) facing south, and Otis at (4, 4) facing north.
test "text that was saved by an earlier version still means the same game" {
  playthrough = read_back("""
    \{"scale": "medium", "number": 1, "entries": [
      \{"move": ["juno", "turn_right"]},
      \{"move": ["juno", "forward"]},
      "hint",
      \{"move": ["otis", "back"]},
      \{"move": ["otis", \{"go": "west"}]},
      \{"move": ["otis", "forward"]},
      "undo",
      \{"move": ["otis", "turn_left"]}
    ]}
    """)
  (now, past) = (playthrough.state.game.now, playthrough.state.game.past)
  expect now.pair == Pair { juno: at(3, 2), otis: at(3, 5) }
  expect (now.juno_facing, now.otis_facing, now.steps, past.size) == (:west, :south, 3, 5)
  expect playthrough.journal.hints() == 1
  expect playthrough.journal.before_moves.is_empty() and playthrough.journal.restored is none
}

test "undoing a leap does just what Undos would, until the count has dropped by one" {
  var playthrough = Playthrough(Journal {}), rng = random.new(each(0..3))
  for _ in 0..150 {
    playthrough.record(any_entry(edit rng), any_attention(edit rng))
  }

  expect playthrough.state.game.now.leaps > 3

  var expected = copy playthrough
  for leaps in reverse 0..playthrough.state.game.now.leaps {
    while expected.state.game.now.leaps > leaps { expected.record(:undo, Attention.on(:juno)) }
    playthrough.undo_leap(Attention.on(:otis))
    expect playthrough == expected
  }

  playthrough.undo_leap(Attention.on(:otis))
  expect playthrough == expected
}
