// Games for tests to start from, which are played without the page. play/route.tests has more.
import ../architect/layout { Scale }
import ../play/attention { Attention }
import ../play/card { Card }
import ../play/journal { Entry, Journal, Number }
import ../play/playthrough { Playthrough }
import ../rules/atlas { Atlas }
import ../rules/grid { Square }
import ../rules/hint { hint_for }
import ../rules/pair { Pair, Who }
import ../rules/range { Range }
import ../rules/search { Search }

// Returns false if there's no hint, because the game is won.
pub fn follow_hint(edit playthrough: Playthrough) -> ignorable Bool {
  game = copy playthrough.state.game
  hint = hint_for(game) else return false
  playthrough.record(:hint, Attention.on(hint.who))
  for direction in Range(game.school.plan, game.now.pair, hint.who).steps_to(hint.square) {
    expect playthrough.record(:move(hint.who, :go(direction)), Attention.on(hint.who)) is none
  }

  true
}

pub fn won_by_hints(scale: Scale, number: Number) -> Playthrough {
  var playthrough = Playthrough(Journal { scale, number })
  while follow_hint(edit playthrough) {}
  playthrough
}

// Makes a trip from the start to each square that has anything new to map, and undoes it.
pub fn explore(edit playthrough: Playthrough) {
  school = copy playthrough.state.game.school
  search = Search(school.plan, school.start)
  var tried = Set<Square>()
  for index, visit in search.visits {
    if tried.has(visit.pair.juno) and tried.has(visit.pair.otis) { continue }
    for who in Who.all { tried.add(visit.pair.square(who)) }
    view = Atlas(school.plan, visit.pair)
    if school.plan.squares().all(it => playthrough.state.atlas.has(it) or not view.has(it)) {
      continue
    }

    moves = moves_along(search.route_to(index))
    for entry in moves + List.filled(moves.size, Entry.undo) {
      expect playthrough.record(entry, Attention.on(:juno)) is none
    }
  }
}

pub fn moves_along(route: [Pair]) -> List<Entry> {
  List.filled_by(route.size - 1, i => {
    who = if route[i].juno == route[i + 1].juno { Who.otis } else { Who.juno }
    way = route[i].square(who).direction_to(route[i + 1].square(who)) else panic("it's a step")
    Entry.move(who, :go(way))
  })
}

pub fn card_of(games: [Playthrough]) -> Card {
  var card = Card()
  for game in games { card.enter(game) }
  card
}
