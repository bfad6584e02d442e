// Says what to do next, from wherever the pupils have got to.
import ./game { Game }
import ./grid { Square }
import ./pair { Pair, Who, are_side_by_side }
import ./search { Search }

pub data Hint { who: Who, square: Square }

// A hint holds until it's been followed, the pupil who was to watch has moved, or the game is won.
pub fn Hint.holds_after(self, before: Pair, game: Game) -> Bool {
  game.now.pair.square(@who) != @square
    and game.now.pair.square(@who.friend()) == before.square(@who.friend())
    and not game.is_won()
}

// The first turn of a shortest way to some equipment, or to each other once it's all been found.
// Each hint that's followed leaves fewer turns to go, so hints never lead in a circle.
pub fn hint_for(game: Game) -> Hint? {
  search = Search(game.school.plan, game.now.pair)
  route = search.route_to(try search.visits.find_where(visit => is_goal(game, visit.pair)))
  who = if (try route.get(1)).juno == route[0].juno { Who.otis } else { Who.juno }
  watcher = route[0].square(who.friend())
  handover = route.find_where(pair => pair.square(who.friend()) != watcher) else route.size
  Hint { who, square: route[handover - 1].square(who) }
}

fn is_goal(game: Game, pair: Pair) -> Bool {
  if game.now.missing.is_empty() { return are_side_by_side(game.school.plan, pair) }
  game.now.missing.any(piece => pair.has(piece.square))
}
