import ../rules/pair { Who }
import ../testing/games { card_of, explore, follow_hint, won_by_hints }
import ./attention { Attention }
import ./journal { Entry }
import ./route { first_walks, route_after, shuffles, there_and_back }

fn village_row(grade: Grade, leaps: Int, steps: Int, mapped: Int = 96) -> Row {
  Row { scale: :small, number: 1, par: 15, best: Result { grade, leaps, steps }, mapped }
}

test "a game that isn't won, or whose win was undone, adds nothing" {
  var undone = route_after([])
  undone.record(:undo, Attention.on(:juno))
  expect card_of([first_walks(2), undone]).rows.is_empty()
}

test "a better grade takes the row, and so do fewer leaps or steps, but a worse result doesn't" {
  set_time_limit(120s)
  var card = Card()
  for (before, row) in [
    (shuffles(9), village_row(:c, 24, 189)),
    (shuffles(8), village_row(:c, 23, 187)),
    (shuffles(7), village_row(:b, 22, 185)),
    (there_and_back(:juno), village_row(:a, 15, 173)),
    (List<Entry>(), village_row(:a, 15, 171)),
    (shuffles(8), village_row(:a, 15, 171)),
    (there_and_back(:juno), village_row(:a, 15, 171)),
  ] {
    card.enter(route_after(before))
    expect card.rows == [row]
  }
}

test "fewer leaps beat fewer steps, in whichever order they come" {
  dawdle = List.filled(9, Who.otis).flat_map(there_and_back)
  games = [route_after(dawdle), route_after(shuffles(2))]
  expect card_of(games).rows == [village_row(:b, 16, 189)]
  expect card_of(games.reversed()) == card_of(games)
}

test "a Pass at par doesn't beat a C, but its map can raise the row's figure" {
  set_time_limit(120s)
  var card =
    card_of([route_after(shuffles(8)), route_after([:move(:juno, :forward), :hint, :undo])])
  expect card.rows == [village_row(:c, 23, 187)]

  var thorough = Playthrough(Journal {})
  explore(edit thorough)
  while follow_hint(edit thorough) {}
  card.enter(thorough)
  expect card.rows == [village_row(:c, 23, 187, mapped: 100)]
  card.enter(route_after([]))
  expect card.rows == [village_row(:a, 15, 171, mapped: 100)]
}

test "schools are listed smallest size first, and then by number" {
  set_time_limit(120s)
  schools: List<(Scale, Number)> = [(:large, 3), (:small, 106), (:small, 2), (:medium, 2)]
  card = card_of(schools.map(((scale, number)) => won_by_hints(scale, number)))
  expect card.rows.map(row => row.fresh_game().title())
    == ["Village school no. 2", "Village school no. 106", "Town school no. 2", "City academy no. 3"]
  expect card.row_for(Journal { scale: :large, number: 3 })?.best.leaps == 22
  expect card.row_for(Journal { scale: :large, number: 2 }) is none
  expect json.decode<Card>(json.encode(card)) == card
}

test "two cards merge, either way round, into the better result and the higher figure of each school" {
  (second, third) =
    (Row { ..village_row(:b, 16, 9), number: 2 }, Row { ..village_row(:c, 30, 9), number: 3 })
  one = Card { rows: [village_row(:a, 15, 171), third] }
  other = Card { rows: [village_row(:pass, 15, 160, mapped: 100), second] }
  expect one.merged(other).rows == [village_row(:a, 15, 171, mapped: 100), second, third]
  expect other.merged(one) == one.merged(other)
  expect one.merged(one) == one and one.merged(Card()) == one and Card().merged(one) == one
}

test "a card's saved text keeps its meaning" {
  text = `{"rows":[{"scale":"small","number":1,"par":15,"best":{"grade":"a","leaps":15,"steps":171},"mapped":96}]}`
  expect json.decode<Card>(text).rows == [village_row(:a, 15, 171)]
}
