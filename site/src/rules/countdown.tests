import ../architect/architect
import ../architect/layout { Scale }
import ./game { Game }
import ./plain_searches { fewest_leaps_by_brute_force }
import ./school { School }
import ./search { Search }
import ./sketches { Coordinate, Feature, at, sketch, small_school }

test "par is what a plain search finds, in any small plan" (
  features: List<Feature>,
  spots: List<(Coordinate, Coordinate)>,
) {
  set_time_limit(120s)
  school = small_school(features, spots) else return
  expect school.par() == fewest_leaps_by_brute_force(Game(school))
}

test "par is what a plain search finds, in real schools" {
  set_time_limit(120s)
  school = architect.design(:small, each(4..8))
  expect school.par() == fewest_leaps_by_brute_force(Game(school))
}

test "par lets either pupil go first, and fetch a piece and come back in one leap" {
  (juno, otis) = each((at(0, 0), at(1, 0)), (at(1, 0), at(0, 0)))
  search = Search(sketch(". . . ."), Pair { juno, otis })
  expect School.of(search, [], [Piece { equipment: :prism, square: at(3, 0) }])?.par() == 1
}

test "ten schools of all three sizes keep their known pars" {
  set_time_limit(120s)
  (scale, numbers, pars): (Scale, List<Int>, List<Int>) = each(
    (Scale.small, [1, 2, 3, 106], [15, 20, 18, 13]),
    (Scale.medium, [1, 4, 5], [20, 28, 16]),
    (Scale.large, [1, 3, 9999], [31, 22, 28]),
  )
  expect numbers.map(number => architect.design(scale, number).par()) == pars
}
