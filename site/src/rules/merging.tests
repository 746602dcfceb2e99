import ./atlas { Name }
import ./helpers { figure_of, path }
import ./matches { Match }
import ./sky { StarId }

fn line(name: Name, a: StarId, b: StarId) -> Constellation {
  figure = figure_of([path([(0, 0), (10, 0)])])
  Constellation(name, figure, Match(figure.corners, [a, b]))
}

test "entries go after an atlas's own, and each that's left out has its reason" {
  (own, namesake, last) = (line("Own", 1, 2), line("Own", 3, 4), line("Last", 5, 6))
  (renamed, thief, later_thief) = (line("Mine", 1, 2), line("Thief", 5, 2), line("Thief", 4, 7))
  start = onto(Atlas(), [own]).atlas
  merge = onto(start, [own, none, namesake, renamed, thief, later_thief, last, last])
  expect merge.atlas.constellations == [own, namesake, last] and merge.added == 2
  expect merge.left_out == [
    :already_there,
    :damaged,
    :stars_taken(renamed),
    :stars_taken(thief),
    :stars_taken(later_thief),
    :already_there,
  ]
}
