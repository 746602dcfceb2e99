import ./atlas { Name }
import ./helpers { chart_of, figure_of, path }
import ./matches { Match }
import ./sky { StarId }

fn line(name: Name, a: StarId, b: StarId) -> Constellation {
  figure = figure_of([path([(0, 0), (10, 0)])])
  Constellation(name, figure, Match(figure.corners, [a, b]))
}

fn saved_line() -> Text { json.encode(line("Line", 1, 2)) }

test "a list is rescued, even if nothing in it is sound" {
  (first, left_out) = each((saved_line(), 1), ("null", 2))
  rescued = from_text(chart_of([first, "7"])) else panic("it's a list")
  expect rescued.left_out.size == left_out and rescued.atlas.constellations.size == 2 - left_out
}

test "text that isn't a list of constellations isn't rescued" {
  cut_short = `{"constellations":[` + saved_line() + ","
  expect from_text(each(cut_short, "", "7", `{"constellations":7}`)) is none
}

test "entries go after an atlas's own, and each that's left out has its reason" {
  (own, namesake, last) = (line("Own", 1, 2), line("Own", 3, 4), line("Last", 5, 6))
  (renamed, thief, later_thief) = (line("Mine", 1, 2), line("Thief", 5, 2), line("Thief", 4, 7))
  start = onto(Atlas(), [own]).atlas
  rescued = onto(start, [own, none, namesake, renamed, thief, later_thief, last, last])
  expect rescued.atlas.constellations == [own, namesake, last]
  expect rescued.left_out
    == [:already_there, :damaged, :stars_taken, :stars_taken, :stars_taken, :already_there]
  expect rescued.blocked == [renamed, thief, later_thief]
}
