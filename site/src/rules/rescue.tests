import ./helpers { figure_of, path }
import ./matches { Match }

fn saved_line() -> Text {
  line = figure_of([path([(0, 0), (10, 0)])])
  json.encode(Constellation("Line", line, Match(line.corners, [1, 2])))
}

test "a list is rescued, even if nothing in it is sound" {
  (first, left_out) = each((saved_line(), 1), ("null", 2))
  rescued = from_text(`{"constellations":[` + first + ",7]}") else panic("it's a list")
  expect rescued.left_out == left_out and rescued.atlas.constellations.size == 2 - left_out
}

test "text that isn't a list of constellations isn't rescued" {
  cut_short = `{"constellations":[` + saved_line() + ","
  expect from_text(each(cut_short, "", "7", `{"constellations":7}`)) is none
}
