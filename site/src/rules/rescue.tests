import json
import ./helpers { chart_of, triangle }

fn saved_kite() -> Text { json.encode(triangle("Kite", [1, 2, 3])) }

test "a list is rescued, even if nothing in it is sound" {
  (first, left_out) = each((saved_kite(), 1), ("null", 2))
  rescued = from_text(chart_of([first, "7"])) else panic("it's a list")
  expect rescued.left_out.size == left_out and rescued.atlas.constellations.size == 2 - left_out
}

test "text that isn't a list of constellations isn't rescued" {
  cut_short = `{"constellations":[` + saved_kite() + ","
  expect from_text(each(cut_short, "", "7", `{"constellations":7}`)) is none
}
