import json
import test_tabs { BoundingBox, BrowserTab, css, open_blank_tab, wait }
import ../rules/atlas { Constellation }
import ../rules/geometry { Point }
import ../rules/helpers { atlas_of, chart_of }
import ../steps {
  Sight, advice, chart_address, close_up, draw, find_and_name, find_it, is_lit, kite, name_it,
  next_frame, on_chart, on_plate, open_page, open_with, plates, rename_it, saved_names,
}

with test_tabs

const bar: List<Text> = [
  "Back to the tent", "Save a copy", "Add from a copy", "Save picture", "Print",
]

fn is_inked(tab: BrowserTab, canvas: Str, at: Point) -> Bool {
  color = tab.color_at(canvas, at.x, at.y)
  color.r + color.g + color.b < 130
}

// A constellation's stars are the only ones in solid ink.
fn shows(tab: BrowserTab, sight: Sight, constellation: Constellation) -> Bool {
  sight.stars_of(constellation).all(star => is_inked(tab, sight.canvas, star))
}

test "an empty chart says how to fill it, and what's named turns up there" {
  set_time_limit(120s)
  tab = open_page(address: chart_address)
  expect tab.has_text(css("section"), "None has a name yet.")
  tab.click("Back to the tent")
  next_frame()
  draw(tab, kite)
  find_it(tab)
  name_it(tab, "Kite")
  tab.click("Star chart 1")
  expect plates(tab) == ["Kite"] and not tab.has_text(css("section"), "None has a name yet.")
}

test "each constellation is on the chart where its stars are, and upright on its own plate" {
  saved = atlas_of(["Pot", "Puss"])
  tab = open_with(saved, chart_address)
  expect plates(tab) == ["Pot", "Puss"]
  expect tab.texts(css("li p")) == [
    "12 stars, 95% alike. The brightest is Halinoth.",
    "14 stars, 94% alike. The brightest is Esharam.",
  ]
  for i, constellation in saved.constellations {
    expect shows(tab, on_chart(tab), constellation)
    expect shows(tab, on_plate(tab, constellation, i + 1), constellation)
  }
}

test "on paper there's the chart and the plates, but no buttons" {
  tab = open_with(atlas_of(["Pot"]), chart_address)
  expect bar.all(label => tab.is_visible(label))
  tab.set_printing(true)
  expect tab.is_visible(css("#chart")) and tab.is_visible("Pot")
  expect not bar.any(label => tab.is_visible(label)) and not tab.is_visible(css("button"))
}

fn are_apart(a: BoundingBox, b: BoundingBox) -> Bool {
  a.x + a.width <= b.x or b.x + b.width <= a.x or a.y + a.height <= b.y or b.y + b.height <= a.y
}

test "every button fits a phone, either way up, and no notice covers the top ones" {
  set_time_limit(120s)
  tab = open_blank_tab()
  if each(false, true) { tab.add_touch_screen() }
  tab.visit(chart_address)
  steps.choose_copy(tab, json.encode(atlas_of(["Pot", "Puss"])).trim_suffix("]}") + ",7]}")
  labels = bar + ["See Puss in the sky", "Rename Puss", "Let Puss go"]
  for (short, long) in [(320, 568), (360, 640), (375, 667), (390, 844), (660, 800)] {
    for (width, height) in [(short, long), (long, short)] {
      tab.resize(width, height)
      expect not tab.overflows_horizontally(css("html"))
      boxes = labels.map(label => tab.bounding_box(label))
      for i, box in boxes {
        expect 0.0 <= box.x
          and box.x + box.width <= F64(width)
          and min(box.width, box.height) >= 30.0
        expect not tab.overflows_horizontally(labels[i])
        expect boxes[..i].all(other => are_apart(box, other))
      }

      notice = tab.bounding_box(css(".toast"))
      expect boxes[..bar.size].all(box => 0.0 <= box.y and box.y + box.height <= notice.y)
    }
  }
}

test "the chart can be saved as a picture" {
  picture = steps.save_picture(open_page(address: chart_address))
  expect picture.name == "star-chart.png" and picture.body[1..4] == "PNG".bytes
  expect picture.body.be32(16) == 2400
}

test "a damaged atlas is reported, and isn't shown" {
  tab = open_page(address: chart_address)
  expect not tab.is_visible(css(".toast"))
  tab.store(:local, "atlas", chart_of([`{"name":"Odd","stars":[1,1]}`]))
  expect tab.has_text(css(".toast"), "couldn't be read") and tab.count(css("li")) == 0
}

test "renaming refuses a blank name, and Cancel keeps the old one" {
  tab = open_with(atlas_of(["Pot", "Puss"]), chart_address)
  tab.click("Rename Puss")
  tab.type("New name", " ")
  expect tab.is_disabled("Rename")
  tab.click("Cancel")
  tab.click("Rename Puss")
  expect tab.value("New name") == "Puss"
  tab.type("New name", "Biscuit")
  tab.press("enter")
  expect plates(tab) == ["Pot", "Biscuit"] and saved_names(tab) == ["Pot", "Biscuit"]
}

test "a new name takes 40 characters of any kind, typed or pasted, and no more" {
  set_time_limit(120s)
  tab = open_with(atlas_of(["Pot"]), chart_address)
  var name = "Pot"
  for piece in ["a", "é", "星", "🌟", "𝒜b", "é🌟星𝒜!"] {
    for is_pasted in [false, true] {
      tab.click("Rename {name}")
      long = piece.repeat(41)
      tab.type("New name", if is_pasted { "" } else { long })
      if is_pasted { tab.paste("New name", long) }
      name = piece.repeat(40 / piece.char_count())
      expect tab.value("New name") == name
      tab.press("enter")
      expect saved_names(tab) == [name]
    }
  }
}

test "what doesn't fit in the middle of a name is dropped, and the rest and the caret stay" {
  tab = open_with(atlas_of(["Pot"]), chart_address)
  tab.click("Rename Pot")
  tab.type("New name", "🌟".repeat(36) + "x🌙")
  tab.press("left")
  tab.press("left")
  tab.paste("New name", "🐈🐋🚀")
  tab.press("b")
  expect tab.value("New name") == "🌟".repeat(36) + "🐈🐋x🌙"
  tab.press("backspace")
  expect tab.value("New name") == "🌟".repeat(36) + "🐈x🌙"
}

test "a name is written under its figure on the chart, and follows a renaming" {
  saved = atlas_of(["o", "i"])
  tab = open_with(saved, chart_address)
  side = tab.bounding_box(css("#chart")).width
  figure = geometry.Bounds.around(on_chart(tab).stars_of(saved.constellations[1]))
  below = Point { x: figure.middle().x, y: figure.high.y }
  row = List.filled_by(40, i => below + Point { x: F64(i) / 800.0, y: 0.016 } * side)

  before = row.count(at => is_inked(tab, css("#chart"), at))
  tab.click("Rename i")
  tab.type("New name", "MMMMMMMM")
  tab.click("Rename")
  expect row.count(at => is_inked(tab, css("#chart"), at)) > before + 4
}

test "letting one go rubs it off the chart, and Undo brings it back" {
  saved = atlas_of(["Pot", "Puss"])
  tab = open_with(saved, chart_address)
  tab.click("Let Pot go")
  expect saved_names(tab) == ["Puss"]
  expect saved.constellations.map(it => shows(tab, on_chart(tab), it)) == [false, true]
  tab.click("Undo")
  expect plates(tab) == ["Puss", "Pot"]
    and saved.constellations.all(it => shows(tab, on_chart(tab), it))
}

test "Undo can't bring back a constellation whose stars have been taken since" {
  tab = open_with(atlas_of(["Pot"]), chart_address)
  tab.click("Let Pot go")
  tab.store(:local, "atlas", json.encode(atlas_of(["Kettle"])))
  tab.click("Undo")
  expect tab.is_visible("Pot can't come back, since some of its stars have been taken.")
  expect saved_names(tab) == ["Kettle"]
}

test "a plate leads to its constellation in the sky, even from the middle of a search" {
  set_time_limit(120s)
  saved = atlas_of(["Pot", "Puss"])
  tab = open_with(saved, "/")
  draw(tab, kite)
  tab.click("Find it in the stars")
  tab.click("Star chart 2")
  tab.click("See Puss in the sky")
  wait(8s)
  expect advice(tab).starts_with("4 corners")
  tab.click("Rub it out")
  next_frame()
  expect close_up(saved.constellations[1]).all(star => is_lit(tab, star))
}

// Whether a dashed line runs straight up from the middle of the chart, toward this constellation.
fn has_dashes_below(tab: BrowserTab, shown: Constellation) -> Bool {
  side = tab.bounding_box(css("#chart")).width
  figure = geometry.Bounds.around(on_chart(tab).stars_of(shown))
  (bottom, top) = (side / 2.0 - 10.0, figure.high.y)
  columns = List.filled_by(
    ((figure.high.x - figure.low.x) * 2.0).to_int_clamped(),
    i => figure.low.x + F64(i) / 2.0,
  )
  columns.any(x => {
    if [0.0, 3.0].all(step => tab.color_at(css("#chart"), x, bottom - step).r > 60) { return false }
    column = List.filled_by(
      60,
      i => tab.color_at(css("#chart"), x, bottom + (top - bottom) * F64(i) / 60.0).r < 100,
    )
    30 <= column.count(it => it) <= 52
  })
}

test "a long name that lands far from its figure is tied to it by dashes, on screen and on paper" {
  set_time_limit(240s)
  tab = open_page()
  for idea in ["Teapot", "Cat", "Boat", "Whale", "Rocket"] { find_and_name(tab, idea) }

  boat = steps.saved_atlas(tab).constellations[2]
  tab.click("Star chart 5")
  next_frame()
  expect not has_dashes_below(tab, boat)
  rename_it(tab, "The Boat", "🌟".repeat(40))
  expect has_dashes_below(tab, boat)
  tab.set_printing(true)
  expect has_dashes_below(tab, boat)
}
