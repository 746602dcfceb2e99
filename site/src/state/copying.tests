import test_tabs { BrowserTab, css, wait }
import ../rules/atlas { Constellation }
import ../rules/geometry { Point }
import ../steps {
  advice, atlas_of, choose_copy, draw, find_it, kite, name_it, next_frame, notices, open_page,
  open_with, saved_atlas, saved_names,
}

with test_tabs

const chart_address = "/?view=chart"

fn save_copy(tab: BrowserTab) -> Text {
  before = tab.downloads().size
  tab.click("Save a copy")
  wait(1s)
  [file] = tab.downloads()[before..] else panic("one file was saved")
  expect file.name == "star-chart.json"
  file.text()
}

test "a copy is the chart as the browser keeps it, and there's none of an empty chart" {
  expect open_page(address: chart_address).is_disabled("Save a copy")
  tab = open_with(atlas_of(["Pot", "Puss"]), chart_address)
  tab.click("Let Pot go")
  expect tab.stored(:local, "atlas") == save_copy(tab)
  tab.click("Let Puss go")
  expect tab.is_disabled("Save a copy")
}

test "a copy has what the chart shows, even if the browser has it damaged or can't keep it" {
  tab = open_with(atlas_of(["Pot"]), chart_address)
  tab.store(:local, "atlas", json.encode(atlas_of(["Pot", "Puss"])).replace("Puss", ""))
  expect save_copy(tab) == json.encode(atlas_of(["Pot"]))
  tab.set_storage_full(true)
  tab.click("Rename Pot")
  tab.type("New name", "Kettle")
  tab.press("enter")
  expect save_copy(tab) == json.encode(atlas_of(["Kettle"]))
}

fn first_copy() -> Text { json.encode(atlas_of(["The Teapot", "The Cat"])) }

fn plates(tab: BrowserTab) -> List<Text> { tab.texts(css("h3")) }

fn stars_of(constellation: Constellation) -> List<Int> {
  constellation.stars.map(it => Int(it)).sorted()
}

fn find_and_name(tab: BrowserTab, idea: Str) {
  tab.click(idea)
  find_it(tab)
  tab.click("Name it")
  wait(2s)
}

test "a copy gives another browser the same chart, on which the boat is found as it would have been" {
  set_time_limit(240s)
  tablet = open_page(browser: "tablet")
  for idea in ["Teapot", "Cat"] { find_and_name(tablet, idea) }
  tablet.click("Star chart 2")
  carried = save_copy(tablet)
  expect carried == first_copy()
  tablet.close()

  tab = open_page(address: chart_address)
  expect tab.is_disabled("Save a copy")
  choose_copy(tab, carried)
  expect notices(tab) == ["2 constellations were added."]
  for is_reloaded in [false, true] {
    if is_reloaded { tab.reload() }
    expect plates(tab) == ["The Teapot", "The Cat"]
    expect tab.texts(css("li p")) == [
      "12 stars, 95% alike. The brightest is Halinoth.",
      "14 stars, 94% alike. The brightest is Esharam.",
    ]
    expect save_copy(tab) == carried
  }

  tab.set_frame_rate(5)
  tab.click("Back to the tent")
  find_and_name(tab, "Boat")
  boat = saved_atlas(tab).constellations[2]
  expect boat.as_match().likeness == 97
  expect stars_of(boat) == [42, 845, 907, 345, 1826, 1595, 2459, 1620, 1205].sorted()
}

test "a copy goes after the chart's own, even one of the same name, and the drawing is kept" {
  set_time_limit(120s)
  tab = open_page()
  draw(tab, kite)
  find_it(tab)
  name_it(tab, "Cat")
  wait(6s)
  own = saved_atlas(tab).constellations[0]
  expect stars_of(own) == [1035, 893, 2108, 193].sorted()
  draw(tab, [(400, 200), (800, 200)])
  tab.click("Star chart 1")
  choose_copy(tab, json.encode(atlas_of(["Teapot", "Cat"])))
  expect plates(tab) == ["Cat", "Teapot", "Cat"] and saved_atlas(tab).constellations[0] == own
  tab.click(css(`li:last-child [aria-label="Let Cat go"]`))
  expect plates(tab) == ["Cat", "Teapot"] and saved_atlas(tab).constellations[0] == own
  tab.click("Back to the tent")
  next_frame()
  expect advice(tab).starts_with("2 corners") and steps.is_lit(tab, Point { x: 600.0, y: 200.0 })
}

test "a damaged constellation doesn't stop the others, and the notice doesn't fade" {
  stars = json.encode(atlas_of(["The Teapot"]).constellations[0].stars)
  damaged = first_copy().replace(stars, stars.replace("341", "9999"))
  expect damaged.size == first_copy().size + 1
  tab = open_page(address: chart_address)
  choose_copy(tab, damaged)
  wait(1m)
  expect plates(tab) == ["The Cat"] and saved_names(tab) == ["The Cat"]
  expect notices(tab) == ["1 constellation was added. 1 couldn't be read, so it was left out."]
}
