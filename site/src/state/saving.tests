import json
import test_tabs { BrowserTab, css, wait }
import ../rules/atlas { Name }
import ../rules/helpers { atlas_of, chart_of, triangle }
import ../rules/sky { StarId }
import ../steps {
  chart_address, find_and_name, notices, open_page, open_with, open_with_text, plates, rename_it,
  saved_atlas, saved_names,
}

with test_tabs

fn is_warned(tab: BrowserTab) -> Bool { tab.has_text(css("body"), "couldn't be read") }

const one_left_out = "1 saved constellation couldn't be read, so the chart is without it."

test "a chart that can't be read isn't replaced without a word" {
  set_time_limit(120s)
  damaged = json.encode(atlas_of(["Pot", "Puss", "Ship"])).first_bytes(100)
  tab = open_with_text(damaged, "/")
  find_and_name(tab, "Boat")
  tab.click("Star chart 1")
  expect saved_names(tab) == ["The Boat"] and tab.stored(:local, "atlas.unread") == damaged
  expect notices(tab)
    .has("The chart that was saved in this browser couldn't be read, so this is a new one.")
}

test "damage is reported on any screen, whenever it's met, and the warning doesn't fade" {
  set_time_limit(120s)
  whole = atlas_of(["Pot"])
  tab = open_with(whole, each("/", chart_address))
  expect not is_warned(tab)
  tab.store(:local, "atlas", json.encode(whole).first_bytes(100))
  if each(false, true) { tab.reload() }
  tab.set_frame_rate(1)
  wait(20s)
  expect is_warned(tab)
}

test "a blanked name costs one constellation, and the others outlast the next save" {
  set_time_limit(120s)
  whole = atlas_of(["Pot", "Puss", "Ship"])
  damaged = json.encode(whole).replace("Puss", "")
  address = each("/", chart_address)
  tab = open_with_text(damaged, address)
  expect notices(tab) == [one_left_out]
  if address == "/" { tab.click("Star chart 2") }
  expect plates(tab) == ["Pot", "Ship"]

  tab.click("Back to the tent")
  find_and_name(tab, "Whale")
  expect notices(tab).has(one_left_out) and tab.stored(:local, "atlas.unread") == damaged
  tab.visit(chart_address)
  expect plates(tab) == ["Pot", "Ship", "The Whale"] and notices(tab) == []
  expect saved_atlas(tab).constellations[..2] == [whole.constellations[0], whole.constellations[2]]
}

test "a constellation that's saved twice is shown once, and the other is reported" {
  [teapot, cat] = atlas_of(["Teapot", "Cat"]).constellations else panic("there are two")
  tab = open_with_text(chart_of([teapot, cat, teapot].map(it => json.encode(it))), chart_address)
  expect plates(tab) == ["Teapot", "Cat"] and notices(tab) == [one_left_out]
}

fn saved_triangle(name: Name, stars: [StarId]) -> Text { json.encode(triangle(name, stars)) }

// Each of these is the entry with something wrong, that leaves the list round it whole.
fn damaged_copies(name: Name, stars: [StarId]) -> List<Text> {
  sound = saved_triangle(name, stars)
  (a, b, listed) = (stars[0], stars[1], json.encode(stars.list()))
  edits: List<(Text, Text)> = [
    (name, " "),
    (name, "a".repeat(41)),
    (`"name"`, `"title"`),
    (`"name"`, `"name":"Twice","name"`),
    (listed, "[{a},{b}]"),
    (listed, "[{a},{b},{b}]"),
    (listed, "[{a},{b},2600]"),
    (listed, "null"),
    (`"lines":[`, `"lines":[[0,3],`),
    (`"strokes":[`, `"strokes":[[],`),
    ("-500", "-1e999"),
    (sound, "null"),
    (sound, "7"),
    (sound, "\{}"),
    (sound, "[".repeat(500) + "]".repeat(500)),
  ]

  edits.map(((from, to)) => sound.replace(from, to))
}

test "whatever is wrong with a constellation, and wherever it comes, the others are kept" {
  set_time_limit(120s)
  names: List<Name> = ["Kite", "Sail", "Hat"]
  stars: List<List<StarId>> = [[11, 12, 13], [14, 15, 16], [17, 18, 19]]
  hurt = each(0..3)
  tab = open_with_text(chart_of([]), chart_address)
  for damaged in damaged_copies(names[hurt], stars[hurt]) {
    items =
      List.filled_by(3, i => if i == hurt { damaged } else { saved_triangle(names[i], stars[i]) })
    tab.store(:local, "atlas", chart_of(items))
    expect plates(tab) == names.filter(it => it != names[hurt]).map(it => Text(it))
    expect notices(tab) == [one_left_out]
    tab.click("Dismiss")
    wait(1s)
  }
}

test "only a constellation that's kept can cost a later one its place" {
  items: List<Text> = [
    saved_triangle("Gone", [11, 12, 13]).replace("Gone", ""),
    saved_triangle("Kite", [13, 14, 15]),
    saved_triangle("Thief", [15, 16, 17]),
    saved_triangle("Hat", [17, 18, 19]),
  ]

  tab = open_with_text(chart_of(items), chart_address)
  expect plates(tab) == ["Kite", "Hat"]
  expect notices(tab) == ["2 saved constellations couldn't be read, so the chart is without them."]
}

test "any change to a rescued chart keeps the rest, and puts the old text aside" {
  set_time_limit(120s)
  damaged =
    chart_of([saved_triangle("Kite", [11, 12, 13]), "7", saved_triangle("Hat", [17, 18, 19])])
  (tab, other) = (open_with_text(damaged, chart_address), open_page(address: chart_address))
  expect tab.stored(:local, "atlas") == damaged
  name = each("Cap", "Hat", "")
  left: List<Text> = if name == "" { ["Kite"] } else { ["Kite", name] }
  if name == "" { tab.click("Let Hat go") } else { rename_it(tab, "Hat", name) }

  expect plates(other) == left
  other.click("Let Kite go")
  expect saved_names(tab) == left[1..] and plates(tab) == left[1..]
  expect tab.stored(:local, "atlas.unread") == damaged
}

test "a rescued chart that can't be saved shows its changes for now, and loses nothing" {
  damaged = chart_of([
    saved_triangle("Kite", [11, 12, 13]),
    "7",
    saved_triangle("Hat", [17, 18, 19]),
    saved_triangle("Fin", [1, 2, 3]),
  ])
  tab = open_with_text(damaged, chart_address)
  tab.set_storage_full(true)
  tab.click("Let Kite go")
  expect plates(tab) == ["Hat", "Fin"] and tab.stored(:local, "atlas") == damaged
  tab.set_storage_full(false)
  tab.click("Let Fin go")
  expect saved_names(tab) == ["Hat"] and tab.stored(:local, "atlas.unread") == damaged
}

test "a ship that has been given one of the pot's stars is the one that's left out" {
  whole = atlas_of(["Pot", "Puss", "Ship"])
  [pot, _, ship] = whole.constellations else panic("there are three")
  stolen = [pot.stars[0]] + ship.stars[1..]
  damaged = json.encode(whole).replace(json.encode(ship.stars), json.encode(stolen))
  tab = open_with_text(damaged, chart_address)
  expect plates(tab) == ["Pot", "Puss"] and notices(tab) == [one_left_out]
}

test "a chart that's damaged again, before any save, is rescued and reported afresh" {
  (kite, hat) = (saved_triangle("Kite", [11, 12, 13]), saved_triangle("Hat", [17, 18, 19]))
  tab = open_with_text(chart_of([kite, hat]).first_bytes(100), chart_address)
  for (item, name) in [(kite, "Kite"), (hat, "Hat")] {
    tab.click("Dismiss")
    wait(1s)
    tab.store(:local, "atlas", chart_of([item, "7"]))
    expect plates(tab) == [name] and notices(tab) == [one_left_out]
  }
}
