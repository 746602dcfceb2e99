import json
import random
import test_tabs { BrowserTab, css, open_blank_tab, role, wait }
import ../rules/atlas { Atlas, Constellation, Name }
import ../rules/helpers { figure_of, path }
import ../rules/matches { Match }
import ../rules/sky { StarId }
import ../steps {
  atlas_of, dismiss_notices, find_and_name, find_it, name_it, next_frame, notices, open_page,
  open_with, saved_atlas, saved_names,
}

with test_tabs

fn is_warned(tab: BrowserTab) -> Bool { tab.has_text(css("body"), "couldn't be read") }

fn open_with_text(saved: Str, address: Str) -> BrowserTab {
  tab = open_blank_tab()
  tab.store(:local, "atlas", saved)
  tab.visit(address)
  tab.set_frame_rate(5)
  next_frame()
  tab
}

const one_left_out = "1 saved constellation couldn't be read, so the chart is without it."

test "a chart that can't be read isn't replaced without a word" {
  set_time_limit(120s)
  damaged = json.encode(atlas_of(["Pot", "Puss", "Ship"])).first_bytes(100)
  tab = open_with_text(damaged, "/")
  tab.click("Boat")
  find_it(tab)
  tab.click("Name it")
  tab.click("Star chart 1")
  expect saved_names(tab) == ["The Boat"] and tab.stored(:local, "atlas.unread") == damaged
  expect notices(tab)
    .has("The chart that was saved in this browser couldn't be read, so this is a new one.")
}

test "damage is reported on any screen, whenever it's met, and the warning doesn't fade" {
  set_time_limit(120s)
  whole = atlas_of(["Pot"])
  tab = open_with(whole, each("/", "/?view=chart"))
  expect not is_warned(tab)
  tab.store(:local, "atlas", json.encode(whole).first_bytes(100))
  if each(false, true) { tab.reload() }
  tab.set_frame_rate(1)
  wait(20s)
  expect is_warned(tab)
}

test "a blanked name costs one constellation, and the others outlast the next save" {
  set_time_limit(120s)
  whole = atlas_of(["Pot", "Puss", "Ship"])
  damaged = json.encode(whole).replace("Puss", "")
  address = each("/", "/?view=chart")
  tab = open_with_text(damaged, address)
  expect notices(tab) == [one_left_out]
  if address == "/" { tab.click("Star chart 2") }
  expect tab.texts(css("h3")) == ["Pot", "Ship"]

  tab.click("Back to the tent")
  tab.click("Whale")
  find_it(tab)
  tab.click("Name it")
  expect notices(tab).has(one_left_out) and tab.stored(:local, "atlas.unread") == damaged
  tab.visit("/?view=chart")
  expect tab.texts(css("h3")) == ["Pot", "Ship", "The Whale"] and notices(tab) == []
  expect saved_atlas(tab).constellations[..2] == [whole.constellations[0], whole.constellations[2]]
}

fn triangle(name: Name, stars: [StarId]) -> Text {
  figure = figure_of([path([(0, 0), (10, 0), (3, 7), (0, 0)])])
  json.encode(Constellation(name, figure, Match(figure.corners, stars)))
}

fn chart_of(items: [Text]) -> Text { `{"constellations":[` + items.join(",") + "]}" }

// Each of these is the entry with something wrong, that leaves the list round it whole.
fn damaged_copies(name: Name, stars: [StarId]) -> List<Text> {
  sound = triangle(name, stars)
  (a, b, listed) = (stars[0], stars[1], json.encode(stars.list()))
  edits: List<(Text, Text)> = [
    (name, " "),
    (name, "a".repeat(41)),
    (`"name"`, `"title"`),
    (`"name"`, `"name":"Twice","name"`),
    (listed, "[{a},{b}]"),
    (listed, "[{a},{b},{b}]"),
    (listed, "[{a},{b},2600]"),
    (listed, "null"),
    (`"lines":[`, `"lines":[[0,3],`),
    (`"strokes":[`, `"strokes":[[],`),
    ("-500", "-1e999"),
    (sound, "null"),
    (sound, "7"),
    (sound, "\{}"),
    (sound, "[".repeat(500) + "]".repeat(500)),
  ]

  edits.map(((from, to)) => sound.replace(from, to))
}

test "whatever is wrong with a constellation, and wherever it comes, the others are kept" {
  set_time_limit(120s)
  names: List<Name> = ["Kite", "Sail", "Hat"]
  stars: List<List<StarId>> = [[11, 12, 13], [14, 15, 16], [17, 18, 19]]
  hurt = each(0..3)
  tab = open_with_text(chart_of([]), "/?view=chart")
  for damaged in damaged_copies(names[hurt], stars[hurt]) {
    items = List.filled_by(3, i => if i == hurt { damaged } else { triangle(names[i], stars[i]) })
    tab.store(:local, "atlas", chart_of(items))
    expect tab.texts(css("h3")) == names.filter(it => it != names[hurt]).map(it => Text(it))
    expect notices(tab) == [one_left_out]
    tab.click("Dismiss")
    wait(1s)
  }
}

test "only a constellation that's kept can cost a later one its place" {
  items: List<Text> = [
    triangle("Gone", [11, 12, 13]).replace("Gone", ""),
    triangle("Kite", [13, 14, 15]),
    triangle("Thief", [15, 16, 17]),
    triangle("Hat", [17, 18, 19]),
  ]

  tab = open_with_text(chart_of(items), "/?view=chart")
  expect tab.texts(css("h3")) == ["Kite", "Hat"]
  expect notices(tab) == ["2 saved constellations couldn't be read, so the chart is without them."]
}

test "any change to a rescued chart keeps the rest, and puts the old text aside" {
  set_time_limit(120s)
  damaged = chart_of([triangle("Kite", [11, 12, 13]), "7", triangle("Hat", [17, 18, 19])])
  (tab, other) = (open_with_text(damaged, "/?view=chart"), open_page(address: "/?view=chart"))
  expect tab.stored(:local, "atlas") == damaged
  name = each("Cap", "Hat", "")
  left: List<Text> = if name == "" { ["Kite"] } else { ["Kite", name] }
  if name == "" {
    tab.click("Let Hat go")
  } else {
    tab.click("Rename Hat")
    tab.type("New name", name)
    tab.click("Rename")
  }

  expect other.texts(css("h3")) == left
  other.click("Let Kite go")
  expect saved_names(tab) == left[1..] and tab.texts(css("h3")) == left[1..]
  expect tab.stored(:local, "atlas.unread") == damaged
}

test "a rescued chart that can't be saved shows its changes for now, and loses nothing" {
  damaged = chart_of([
    triangle("Kite", [11, 12, 13]),
    "7",
    triangle("Hat", [17, 18, 19]),
    triangle("Fin", [1, 2, 3]),
  ])
  tab = open_with_text(damaged, "/?view=chart")
  tab.set_storage_full(true)
  tab.click("Let Kite go")
  expect tab.texts(css("h3")) == ["Hat", "Fin"] and tab.stored(:local, "atlas") == damaged
  tab.set_storage_full(false)
  tab.click("Let Fin go")
  expect saved_names(tab) == ["Hat"] and tab.stored(:local, "atlas.unread") == damaged
}

test "a ship that has been given one of the pot's stars is the one that's left out" {
  whole = atlas_of(["Pot", "Puss", "Ship"])
  [pot, _, ship] = whole.constellations else panic("there are three")
  stolen = [pot.stars[0]] + ship.stars[1..]
  damaged = json.encode(whole).replace(json.encode(ship.stars), json.encode(stolen))
  tab = open_with_text(damaged, "/?view=chart")
  expect tab.texts(css("h3")) == ["Pot", "Puss"] and notices(tab) == [one_left_out]
}

test "a chart that's damaged again, before any save, is rescued and reported afresh" {
  (kite, hat) = (triangle("Kite", [11, 12, 13]), triangle("Hat", [17, 18, 19]))
  tab = open_with_text(chart_of([kite, hat]).first_bytes(100), "/?view=chart")
  for (item, name) in [(kite, "Kite"), (hat, "Hat")] {
    tab.click("Dismiss")
    wait(1s)
    tab.store(:local, "atlas", chart_of([item, "7"]))
    expect tab.texts(css("h3")) == [name] and notices(tab) == [one_left_out]
  }
}

fn unsaved_warnings(tab: BrowserTab) -> List<Text> {
  notices(tab).filter(it => it.contains("couldn't be saved"))
}

test "a full browser warns of every constellation that it can't keep, and a copy keeps them" {
  set_time_limit(240s)
  tab = open_with(atlas_of(["The Teapot", "The Cat"]), "/")
  tab.set_storage_full(true)
  find_and_name(tab, "Boat")
  dismiss_notices(tab)
  find_and_name(tab, "Whale")
  expect unsaved_warnings(tab).map(it => it.contains("Save a copy")) == [true]

  names: List<Text> = ["The Teapot", "The Cat", "The Boat", "The Whale"]
  tab.click("Star chart 4")
  expect json.decode<Atlas>(steps.save_copy(tab)).constellations.map(it => Text(it.name)) == names
  dismiss_notices(tab)
  tab.set_storage_full(false)
  tab.click("Back to the tent")
  find_and_name(tab, "Rocket")
  expect notices(tab) == ["The Rocket is on your star chart."]
  tab.visit("/?view=chart")
  expect tab.texts(css("h3")) == names + ["The Rocket"]
}

// Makes some change to the chart, of any kind that the Star chart has.
fn change_at_random(tab: BrowserTab, edit rng: random.Rng, new_name: Str) {
  names = tab.texts(css("h3"))
  if names.is_empty() or rng.chance(0.2) {
    return steps.choose_copy(tab, json.encode(steps.triangles(["Kite", "Hat", "Fin"])))
  }

  name = names[rng.below(names.size)]
  if rng.chance(0.4) {
    tab.click(role(:button, "Rename {name}"))
    tab.type("New name", if rng.chance(0.3) { name } else { new_name })
    tab.press("enter")
  } else if tab.is_visible("Undo") {
    tab.click("Undo")
  } else {
    tab.click(role(:button, "Let {name} go"))
  }
}

test "a warning comes exactly when the chart changes and the browser doesn't keep it" {
  set_time_limit(240s)
  var rng = random.new(each(1, 2))
  tab = open_with(steps.triangles(["Kite", "Hat"]), "/?view=chart")
  tab.resize(1280, 1400)
  for step in 0..20 {
    tab.set_storage_full(rng.chance(0.7))
    before = tab.texts(css("h3"))
    change_at_random(tab, edit rng, "Name {step}")
    shown = tab.texts(css("h3"))
    is_unkept = shown != before and shown != saved_names(tab)
    expect unsaved_warnings(tab).size == if is_unkept { 1 } else { 0 }
    expect unsaved_warnings(tab).all(it => it.contains("will keep it") == not shown.is_empty())

    // Only an Undo is left for the next step.
    while notices(tab).find_where(it => not it.ends_with("Undo")) is some(at) {
      tab.click(css(".toast:nth-child({at + 1}) .toast-dismiss"))
      wait(600ms)
    }
  }
}

test "the warning stays until it's dismissed, on either screen, and a new one replaces it" {
  set_time_limit(120s)
  tab = open_with(steps.triangles(["Kite", "Hat", "Fin"]), "/?view=chart")
  tab.set_storage_full(true)
  for name in ["Kite", "Hat"] { tab.click(role(:button, "Let {name} go")) }
  wait(5m)
  warning = "A change to your chart couldn't be saved on this device, so a reload may lose it."
  expect notices(tab) == ["{warning} Save a copy, on the Star chart, will keep it. OK"]
  tab.click(role(:button, "Let Fin go"))
  expect unsaved_warnings(tab) == ["{warning} Save a copy can't keep an empty chart. OK"]
  tab.set_storage_full(false)
  tab.click("Undo")
  tab.click("Back to the tent")
  expect unsaved_warnings(tab).size == 1 and saved_names(tab) == ["Fin"]
  tab.click("OK")
  expect notices(tab) == []
}
