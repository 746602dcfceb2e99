// Every notice is true, and can be read and answered, whatever the names in it.
import json
import test_tabs { BoundingBox, BrowserTab, css, wait }
import ./rules/atlas { Name }
import ./rules/helpers { atlas_of }
import ./steps {
  chart_address, choose_copy, find_it, name_it, notices, open_page, open_with, plates, saved_names,
  triangles,
}

with test_tabs

fn is_inside(box: BoundingBox, width: Int, height: Int) -> Bool {
  0.0 <= box.x <= F64(width) - box.width and 0.0 <= box.y <= F64(height) - box.height
}

// Words that don't fit their box may scroll down, but never sideways.
fn expect_notices_fit(tab: BrowserTab, width: Int, height: Int) {
  tab.resize(width, height)
  expect tab.bounding_boxes(css(".toast > *")).all(box => is_inside(box, width, height))
  expect not tab.overflows_horizontally(css(".toast, .toast > *"))
}

test "a constellation that's called 40 Ws can be got back with Undo" {
  set_time_limit(120s)
  (width, height) = each((375, 667), (667, 375), (1280, 800))
  name: Name = "W".repeat(40)
  tab = open_with(triangles([name]), chart_address)
  tab.resize(width, height)
  tab.click("Let {name} go")
  expect_notices_fit(tab, width, height)
  tab.click("Undo")
  expect saved_names(tab) == [name]
}

fn expect_notices_fit_anywhere(tab: BrowserTab) {
  for (short, long) in [(320, 568), (375, 667), (800, 1280)] {
    expect_notices_fit(tab, short, long)
    expect_notices_fit(tab, long, short)
  }
}

// The last two are about as wide and as tall as a name can be.
const awkward_names: List<Name> = [
  "ROOOOOOOOOOOOOOOOOOOOOOOOOOAR",
  "🌟".repeat(40),
  "W ".repeat(19) + "W",
  "\u{fdfd}".repeat(40),
  "W\n".repeat(19) + "W",
]

test "notices fit any window, whatever the name, alone or together" {
  set_time_limit(120s)
  name = awkward_names[each(0..awkward_names.size)]
  tab = open_with(triangles([name]), chart_address)
  tab.click(css(`[aria-label^="Let"]`))
  expect_notices_fit_anywhere(tab)
  choose_copy(tab, json.encode(triangles([name.first_chars(20)])))
  choose_copy(tab, json.encode(triangles([name])))
  expect notices(tab).size == 3
  expect_notices_fit_anywhere(tab)
  tab.click("Undo")
  expect notices(tab)[0].contains("can't come back")
  expect_notices_fit_anywhere(tab)
}

test "the notice that a long name is on the chart fits any window" {
  set_time_limit(120s)
  tab = open_page()
  tab.click("Boat")
  find_it(tab)
  name_it(tab, "W".repeat(40))
  expect_notices_fit_anywhere(tab)
}

test "when there are more notices than fit, they scroll, and the oldest can still be answered" {
  set_time_limit(120s)
  names: List<Name> = ["A", "B", "C", "D", "E", "F"]
  tab = open_with(triangles(names), chart_address)
  for name in names { tab.click("Let {name} go") }
  tab.resize(667, 375)
  tab.scroll_by(css(".toasts"), 0.0, 2000.0)
  wait(500ms)
  expect is_inside(tab.bounding_box(css(".toast:last-child")), 667, 375)
  tab.click(css(".toast:last-child button", text: "Undo"))
  expect saved_names(tab) == ["A"]
}

test "the drawing can be reached below a notice, and no notice is printed" {
  set_time_limit(120s)
  tab = open_with(triangles(["Hat"]), chart_address)
  tab.click("Let Hat go")
  tab.click("Back to the tent")
  steps.draw(tab, [(1000, 400), (600, 400)])
  expect steps.advice(tab).starts_with("2 corners") and tab.is_visible(css(".toast"))
  tab.set_printing(true)
  expect not tab.is_visible(css(".toast"))
}

test "Undo says that a constellation is there already, if a copy has brought it back" {
  set_time_limit(120s)
  first_copy = atlas_of(["Teapot", "Cat"])
  tab = open_with(first_copy, chart_address)
  tab.click("Let Teapot go")
  choose_copy(tab, json.encode(first_copy))
  tab.click("Undo")
  expect notices(tab)[0] == "Teapot is on your star chart already."
  expect plates(tab) == ["Cat", "Teapot"] and saved_names(tab) == ["Cat", "Teapot"]
}

test "whatever has happened since Let go, what Undo says agrees with the chart" {
  set_time_limit(120s)
  start = triangles(["Hat", "Fin"])
  hat = start.constellations[0]
  tab = open_with(start, chart_address)

  // Another tab leaves a chart with the same name or another, on all, one or none of its stars.
  for name in ["Hat", "Cap"] {
    for stars in ["[11,12,13]", "[12,13,11]", "[21,22,13]", "[21,22,23]"] {
      tab.store(:local, "atlas", json.encode(start))
      tab.click("Let Hat go")
      meanwhile = json.encode(start).replace("Hat", name).replace("[11,12,13]", stars)
      tab.store(:local, "atlas", meanwhile, is_heard: name == "Cap")
      was_there = steps.saved_atlas(tab).constellations.has(hat)
      tab.click("Undo")
      is_there = steps.saved_atlas(tab).constellations.has(hat)
      expect is_there == (was_there or stars == "[21,22,23]")
      expect notices(tab).any(it => it.contains("can't come back")) == not is_there
      expect notices(tab).any(it => it.contains("already")) == was_there
      for _ in notices(tab) { tab.click("Dismiss") }
      wait(1s)
    }
  }
}

test "a name that overrides the direction of writing doesn't turn a notice's words round" {
  tab = open_with(triangles(["Hat\u{202e}"]), chart_address)
  tab.click(css(`[aria-label^="Let"]`))
  expect notices(tab) == ["Hat has gone, and its stars are free. Undo"]
}

test "no notice passes on a name's controls of direction, though the name keeps them" {
  set_time_limit(120s)
  controls = "\u{202a}\u{202b}\u{202c}\u{202d}\u{202e}\u{2066}\u{2067}\u{2068}\u{2069}"
  name: Name = "שלום{controls}Hat"
  tab = open_page()
  tab.click("Boat")
  find_it(tab)
  name_it(tab, name)
  expect saved_names(tab) == [name]
  var told = notices(tab)
  own = json.encode(steps.saved_atlas(tab))
  tab.click("Star chart 1")
  for meanwhile in [own, own.replace("Hat", "Cap")] {
    tab.click(css(`[aria-label^="Let"]`))
    tab.store(:local, "atlas", meanwhile)
    told.append(notices(tab))
    tab.click("Undo")
    wait(1s)
  }

  choose_copy(tab, own)
  told.append(notices(tab))
  for words in ["שלוםHat is on", "שלוםHat has gone", "already", "can't come back", "left out"] {
    expect told.any(notice => notice.contains(words))
  }

  for control in controls.chars { expect not told.join(" ").contains("{control}") }
}

test "the notice of a copy's many long names scrolls, and leaves an Undo in sight" {
  set_time_limit(120s)
  tab = open_with(triangles(long_names("W")), chart_address)
  choose_copy(tab, json.encode(triangles(long_names("M"))))
  expect notices(tab)[0].ends_with(" 2 more were left out for the same reason.")
  tab.resize(375, 667)
  notice = tab.bounding_box(css(".toast"))
  expect notice.y + notice.height < 500.0
  tab.press_in(css(`li:first-child [aria-label^="Let"]`), "enter")
  expect notices(tab).size == 2
  expect_notices_fit_anywhere(tab)
}

test "in a large window, a copy's notice has room for ten ordinary names" {
  set_time_limit(120s)
  own = triangles(List.filled_by(12, i => Name("The Teapot {i}")))
  tab = open_with(own, chart_address)
  choose_copy(tab, json.encode(triangles(List.filled_by(12, i => Name("The Little Whale {i}")))))
  expect notices(tab)[0].contains("The Little Whale 9 was left out because The Teapot 9 has")

  // Words that had to scroll would fill the height that notices have.
  expect tab.bounding_box(css(".toast")).height < tab.bounding_box(css(".toasts")).height - 40.0
}

fn long_names(letter: Str) -> List<Name> {
  List.filled_by(12, i => Name("{letter.repeat(38)}{10 + i}"))
}
