import test_tabs { BrowserTab, becomes_true, css, wait }
import ../rules/artwork { Artwork }
import ../rules/atlas { Atlas, Constellation }
import ../rules/geometry { Pose }
import ../rules/helpers { atlas_of, best_match, figure_of, find_of, house, path }
import ../rules/matches { Match }
import ../rules/samples { Sample }
import ../rules/search { Search }
import ../rules/sky { StarId }
import ../steps {
  advice, draw, find_it, is_lit, kite, kite_in, name_it, on_night, open_page, open_with,
  saved_atlas, saved_names,
}

with test_tabs

test "the same drawing gets other stars the second time, and both outlast a reload" {
  set_time_limit(120s)
  tab = open_page()
  draw(tab, kite)
  find_it(tab)
  name_it(tab, "  Kite ")
  expect tab.is_visible("Kite is on your star chart.") and tab.is_disabled("Undo")
  after_one = saved_atlas(tab)
  expect after_one.constellations == [kite_in(Atlas())]

  tab.reload()
  tab.set_frame_rate(5)
  wait(1s)
  named = after_one.constellations[0]
  expect on_night(named, 0.5).stars_of(named).all(star => is_lit(tab, star))
  draw(tab, kite)
  find_it(tab)
  name_it(tab, "Kite")
  [first, second] = saved_atlas(tab).constellations else panic("two were named")
  expect second == kite_in(after_one) and not second.stars.any(star => first.stars.has(star))
}

test "a new figure keeps clear of the others, though its best stars are among them" {
  set_time_limit(120s)
  saved = atlas_of(["A", "B", "C", "D", "E", "F", "G", "H", "I", "J"])
  pot = figure_of(Sample.teapot.strokes())
  clear = best_match(pot, saved)
  expect clear != find_of(Search(pot, saved.taken(), []))
  tab = open_with(saved, "/")
  tab.click("Teapot")
  find_it(tab)
  tab.click("Name it")
  expect saved_atlas(tab).constellations[10].stars == clear.stars
}

test "a constellation needs a name, and Enter twice names it once" {
  set_time_limit(120s)
  tab = open_page()
  draw(tab, kite)
  find_it(tab)
  expect tab.is_focused("Its name") and tab.is_disabled("Name it")
  tab.type("Its name", "   ")
  tab.press("enter")
  expect saved_names(tab) == []
  tab.type("Its name", "Diamond")
  tab.press("enter")
  tab.press("enter")
  expect saved_names(tab) == ["Diamond"]
}

test "an idea comes with a name, and going back to it saves nothing" {
  set_time_limit(120s)
  tab = open_page()
  tab.click("Boat")
  find_it(tab)
  expect tab.value("Its name") == "The Boat"
  tab.click("Back to my drawing")
  expect advice(tab).starts_with("9 corners") and saved_names(tab) == []
}

test "when two tabs find the same stars, the second to name them has to look again" {
  set_time_limit(120s)
  (early, late) = (open_page(), open_page())
  for tab in [early, late] {
    draw(tab, kite)
    find_it(tab)
  }

  name_it(early, "Early")
  name_it(late, "Late")
  expect advice(late).starts_with("Trying") and saved_names(late) == ["Early"]
  expect becomes_true(30s, () => advice(late).starts_with("Found!"))
  late.click("Name it")
  expect saved_names(early) == ["Early", "Late"]
}

test "a double click on Find, or on Name it, doesn't press what takes the button's place" {
  set_time_limit(120s)
  tab = open_page()
  draw(tab, kite)
  find = tab.bounding_box("Find it in the stars")
  tab.point_at("Find it in the stars", find.width - 20.0, 15.0)
  tab.double_click("Find it in the stars")
  expect becomes_true(30s, () => advice(tab).starts_with("Found!"))
  tab.type("Its name", "Kite")
  tab.double_click("Name it")
  expect saved_names(tab) == ["Kite"] and advice(tab).starts_with("Draw anything")
}

test "if the browser can't save a constellation, the page says so, and shows it for now" {
  set_time_limit(120s)
  tab = open_page()
  draw(tab, kite)
  find_it(tab)
  tab.set_storage_full(true)
  name_it(tab, "Kite")
  expect tab.has_text(css("body"), "couldn't be saved on this device")
  expect tab.is_visible("Star chart 1") and saved_names(tab) == []
}

// Constellations that take all of these stars.
fn atlas_on(taken: [StarId]) -> Atlas {
  var full = Atlas()
  for stars in taken.chunks(14) {
    dots = figure_of(List.filled_by(stars.size, i => path([(i % 4, i / 4)])))
    expect full.add(Constellation("Dots", dots, Match(dots.corners, stars)))
  }

  full
}

test "when nearly every star is taken, the page says so and gives back the drawing" {
  set_time_limit(120s)
  tab = open_with(atlas_on(List.filled_by(sky.star_count - 10, i => StarId(i))), "/")
  tab.click("Cat")
  tab.click("Find it in the stars")
  expect becomes_true(30s, () => advice(tab).starts_with("14 corners"))
  expect tab.has_text(css(".toast"), "Too few stars are left")
}

test "the Rocket joins a brighter star that fits as well as its faint neighbor" {
  set_time_limit(120s)
  tab = open_page()
  tab.click("Rocket")
  find_it(tab)
  expect advice(tab).contains(" 95% alike.")
  tab.click("Name it")
  [rocket] = saved_atlas(tab).constellations else panic("one was named")
  expect rocket.stars.has(1674) and not rocket.stars.has(2589)
  expect rocket.stars.sum(sky.brightness) == 57
}

test "a find's name takes 40 characters and no more, even if they're emoji" {
  set_time_limit(120s)
  tab = open_page()
  draw(tab, kite)
  find_it(tab)
  for character in ["a", "🌟"] {
    tab.type("Its name", character.repeat(41))
    expect tab.value("Its name") == character.repeat(40)
  }

  tab.click("Name it")
  expect saved_names(tab) == ["🌟".repeat(40)]
}

// It's left with the two corners of its right wall.
fn draw_lopsided_house(tab: BrowserTab) {
  draw(tab, house)
  tab.click("Corners")
  for ring in house[..3] { draw(tab, [ring]) }
}

test "a house that has corners on one side only is whole on the chart" {
  set_time_limit(120s)
  tab = open_with(atlas_of(["Teapot", "Cat"]), "/")
  draw_lopsided_house(tab)
  find_it(tab)
  expect advice(tab).starts_with("Found! 2 stars, 100% alike.")
  name_it(tab, "House")
  found = saved_atlas(tab).constellations[2]
  outline = Artwork(found.figure, found.stars).points_at(Pose {})
  expect outline.all(point => point.length() <= 1000.0)

  tab.click("Star chart 3")
  chart = steps.on_chart(tab)
  for i in 0..outline.size by 10 {
    expect steps.colors_near(tab, chart.to_canvas.place(outline[i]), canvas: chart.canvas)
      .any(color => color.g < 170)
  }
}

// Only stars 2 and 319 are free, and both are by the rim. The cross's corners are the ends of its
// bar, so either way up, one end of its post sticks out.
fn look_for_cross_by_the_rim() -> BrowserTab {
  taken = List.filled_by(sky.star_count, i => StarId(i)).filter(star => star != 2 and star != 319)
  tab = open_with(atlas_on(taken), "/")
  draw(tab, [(490, 320), (790, 320)])
  draw(tab, [(640, 120), (640, 520)])
  tab.click("Corners")
  for ring in [(640, 120), (640, 520)] { draw(tab, [ring]) }
  tab.click("Find it in the stars")
  expect becomes_true(30s, () => advice(tab).starts_with("2 corners"))
  tab
}

const rim_advice = "2 corners. On the stars that are left, part of it would be outside the sky. "
  + "Let a constellation go, or try other corners."

fn is_advice_marked(tab: BrowserTab) -> Bool { tab.is_visible(css(".dock .refused")) }

test "a drawing that would cross the rim on the only stars left is told so, until it's changed" {
  set_time_limit(180s)
  tab = look_for_cross_by_the_rim()
  expect advice(tab) == rim_advice and is_advice_marked(tab) and steps.notices(tab) == []
  tab.resize(375, 667)
  dock = tab.bounding_box(css(".dock"))
  tab.click("Undo")
  expect advice(tab).starts_with("3 corners. Tap a ring") and tab.bounding_box(css(".dock")) == dock

  // Changing it back doesn't bring the advice back.
  tab.click("Redo")
  expect advice(tab).starts_with("2 corners. Tap a ring") and not is_advice_marked(tab)
}

test "the rim's advice gives way to a refusal for a while, and lasts until the chart changes" {
  set_time_limit(240s)
  tab = look_for_cross_by_the_rim()
  tab.set_frame_rate(1)
  draw(tab, [(490, 320)])
  expect advice(tab) == "2 corners. That would leave too few. A picture needs at least two."
  expect is_advice_marked(tab)
  wait(6s)
  expect advice(tab) == rim_advice
  tab.click("Draw")
  expect advice(tab) == rim_advice

  // It outlasts another search that's stopped.
  tab.click("Find it in the stars")
  expect advice(tab).starts_with("Trying")
  tab.press("escape")
  expect advice(tab) == rim_advice

  tab.click("Star chart 186")
  tab.click(css(`li:first-child [aria-label^="Let"]`))
  tab.click("Back to the tent")
  expect advice(tab) == "2 corners, and each will need a star." and not is_advice_marked(tab)
}
