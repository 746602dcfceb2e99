import test_tabs { becomes_true, wait }
import ../rules/atlas { Atlas }
import ../steps {
  advice, draw, find_it, kite, kite_in, name_it, open_page, saved_atlas, saved_names,
}

with test_tabs

test "the same drawing gets other stars the second time, and both outlast a reload" {
  tab = open_page()
  draw(tab, kite)
  find_it(tab)
  name_it(tab, "  Kite ")
  expect tab.is_visible("Kite is on your star chart.") and tab.is_disabled("Undo")
  after_one = saved_atlas(tab)
  expect after_one.constellations == [kite_in(Atlas())]

  tab.reload()
  tab.set_frame_rate(5)
  wait(1s)
  draw(tab, kite)
  find_it(tab)
  name_it(tab, "Kite")
  [first, second] = saved_atlas(tab).constellations else panic("two were named")
  expect second == kite_in(after_one) and not second.stars.any(star => first.stars.has(star))
}

test "a constellation needs a name, and Enter twice names it once" {
  tab = open_page()
  draw(tab, kite)
  find_it(tab)
  expect tab.is_focused("Its name") and tab.is_disabled("Name it")
  tab.type("Its name", "   ")
  tab.press("enter")
  expect saved_names(tab) == []
  tab.type("Its name", "Diamond")
  tab.press("enter")
  tab.press("enter")
  expect saved_names(tab) == ["Diamond"]
}

test "an idea comes with a name, and going back to it saves nothing" {
  tab = open_page()
  tab.click("Boat")
  find_it(tab)
  expect tab.value("Its name") == "The Boat"
  tab.click("Back to my drawing")
  expect advice(tab).starts_with("10 corners") and saved_names(tab) == []
}

test "when two tabs find the same stars, the second to name them has to look again" {
  set_time_limit(120s)
  (early, late) = (open_page(), open_page())
  for tab in [early, late] {
    draw(tab, kite)
    find_it(tab)
  }

  name_it(early, "Early")
  name_it(late, "Late")
  expect advice(late).starts_with("Trying") and saved_names(late) == ["Early"]
  expect becomes_true(30s, () => advice(late).starts_with("Found!"))
  late.click("Name it")
  expect saved_names(early) == ["Early", "Late"]
}
