import json
import test_tabs { BrowserTab, css, open_blank_tab }
import ../steps { atlas_of, find_it, next_frame, saved_names }

with test_tabs

fn is_warned(tab: BrowserTab) -> Bool { tab.has_text(css("body"), "couldn't be read") }

test "a chart that can't be read isn't replaced without a word" {
  set_time_limit(120s)
  damaged = json.encode(atlas_of(["Pot", "Puss"])).replace("Puss", "")
  tab = open_blank_tab()
  tab.store(:local, "atlas", damaged)
  tab.visit("/")
  tab.set_frame_rate(5)
  next_frame()
  tab.click("Boat")
  find_it(tab)
  tab.click("Name it")
  tab.click("Star chart 1")
  expect saved_names(tab) == ["The Boat"] and tab.stored(:local, "atlas.unread") == damaged
  expect is_warned(tab)
}
