import json
import test_tabs { BrowserTab, css, open_blank_tab, wait }
import ../steps { atlas_of, find_it, name_it, next_frame, open_with, saved_atlas, saved_names }

with test_tabs

fn is_warned(tab: BrowserTab) -> Bool { tab.has_text(css("body"), "couldn't be read") }

fn open_with_text(saved: Str, address: Str) -> BrowserTab {
  tab = open_blank_tab()
  tab.store(:local, "atlas", saved)
  tab.visit(address)
  tab.set_frame_rate(5)
  next_frame()
  tab
}

fn notices(tab: BrowserTab) -> List<Text> {
  tab.texts(css(".toast")).map(it => Text(it.trim_suffix(" ×")))
}

const one_left_out = "1 saved constellation couldn't be read, so the chart is without it."

test "a chart that can't be read isn't replaced without a word" {
  set_time_limit(120s)
  damaged = json.encode(atlas_of(["Pot", "Puss"])).replace("Puss", "")
  tab = open_blank_tab()
  tab.store(:local, "atlas", damaged)
  tab.visit("/")
  tab.set_frame_rate(5)
  next_frame()
  tab.click("Boat")
  find_it(tab)
  tab.click("Name it")
  tab.click("Star chart 1")
  expect saved_names(tab) == ["The Boat"] and tab.stored(:local, "atlas.unread") == damaged
  expect is_warned(tab)
}

test "damage is reported on any screen, whenever it's met, and the warning doesn't fade" {
  set_time_limit(120s)
  whole = atlas_of(["Pot"])
  tab = open_with(whole, each("/", "/?view=chart"))
  expect not is_warned(tab)
  tab.store(:local, "atlas", json.encode(whole).first_bytes(100))
  if each(false, true) { tab.reload() }
  tab.set_frame_rate(1)
  wait(20s)
  expect is_warned(tab)
}

test "a blanked name costs one constellation, and the others outlast the next save" {
  set_time_limit(120s)
  whole = atlas_of(["Pot", "Puss", "Ship"])
  damaged = json.encode(whole).replace("Puss", "")
  address = each("/", "/?view=chart")
  tab = open_with_text(damaged, address)
  expect notices(tab) == [one_left_out]
  if address == "/" { tab.click("Star chart 2") }
  expect tab.texts(css("h3")) == ["Pot", "Ship"]

  tab.click("Back to the tent")
  tab.click("Whale")
  find_it(tab)
  tab.click("Name it")
  expect notices(tab).has(one_left_out) and tab.stored(:local, "atlas.unread") == damaged
  tab.visit("/?view=chart")
  expect tab.texts(css("h3")) == ["Pot", "Ship", "The Whale"] and notices(tab) == []
  expect saved_atlas(tab).constellations[..2] == [whole.constellations[0], whole.constellations[2]]
}
