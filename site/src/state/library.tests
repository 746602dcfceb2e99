import json
import random
import test_tabs { BrowserTab, css, role, wait }
import ../rules/helpers { atlas_of }
import ../steps {
  chart_address, dismiss_notices, find_and_name, notices, open_with, plates, rename_it, saved_names,
}

with test_tabs

fn unsaved_warnings(tab: BrowserTab) -> List<Text> {
  notices(tab).filter(it => it.contains("couldn't be saved"))
}

test "a full browser warns of every constellation that it can't keep, and a copy keeps them" {
  set_time_limit(240s)
  tab = open_with(atlas_of(["The Teapot", "The Cat"]), "/")
  tab.set_storage_full(true)
  find_and_name(tab, "Boat")
  dismiss_notices(tab)
  find_and_name(tab, "Whale")
  expect unsaved_warnings(tab).map(it => it.contains("Save a copy")) == [true]

  names: List<Text> = ["The Teapot", "The Cat", "The Boat", "The Whale"]
  tab.click("Star chart 4")
  expect json.decode<Atlas>(steps.save_copy(tab)).constellations.map(it => Text(it.name)) == names
  dismiss_notices(tab)
  tab.set_storage_full(false)
  tab.click("Back to the tent")
  find_and_name(tab, "Rocket")
  expect notices(tab) == ["The Rocket is on your star chart."]
  tab.visit(chart_address)
  expect plates(tab) == names + ["The Rocket"]
}

// Makes some change to the chart, of any kind that the Star chart has.
fn change_at_random(tab: BrowserTab, edit rng: random.Rng, new_name: Str) {
  names = plates(tab)
  if names.is_empty() or rng.chance(0.2) {
    return steps.choose_copy(tab, json.encode(steps.triangles(["Kite", "Hat", "Fin"])))
  }

  name = names[rng.below(names.size)]
  if rng.chance(0.4) {
    rename_it(tab, name, if rng.chance(0.3) { name } else { new_name })
  } else if tab.is_visible("Undo") {
    tab.click("Undo")
  } else {
    tab.click(role(:button, "Let {name} go"))
  }
}

test "a warning comes exactly when the chart changes and the browser doesn't keep it" {
  set_time_limit(240s)
  var rng = random.new(each(1, 2))
  tab = open_with(steps.triangles(["Kite", "Hat"]), chart_address)
  tab.resize(1280, 1400)
  for step in 0..20 {
    tab.set_storage_full(rng.chance(0.7))
    before = plates(tab)
    change_at_random(tab, edit rng, "Name {step}")
    shown = plates(tab)
    is_unkept = shown != before and shown != saved_names(tab)
    expect unsaved_warnings(tab).size == if is_unkept { 1 } else { 0 }
    expect unsaved_warnings(tab).all(it => it.contains("will keep it") == not shown.is_empty())

    // Only an Undo is left for the next step.
    while notices(tab).find_where(it => not it.ends_with("Undo")) is some(at) {
      tab.click(css(".toast:nth-child({at + 1}) .toast-dismiss"))
      wait(600ms)
    }
  }
}

test "the warning stays until it's dismissed, on either screen, and a new one replaces it" {
  set_time_limit(120s)
  tab = open_with(steps.triangles(["Kite", "Hat", "Fin"]), chart_address)
  tab.set_storage_full(true)
  for name in ["Kite", "Hat"] { tab.click(role(:button, "Let {name} go")) }
  wait(5m)
  warning = "A change to your chart couldn't be saved on this device, so a reload may lose it."
  expect notices(tab) == ["{warning} Save a copy, on the Star chart, will keep it. OK"]
  tab.click(role(:button, "Let Fin go"))
  expect unsaved_warnings(tab) == ["{warning} Save a copy can't keep an empty chart. OK"]
  tab.set_storage_full(false)
  tab.click("Undo")
  tab.click("Back to the tent")
  expect unsaved_warnings(tab).size == 1 and saved_names(tab) == ["Fin"]
  tab.click("OK")
  expect notices(tab) == []
}
