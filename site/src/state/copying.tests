import test_tabs { BrowserTab, wait }
import ../steps { atlas_of, open_page, open_with }

with test_tabs

const chart_address = "/?view=chart"

fn save_copy(tab: BrowserTab) -> Text {
  before = tab.downloads().size
  tab.click("Save a copy")
  wait(1s)
  [file] = tab.downloads()[before..] else panic("one file was saved")
  expect file.name == "star-chart.json"
  file.text()
}

test "a copy is the chart as the browser keeps it, and there's none of an empty chart" {
  expect open_page(address: chart_address).is_disabled("Save a copy")
  tab = open_with(atlas_of(["Pot", "Puss"]), chart_address)
  tab.click("Let Pot go")
  expect tab.stored(:local, "atlas") == save_copy(tab)
  tab.click("Let Puss go")
  expect tab.is_disabled("Save a copy")
}

test "a copy has what the chart shows, even if the browser has it damaged or can't keep it" {
  tab = open_with(atlas_of(["Pot"]), chart_address)
  tab.store(:local, "atlas", json.encode(atlas_of(["Pot", "Puss"])).replace("Puss", ""))
  expect save_copy(tab) == json.encode(atlas_of(["Pot"]))
  tab.set_storage_full(true)
  tab.click("Rename Pot")
  tab.type("New name", "Kettle")
  tab.press("enter")
  expect save_copy(tab) == json.encode(atlas_of(["Kettle"]))
}
