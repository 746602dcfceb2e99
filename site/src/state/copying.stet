// Saves a copy of the chart as a file.
import browser
import json
import ./library

pub fn save() {
  Files.download(File([json.encode(library.current)], "star-chart.json", type: "application/json"))
}
