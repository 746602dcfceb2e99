// Every notice is true, and can be read and answered, whatever the names in it.
import test_tabs { BoundingBox, BrowserTab, css }
import ./rules/atlas { Name }
import ./steps { atlas_of, open_with, saved_names }

with test_tabs

const chart_address = "/?view=chart"

fn is_inside(box: BoundingBox, width: Int, height: Int) -> Bool {
  0.0 <= box.x <= F64(width) - box.width and 0.0 <= box.y <= F64(height) - box.height
}

// Words that don't fit their box may scroll down, but never sideways.
fn expect_notices_fit(tab: BrowserTab, width: Int, height: Int) {
  tab.resize(width, height)
  expect tab.bounding_boxes(css(".toast > *")).all(box => is_inside(box, width, height))
  expect not tab.overflows_horizontally(css(".toast, .toast > *"))
}

test "a constellation that's called 40 Ws can be got back with Undo" {
  (width, height) = each((375, 667), (667, 375), (1280, 800))
  name: Name = "W".repeat(40)
  tab = open_with(atlas_of([name]), chart_address)
  tab.resize(width, height)
  tab.click("Let {name} go")
  expect_notices_fit(tab, width, height)
  tab.click("Undo")
  expect saved_names(tab) == [name]
}
