import test_tabs { BrowserTab, css }
import ../rules/artwork { Artwork }
import ../rules/atlas { Atlas, Constellation }
import ../rules/camera
import ../steps { draw, find_it, is_lit, kite, kite_in, next_frame, open_page }

with test_tabs

fn expect_in_view(tab: BrowserTab, found: Constellation, width: Int, height: Int) {
  tab.resize(width, height)
  next_frame()
  pane = camera.pane_in(F64(width), F64(height))
  to_screen = Artwork(found.figure, found.stars).close_up.pose().then(pane)
  controls = [css(".dock"), css("header a")].map(target => tab.bounding_box(target))
  for star in found.positions() {
    at = to_screen.place(star)
    expect is_lit(tab, at)
    for box in controls {
      expect not (box.x <= at.x <= box.x + box.width and box.y <= at.y <= box.y + box.height)
    }
  }
}

test "on a phone that's on its side, the controls hide none of the kite's stars" {
  set_time_limit(120s)
  tab = open_page()
  draw(tab, kite)
  find_it(tab)
  expect_in_view(tab, kite_in(Atlas()), 667, 320)
}
