import test_tabs { BrowserTab, css, open_blank_tab, wait }
import ../rules/artwork { Artwork }
import ../rules/atlas { Atlas, Constellation }
import ../rules/camera
import ../rules/helpers { best_match, figure_of, path }
import ../steps { draw, find_it, is_lit, kite, kite_in, next_frame, open_page }

with test_tabs

fn expect_in_view(tab: BrowserTab, found: Constellation, width: Int, height: Int) {
  tab.resize(width, height)
  next_frame()
  pane = camera.pane_in(F64(width), F64(height))
  to_screen = Artwork(found.figure, found.stars).close_up.pose().then(pane)
  controls = [css(".dock"), css("header a")].map(target => tab.bounding_box(target))
  for star in found.positions() {
    at = to_screen.place(star)
    expect is_lit(tab, at)
    for box in controls {
      expect not (box.x <= at.x <= box.x + box.width and box.y <= at.y <= box.y + box.height)
    }
  }
}

test "on a phone that's on its side, the controls hide none of the kite's stars" {
  set_time_limit(120s)
  tab = open_page()
  draw(tab, kite)
  find_it(tab)
  expect_in_view(tab, kite_in(Atlas()), 667, 320)
}

// A square reaches as far as any figure does, in every direction.
test "the controls hide no star of a find, on any screen, held either way" {
  set_time_limit(120s)
  spots = [(440, 120), (840, 120), (840, 520), (440, 520), (440, 120)]
  figure = figure_of([path(spots)])
  square = Constellation("Square", figure, best_match(figure, Atlas()))
  tab = open_page()
  draw(tab, spots)
  find_it(tab)
  for (short, long) in [(320, 568), (360, 640), (390, 844), (768, 1024), (1080, 1920)] {
    // The browser's own bars may take some of the height.
    for bars in [0, 70] {
      expect_in_view(tab, square, short, long - bars)
      expect_in_view(tab, square, long, short - bars)
    }
  }
}

// Each button is inside the dock, is wide enough for what's on it, and is clear of the one before.
fn expect_controls_fit(tab: BrowserTab, labels: [Str]) {
  dock = tab.bounding_box(css(".dock"))
  boxes = labels.map(label => tab.bounding_box(label))
  for i, box in boxes {
    expect dock.x <= box.x and box.x + box.width <= dock.x + dock.width
    expect box.width >= 30.0 and not tab.overflows_horizontally(labels[i])
    if i > 0 {
      before = boxes[i - 1]
      expect box.x >= before.x + before.width or box.y >= before.y + before.height
    }
  }
}

test "the drawing's controls fit a phone, either way up" {
  set_time_limit(120s)
  tab = open_blank_tab()
  if each(false, true) { tab.add_touch_screen() }
  tab.visit("/")
  tab.set_frame_rate(5)
  tools = ["Draw", "Look around", "Corners", "Undo", "Redo", "Rub it out"]
  for (short, long) in [(320, 568), (360, 600), (360, 640), (375, 667), (390, 844)] {
    for (width, height) in [(short, long), (long, short)] {
      tab.resize(width, height)
      expect_controls_fit(tab, tools + ["Teapot", "Cat", "Boat", "Whale", "Rocket"])
      tab.click("Boat")
      expect_controls_fit(tab, tools + ["Pick for me", "Find it in the stars"])
      top = tab.bounding_box(css(".dock")).y
      tab.click("Corners")
      expect_controls_fit(tab, tools + ["Pick for me", "Find it in the stars"])

      // The advice is longer now, and hides none of the pane, nor anything that could be seen
      // before.
      pane = camera.pane_in(F64(width), F64(height))
      expect tab.bounding_box(css(".dock")).y + 0.1 >= top >= pane.origin.y + 500.0 * pane.scale()
      wait(1s)
      tab.click("Rub it out")
      wait(1s)
    }
  }
}
