// What the page tests do, and how they read the canvas.
import test_tabs { BrowserTab, css, open_tab, wait }
import ./rules/geometry { Point, Pose }
import ./rules/sky

pub const night = css("#sky")

// Painting is most of what a test costs, so the tab gets few frames.
pub fn open_page(address: Str = "/") -> BrowserTab {
  tab = open_tab(address)
  tab.set_frame_rate(5)
  next_frame()
  tab
}

pub fn next_frame() { wait(450ms) }

pub fn draw(tab: BrowserTab, spots: [(Int, Int)]) {
  for i, (x, y) in spots {
    tab.point_at(night, F64(x), F64(y))
    if i == 0 { tab.pointer_down() }
  }

  tab.pointer_up()
}

pub const kite = [(640, 120), (760, 260), (640, 520), (520, 260), (640, 120)]

pub fn advice(tab: BrowserTab) -> Text { tab.texts(css(".dock [role=status]")).join(" ") }

pub fn is_lit(tab: BrowserTab, at: Point) -> Bool {
  color = tab.color_at(night, at.x, at.y)
  color.r + color.g + color.b > 540
}

// The middle of the pane, in a window of 1280 by 800.
pub const middle = Point { x: 640.0, y: 325.0 }

// Where the first view puts the bright stars that are near its middle.
pub fn landmarks() -> List<Point> {
  to_screen =
    Pose.pinning(Point { x: 120.0, y: -20.0 }, middle, geometry.polar(650.0 / 640.0, -1.1))
  sky.stars[..100]
    .map(star => to_screen.place(star.position))
    .filter(at => at.distance(middle) < 260.0)
}
