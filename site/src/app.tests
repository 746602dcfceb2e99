import test_tabs { BrowserTab, css, open_tab, wait }
import ./rules/geometry { Point }
import ./rules/sky

with test_tabs

const night = css("#sky")

fn lightness(tab: BrowserTab, at: Point) -> Int {
  color = tab.color_at(night, at.x, at.y)
  (color.r + color.g + color.b) / 3
}

// Where the first view puts the bright stars that are near the middle of a window of 1280 by 800.
fn landmarks() -> List<Point> {
  to_screen = geometry.Pose.pinning(
    Point { x: 120.0, y: -20.0 },
    Point { x: 640.0, y: 325.0 },
    geometry.polar(650.0 / 640.0, -1.1),
  )
  sky.stars[..100]
    .map(star => to_screen.place(star.position))
    .filter(at => at.distance(Point { x: 640.0, y: 325.0 }) < 260.0)
}

test "the stars are painted where the sky has them, and a drag carries them along" {
  tab = open_tab("/")
  wait(100ms)
  expect landmarks().size > 3 and landmarks().all(at => lightness(tab, at) > 200)
  tab.point_at(night, 600.0, 300.0)
  tab.pointer_down()
  tab.point_at(night, 650.0, 330.0)
  tab.pointer_up()
  wait(100ms)
  expect landmarks().all(at => lightness(tab, at + Point { x: 50.0, y: 30.0 }) > 200)
}
