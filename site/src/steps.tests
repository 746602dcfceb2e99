// What the page tests do, and how they read the canvas.
import json
import test_tabs {
  BrowserTab, TestColor, TestFile, becomes_true, css, open_blank_tab, open_tab, role, wait,
}
import ./rules/atlas { Atlas, Constellation, Name }
import ./rules/fit { Fit }
import ./rules/geometry { Point, Pose }
import ./rules/helpers { best_match, figure_of, path, triangle }
import ./rules/sky

pub const chart_address = "/?view=chart"
pub const night = css("#sky")

// Painting is most of what a test costs, so the tab gets few frames.
pub fn open_page(address: Str = "/", browser: Str = "tab") -> BrowserTab {
  tab = open_tab(address, browser: browser)
  tab.set_frame_rate(5)
  next_frame()
  tab
}

pub fn next_frame() { wait(450ms) }

pub fn draw(tab: BrowserTab, spots: [(Int, Int)]) {
  for i, (x, y) in spots {
    tab.point_at(night, F64(x), F64(y))
    if i == 0 { tab.pointer_down() }
  }

  tab.pointer_up()
}

pub const kite = helpers.kite

pub fn advice(tab: BrowserTab) -> Text { tab.texts(css(".dock [role=status]")).join(" ") }

pub fn notices(tab: BrowserTab) -> List<Text> {
  tab.texts(css(".toast")).map(it => Text(it.trim_suffix(" ×")))
}

pub fn dismiss_notices(tab: BrowserTab) {
  while tab.is_visible(css(".toast")) {
    tab.click(css(".toast:first-child .toast-dismiss"))
    wait(1s)
  }
}

pub fn is_lit(tab: BrowserTab, at: Point) -> Bool {
  color = tab.color_at(night, at.x, at.y)
  color.r + color.g + color.b > 540
}

// A thin line may fall between two pixels.
pub fn colors_near(tab: BrowserTab, at: Point, canvas: Str = night) -> List<TestColor> {
  [(0, 0), (1, 0), (0, 1), (-1, 0), (0, -1)].map(
    ((x, y)) => tab.color_at(canvas, at.x + F64(x), at.y + F64(y))
  )
}

// The lines between stars are pale blue, and the drawing is gold.
pub fn has_line_near(tab: BrowserTab, at: Point) -> Bool {
  colors_near(tab, at).any(color => color.b > 150)
}

pub fn has_gold_near(tab: BrowserTab, at: Point) -> Bool {
  colors_near(tab, at).any(color => color.r > 180)
}

// On paper, the lines between stars are navy, and the drawing is rust.
pub fn has_navy_near(tab: BrowserTab, canvas: Str, at: Point) -> Bool {
  colors_near(tab, at, canvas: canvas).any(color => color.r < 170 and color.b > color.r)
}

// The middle of the pane, in a window of 1280 by 800.
pub const middle = Point { x: 640.0, y: 325.0 }

// Where the first view puts the bright stars that are near its middle.
pub fn landmarks() -> List<Point> {
  to_screen =
    Pose.pinning(Point { x: 120.0, y: -20.0 }, middle, geometry.polar(650.0 / 640.0, -1.1))
  sky.stars[..100]
    .map(star => to_screen.place(star.position))
    .filter(at => at.distance(middle) < 260.0)
}

pub fn find_it(tab: BrowserTab) {
  tab.click("Find it in the stars")
  expect becomes_true(30s, () => advice(tab).starts_with("Found!"))
  wait(4s)
}

// What the rules find for the kite, with no page in the way.
pub fn kite_in(atlas: Atlas) -> Constellation {
  figure = figure_of([path(kite)])
  Constellation("Kite", figure, best_match(figure, atlas))
}

// A canvas, and the pose that takes the sky to its pixels. The sizes that these are worked out from
// are the tests' own, so that a slip in the page's is noticed.
pub data Sight { canvas: Text, to_canvas: Pose }

// Where a constellation's stars are painted.
pub fn Sight.stars_of(self, shown: Constellation) -> List<Point> {
  shown.positions().map(star => @to_canvas.place(star))
}

// The figure is upright, with its middle at `center`, and fills 74% of a square that's `side` wide.
fn upright(shown: Constellation, center: Point, side: F64) -> Pose {
  to_figure = Fit.of(shown.figure.corners, shown.positions()).pose().inverse()
  to_figure.then(Pose { axis: Point { x: 0.74 * side / 1000.0 }, origin: center })
}

// The pane is 650 pixels across.
pub fn on_night(shown: Constellation, magnification: F64) -> Sight {
  Sight { canvas: night, to_canvas: upright(shown, middle, 650.0 * magnification) }
}

pub fn close_up(shown: Constellation) -> List<Point> { on_night(shown, 1.0).stars_of(shown) }

// The sky is 2,000 across, and fills 7/8 of the chart.
pub fn on_chart(tab: BrowserTab) -> Sight {
  canvas = css("#chart")
  side = tab.bounding_box(canvas).width
  axis = Point { x: side * 7.0 / 8.0 / 2000.0 }
  Sight { canvas, to_canvas: Pose { axis, origin: Point { x: side, y: side } / 2.0 } }
}

// The plates are numbered from 1.
pub fn on_plate(tab: BrowserTab, shown: Constellation, plate: Int) -> Sight {
  canvas = css("li:nth-child({plate}) canvas")
  side = tab.bounding_box(canvas).width
  Sight { canvas, to_canvas: upright(shown, Point { x: side, y: side } / 2.0, side * 1.1) }
}

pub fn on_paper(tab: BrowserTab, shown: Constellation, plate: Int = 1) -> List<Sight> {
  [on_chart(tab), on_plate(tab, shown, plate)]
}

pub fn name_it(tab: BrowserTab, name: Str) {
  tab.type("Its name", name)
  tab.click("Name it")
}

pub fn find_and_name(tab: BrowserTab, idea: Str) {
  tab.click(idea)
  find_it(tab)
  tab.click("Name it")
  wait(2s)
}

pub fn saved_atlas(tab: BrowserTab) -> Atlas {
  json.decode<Atlas>(tab.stored(:local, "atlas") else return Atlas())
}

pub fn saved_names(tab: BrowserTab) -> List<Text> {
  saved_atlas(tab).constellations.map(it => Text(it.name))
}

// Each has the next three stars, from 11 on.
pub fn triangles(names: [Name]) -> Atlas {
  var filled = Atlas()
  for i, name in names {
    stars = List.filled_by(3, corner => sky.StarId(11 + 3 * i + corner))
    expect filled.add(triangle(name, stars))
  }

  filled
}

pub fn open_with(saved: Atlas, address: Str) -> BrowserTab {
  open_with_text(json.encode(saved), address)
}

pub fn open_with_text(saved: Str, address: Str) -> BrowserTab {
  tab = open_blank_tab()
  tab.store(:local, "atlas", saved)
  tab.visit(address)
  tab.set_frame_rate(5)
  next_frame()
  tab
}

// The names on the Star chart's plates.
pub fn plates(tab: BrowserTab) -> List<Text> { tab.texts(css("h3")) }

pub fn rename_it(tab: BrowserTab, name: Str, new_name: Str) {
  tab.click(role(:button, "Rename {name}"))
  tab.type("New name", new_name)
  tab.press("enter")
}

pub fn save_copy(tab: BrowserTab) -> Text {
  before = tab.downloads().size
  tab.click("Save a copy")
  wait(1s)
  [file] = tab.downloads()[before..] else panic("one file was saved")
  expect file.name == "star-chart.json"
  file.text()
}

pub fn choose_copy(tab: BrowserTab, contents: [u8]) {
  tab.add_file("star-chart.json", "application/json", contents)
  tab.type(css("input[type=file]"), "star-chart.json")
  next_frame()
}

pub fn save_picture(tab: BrowserTab) -> TestFile {
  tab.click("Save picture")

  // The browser encodes it between real frames. A wait has none of those, but a screenshot has.
  for _ in 0..100 {
    if not tab.downloads().is_empty() { break }
    tab.screenshot("saving")
  }

  [picture] = tab.downloads() else panic("one file was saved")
  picture
}
