import ./atlas { Atlas, Constellation, Name }
import ./camera
import ./drawing { Drawing }
import ./figure { Figure, Tracing }
import ./geometry { Point }
import ./gesture { Gesture }
import ./matches { Match }
import ./samples { Sample }
import ./search { Search }
import ./sky { StarId }

pub fn path(spots: [(Int, Int)]) -> List<Point> {
  spots.map(((x, y)) => Point { x: F64(x), y: F64(y) })
}

pub fn figure_of(drawing: [List<Point>]) -> Figure {
  (figure.trace(drawing, 1.0) else panic("the drawing has too few corners")).figure
}

// A constellation that takes no search, so it's quick.
pub fn triangle(name: Name, stars: [StarId]) -> Constellation {
  shape = figure_of([path([(0, 0), (10, 0), (3, 7), (0, 0)])])
  Constellation(name, shape, Match(shape.corners, stars))
}

// The text of a chart or a copy that has these entries, which may be damaged.
pub fn chart_of(entries: [Text]) -> Text { `{"constellations":[` + entries.join(",") + "]}" }

pub const kite = [(640, 120), (760, 260), (640, 520), (520, 260), (640, 120)]
pub const box = [(440, 140), (840, 140), (840, 500), (440, 500), (440, 140)]
pub const house = [(440, 500), (440, 280), (640, 120), (840, 280), (840, 500), (440, 500)]

// Spots are pixels in a window of 1280 by 800.
const pane = camera.pane_in(1280.0, 800.0)

pub fn on_pane(spots: [(Int, Int)]) -> List<Point> {
  path(spots).map(point => pane.inverse().place(point))
}

pub fn with_stroke(take drawn: Drawing, spots: [(Int, Int)]) -> Drawing {
  points = on_pane(spots)
  drawn.put_pen_down(points[0])
  for point in points { drawn.move_pen(point) }
  drawn.with_pen_lifted()
}

pub fn with_gesture(drawn: Drawing, spots: [(Int, Int)]) -> Drawing {
  points = on_pane(spots)
  var made = Gesture(points[0], 1.0 / pane.scale())
  for point in points { made.move_to(point) }
  tracing = traced(drawn)
  drawn.corrected(made.change(drawn.strokes, tracing) else return drawn, tracing.points())
}

pub fn traced(drawn: Drawing) -> Tracing {
  figure.trace(drawn.strokes, 1.0, chosen: drawn.choices) else panic("it can be found")
}

// The figure's corners, to the nearest pixel. One that's halfway always goes to the next.
pub fn corner_spots(tracing: Tracing) -> List<(Int, Int)> {
  tracing.figure.corners
    .map(corner => tracing.pose.then(pane).place(corner) + Point { x: 0.0013, y: 0.0013 })
    .map(at => (at.x.round().to_int_clamped(), at.y.round().to_int_clamped()))
}

pub fn has_corners(drawn: Drawing, spots: [(Int, Int)]) -> Bool {
  corner_spots(traced(drawn)).sorted() == spots.sorted()
}

pub fn has_line(drawn: Drawing, a: (Int, Int), b: (Int, Int)) -> Bool {
  tracing = traced(drawn)
  spots = corner_spots(tracing)
  tracing.figure.lines.any(((from, to)) => [spots[from], spots[to]].sorted() == [a, b].sorted())
}

pub fn finished(take begun: Search) -> Search {
  while not begun.is_over() { begun.advance(500) }
  begun
}

pub fn winner_of(take begun: Search) -> Match {
  finished(begun).winner() else panic("the search found nothing")
}

// What the page shows for this search.
pub fn find_of(take begun: Search) -> Match {
  finished(begun).find() else panic("the search found nothing")
}

pub fn best_match(figure: Figure, atlas: Atlas) -> Match {
  find_of(Search(figure, atlas.taken(), atlas.constellations.map(it => it.circle())))
}

// The five ideas, found one after another as the page finds them, and given these names.
pub fn atlas_of(names: [Name]) -> Atlas {
  var filled = Atlas()
  for i, name in names {
    figure = figure_of(Sample.all[i % Sample.all.size].strokes())
    expect filled.add(Constellation(name, figure, best_match(figure, filled)))
  }

  filled
}
