// A figure is a drawing that has been brought to a standard size, with its corners picked out.
import json { Json }
import ./corners { Line }
import ./geometry { Bounds, Point, Pose }
import ./outlines

// A figure is centered on the origin, and this is the length of its longer side.
pub const size = 1000.0

// Points of a stroke that are closer together than this add nothing that could be seen.
const finest_step = 7.0

pub type Figure {
  pub readonly strokes: List<List<Point>>,
  pub readonly corners: List<Point>,
  pub readonly lines: List<Line>,
} where is_sound(strokes, corners, lines)

pub Figure is Json

// A saved figure is read back through this, so a damaged one never reaches the painter.
fn is_sound(strokes: [List<Point>], points: [Point], lines: [Line]) -> Bool {
  2 <= points.size <= corners.max_count
    and points.all(point => is_on_pad(point))
    and points.all(point => points.count(other => other.distance(point) < 1.0) == 1)
    and strokes.all(stroke => not stroke.is_empty() and stroke.all(point => is_on_pad(point)))
    and lines.all(((from, to)) => 0 <= from < points.size and 0 <= to < points.size)
}

fn is_on_pad(point: Point) -> Bool { point.x.abs() <= size and point.y.abs() <= size }

// A figure, and the pose that puts it back where it was drawn.
pub data Tracing { figure: Figure, pose: Pose }

// It's none for a drawing that has fewer than two corners, or is smaller than `least_size`.
pub fn trace(drawing: [List<Point>], least_size: F64) -> Tracing? {
  bounds = Bounds.around(drawing.flat_map(stroke => stroke))
  if bounds.longer_side() < least_size { return none }
  pose = Pose { axis: Point { x: bounds.longer_side() / size }, origin: bounds.middle() }
  to_pad = pose.inverse()
  strokes = drawing
    .filter(stroke => not stroke.is_empty())
    .map(stroke => thinned(stroke.map(point => rounded(to_pad.place(point)))))
  unbroken = outlines.of(strokes)
  points = corners.pick(unbroken)
  if points.size < 2 { return none }
  Tracing {
    figure: Figure { lines: corners.join(unbroken, points), strokes, corners: points },
    pose,
  }
}

// Whole numbers take less room when they're saved.
fn rounded(point: Point) -> Point { Point { x: point.x.round(), y: point.y.round() } }

fn thinned(stroke: [Point]) -> List<Point> {
  var kept = List<Point>()
  for point in stroke {
    if kept.last() is some(last) and last.distance(point) < finest_step { continue }
    kept.push(point)
  }

  kept
}
