// A figure is a drawing that has been brought to a standard size, with its corners picked out.
import json { Json }
import ./choices { Choices, Corner }
import ./corners { Line }
import ./geometry { Bounds, Point, Pose }
import ./outlines

// A figure has coordinates of its own, in which it's centered on the origin and this is the length
// of its longer side.
pub const size = 1000.0

// Points of a stroke that are closer together than this add nothing that could be seen.
const finest_step = 7.0

pub type Figure {
  pub readonly strokes: List<List<Point>>,
  pub readonly corners: List<Point>,
  pub readonly lines: List<Line>,
} where is_sound(strokes, corners, lines)

pub Figure is Json

// A saved figure is read back through this, so a damaged one never reaches the painter.
fn is_sound(strokes: [List<Point>], points: [Point], lines: [Line]) -> Bool {
  2 <= points.size <= corners.max_count
    and points.all(point => is_in_bounds(point))
    and points.all(point => points.count(other => other.distance(point) < 1.0) == 1)
    and strokes.all(stroke => not stroke.is_empty() and stroke.all(point => is_in_bounds(point)))
    and lines.all(((from, to)) => 0 <= from < points.size and 0 <= to < points.size)
}

fn is_in_bounds(point: Point) -> Bool { point.x.abs() <= size and point.y.abs() <= size }

// A figure, and the pose that puts it back on the pane, where it was drawn. `rings` are its corners
// as they're ringed in gold there, in the same order.
pub data Tracing { figure: Figure, pose: Pose, rings: List<Corner> }

pub fn Tracing.points(self) -> List<Point> { @rings.map(ring => ring.point) }

pub fn bounds_of(drawing: [List<Point>]) -> Bounds {
  Bounds.around(drawing.flat_map(stroke => stroke))
}

fn pose_in(bounds: Bounds) -> Pose {
  Pose { axis: Point { x: bounds.longer_side() / size }, origin: bounds.middle() }
}

// It's none for a drawing that has fewer than two corners, or is smaller than `least_size`. Without
// `chosen`, the page picks the corners.
pub fn trace(drawing: [List<Point>], least_size: F64, chosen: Choices? = none) -> Tracing? {
  // The figure has a corner for each one that was chosen, and no other.
  claim if chosen is some(choices) and result is some(tracing) {
    is_permutation(tracing.rings, choices.corners)
      and identical(
        tracing.figure.corners,
        tracing.rings.map(ring => corner_on(tracing.pose.inverse(), ring.point)),
      )
  }

  // It has each line that was joined by hand, and none that was parted.
  claim if chosen is some(choices) and result is some(tracing) {
    every to in 0..tracing.rings.size {
      every from in 0..to {
        if choices.is_joined(tracing.rings[from].id, tracing.rings[to].id) is some(is_joined) {
          corners.are_joined(tracing.figure.lines, from, to) == is_joined
        }
      }
    }
  }

  bounds = bounds_of(drawing)
  if bounds.longer_side() < least_size { return none }
  pose = pose_in(bounds)
  to_figure = pose.inverse()
  strokes =
    drawing.filter(stroke => not stroke.is_empty()).map(stroke => stroke_on(to_figure, stroke))
  unbroken = outlines.of(strokes)
  (rings, points) = if chosen is some(choices) {
    chosen_corners(choices, pose)
  } else {
    try picked_corners(unbroken, pose)
  }

  var lines = corners.join(unbroken, points)
  if chosen is some(choices) { lines = choices.lines(rings.map(ring => ring.id), lines) }
  Tracing { figure: Figure { strokes, corners: points, lines }, pose, rings }
}

// These two give the corners as they are on the pane, and as they are in the figure.
fn chosen_corners(choices: Choices, pose: Pose) -> (List<Corner>, List<Point>) {
  to_figure = pose.inverse()
  var rings = choices.corners
  corners.put_widest_pair_first(edit rings, ring => corner_on(to_figure, ring.point))
  points = rings.map(ring => corner_on(to_figure, ring.point))
  (rings, points)
}

fn picked_corners(unbroken: [List<Point>], pose: Pose) -> (List<Corner>, List<Point>)? {
  points = corners.pick(unbroken)
  if points.size < 2 { return none }
  (Choices(points.map(point => pose.place(point))).corners, points)
}

// The corners that the drawing's last stroke has room for, beside those that are `kept`. All of
// them are on the pane.
pub fn corners_of_last(drawing: [List<Point>], kept: [Point]) -> List<Point> {
  pose = pose_in(bounds_of(drawing))
  to_figure = pose.inverse()
  var points = kept.map(point => corner_on(to_figure, point))
  corners.add_corners(edit points, [stroke_on(to_figure, drawing.last() else return [])])
  points[kept.size..].map(point => pose.place(point))
}

fn stroke_on(to_figure: Pose, stroke: [Point]) -> List<Point> {
  thinned(stroke.map(point => rounded(to_figure.place(point))))
}

// A corner that the page picked comes back from the pane exactly as it was, and none moves by
// enough to crowd another.
fn corner_on(to_figure: Pose, point: Point) -> Point { rounded(to_figure.place(point) * 1e6) / 1e6 }

// Whole numbers take less room when they're saved.
fn rounded(point: Point) -> Point { Point { x: point.x.round(), y: point.y.round() } }

fn thinned(stroke: [Point]) -> List<Point> {
  var kept = List<Point>()
  for point in stroke {
    if kept.last() is some(last) and last.distance(point) < finest_step { continue }
    kept.push(point)
  }

  kept
}
