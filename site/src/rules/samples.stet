// Drawings that the page can make by itself, for anyone who wants an idea or can't use a pointer.
import math { tau }
import ./geometry { Point }

pub table Sample | label: Str {
  teapot         | "Teapot"
  cat            | "Cat"
  boat           | "Boat"
  whale          | "Whale"
  rocket         | "Rocket"
}

// The idea as it's drawn on the pane. Trace this and not the pattern: the Rocket is symmetrical, so
// at another size, rounding picks other corners.
pub fn Sample.strokes(self) -> List<List<Point>> {
  @pattern().map(stroke => stroke.map(point => point * 7.0))
}

// Each fits in a square that reaches 50 from the origin.
pub fn Sample.pattern(self) -> List<List<Point>> {
  match self {
    :teapot => [
      curve([(-18, -16), (-28, -2), (-28, 16), (-16, 30)])
        + straight([(18, 30)])
        + curve([(18, 30), (29, 16), (29, -2), (19, -16)])
        + straight([(-18, -16)]),
      curve([(-18, -16), (-11, -25), (0, -29), (12, -25), (19, -16)]),
      ring(0, -32, 3),
      curve([(-28, 16), (-39, 8), (-43, -6), (-50, -18)])
        + curve([(-42, -17), (-35, -4), (-28, -2)]),
      curve([(26, -8), (39, -14), (49, -5), (43, 10), (29, 17)]),
    ]
    :cat => [
      curve([(-22, -10), (-32, -17), (-34, -30), (-33, -48)])
        + straight([(-22, -38), (-12, -38)])
        + curve([(-1, -48), (0, -30), (-2, -20), (-6, -13)]),
      curve([(-22, -10), (-28, 8), (-25, 28), (-28, 46)])
        + straight([(18, 46)])
        + curve([(18, 46), (22, 26), (12, 3), (-6, -13)]),
      curve([(18, 46), (36, 40), (41, 22), (35, 6), (42, -8)]),
      ring(-24, -27, 1),
      ring(-11, -27, 1),
    ]
    :boat => [
      straight([(-48, 20), (48, 20)])
        + curve([(48, 20), (41, 33), (29, 42)])
        + curve([(-30, 42), (-42, 33), (-48, 20)]),
      straight([(0, 20), (0, -48)]),
      curve([(0, -48), (23, -22), (36, 6)]) + straight([(0, 6)]),
      curve([(0, -34), (-21, -16), (-34, 6)]) + straight([(0, 6)]),
    ]
    :whale => [
      curve([
        (36, -8), (24, 6), (6, -3), (-22, -13), (-44, -5), (-49, 13), (-30, 27), (4, 29), (30, 18),
        (41, -7),
      ]) + straight([(50, -24), (38, -17), (25, -23), (36, -8)]),
      ring(-31, 6, 1),
      curve([(-22, -13), (-25, -27), (-35, -33)]),
      curve([(-22, -13), (-18, -27), (-8, -33)]),
    ]
    :rocket => [
      curve([(0, -50), (-15, -26), (-17, 4), (-12, 30)])
        + curve([(12, 30), (17, 4), (15, -26), (0, -50)]),
      straight([(-17, 4), (-32, 24), (-32, 44), (-12, 30)]),
      straight([(17, 4), (32, 24), (32, 44), (12, 30)]),
      ring(0, -14, 5),
      curve([(-12, 30), (-6, 41), (0, 50)]) + curve([(0, 50), (6, 41), (12, 30)]),
    ]
  }
}

fn straight(spots: [(Int, Int)]) -> List<Point> {
  spots.map(((x, y)) => Point { x: F64(x), y: F64(y) })
}

fn ring(x: Int, y: Int, radius: Int) -> List<Point> {
  center = Point { x: F64(x), y: F64(y) }
  List.filled_by(17, step => center + geometry.polar(F64(radius), tau * F64(step) / 16.0))
}

// A Catmull-Rom spline, which passes smoothly through each spot.
fn curve(spots: [(Int, Int)]) -> List<Point> {
  knots = straight(spots)
  var points: List<Point> = [knots[0]]
  for i in 1..knots.size {
    (a, b, c, d) = (knots[max(i - 2, 0)], knots[i - 1], knots[i], knots[min(i + 1, knots.size - 1)])
    for step in 1..=8 {
      t = F64(step) / 8.0
      square = a * 2.0 - b * 5.0 + c * 4.0 - d
      cube = (b - c) * 3.0 + d - a
      points.push(b + ((c - a) * t + square * (t * t) + cube * (t * t * t)) / 2.0)
    }
  }

  points
}
