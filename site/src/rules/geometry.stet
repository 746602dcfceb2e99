// Points in the plane, and the ways to move, turn and resize a shape without changing it.
import json { Json }

// A position or an offset, with y pointing down.
pub data Point { x: F64 = 0.0, y: F64 = 0.0 }
pub Point is vector
pub Point is Json

pub fn polar(length: F64, angle: F64) -> Point {
  Point { x: length * angle.cos(), y: length * angle.sin() }
}

pub fn Point.dot(self, other: Point) -> F64 { @x * other.x + @y * other.y }
pub fn Point.cross(self, other: Point) -> F64 { @x * other.y - @y * other.x }
pub fn Point.length(self) -> F64 { @dot(self).sqrt() }
pub fn Point.angle(self) -> F64 { @y.atan2(@x) }
pub fn Point.distance(self, other: Point) -> F64 { @squared_distance(other).sqrt() }

// The distance to a millionth, so that a tie isn't settled by how each side was rounded.
pub fn Point.rounded_distance(self, other: Point) -> F64 { (@distance(other) * 1e6).round() / 1e6 }

pub fn Point.squared_distance(self, other: Point) -> F64 {
  (@x - other.x) * (@x - other.x) + (@y - other.y) * (@y - other.y)
}

// The point that's this share of the way to `other`.
pub fn Point.toward(self, other: Point, share: F64) -> Point { self + (other - self) * share }

fn Point.nearest_between(self, from: Point, to: Point) -> Point {
  if from == to { return from }
  share = (self - from).dot(to - from) / from.squared_distance(to)
  from.toward(to, share.clamp(0.0, 1.0))
}

pub fn Point.distance_to_segment(self, from: Point, to: Point) -> F64 {
  @distance(@nearest_between(from, to))
}

// Of two points of the path that are equally near, it's the earlier.
pub fn Point.nearest_on(self, path: [Point]) -> Point {
  spots = List.filled_by(path.size, i => @nearest_between(path[max(i - 1, 0)], path[i]))
  spots.min_by(spot => @rounded_distance(spot)) else panic("a path has a point")
}

// A move, a turn and a change of size. It never mirrors or stretches. A step of one to the right
// becomes `axis`, and the origin lands on `origin`.
pub data Pose { axis: Point = Point { x: 1.0 }, origin: Point = Point {} }

pub fn Pose.scale(self) -> F64 { @axis.length() }
pub fn Pose.turn(self) -> F64 { @axis.angle() }

pub fn Pose.place(self, point: Point) -> Point {
  Point {
    x: @origin.x + @axis.x * point.x - @axis.y * point.y,
    y: @origin.y + @axis.y * point.x + @axis.x * point.y,
  }
}

// The pose that has this axis, and puts `from` on `to`.
pub fn Pose.pinning(from: Point, to: Point, axis: Point) -> Pose {
  Pose { axis, origin: to - Pose { axis }.place(from) }
}

pub fn Pose.inverse(self) -> Pose {
  Pose.pinning(@origin, Point {}, Point { x: @axis.x, y: -@axis.y } / @axis.dot(@axis))
}

// This pose followed by `next`.
pub fn Pose.then(self, next: Pose) -> Pose {
  Pose { axis: Pose { axis: next.axis }.place(@axis), origin: next.place(@origin) }
}

// This suits two poses that are turned the same way.
pub fn Pose.toward(self, other: Pose, share: F64) -> Pose {
  Pose { axis: @axis.toward(other.axis, share), origin: @origin.toward(other.origin, share) }
}

// The smallest upright box round some points.
pub data Bounds { low: Point, high: Point }

pub fn Bounds.around(points: [Point]) -> Bounds {
  var low = points.first() else Point {}
  var high = low
  for point in points {
    low = Point { x: min(low.x, point.x), y: min(low.y, point.y) }
    high = Point { x: max(high.x, point.x), y: max(high.y, point.y) }
  }

  Bounds { low, high }
}

pub fn Bounds.middle(self) -> Point { @low.toward(@high, 0.5) }
pub fn Bounds.longer_side(self) -> F64 { max(@high.x - @low.x, @high.y - @low.y) }

pub fn Bounds.overlaps(self, other: Bounds) -> Bool {
  @low.x < other.high.x
    and other.low.x < @high.x
    and @low.y < other.high.y
    and other.low.y < @high.y
}

pub data Circle { center: Point, radius: F64 }

// A circle that holds all the points, though it may not be the smallest.
pub fn Circle.around(points: [Point]) -> Circle {
  center = Bounds.around(points).middle()
  var radius = 0.0
  for point in points { radius = max(radius, point.distance(center)) }
  Circle { center, radius }
}

// The same path, with points added so that no step is longer than `step`.
pub fn subdivided(path: [Point], step: F64) -> List<Point> {
  var points = List<Point>()
  for i, point in path {
    if i > 0 {
      pieces = (path[i - 1].distance(point) / step).ceil().to_int_clamped()
      for piece in 1..pieces {
        points.push(path[i - 1].toward(point, F64(piece) / F64(pieces)))
      }
    }

    points.push(point)
  }

  points
}
