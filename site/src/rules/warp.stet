// Bends a figure over its stars. It's the drawing that gives way, and never the sky.
import ./fit { Fit }
import ./geometry { Point, Pose }

// `pose` lays the figure on the sky without bending it. Each pull is what a corner then has left to
// go.
pub type Warp { pub readonly pose: Pose, corners: List<Point>, pulls: List<Point> }

pub fn Warp.new(corners: [Point], stars: [Point]) -> Warp {
  pose = Fit.of(corners, stars).pose()
  pulls = List.filled_by(corners.size, i => stars[i] - pose.place(corners[i]))
  Warp { pose, corners: corners.list(), pulls }
}

// Where a point of the figure goes in the sky, with `bend` from 0 for none of it to 1 for all. It
// follows each corner by the inverse cube of their distance, so a corner follows only its own star.
pub fn Warp.place(self, point: Point, bend: F64 = 1.0) -> Point {
  var pull = Point {}, total = 0.0
  for i, corner in @corners {
    distance = max(corner.distance(point), 1e-6)
    weight = 1.0 / (distance * distance * distance)
    pull += @pulls[i] * weight
    total += weight
  }

  @pose.place(point) + pull * (bend / total)
}

// A straight stroke needs points along it, to have somewhere to bend.
pub fn Warp.place_paths(self, paths: [List<Point>], bend: F64 = 1.0) -> List<List<Point>> {
  paths.map(path => geometry.subdivided(path, 30.0).map(point => @place(point, bend: bend)))
}
