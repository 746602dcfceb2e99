// Bends a figure over its stars. It's the drawing that gives way, and never the sky.
import ./fit { Fit }
import ./geometry { Point, Pose }

// A corner's pull fades over about this distance, in a figure that's 1000 across.
const softness = 110.0

// `pose` lays the figure on the sky without bending it. Then each corner pulls on what's near it,
// as if the figure were drawn on a sheet of rubber.
pub type Warp { pub readonly pose: Pose, corners: List<Point>, pulls: List<Point> }

// The pulls overlap, so they're solved for together, to land each corner exactly on its star.
pub fn Warp.new(corners: [Point], stars: [Point]) -> Warp {
  pose = Fit.of(corners, stars).pose()
  misses = List.filled_by(corners.size, i => stars[i] - pose.place(corners[i]))
  overlaps = corners.map(a => corners.map(b => influence(a, b)))
  Warp { pose, corners: corners.list(), pulls: solve(overlaps, misses) }
}

// This is the Matérn kernel, which is smooth, and whose equations never need their rows swapped.
fn influence(corner: Point, point: Point) -> F64 {
  distance = corner.distance(point) / softness
  (1.0 + distance) * (-distance).exp()
}

// Gauss-Jordan elimination.
fn solve(take rows: List<List<F64>>, take sums: List<Point>) -> List<Point> {
  for pivot in 0..rows.size {
    for row in 0..rows.size {
      if row == pivot { continue }
      factor = rows[row][pivot] / rows[pivot][pivot]
      for column in 0..rows.size { rows[row][column] -= factor * rows[pivot][column] }
      sums[row] -= sums[pivot] * factor
    }
  }

  List.filled_by(sums.size, i => sums[i] / rows[i][i])
}

// Where a point of the figure goes in the sky, with `bend` from 0 for none of it to 1 for all.
pub fn Warp.place(self, point: Point, bend: F64 = 1.0) -> Point {
  var pull = Point {}
  for i, corner in @corners { pull += @pulls[i] * influence(corner, point) }
  @pose.place(point) + pull * bend
}

// A straight stroke needs points along it, to have somewhere to bend.
pub fn Warp.place_paths(self, paths: [List<Point>], bend: F64 = 1.0) -> List<List<Point>> {
  paths.map(path => geometry.subdivided(path, 30.0).map(point => @place(point, bend: bend)))
}
