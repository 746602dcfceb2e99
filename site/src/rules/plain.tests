// The README's rules, worked out the slow and obvious way. This shares no code with fit.stet, so
// that one slip can't change both.
import ./geometry { Point, Pose }

fn middle(points: [Point]) -> Point {
  var total = Point {}
  for point in points { total += point }
  total / F64(points.size)
}

// The move, turn and change of size that bring each point closest to its goal.
pub fn laid_over(points: [Point], goals: [Point]) -> Pose {
  (from, to) = (middle(points), middle(goals))
  var axis = Point {}, weight = 0.0
  for i, point in points {
    (arm, goal) = (point - from, goals[i] - to)
    axis += Point { x: arm.dot(goal), y: arm.cross(goal) }
    weight += arm.dot(arm)
  }

  Pose.pinning(from, to, axis / weight)
}

// Lays the stars over the corners, and measures each miss. The percentage isn't rounded.
pub fn likeness(corners: [Point], stars: [Point]) -> F64 {
  (pose, center) = (laid_over(stars, corners), middle(corners))
  var misses = 0.0, arms = 0.0
  for i, corner in corners {
    misses += pose.place(stars[i]).squared_distance(corner)
    arms += corner.squared_distance(center)
  }

  100.0 - 100.0 * (misses / arms).sqrt()
}
