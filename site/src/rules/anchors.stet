// The stars of a figure's two widest corners are its anchors. They settle its position, size and
// turn, and so whether it may go there.
import ./candidates { is_clear }
import ./fit { Fit }
import ./geometry { Circle, Point, Pose }
import ./sky { StarId }

// How wide a constellation may be, in a sky that's 2000 across.
const least_width = 190.0
const greatest_width = 330.0

pub fn is_good_width(first: StarId, second: StarId) -> Bool {
  squared = sky.position(first).squared_distance(sky.position(second))
  least_width * least_width <= squared <= greatest_width * greatest_width
}

pub fn pose(first: StarId, second: StarId, corners: [Point]) -> Pose {
  Fit.of(corners[..2], [sky.position(first), sky.position(second)]).pose()
}

pub fn keep_clear(first: StarId, second: StarId, corners: [Point], others: [Circle]) -> Bool {
  proved require corners.size >= 2
  claim result == is_clear(first, second, corners, others)

  if others.is_empty() { return true }
  center = pose(first, second, corners).origin
  radius = sky.position(first).distance(sky.position(second)) / 2.0
  others.all(other => other.center.distance(center) >= other.radius + radius)
}
