// The README's rules, worked out the slow and obvious way. This shares no code with the search, its
// claims or fit.stet, so that one slip can't change both. Only the bending is the page's own.
import ./figure { Figure }
import ./geometry { Circle, Point, Pose }
import ./sky { StarId }
import ./warp { Warp }

fn middle(points: [Point]) -> Point {
  var total = Point {}
  for point in points { total += point }
  total / F64(points.size)
}

// The move, turn and change of size that bring each point closest to its goal.
pub fn laid_over(points: [Point], goals: [Point]) -> Pose {
  (from, to) = (middle(points), middle(goals))
  var axis = Point {}, weight = 0.0
  for i, point in points {
    (arm, goal) = (point - from, goals[i] - to)
    axis += Point { x: arm.dot(goal), y: arm.cross(goal) }
    weight += arm.dot(arm)
  }

  Pose.pinning(from, to, axis / weight)
}

// Lays the stars over the corners, and measures each miss. The percentage isn't rounded.
pub fn likeness(corners: [Point], stars: [Point]) -> F64 {
  (pose, center) = (laid_over(stars, corners), middle(corners))
  var misses = 0.0, arms = 0.0
  for i, corner in corners {
    misses += pose.place(stars[i]).squared_distance(corner)
    arms += corner.squared_distance(center)
  }

  100.0 - 100.0 * (misses / arms).sqrt()
}

pub data Found { stars: List<StarId>, likeness: Int, brightness: Int, is_clear: Bool }

// Every fit among the free stars, with no grid, no running totals and no giving up early.
pub fn fits(corners: [Point], free: [StarId], others: [Circle]) -> List<Found> {
  var found = List<Found>()
  for first in free {
    for second in free {
      if not 190.0 <= width([first, second]) <= 330.0 { continue }
      stars = completed([first, second], corners, free) else continue
      found.push(measured(stars, corners, others))
    }
  }

  found
}

fn width(stars: [StarId]) -> F64 { sky.position(stars[0]).distance(sky.position(stars[1])) }

pub fn measured(stars: [StarId], corners: [Point], others: [Circle]) -> Found {
  center = laid_over(corners[..2], stars[..2].map(sky.position)).origin
  radius = width(stars) / 2.0
  Found {
    stars: stars.list(),
    likeness: likeness(corners, stars.map(sky.position)).round().to_int_clamped(),
    brightness: stars.sum(sky.brightness),
    is_clear: others.all(other => other.center.distance(center) >= other.radius + radius),
  }
}

fn completed(take stars: List<StarId>, corners: [Point], free: [StarId]) -> List<StarId>? {
  while stars.size < corners.size {
    aim = laid_over(corners[..stars.size], stars.map(sky.position)).place(corners[stars.size])
    star = try free.filter(it => not stars.has(it)).min_by(it => sky.position(it).distance(aim))
    if sky.position(star).distance(aim) >= 45.0 { return none }
    stars.push(star)
  }

  stars
}

pub fn is_in_sky(stars: [StarId], figure: Figure) -> Bool {
  bent = Warp(figure.corners, stars.map(sky.position)).place_paths(figure.strokes)
  bent.all(stroke => stroke.all(point => point.x.hypot(point.y) <= 1000.0))
}

// There's more than one only in a dead heat.
pub fn winners(tried: [Found], figure: Figure) -> List<Found> {
  all = tried.filter(it => is_in_sky(it.stars, figure))
  has_good_open_sky = all.any(it => it.is_clear and it.likeness >= 85)
  eligible = all.filter(it => it.is_clear or not has_good_open_sky)
  closest = eligible.map(it => it.likeness).max()
  close = eligible.filter(it => it.likeness == closest)
  brightest = close.map(it => it.brightness).max()
  close.filter(it => it.brightness == brightest)
}

// Makes the best change until none is better. A tie goes to the earliest corner, and then to the
// earliest of the free stars.
pub fn polished(winner: Found, figure: Figure, free: [StarId], others: [Circle]) -> Found {
  corners = figure.corners
  var best = copy winner
  loop {
    before = copy best.stars
    for corner in 0..corners.size {
      for star in free.filter(it => not before.has(it)) {
        stars = List.filled_by(before.size, i => if i == corner { star } else { before[i] })
        changed = measured(stars, corners, others)
        is_allowed = 190.0 <= width(stars) <= 330.0 and (changed.is_clear or not winner.is_clear)
        is_better = (changed.likeness, changed.brightness) > (best.likeness, best.brightness)
        if is_allowed and is_better and is_in_sky(stars, figure) { best = changed }
      }
    }

    if best.stars == before { return best }
  }
}
