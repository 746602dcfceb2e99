// Picks out the corners of a drawing, and the lines between them. The drawing's longer side is
// 1000 long, so each length here is in thousandths of it.
import ./geometry { Bounds, Point }

pub const max_count = 14

// Two corners are never closer than this, so that the eye can tell their stars apart. `limits`
// holds a corrected drawing to it too.
pub const spacing = 115.0

// A bend that's shallower than this is put down to a shaky hand.
const least_depth = 55.0

// A point that might become a corner. The greater its depth, the more the shape needs it.
data Bend { point: Point, depth: F64 }

// The two corners that are farthest apart come first.
pub fn pick(strokes: [List<Point>]) -> List<Point> {
  var corners = List<Point>()
  add_corners(edit corners, strokes.filter(stroke => not is_dot(stroke)))

  // A dot, such as an eye, is worth a star if there's one to spare.
  add_corners(edit corners, strokes.filter(stroke => is_dot(stroke)))
  put_widest_pair_first(edit corners, corner => corner)
  corners
}

// Of bends that crowd each other, the deepest is kept. If that leaves too many, they're shared out
// over the whole drawing.
pub fn add_corners(edit corners: List<Point>, strokes: [List<Point>]) {
  var spaced = List<Bend>()
  for bend in strokes.flat_map(stroke => bends(stroke)).sorted_by(it => -it.depth) {
    if corners.any(corner => corner.distance(bend.point) < spacing) { continue }
    if spaced.all(other => other.point.distance(bend.point) >= spacing) { spaced.push(bend) }
  }

  if corners.size + spaced.size <= max_count { return corners.extend(spaced.map(it => it.point)) }
  while corners.size < max_count {
    best = spaced.max_by(bend => worth(bend, corners)) else panic("there are too many bends")
    corners.push(best.point)
  }
}

// A bend is worth more the further it is from every corner, and its depth can double that.
fn worth(bend: Bend, corners: [Point]) -> F64 {
  gap = corners.map(corner => corner.distance(bend.point)).min() else return bend.depth
  gap + min(bend.depth, gap)
}

// Straightens the stroke one point at a time, always where that changes it least, and notes how
// deep a bend was lost each time.
fn bends(stroke: [Point]) -> List<Bend> {
  bounds = Bounds.around(stroke)
  if is_dot(stroke) { return [Bend { point: bounds.middle(), depth: spacing }] }

  // A loop has no ends, so the place where the pen began is no more of a corner than any other.
  ends = if is_loop(stroke) { 0 } else { 1 }
  var left = stroke.list()
  var found = List<Bend>()
  while left.size > 2 {
    at = flattest(left, ends)
    (before, after) = neighbors(left, at)
    depth = left[at].distance_to_segment(before, after)
    if depth >= least_depth { found.push(Bend { point: left[at], depth }) }
    _ = left.remove(at)
  }

  found + left.map(point => Bend { point, depth: bounds.longer_side() })
}

pub fn is_dot(stroke: [Point]) -> Bool { Bounds.around(stroke).longer_side() < spacing }
fn is_loop(stroke: [Point]) -> Bool { stroke[0].distance(stroke[stroke.size - 1]) < spacing }

fn neighbors(path: [Point], at: Int) -> (Point, Point) {
  (path[(at + path.size - 1) % path.size], path[(at + 1) % path.size])
}

// The point whose loss would cut the least off the path, leaving out `margin` points at each end.
fn flattest(path: [Point], margin: Int) -> Int {
  var best = margin, least_area = F64.infinity()
  for at in margin..path.size - margin {
    (before, after) = neighbors(path, at)

    // Unlike a triangle's area, this isn't zero where the pen turns straight back on itself.
    depth = path[at].distance_to_segment(before, after)
    area = depth * max(before.distance(after), depth)
    if area < least_area { (best, least_area) = (at, area) }
  }

  best
}

pub fn put_widest_pair_first<T>(edit corners: [T], point_of: fn(T) -> Point) {
  claim is_permutation(corners, old corners)

  if corners.size < 2 { return }
  points = corners.map(corner => point_of(corner))
  var first = 0, second = 1
  for j in 0..corners.size {
    for i in 0..j {
      if points[i].distance(points[j]) > points[first].distance(points[second]) {
        (first, second) = (i, j)
      }
    }
  }

  corners.swap(0, first)
  corners.swap(1, second)
}

// Two corners that are joined, by their positions in the list.
pub type Line = (Int, Int)

pub fn are_joined(lines: [Line], a: Int, b: Int) -> Bool { lines.has((a, b)) or lines.has((b, a)) }

// Follows the pen, and joins each corner that it passes to the next. No line is given twice.
pub fn join(strokes: [List<Point>], corners: [Point]) -> List<Line> {
  var lines = List<Line>()
  for stroke in strokes {
    visits = corners_along(stroke, corners)
    for i in 1..visits.size {
      (from, to) = (visits[i - 1], visits[i])
      if from != to and not are_joined(lines, from, to) { lines.push((from, to)) }
    }
  }

  lines
}

fn corners_along(stroke: [Point], corners: [Point]) -> List<Int> {
  // A stroke's own bend may have given way to a corner nearby, which then stands in for it.
  own_bends = bends(stroke).map(bend => bend.point)
  var visits = geometry.subdivided(stroke, least_depth / 2.0).filter_map(point => {
    nearest(corners, point, if own_bends.has(point) { spacing } else { least_depth })
  })

  if is_loop(stroke) and visits.first() is some(first) { visits.push(first) }
  visits
}

fn nearest(corners: [Point], point: Point, reach: F64) -> Int? {
  corner = try corners.min_by(it => it.distance(point))
  if corner.distance(point) <= reach { corners.find(corner) } else { none }
}
