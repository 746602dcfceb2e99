// The three limits that a corrected drawing keeps, and the reasons for refusing a change.
import ./corners
import ./figure
import ./geometry { Point }

pub table Refusal | reason: Str {
  no_ring         | "There's no ring there to drag. Start on a ring."
  out_of_reach    | "That's too far from your drawing. A corner has to be on it."
  too_many        | "That's as many as there can be. Take one away first."
  too_few         | "That would leave too few. A picture needs at least two."
  too_close       | "That's too close to another corner. Try further along."
  too_bunched     | "That would bunch them all together. Keep two far apart."
}

// These are shares of the drawing's longer side, and the first is the 11.5% that the page picks by.
// Each is a hair under, so that rounding never refuses exactly 11.5% or exactly half.
const least_spacing = (corners.spacing - 0.00001) / figure.size
const least_span = 0.49999999

pub fn are_apart(a: Point, b: Point, side: F64) -> Bool { a.distance(b) >= least_spacing * side }

pub spec fn are_kept(points: [Point], side: F64) -> Bool {
  2 <= points.size <= 14
    and (every j in 0..points.size {
      every i in 0..j { points[i].distance(points[j]) >= 0.11499999 * side }
    })
    and any a in points {
      any b in points { a.distance(b) >= 0.49999999 * side }
    }
}

// The first limit that these corners break, in a drawing whose longer side is `side`.
pub fn broken_by(points: [Point], side: F64) -> Refusal? {
  claim (result is none) == are_kept(points, side)

  if points.size > corners.max_count { return :too_many }
  if points.size < 2 { return :too_few }
  for j in 0..points.size {
    if not points[..j].all(point => are_apart(point, points[j], side)) { return :too_close }
  }

  is_spread = points.any(a => points.any(b => a.distance(b) >= least_span * side))
  if is_spread { none } else { :too_bunched }
}
