// What a tap or a drag with the Corners tool asks for.
import ./choices { Change }
import ./corners
import ./figure { Tracing }
import ./geometry { Bounds, Point }
import ./limits { Refusal }
import ./outlines

// These are in pixels. Each is a hair over, so that rounding never rules out the distance itself.
const reach = 20.00001
const slip = 10.00001

// Its points are on the pane, where a pixel of the window is `pixel` long.
pub type Gesture {
  pub readonly from: Point,
  pub readonly to: Point,
  pub readonly is_drag: Bool = false,
  pixel: F64,
}

pub fn Gesture.new(from: Point, pixel: F64) -> Gesture { Gesture { from, to: from, pixel } }

// A drag that comes back to where it began is still a drag.
pub fn Gesture.move_to(edit self, point: Point) {
  @to = point
  if @from.distance(point) > slip * @pixel { @is_drag = true }
}

// The position of the nearest ring that's in reach of a point.
pub fn Gesture.ring_at(self, point: Point, tracing: Tracing) -> Int? {
  ring = try tracing.rings.min_by(it => it.point.rounded_distance(point))
  if ring.point.distance(point) <= reach * @pixel { tracing.rings.find(ring) } else { none }
}

// It's none for a ring that's put back where it was, and fails with a Refusal if it's out of reach.
pub fn Gesture.change(self, strokes: [List<Point>], tracing: Tracing) -> Change? {
  held = @ring_at(@from, tracing) else {
    if @is_drag { fail Refusal.no_ring }
    return :add(@landing(@from, strokes, tracing))
  }

  ring = tracing.rings[held]
  if not @is_drag { return :remove(ring.id) }
  if @ring_at(@to, tracing) is some(other) and other != held {
    if corners.are_joined(tracing.figure.lines, held, other) {
      return :part(ring.id, tracing.rings[other].id)
    }

    return :join(ring.id, tracing.rings[other].id)
  }

  point = @landing(@to, strokes, tracing)
  if point.distance(ring.point) < @pixel { none } else { :move(ring.id, point) }
}

// Where a corner goes when it's put down at this point.
fn Gesture.landing(self, point: Point, strokes: [List<Point>], tracing: Tracing) -> Point {
  dots = outlines.of(tracing.figure.strokes).filter(outline => corners.is_dot(outline))
  var best = point, least = F64.infinity()
  for i, stroke in strokes {
    var spot = point.nearest_on(stroke)
    var distance = point.rounded_distance(spot)

    // The middle of a round eye may be further from its ink than a tap reaches.
    if dots.first_where(it => tracing.figure.strokes[i].all(part => it.has(part))) is some(dot) {
      spot = tracing.pose.place(Bounds.around(dot).middle())
      distance = min(distance, point.rounded_distance(spot))
    }

    if distance < least { (best, least) = (spot, distance) }
  }

  if least > reach * @pixel { fail Refusal.out_of_reach }
  best
}
