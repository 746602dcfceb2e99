// Finds a place on the chart for each constellation's name, and ties it to its figure if it could
// be taken for another's.
import ./geometry { Bounds, Circle, Point }

// A name's width and height, and points all along the figure that it belongs to.
pub data Wanted { size: Point, figure: List<Point> }

const gap = 4.0

// Gives the middle of each name. It goes on whichever side of its figure has the least in the way.
pub fn place(wanted: [Wanted], within: Circle) -> List<Point> {
  ink = wanted.flat_map(it => it.figure)
  var placed = List<Bounds>(), middles = List.filled(wanted.size, Point {})

  // A very long name has hardly any choice, so it goes first, and the others make way.
  for i in List.filled_by(wanted.size, n => n).sorted_by(n => wanted[n].size.x <= within.radius) {
    it = wanted[i]
    best = choices(it)
      .map(middle => drawn_in(box_at(middle, it.size), within))
      .min_by(
        box => ink.count(point => box.overlaps(box_at(point, Point { x: gap, y: gap })))
          + 100 * placed.count(other => box.overlaps(other))
      )
    placed.push(best else panic("there are always choices"))
    middles[i] = placed[placed.size - 1].middle()
  }

  middles
}

// A line from the edge of a name to a point of its figure.
pub data Tie { from: Point, to: Point }

// A name is plainly its figure's if it's this near, and every other figure is twice as far and a
// margin more.
const near = 14.0
const margin = 10.0

// A tie is long enough to be seen, and may be longer by a detour to get this much room.
const shortest_tie = 16.0
const detour = 30.0
const room = 8.0

// The ties for the names that need them. `middles` are the names' places, and `stars` are those of
// all the figures.
pub fn ties(wanted: [Wanted], middles: [Point], stars: [Point]) -> List<Tie> {
  var found = List<Tie>()
  for i, it in wanted {
    box = box_at(middles[i], it.size)
    own = it.figure.map(point => tie_to(point, box)).sorted_by(tie => tie.length())
    distance = (own.first() else continue).length()
    longest = max(distance, shortest_tie) + detour
    others = ink_within(wanted[..i], box, longest + room)
      + ink_within(wanted[i + 1..], box, longest + room)
    is_plain = distance <= near
      and others.all(point => tie_to(point, box).length() >= 2.0 * distance + margin)
    if is_plain { continue }

    // A name that lies right across its figure may have none that's long enough.
    suitable = own.filter(tie => shortest_tie <= tie.length() <= longest)
    found.push(roomiest(suitable, stars, others) else own[own.size - 1])
  }

  found
}

fn tie_to(point: Point, box: Bounds) -> Tie {
  from = Point { x: point.x.clamp(box.low.x, box.high.x), y: point.y.clamp(box.low.y, box.high.y) }
  Tie { from, to: point }
}

fn Tie.length(self) -> F64 { @from.distance(@to) }

fn ink_within(wanted: [Wanted], box: Bounds, reach: F64) -> List<Point> {
  wanted.flat_map(it => it.figure.filter(point => tie_to(point, box).length() < reach))
}

// A tie shouldn't pass by a star, which it would seem to join, or end by another figure. This tries
// a few dozen, and takes the first that has the most room.
fn roomiest(ties: [Tie], stars: [Point], others: [Point]) -> Tie? {
  ties.chunks(ties.size / 40 + 1).map(run => run[0]).min_by(tie => {
    var least = room
    for star in stars {
      least = min(least, star.distance_to_segment(tie.from, tie.to))
    }

    for point in others { least = min(least, point.distance(tie.to)) }
    room - least
  })
}

// Below the figure is best, then above it, and then beside it.
fn choices(wanted: Wanted) -> List<Point> {
  figure = Bounds.around(wanted.figure)
  reach = (figure.high - figure.low + wanted.size) / 2.0 + Point { x: gap, y: gap }
  offsets = [
    Point { y: reach.y },
    Point { y: -reach.y },
    Point { x: reach.x },
    Point { x: -reach.x },
  ]
  offsets.map(offset => figure.middle() + offset)
}

fn box_at(middle: Point, size: Point) -> Bounds {
  Bounds { low: middle - size / 2.0, high: middle + size / 2.0 }
}

// Slides a box toward the circle's center until it's inside.
fn drawn_in(box: Bounds, circle: Circle) -> Bounds {
  size = box.high - box.low
  for step in 0..100 {
    middle = box.middle().toward(circle.center, F64(step) / 100.0)
    offset = middle - circle.center
    farthest = Point { x: offset.x.abs(), y: offset.y.abs() } + size / 2.0
    if farthest.length() <= circle.radius { return box_at(middle, size) }
  }

  box_at(circle.center, size)
}
