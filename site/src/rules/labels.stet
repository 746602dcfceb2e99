// Finds a place on the chart for each constellation's name.
import ./geometry { Bounds, Circle, Point }

// A name's width and height, and points all along the figure that it belongs to.
pub data Wanted { size: Point, figure: List<Point> }

const gap = 4.0

// Gives the middle of each name. It goes on whichever side of its figure has the least in the way.
pub fn place(wanted: [Wanted], within: Circle) -> List<Point> {
  ink = wanted.flat_map(it => it.figure)
  var placed = List<Bounds>()
  for it in wanted {
    best = choices(it)
      .map(middle => drawn_in(box_at(middle, it.size), within))
      .min_by(
        box => ink.count(point => box.overlaps(box_at(point, Point { x: gap, y: gap })))
          + 100 * placed.count(other => box.overlaps(other))
      )
    placed.push(best else panic("there are always choices"))
  }

  placed.map(box => box.middle())
}

// Below the figure is best, then above it, and then beside it.
fn choices(wanted: Wanted) -> List<Point> {
  figure = Bounds.around(wanted.figure)
  reach = (figure.high - figure.low + wanted.size) / 2.0 + Point { x: gap, y: gap }
  offsets = [
    Point { y: reach.y },
    Point { y: -reach.y },
    Point { x: reach.x },
    Point { x: -reach.x },
  ]
  offsets.map(offset => figure.middle() + offset)
}

fn box_at(middle: Point, size: Point) -> Bounds {
  Bounds { low: middle - size / 2.0, high: middle + size / 2.0 }
}

// Slides a box toward the circle's center until it's inside.
fn drawn_in(box: Bounds, circle: Circle) -> Bounds {
  size = box.high - box.low
  for step in 0..100 {
    middle = box.middle().toward(circle.center, F64(step) / 100.0)
    offset = middle - circle.center
    farthest = Point { x: offset.x.abs(), y: offset.y.abs() } + size / 2.0
    if farthest.length() <= circle.radius { return box_at(middle, size) }
  }

  box_at(circle.center, size)
}
