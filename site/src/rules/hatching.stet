// Shades a figure as an engraver would, with fine lines inside it that cross in the shadows. The
// light comes from the upper left.
import ./figure { Figure }
import ./geometry { Point }

// The figure is laid on a grid, which has a margin for the outside to flow round.
const cell_size = 8.0
const across = 141

// A gap in an outline that's up to twice this many cells wide still counts as closed.
const seal = 4

type Mask { cells: List<Bool> = List.filled(across * across, false) }

fn is_on_grid(x: Int, y: Int) -> Bool { 0 <= x < across and 0 <= y < across }
fn Mask.has(self, x: Int, y: Int) -> Bool { is_on_grid(x, y) and @cells[y * across + x] }

fn Mask.add(edit self, x: Int, y: Int) {
  if is_on_grid(x, y) { @cells[y * across + x] = true }
}

fn Mask.of(includes: fn(Int, Int) -> Bool) -> Mask {
  Mask { cells: List.filled_by(across * across, i => includes(i % across, i / across)) }
}

fn Mask.touches(self, x: Int, y: Int) -> Bool {
  @has(x, y) or @has(x - 1, y) or @has(x + 1, y) or @has(x, y - 1) or @has(x, y + 1)
}

fn Mask.grown(self, cells: Int) -> Mask {
  var grown = self
  for _ in 0..cells { grown = Mask.of((x, y) => grown.touches(x, y)) }
  grown
}

fn cell_of(coordinate: F64) -> Int {
  (coordinate / cell_size).round().to_int_clamped() + across / 2
}

fn center_of(x: Int, y: Int) -> Point {
  Point { x: F64(x - across / 2), y: F64(y - across / 2) } * cell_size
}

fn inked(figure: Figure) -> Mask {
  var ink = Mask {}
  for stroke in figure.strokes {
    for point in geometry.subdivided(stroke, cell_size) {
      ink.add(cell_of(point.x), cell_of(point.y))
    }
  }

  ink
}

// What can be reached from the grid's corner without crossing a wall.
fn flooded(walls: Mask) -> Mask {
  var reached = Mask {}
  var pending: List<(Int, Int)> = [(0, 0)]
  while pending.pop() is some((x, y)) {
    if not is_on_grid(x, y) or walls.has(x, y) or reached.has(x, y) { continue }
    reached.add(x, y)
    pending.extend([(x - 1, y), (x + 1, y), (x, y - 1), (x, y + 1)])
  }

  reached
}

// Rules parallel lines over the mask, `gap` cells apart, that drop by `slope` at each step right.
fn ruled(mask: Mask, slope: Int, gap: Int) -> List<List<Point>> {
  var lines = List<List<Point>>()
  for start in -across..2 * across by gap {
    var began: Point? = none
    for x in 0..=across {
      y = start + slope * x
      if mask.has(x, y) {
        if began is none { began = center_of(x, y) }
      } else if began.take() is some(from) {
        to = center_of(x - 1, y - slope)
        if to != from { lines.push([from, to]) }
      }
    }
  }

  lines
}

pub data Hatching { tone: List<List<Point>>, shade: List<List<Point>> }

pub fn hatch(figure: Figure) -> Hatching {
  ink = inked(figure)
  outside = flooded(ink.grown(seal)).grown(seal + 1)

  // The lines stop a little short of the ink. Shadows follow the silhouette, so an eye casts none.
  body = Mask.of((x, y) => not ink.touches(x, y) and not outside.has(x, y))
  Hatching {
    tone: ruled(body, 0, 2),
    shade: ruled(shadow(body, outside, 11), -1, 3) + ruled(shadow(body, outside, 5), 1, 3),
  }
}

// The cells of the body that have the outside within `depth` of them, down and to the right.
fn shadow(body: Mask, outside: Mask, depth: Int) -> Mask {
  steps = List.filled_by(depth, i => i + 1)
  Mask.of((x, y) => body.has(x, y) and steps.any(step => outside.has(x + step, y + step)))
}
