// An outline is often drawn in several strokes, or in dashes. This puts it back together, so that
// its corners don't depend on where the pen was lifted.
import ./geometry { Point }

// Strokes whose ends are this close run on into each other, in a drawing that's 1000 across.
const widest_gap = 55.0

pub fn of(strokes: [List<Point>]) -> List<List<Point>> {
  require strokes.all(stroke => not stroke.is_empty())

  var loose = strokes.list()
  var outlines = List<List<Point>>()
  while not loose.is_empty() {
    var outline = loose.remove(0)

    // It may go on from either end.
    for _ in 0..2 {
      while take_next(edit loose, outline[outline.size - 1]) is some(next) { outline.extend(next) }
      outline.reverse()
    }

    outlines.push(outline)
  }

  outlines
}

// Takes out the stroke that has an end nearest to `tip`, and turns it to begin with that end.
fn take_next(edit loose: List<List<Point>>, tip: Point) -> List<Point>? {
  var nearest: Int? = none, least = widest_gap
  for i, stroke in loose {
    gap = min(tip.distance(stroke[0]), tip.distance(stroke[stroke.size - 1]))
    if gap < least { (nearest, least) = (some(i), gap) }
  }

  next = loose.remove(try nearest)
  if tip.distance(next[0]) == least { next } else { next.reversed() }
}
