import ./figure { Figure }
import ./geometry { Point }
import ./matches { Match }
import ./search { Search }

pub fn path(spots: [(Int, Int)]) -> List<Point> {
  spots.map(((x, y)) => Point { x: F64(x), y: F64(y) })
}

pub fn figure_of(drawing: [List<Point>]) -> Figure {
  (figure.trace(drawing, 1.0) else panic("the drawing has too few corners")).figure
}

pub fn finished(take begun: Search) -> Search {
  while not begun.is_over() { begun.advance(500) }
  begun
}

pub fn leader_of(take begun: Search) -> Match {
  finished(begun).winner() else panic("the search found nothing")
}

// What the page shows for this search.
pub fn find_of(take begun: Search) -> Match {
  finished(begun).find() else panic("the search found nothing")
}
