import ./figure { Figure }
import ./geometry { Point }

pub fn path(spots: [(Int, Int)]) -> List<Point> {
  spots.map(((x, y)) => Point { x: F64(x), y: F64(y) })
}

pub fn figure_of(drawing: [List<Point>]) -> Figure {
  (figure.trace(drawing, 1.0) else panic("the drawing has too few corners")).figure
}
