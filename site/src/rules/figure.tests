import math { tau }
import random
import ./geometry { polar }
import ./helpers { figure_of, path }
import ./samples { Sample }

fn has_corners(figure: Figure, spots: [(Int, Int)], within: F64 = 0.0) -> Bool {
  figure.corners.size == spots.size
    and path(spots).all(spot => figure.corners.any(corner => corner.distance(spot) <= within))
}

fn joins(figure: Figure, a: (Int, Int), b: (Int, Int)) -> Bool {
  ends = path([a, b])
  figure.lines.any(((from, to)) => ends.has(figure.corners[from]) and ends.has(figure.corners[to]))
}

const square_corners = [(-500, -500), (500, -500), (500, 500), (-500, 500)]

test "a square has four corners and four sides, even if it's begun halfway along one" {
  square = figure_of([path([(5, 0), (10, 0), (10, 10), (0, 10), (0, 0), (5, 0)])])
  expect has_corners(square, square_corners) and square.lines.size == 4
  for i in 0..4 {
    expect joins(square, square_corners[i], square_corners[(i + 1) % 4])
  }
}

test "a square that's drawn in 24 short strokes has four corners and four sides" {
  outline = geometry.subdivided(path([(0, 0), (60, 0), (60, 60), (0, 60), (0, 0)]), 10.0)
  square = figure_of(List.filled_by(24, i => outline[i..i + 2].list()))
  expect has_corners(square, square_corners) and square.lines.size == 4
}

// Cuts a path into strokes that overlap a little, meet or leave a small gap, and that are drawn in
// any order and either direction.
fn in_pieces(points: [Point], edit rng: random.Rng) -> List<List<Point>> {
  longest = rng.between(8, 100)
  var strokes = List<List<Point>>(), from = 0
  while from < points.size {
    to = from + rng.between(8, longest)
    stroke = points[from..min(to, points.size)]
    strokes.push(if rng.chance(0.5) { stroke.reversed() } else { stroke.list() })
    from = to + rng.between(-2, 2)
  }

  rng.shuffle(edit strokes)
  strokes
}

test "a shape has its own corners and sides, wherever the pen was lifted" (seed: u32) {
  var rng = random.new(seed)
  (count, turn) = (rng.between(3, 6), tau * rng.float())
  shape = List.filled_by(count, i => polar(500.0, turn + tau * F64(i) / F64(count)))
  drawing = in_pieces(geometry.subdivided(shape + [shape[0]], 10.0), edit rng)
  Tracing { figure, pose, rings: _ } = trace(drawing, 1.0) else panic("a shape is a figure")
  expect figure.corners.size == count and figure.lines.size == count
  for i in 0..count {
    side = [shape[i], shape[(i + 1) % count]]
    expect figure.lines.any(((from, to)) => {
      ends = [pose.place(figure.corners[from]), pose.place(figure.corners[to])]
      side.all(corner => ends.any(end => end.distance(corner) < 35.0))
    })
  }
}

test "a shaky hand adds no corners" {
  outline = geometry.subdivided(path([(0, 0), (300, 0), (300, 300), (0, 300), (0, 9)]), 4.0)
  shaky = List.filled_by(outline.size, i => outline[i] + geometry.polar(3.0, F64(i) * 0.7))
  expect has_corners(figure_of([shaky]), square_corners, within: 45.0)
}

test "strokes that meet share a corner, and one that ends on another splits it" {
  letter =
    figure_of([path([(0, 0), (100, 0)]), path([(50, 0), (50, 100)]), path([(52, 99), (0, 60)])])
  expect has_corners(letter, [(-500, -500), (0, -500), (500, -500), (0, 500), (-500, 100)])
  expect letter.lines.size == 4
  expect joins(letter, (-500, -500), (0, -500)) and joins(letter, (0, 500), (-500, 100))
}

test "a dot is a corner of its own, and is joined to nothing" {
  face = figure_of([path([(0, 0), (100, 0), (50, 100), (0, 0)]), path([(50, 30)])])
  expect has_corners(face, [(-500, -500), (500, -500), (0, 500), (0, -200)])
  expect face.lines.size == 3
}

test "a line that's drawn there and back is one line" {
  line = figure_of([geometry.subdivided(path([(0, 0), (100, 0), (0, 0)]), 5.0)])
  expect has_corners(line, [(-500, 0), (500, 0)]) and line.lines.size == 1
}

test "a circle has no corners, so it gets a ring of them" {
  circle = figure_of([List.filled_by(101, i => geometry.polar(50.0, tau * F64(i) / 100.0))])
  expect 6 <= circle.corners.size <= 12 and circle.lines.size == circle.corners.size
}

test "a ring of 24 dots has corners all the way round" {
  ring = figure_of(List.filled_by(24, i => [polar(500.0, tau * F64(i) / 24.0)].list()))
  for stroke in ring.strokes {
    expect ring.corners.any(corner => corner.distance(stroke[0]) < 140.0)
  }
}

// A dot, a dash or a wedge in each of many squares of a grid, in any order.
test "a drawing with too many corners has no part that's far from them all" (seed: u32) {
  var rng = random.new(seed)
  var places = List.filled_by(25, i => Point { x: F64(i % 5), y: F64(i / 5) } * 200.0)
  rng.shuffle(edit places)
  mark = path([(0, 0), (0, 125), (125, 60)])[..rng.between(1, 3)].list()
  figure = figure_of(places[..rng.between(15, 25)].map(place => mark.map(point => place + point)))
  expect figure.corners.size == 14
  for point in figure.strokes.flat_map(stroke => stroke) {
    expect figure.corners.any(corner => corner.distance(point) < size / 3.0)
  }
}

test "nothing, a dot and a speck aren't figures" {
  expect trace([], 1.0) is none
  expect trace([path([(3, 3)])], 1.0) is none
  expect trace([path([(0, 0), (4, 4)])], 5.0) is none
}

test "a tracing's pose puts the corners back where they were drawn" {
  tracing = trace([path([(10, 20), (260, 20)])], 1.0) else panic("a line is a figure")
  expect tracing.figure.corners.map(corner => tracing.pose.place(corner))
    == path([(10, 20), (260, 20)])
}

test "every sample has enough corners to be known by" (sample: Sample) {
  expect figure_of(sample.strokes()).corners.size >= 9
}

test "any drawing's corners are spaced out, with the widest pair first" (
  strokes: List<List<(i8, i8)>>,
) {
  drawing = strokes.map(stroke => path(stroke.map(((x, y)) => (Int(x), Int(y)))))
  points = (trace(drawing, 1.0) else return).figure.corners
  for i, point in points {
    for other in points[..i] {
      expect corners.spacing <= point.distance(other) <= points[0].distance(points[1])
    }
  }
}
