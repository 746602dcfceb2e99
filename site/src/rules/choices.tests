import ./drawing { Drawing }
import ./helpers { path, traced }
import ./samples { Sample }

test "parting two corners leaves the page's corners exactly as they were" (sample: Sample) {
  drawn = Drawing.of(sample.strokes())
  before = traced(drawn)
  (from, to) = before.figure.lines[0]
  after = traced(drawn.corrected(:part(from, to), before.points()))
  expect after.figure.corners == before.figure.corners
  expect after.figure.lines == before.figure.lines[1..]
}

test "a line that's chosen by hand outlasts a move, and goes with its corner" {
  var choices = Choices(path([(0, 0), (9, 0), (9, 9)]))
  for change in [Change.join(2, 0), :part(1, 2), :move(2, Point { x: 5.0, y: 9.0 })] {
    choices.apply(change)
  }

  expect choices.lines([0, 1, 2], [(0, 1), (1, 2)]) == [(0, 1), (0, 2)]
  expect choices.lines([0, 1, 2], [(2, 0), (2, 1)]) == [(2, 0)]
  choices.apply(:remove(2))
  choices.apply(:add(Point { x: 5.0, y: 9.0 }))
  expect choices.lines(choices.corners.map(it => it.id), [(0, 1), (1, 2)]) == [(0, 1), (1, 2)]
}
