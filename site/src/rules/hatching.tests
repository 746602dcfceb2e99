import ./helpers { figure_of, path }

fn ends(lines: [List<Point>]) -> List<Point> { lines.flat_map(line => line) }

test "a square is hatched inside, even with a small gap, and shaded along its bottom and right" {
  gap = each(0, 4)
  hatching =
    hatch(figure_of([path([(0, 50), (0, 0), (100, 0), (100, 100), (0, 100), (0, 50 + gap)])]))
  expect hatching.tone.size > 55 and hatching.shade.size > 100
  expect ends(hatching.tone).all(point => 460.0 < point.x.abs() < 500.0 and point.y.abs() < 500.0)
  expect ends(hatching.shade).all(point => 400.0 < max(point.x, point.y) < 500.0)
}

test "a shape that's wide open has no inside to hatch" {
  hatching = hatch(figure_of([path([(0, 0), (0, 100), (100, 100), (100, 0)])]))
  expect hatching.tone.is_empty() and hatching.shade.is_empty()
}

test "strokes that only enclose something together are hatched too" {
  halves = [path([(0, 0), (100, 0), (100, 100)]), path([(100, 100), (0, 100), (0, 0)])]
  expect hatch(figure_of(halves)).tone.size > 55
}

test "an eye casts no shadow" {
  face = [path([(0, 0), (100, 0), (100, 100), (0, 100), (0, 0)]), path([(50, 50)])]
  expect ends(hatch(figure_of(face)).shade).all(point => point.length() > 300.0)
}
