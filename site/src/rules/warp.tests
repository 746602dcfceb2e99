import ./helpers { figure_of, path, winner_of }
import ./samples { Sample }
import ./search { Search }
import ./sky

test "the bent drawing passes through every one of its stars" {
  figure = figure_of(each(Sample.teapot, Sample.boat).strokes())
  stars = winner_of(Search(figure, Set(), [])).stars.map(sky.position)
  warp = Warp(figure.corners, stars)
  for i, corner in figure.corners { expect warp.place(corner).distance(stars[i]) < 1e-6 }
}

test "a point between two corners is pulled by both, and the bend can be let in gradually" {
  warp =
    Warp(path([(0, 0), (100, 0), (100, 100), (0, 100)]), path([(0, 0), (40, 0), (40, 30), (0, 30)]))
  corner = Point { x: 100.0, y: 100.0 }

  // The square that best fits this oblong has sides of 35.
  expect warp.place(corner, bend: 0.0).distance(Point { x: 37.5, y: 32.5 }) < 1e-6
  expect warp.place(corner, bend: 0.5).distance(Point { x: 38.75, y: 31.25 }) < 1e-6
  side = warp.place(Point { x: 100.0, y: 50.0 })
  expect side.x.is_near(40.0, 0.2) and side.y.is_near(15.0, 1e-6)
}
