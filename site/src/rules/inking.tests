import ./helpers { figure_of, path }

// The square is 1000 across, and has a star on each corner. The mark is too near one to get its
// own.
fn square_with(mark: [(Int, Int)]) -> Inking {
  square = path([(-500, -500), (500, -500), (500, 500), (-500, 500), (-500, -500)])
  figure = figure_of([square, path(mark)])
  Inking(figure, Warp(figure.corners, figure.corners))
}

test "a tap that slips is one ring, with nothing left inside it" {
  inking = square_with([(430, 430), (454, 430)])
  [tap] = inking.starless_taps else panic("there's one tap")
  expect tap.distance(Point { x: 442.0, y: 430.0 }) < 1e-6 and inking.paths.size == 1
}

test "a short dash stays as it was drawn" {
  inking = square_with([(430, 430), (456, 430)])
  expect inking.starless_taps == [] and inking.paths.size == 2
}

test "a tap that's on a star gets no ring, and one that's beside it does" {
  expect square_with([(495, 495)]).starless_taps.size == 0
  expect square_with([(480, 480)]).starless_taps.size == 1
}
