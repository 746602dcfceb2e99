import ./helpers { path }

const flag = [(0, 0), (0, -40), (30, -30), (0, -20)]

test "a shape is just like itself, wherever it's put, and the fit finds where that is" (
  turn: u8,
  size: u8,
  x: i8,
) {
  pose = Pose {
    axis: geometry.polar(1.0 + F64(size), F64(turn)),
    origin: Point { x: F64(x), y: 7.0 },
  }

  fit = Fit.of(path(flag), path(flag).map(corner => pose.place(corner)))
  expect fit.likeness() == 100
  expect fit.pose().axis.distance(pose.axis) < 1e-6
    and fit.pose().origin.distance(pose.origin) < 1e-6
}

test "a mirror image isn't a good likeness" {
  expect Fit.of(path(flag), path(flag.map(((x, y)) => (-x, y)))).likeness() < 50
}

test "a square and a 4 by 3 oblong are 86% alike" {
  // The miss is (4 - 3) / sqrt(2 * (16 + 9)), which is 14.1%.
  square = path([(0, 0), (1, 0), (1, 1), (0, 1)])
  fit = Fit.of(square, path([(0, 0), (4, 0), (4, 3), (0, 3)]))
  expect fit.likeness() == 86
}

test "a fit that has begun badly is known for what it is, and not for worse" {
  square = path([(0, 0), (1, 0), (1, 1), (0, 1)])
  begun = Fit.of(square[..3], path([(0, 0), (4, 0), (4, 3)]))

  // These three miss by squares that add up to 1/50, and the whole square's spread is 2.
  expect begun.best_likeness(spread_of(square)) == 90
  expect Fit.of(square[..2], path([(0, 0), (4, 0)])).best_likeness(spread_of(square)) == 100
}
