const tilted = Camera { center: Point { x: 100.0, y: -50.0 }, span: 500.0, turn: 1.0 }

test "what was grabbed stays under the pointer" (x: i8, y: i8, zoom: u8) {
  (from, to) = (Point { x: 40.0, y: 90.0 }, Point { x: F64(x), y: F64(y) })
  held = tilted.pose().inverse().place(from)
  expect tilted.dragged(from, to, F64(zoom) / 50.0 + 0.5).pose().place(held).distance(to) < 1e-6
}

test "no drag or zoom loses the sky" {
  far = tilted.dragged(Point {}, Point { x: 1e6 }, each(0.0, 1.0, 1e9))
  expect far.center.length().is_near(sky.radius, 1e-6) and 160.0 <= far.span <= 2300.0
}

test "a swing turns the shorter way round" {
  halfway = Camera { span: 100.0, turn: 3.0 }.toward(Camera { span: 300.0, turn: -3.0 }, 0.5)
  expect halfway.turn.is_near(pi, 1e-9) and halfway.span == 200.0
}

test "a camera can be had back from its pose" {
  again = Camera.with_pose(tilted.pose())
  expect again.center.distance(tilted.center) < 1e-9
  expect again.span.is_near(500.0, 1e-9) and again.turn.is_near(1.0, 1e-9)
}

expect pane_in(1280, 800) == Pose { axis: Point { x: 0.65 }, origin: Point { x: 640.0, y: 325.0 } }
