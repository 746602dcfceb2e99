import ./helpers

const disc = Circle { center: Point {}, radius: 300.0 }

// A figure that's 40 across, with a name that's 12 high.
fn square_at(x: F64, y: F64, name_width: F64 = 60.0) -> Wanted {
  corners = helpers.path([(-20, -20), (20, -20), (20, 20), (-20, 20), (-20, -20)])
  figure = geometry.subdivided(corners, 4.0).map(point => point + Point { x, y })
  Wanted { size: Point { x: name_width, y: 12.0 }, figure }
}

expect place([], disc) == []
expect place([square_at(0, 0)], disc) == [Point { y: 30.0 }]

test "a name moves above its figure if another figure, or another name, is below" {
  expect place([square_at(0, 0), square_at(0, 50)], disc) == [Point { y: -30.0 }, Point { y: 80.0 }]
  expect place([square_at(0, 0), square_at(55, 0)], disc)[1] == Point { x: 55.0, y: -30.0 }
}

test "a long name by the rim stays on the chart, and off its own figure" {
  expect place([square_at(270, 0, name_width: 240.0)], disc) == [Point { x: 126.0 }]
  [middle] = place([square_at(0, 270, name_width: 400.0)], disc) else panic("there's one name")
  expect (middle + Point { x: 200.0, y: 6.0 }).length() <= 300.0 and middle.y > 200.0
}
