import random
import ./helpers

const disc = Circle { center: Point {}, radius: 300.0 }

// A figure that's 40 across, with a name that's 12 high.
fn square_at(x: F64, y: F64, name_width: F64 = 60.0) -> Wanted {
  corners = helpers.path([(-20, -20), (20, -20), (20, 20), (-20, 20), (-20, -20)])
  figure = geometry.subdivided(corners, 4.0).map(point => point + Point { x, y })
  Wanted { size: Point { x: name_width, y: 12.0 }, figure }
}

expect place([], disc) == []
expect place([square_at(0, 0)], disc) == [Point { y: 30.0 }]

test "a name moves above its figure if another figure, or another name, is below" {
  expect place([square_at(0, 0), square_at(0, 50)], disc) == [Point { y: -30.0 }, Point { y: 80.0 }]
  expect place([square_at(0, 0), square_at(55, 0)], disc)[1] == Point { x: 55.0, y: -30.0 }
}

test "a long name by the rim stays on the chart, and off its own figure" {
  expect place([square_at(270, 0, name_width: 240.0)], disc) == [Point { x: 126.0 }]
  [middle] = place([square_at(0, 270, name_width: 400.0)], disc) else panic("there's one name")
  expect (middle + Point { x: 200.0, y: 6.0 }).length() <= 300.0 and middle.y > 200.0
}

test "a name that can only go across the middle isn't written over an earlier one" {
  [short, long] = place([square_at(0, -30), square_at(200, 150, name_width: 599.0)], disc)
    else panic("there are two names")
  expect short == Point { y: -60.0 } and long.length() < 2.0
}

const below = Point { y: 30.0 }

test "a name that's just below its figure needs no tie, until another figure is nearly as near" {
  expect ties([], [], []) == [] and ties([square_at(0, 0)], [below], []) == []
  expect ties([square_at(0, 0), square_at(0, 74)], [below, Point { y: 104.0 }], []) == []
  expect ties([square_at(0, 0), square_at(0, 73)], [below, Point { y: 103.0 }], [])
    == [Tie { from: Point { x: 20.0, y: 24.0 }, to: Point { x: 20.0, y: 8.0 } }]
}

test "a name that's far from its figure is tied to it, by a line that keeps clear of the stars" {
  expect ties([square_at(0, 0)], [Point { y: 40.0 }], []) == []
  [tie] = ties([square_at(0, 0)], [Point { y: 41.0 }], []) else panic("there's one name")
  expect tie.from.y == 35.0 and tie.length() >= 16.0

  stars = helpers.path([(20, 20), (0, 20), (-20, -20)])
  [far] = ties([square_at(0, 0)], [Point { y: 200.0 }], stars) else panic("there's one name")
  expect far.from.y == 194.0 and far.to.y == 20.0
  expect stars.all(star => star.distance_to_segment(far.from, far.to) >= 8.0)
}

test "a tie ends where no other figure is" {
  overlapping = [square_at(0, 0), square_at(40, 0)]
  expect ties(overlapping, [below, Point { x: 90.0 }], [])[0].to.x <= 12.0
}

fn distance_from_name(point: Point, middle: Point, size: Point) -> F64 {
  Point {
    x: max((point.x - middle.x).abs() - size.x / 2.0, 0.0),
    y: max((point.y - middle.y).abs() - size.y / 2.0, 0.0),
  }.length()
}

test "on any chart, each name is plainly nearest to its own figure, or else tied to it" (
  seed: u32,
) {
  var rng = random.new(seed)
  wanted = List.filled_by(rng.between(1, 12), _ => {
    at = geometry.polar(270.0 * rng.float(), 7.0 * rng.float())
    square_at(at.x, at.y, name_width: 10.0 + 590.0 * rng.float().powi(4))
  })

  middles = place(wanted, disc)
  lines = ties(wanted, middles, [])
  for i, own in wanted {
    distances = wanted.map(
      it => it.figure.map(point => distance_from_name(point, middles[i], own.size)).min() else 0.0
    )
    is_plain = distances[i] <= 14.0 and distances.count(it => it < 2.0 * distances[i] + 10.0) == 1
    expect is_plain != lines.any(tie => {
      own.figure.has(tie.to)
        and distance_from_name(tie.from, middles[i], own.size) < 1e-6
        and tie.length() > 10.0
    })
  }
}
