import ./helpers { path }
import ./plain

// Any two stars make a perfect line, and the stars are numbered from the brightest down.
fn line(a: StarId, b: StarId) -> Match { Match(path([(0, 0), (9, 0)]), [a, b]) }

fn winner(entries: [Match]) -> Match? {
  var contest = Contest()
  for entry in entries { contest.enter(entry) }
  contest.leader
}

expect winner([]) is none
expect line(0, 42).brightness == 100 + 50

test "between equally close fits the brighter wins, whichever came first" {
  (faint, bright) = (line(2000, 2001), line(3, 2002))
  expect faint.likeness == bright.likeness
  expect winner([faint, bright]) == bright and winner([bright, faint]) == bright
}

test "a closer fit wins, however faint its stars" {
  faint_stars: List<StarId> = [2000, 2001, 2002, 2003]
  corners = faint_stars.map(sky.position)
  (close, bright) = (Match(corners, faint_stars), Match(corners, [0, 1, 2, 3]))
  expect close.likeness == 100 and bright.likeness < 100
  expect winner([close, bright]) == close and winner([bright, close]) == close
}

test "a dead heat stays with the first" { expect winner([line(5, 6), line(6, 5)]) == line(5, 6) }

// Corners that have strayed from their stars by a little or a lot give every likeness.
test "a match's likeness is how nearly its stars can be laid on its corners, to the percent" (
  strays: [(i8, i8); 14],
  first: u8,
  stride: u8,
  count: u8,
  looseness: u8,
) {
  stars = List.filled_by(2 + count % 13, i => StarId(Int(first) + i * (1 + Int(stride % 150))))
  corners = List.filled_by(stars.size, i => {
    stray = Point { x: F64(strays[i].0), y: F64(strays[i].1) } * (F64(looseness) / 16.0)
    Point { x: -sky.position(stars[i]).y, y: sky.position(stars[i]).x } * 0.5 + stray
  })

  exact = plain.likeness(corners, stars.map(sky.position))
  expect F64(Match(corners, stars).likeness).is_near(exact, 0.5001)
}

test "the same stars are a worse match when they're given to the wrong corners" {
  corners = [10, 20, 30, 40].map(star => sky.position(star))
  expect Match(corners, [10, 20, 30, 40]).likeness == 100
  expect Match(corners, [20, 10, 30, 40]).likeness < 70
}
