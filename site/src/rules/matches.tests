import ./helpers { path }

// Any two stars make a perfect line, and the stars are numbered from the brightest down.
fn line(a: StarId, b: StarId) -> Match { Match(path([(0, 0), (9, 0)]), [a, b]) }

fn winner(entries: [Match]) -> Match? {
  var contest = Contest()
  for entry in entries { contest.enter(entry) }
  contest.leader
}

expect winner([]) is none
expect line(0, 42).brightness == 100 + 50

test "between equally close fits the brighter wins, whichever came first" {
  (faint, bright) = (line(2000, 2001), line(3, 2002))
  expect faint.likeness == bright.likeness
  expect winner([faint, bright]) == bright and winner([bright, faint]) == bright
}

test "a closer fit wins, however faint its stars" {
  faint_stars: List<StarId> = [2000, 2001, 2002, 2003]
  corners = faint_stars.map(sky.position)
  (close, bright) = (Match(corners, faint_stars), Match(corners, [0, 1, 2, 3]))
  expect close.likeness == 100 and bright.likeness < 100
  expect winner([close, bright]) == close and winner([bright, close]) == close
}

test "a dead heat stays with the first" { expect winner([line(5, 6), line(6, 5)]) == line(5, 6) }
