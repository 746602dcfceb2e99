import random
import ./choices { Choices }
import ./helpers { figure_of, find_of, finished, path, winner_of }
import ./limits
import ./plain
import ./samples { Sample }

const every_star = List.filled_by(sky.star_count, star => StarId(star))

// Leaves only a patch of the sky free, which is quick to search.
fn outside(area: Circle) -> Set<StarId> {
  Set.of(every_star.filter(star => sky.position(star).distance(area.center) > area.radius))
}

const patch = Circle { center: Point { x: 100.0, y: -200.0 }, radius: 190.0 }

fn search_among(free: [StarId], figure: Figure, others: [Circle]) -> Search {
  finished(Search(figure, Set.of(every_star.filter(star => not free.has(star))), others.list()))
}

// The winner is the plain search's, and what's shown is that after every change that betters it.
fn expect_plain_winner(free: [StarId], figure: Figure, others: [Circle]) {
  tried = plain.fits(figure.corners, free, others)
  winners = plain.winners(tried, figure)
  search = search_among(free, figure, others)
  match search.winner() {
    none => expect winners == [] and search.has_met_rim == not tried.is_empty()
    some(winner) => {
      start = plain.measured(winner.stars, figure.corners, others)
      expect winners.has(start) and is_same(winner, start)
      expect is_same(find_of(search), plain.polished(start, figure, free, others))
    }
  }
}

fn is_same(found: Match, expected: plain.Found) -> Bool {
  (found.stars, found.likeness, found.brightness)
    == (expected.stars, expected.likeness, expected.brightness)
}

const drawings = [
  [path([(0, 0), (10, 0)])],
  [path([(0, 0), (10, 0), (3, 7), (0, 0)])],
  [path([(0, 0), (10, 0), (10, 10), (0, 10), (0, 0)])],
  Sample.boat.strokes(),
]

test "no shortcut loses a closer match, or an equally close one that's brighter" {
  figure = figure_of(drawings[each(0..4)])
  taken = outside(patch)
  expect_plain_winner(every_star.filter(star => not taken.has(star)), figure, [])
}

// With few stars free, the best fit falls on either side of 85%, and sometimes there's none.
test "any figure gets the plain search's winner, in any patch, among any constellations" (
  seed: u32,
) {
  var rng = random.new(seed)
  spots = List.filled_by(2 + rng.below(5), _ => (rng.below(12), rng.below(12)))
  tracing = figure.trace(spots.map(spot => path([spot])), 1.0) else return
  center = geometry.polar(950.0 * rng.float().sqrt(), 7.0 * rng.float())
  var free = every_star.filter(star => sky.position(star).distance(center) < 260.0)
  rng.shuffle(edit free)
  free.truncate(5 + rng.below(35))
  others = List.filled_by(rng.below(4), _ => Circle {
    center: center + geometry.polar(100.0 + 250.0 * rng.float(), 7.0 * rng.float()),
    radius: 20.0 + 130.0 * rng.float(),
  })

  expect_plain_winner(free.sorted(), tracing.figure, others)
}

// The corners are a few of the stroke's points, so the rest of it may reach far beyond them.
test "by the rim, any figure gets the plain search's winner, wherever its corners are" (seed: u32) {
  var rng = random.new(seed)
  stroke = path(List.filled_by(3 + rng.below(4), _ => (rng.below(12), rng.below(12))))
  chosen = stroke[..2 + rng.below(2)]
  if limits.broken_by(chosen, max(figure.bounds_of([stroke]).longer_side(), 1.0)) is not none {
    return
  }

  tracing = figure.trace([stroke], 1.0, chosen: Choices(chosen)) else return
  center = geometry.polar(850.0 + 250.0 * rng.float(), 7.0 * rng.float())
  var free = every_star.filter(star => sky.position(star).distance(center) < 260.0)
  rng.shuffle(edit free)
  free.truncate(3 + rng.below(20))
  others = List.filled_by(rng.below(2), _ => Circle { center: center * 0.6, radius: 250.0 })
  expect_plain_winner(free.sorted(), tracing.figure, others)
}

// Three stars that make a wedge, and how well they do.
data Trio { stars: [StarId; 3], likeness: Int, brightness: Int }

// These are in open sky, in the west.
const open_84 = Trio { stars: [167, 1137, 2326], likeness: 84, brightness: 24 }
const open_85 = Trio { stars: [2310, 1137, 2326], likeness: 85, brightness: 5 }

// These are under a constellation, in the east.
const named = Circle { center: Point { x: 500.0 }, radius: 170.0 }
const bright_83 = Trio { stars: [393, 20, 998], likeness: 83, brightness: 80 }
const faint_84 = Trio { stars: [2298, 2279, 1491], likeness: 84, brightness: 4 }
const bright_84 = Trio { stars: [110, 854, 1491], likeness: 84, brightness: 33 }
const faint_85 = Trio { stars: [2357, 1964, 950], likeness: 85, brightness: 7 }
const bright_85 = Trio { stars: [548, 21, 110], likeness: 85, brightness: 100 }
const perfect = Trio { stars: [976, 110, 548], likeness: 100, brightness: 38 }

// The winner when only these stars are free.
fn wedge_among(trios: [Trio], others: [Circle]) -> Trio {
  wedge = figure_of([path([(0, 0), (10, 0), (3, 5), (0, 0)])])
  free = trios.flat_map(trio => trio.stars.list())
  found = winner_of(search_among(free, wedge, others))
  [a, b, c] = found.stars else panic("a wedge has three corners")
  Trio { stars: [a, b, c], likeness: found.likeness, brightness: found.brightness }
}

test "each trio is as alike and as bright as it's said to be" {
  trio = each(open_84, open_85, bright_83, faint_84, bright_84, faint_85, bright_85, perfect)
  expect wedge_among([trio], []) == trio
}

test "open sky that's 84% alike sends the search among the constellations" {
  expect wedge_among([open_84, perfect], [named]) == perfect
}

test "open sky that's 85% alike is kept, over a closer fit or a brighter one among them" {
  rival = each(perfect, bright_85)
  expect wedge_among([open_85, rival], [named]) == open_85
  expect wedge_among([open_85, rival], []) == rival
}

test "across the two sweeps, the closer fit wins, however faint" {
  expect wedge_among([open_84, faint_85], [named]) == faint_85
  expect wedge_among([open_84, bright_83], [named]) == open_84
}

test "across the two sweeps, the brighter of two equally close fits wins" {
  expect wedge_among([open_84, bright_84], [named]) == bright_84
  expect wedge_among([open_84, faint_84], [named]) == open_84
}

test "a figure that's traced from the sky is found there, whatever its size and turn" {
  stars: List<StarId> = [0, 45, 200, 330, 700, 1500, 2100].map(
    i => every_star.min_by(
      star => sky.position(star).distance(patch.center + geometry.polar(125.0, F64(i)))
    ) else panic("the sky has stars")
  )
  pose = Pose { axis: geometry.polar(0.03, 2.0), origin: Point { x: 5.0 } }
  figure = figure_of(stars.map(star => [pose.place(sky.position(star))].list()))
  found = winner_of(Search(figure, Set(), []))
  expect found.likeness == 100 and found.stars.sorted() == stars.sorted()
}

test "cutting the search into parts doesn't change what it finds" {
  figure = figure_of(Sample.cat.strokes())
  var piecemeal = Search(figure, outside(patch), [])
  while not piecemeal.is_over() { piecemeal.advance(7) }
  expect piecemeal.contest.leader == winner_of(Search(figure, outside(patch), []))
}

test "a figure keeps clear of a constellation, if open sky has a good match" {
  figure = figure_of(drawings[2])
  taken = outside(Circle { ..patch, radius: 450.0 })
  first = Circle.around(winner_of(Search(figure, taken, [])).stars.map(sky.position))
  second = Circle.around(winner_of(Search(figure, taken, [first])).stars.map(sky.position))
  expect second.center.distance(first.center) > 0.95 * (first.radius + second.radius)
}

test "with no open sky, it looks among the constellations" {
  figure = figure_of(drawings[2])
  crowded = winner_of(Search(figure, outside(patch), [patch]))
  expect crowded == winner_of(Search(figure, outside(patch), []))
}

test "with fewer free stars than corners, it finds nothing" {
  search = finished(Search(figure_of(drawings[2]), Set.of(every_star[3..]), []))
  expect search.contest.leader is none
}
