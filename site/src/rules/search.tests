import ./helpers { figure_of, finished, leader_of, path }
import ./samples { Sample }

const every_star = List.filled_by(sky.star_count, star => StarId(star))

// Leaves only a patch of the sky free, which is quick to search.
fn outside(area: Circle) -> Set<StarId> {
  Set.of(every_star.filter(star => sky.position(star).distance(area.center) > area.radius))
}

const patch = Circle { center: Point { x: 100.0, y: -200.0 }, radius: 190.0 }

// The same search with no grid, no running totals and no giving up early.
fn plain_matches(corners: [Point], free: [StarId]) -> List<Match> {
  var found = List<Match>()
  for first in free {
    for second in free {
      if not 190.0 <= sky.position(first).distance(sky.position(second)) <= 330.0 { continue }
      var stars: List<StarId> = [first, second]
      while stars.size < corners.size {
        pose = Fit.of(corners[..stars.size], stars.map(sky.position)).pose()
        aim = pose.place(corners[stars.size])
        star = free.filter(it => not stars.has(it)).min_by(it => sky.position(it).distance(aim))
          else break
        if sky.position(star).distance(aim) >= 45.0 { break }
        stars.push(star)
      }

      if stars.size == corners.size and are_different(stars) { found.push(Match(corners, stars)) }
    }
  }

  found
}

const drawings = [
  [path([(0, 0), (10, 0)])],
  [path([(0, 0), (10, 0), (3, 7), (0, 0)])],
  [path([(0, 0), (10, 0), (10, 10), (0, 10), (0, 0)])],
  Sample.boat.strokes(),
]

test "no shortcut loses a closer match, or an equally close one that's brighter" {
  figure = figure_of(drawings[each(0..4)])
  taken = outside(patch)
  all = plain_matches(figure.corners, every_star.filter(star => not taken.has(star)))
  closest = all.map(it => it.likeness).max()
  brightest = all.filter(it => it.likeness == closest).map(it => it.brightness).max()
  found = leader_of(Search(figure, taken, []))
  expect found.likeness == closest and found.brightness == brightest
}

test "a figure that's traced from the sky is found there, whatever its size and turn" {
  stars: List<StarId> = [0, 45, 200, 330, 700, 1500, 2100].map(
    i => every_star.min_by(
      star => sky.position(star).distance(patch.center + geometry.polar(125.0, F64(i)))
    ) else panic("the sky has stars")
  )
  pose = Pose { axis: geometry.polar(0.03, 2.0), origin: Point { x: 5.0 } }
  figure = figure_of(stars.map(star => [pose.place(sky.position(star))].list()))
  found = leader_of(Search(figure, Set(), []))
  expect found.likeness == 100 and found.stars.sorted() == stars.sorted()
}

test "cutting the search into parts doesn't change what it finds" {
  figure = figure_of(Sample.cat.strokes())
  var piecemeal = Search(figure, outside(patch), [])
  while not piecemeal.is_over() { piecemeal.advance(7) }
  expect piecemeal.contest.leader == leader_of(Search(figure, outside(patch), []))
}

test "a figure keeps clear of a constellation, if open sky has a good match" {
  figure = figure_of(drawings[2])
  taken = outside(Circle { ..patch, radius: 450.0 })
  first = Circle.around(leader_of(Search(figure, taken, [])).stars.map(sky.position))
  second = Circle.around(leader_of(Search(figure, taken, [first])).stars.map(sky.position))
  expect second.center.distance(first.center) > 0.95 * (first.radius + second.radius)
}

test "with no open sky, it looks among the constellations" {
  figure = figure_of(drawings[2])
  crowded = leader_of(Search(figure, outside(patch), [patch]))
  expect crowded == leader_of(Search(figure, outside(patch), []))
}

test "with fewer free stars than corners, it finds nothing" {
  search = finished(Search(figure_of(drawings[2]), Set.of(every_star[3..]), []))
  expect search.contest.leader is none
}
