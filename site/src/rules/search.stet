// Searches the sky for a figure. Putting its two widest corners on a pair of stars settles its
// position, size and turn, so the search tries every pair that's a suitable distance apart. Each
// further corner then takes the nearest free star to where the corners so far say it should be.
import ./figure { Figure }
import ./fit { Fit }
import ./free_stars { FreeStars }
import ./geometry { Circle, Point, Pose }
import ./matches { Contest, Match, are_different, likeness_of }
import ./sky { StarId }

// How wide a constellation may be, in a sky that's 2000 across.
pub const least_width = 190.0
pub const greatest_width = 330.0

// A figure keeps clear of the others, unless open sky has no match that's this good.
pub const good_likeness = 85

// The search goes round the sky like the hand of a clock, so that it can be watched.
const sweep =
  List.filled_by(sky.star_count, star => StarId(star)).sorted_by(star => sky.position(star).angle())

pub type Search {
  pub readonly corners: List<Point>,
  pub readonly free: FreeStars,
  pub readonly contest: Contest,
  // The other constellations, for as long as the search is keeping clear of them.
  avoided: List<Circle>,
  swept: Size = 0,
  pub readonly tries: Int = 0,
  // The pair of stars that was tried last.
  pub readonly latest: (StarId, StarId)? = none,
}
  claim @corners.size >= 2
  // Every match has one star for each corner, and none of them belongs to a constellation.
  claim every entry in @contest.entries {
    entry.stars.size == @corners.size and every star in entry.stars { not @free.taken.has(star) }
  }
  // The contest is decided by how alike each match's own stars are to this figure.
  claim every entry in @contest.entries { entry.likeness == likeness_of(@corners, entry.stars) }

pub fn Search.new(figure: Figure, take taken: Set<StarId>, take avoided: List<Circle>) -> Search {
  claim result.corners == figure.corners and identical(result.free.taken, old taken)

  Search { corners: figure.corners, free: FreeStars(taken), contest: Contest(), avoided }
}

pub fn Search.is_over(self) -> Bool { @swept >= sweep.size }

// Does the part of the search that begins from the next `count` stars. However the search is cut
// into parts, it finds the same match.
pub fn Search.advance(edit self, count: Size) {
  // It goes on looking for the same figure among the same stars, and forgets no match.
  claim identical(@corners, old @corners) and identical(@free, old @free)
  claim every entry in old @contest.entries { @contest.entries.has(entry) }

  for _ in 0..count {
    if @is_over() { return }
    @try_from(sweep[@swept])
    @swept += 1
    if @is_over() and not @avoided.is_empty() and @likeness_to_beat() < good_likeness {
      @avoided.clear()
      @swept = 0
    }
  }
}

fn Search.likeness_to_beat(self) -> fit.Likeness { @contest.leader?.likeness else 0 }

fn Search.try_from(edit self, first: StarId) {
  if @free.taken.has(first) { return }
  spread = fit.spread_of(@corners)
  for second in 0..sky.star_count {
    if not is_good_width(first, second) or second == first or @free.taken.has(second) { continue }
    if not @has_room(first, second) { continue }
    @tries += 1
    @latest = (first, second)
    stars = @follow(first, second, spread) else continue
    @contest.enter(Match(@corners, stars))
  }
}

fn is_good_width(first: StarId, second: StarId) -> Bool {
  squared = sky.position(first).squared_distance(sky.position(second))
  least_width * least_width <= squared <= greatest_width * greatest_width
}

// Where the figure is when its two widest corners are on these stars.
pub fn Search.pose_on(self, first: StarId, second: StarId) -> Pose {
  Fit.of(@corners[..2], [sky.position(first), sky.position(second)]).pose()
}

fn Search.has_room(self, first: StarId, second: StarId) -> Bool {
  if @avoided.is_empty() { return true }
  center = @pose_on(first, second).origin
  radius = sky.position(first).distance(sky.position(second)) / 2.0
  @avoided.all(other => other.center.distance(center) >= other.radius + radius)
}

// Finds stars for the other corners. It gives up once the match could neither beat the leader nor
// tie with it.
fn Search.follow(self, first: StarId, second: StarId, spread: F64) -> List<StarId>? {
  proved require first != second and not @free.taken.has(first) and not @free.taken.has(second)
  claim if result is some(found) {
    found.size == @corners.size
      and are_different(found)
      and every star in found { not @free.taken.has(star) }
  }

  var stars: List<StarId> = [first, second]
  var so_far = Fit.of(@corners[..2], [sky.position(first), sky.position(second)])
  for corner in @corners[2..] {
    star = try @free.nearest(so_far.pose().place(corner), stars)
    so_far.add(corner, sky.position(star))
    if so_far.best_likeness(spread) < @likeness_to_beat() { return none }
    stars.push(star)
  }

  stars
}
