// Searches the sky for a figure. Putting its two widest corners on a pair of stars settles its
// position, size and turn, so the search tries every pair that's a suitable distance apart. Each
// further corner then takes the nearest free star to where the corners so far say it should be.
// A fit that would cross the sky's rim is turned down. Last, the winner is polished.
import ./anchors { is_good_width }
import ./candidates {
  can_anchor, cannot_beat, is_allowed, is_candidate, is_clear, is_eligible, is_in_sky,
  no_change_beats,
}
import ./figure { Figure }
import ./fit { Fit }
import ./free_stars { FreeStars }
import ./geometry { Circle, Point, Pose }
import ./inking
import ./matches { Contest, Match, are_different, likeness_of }
import ./polish
import ./sky { StarId }

part proofs/search

// A figure keeps clear of the others, unless open sky has no match that's this good.
pub const good_likeness = 85

// The search goes round the sky like the hand of a clock, so that it can be watched.
const sweep =
  List.filled_by(sky.star_count, star => StarId(star)).sorted_by(star => sky.position(star).angle())

pub type Search {
  pub readonly figure: Figure,
  pub readonly free: FreeStars,
  pub readonly contest: Contest,
  // The other constellations. The first sweep keeps clear of them, and a second doesn't.
  pub readonly others: List<Circle>,
  is_first_sweep: Bool = true,
  swept: Size = 0,
  pub readonly tries: Int = 0,
  // The pair of stars that was tried last.
  pub readonly latest: (StarId, StarId)? = none,
  // Whether a fit has been turned down for crossing the rim.
  pub readonly has_met_rim: Bool = false,
}
  claim if @has_met_rim {
    any stars: List<StarId> { is_candidate(stars, @figure.corners, @free.taken) }
  }
  // Every match has one star for each corner, and none of them belongs to a constellation.
  claim every entry in @contest.entries {
    entry.stars.size == @figure.corners.size
      and every star in entry.stars { not @free.taken.has(star) }
  }
  // The contest is decided by how alike each match's own stars are to this figure.
  claim every entry in @contest.entries {
    entry.likeness == likeness_of(@figure.corners, entry.stars)
  }
  // Only a candidate that's in the sky is entered, and in the first sweep only one in open sky.
  claim every entry in @contest.entries {
    is_candidate(entry.stars, @figure.corners, @free.taken)
      and is_in_sky(entry.stars, @figure)
      and if @is_first_sweep {
        is_clear(entry.stars[0], entry.stars[1], @figure.corners, @others)
      }
  }
  // Nothing that this sweep has passed could take the lead.
  claim @swept <= sweep.size and every stars: List<StarId> {
    if is_candidate(stars, @figure.corners, @free.taken)
        and sweep[..@swept].has(stars[0])
        and (not @is_first_sweep or is_clear(stars[0], stars[1], @figure.corners, @others)) {
      @has_ruled_out(stars)
    }
  }
  // There's a second sweep only if it's needed, and always if it is.
  claim if not @is_first_sweep {
    not candidates.has_good_open_sky(@figure, @free.taken, @others)
  }
  claim if @is_first_sweep and @swept == sweep.size and not @others.is_empty() {
    @contest.leader is some(leader) and leader.likeness >= 85
  }

pub fn Search.new(figure: Figure, take taken: Set<StarId>, take others: List<Circle>) -> Search {
  claim identical(result.figure, figure) and identical(result.free.taken, old taken)
  claim identical(result.others, old others)

  Search { figure, free: FreeStars(taken), contest: Contest(), others }
}

pub fn Search.is_over(self) -> Bool { @swept >= sweep.size }

// The closest of all the eligible fits, and of those the brightest. It's none only if there are
// none.
pub fn Search.winner(self) -> Match? {
  require @is_over()
  claim if result is some(best) {
    is_eligible(best.stars, @figure, @free.taken, @others)
      and best.likeness == likeness_of(@figure.corners, best.stars)
  }

  claim every stars: List<StarId> {
    if is_eligible(stars, @figure, @free.taken, @others) {
      cannot_beat(stars, @figure.corners, result)
    }
  }

  // Whatever counts as eligible, the winner leaves no corner bare and robs no constellation.
  claim if result is some(best) {
    best.stars.size == @figure.corners.size
      and every star in best.stars { not @free.taken.has(star) }
  }

  // A child is never turned away while the figure has somewhere to go. The rim is to blame if there
  // are stars for the figure, and otherwise there are too few.
  claim if result is none {
    every stars: List<StarId> {
      not (is_candidate(stars, @figure.corners, @free.taken) and is_in_sky(stars, @figure))
    }
  }

  claim if result is none {
    @has_met_rim == any stars: List<StarId> { is_candidate(stars, @figure.corners, @free.taken) }
  }

  proof sweep_misses_no_star()
  @contest.leader
}

// What's shown: the winner, after every change of one star that betters it.
pub fn Search.find(self) -> Match? {
  require @is_over()
  claim (result is none) == (@winner() is none)

  // It keeps clear of the others if the winner did, and no allowed change could better it.
  claim if result is some(best) and @winner() is some(winner) {
    spec avoided = if is_clear(winner.stars[0], winner.stars[1], @figure.corners, @others) {
      @others
    } else {
      []
    }

    is_allowed(best.stars, @figure, @free.taken, avoided)
      and no_change_beats(best.stars, best, @figure, @free.taken, avoided)
      and best.likeness == likeness_of(@figure.corners, best.stars)
  }

  // The changes never cost a child a better fit that the search had found.
  claim every stars: List<StarId> {
    if is_eligible(stars, @figure, @free.taken, @others) {
      cannot_beat(stars, @figure.corners, result)
    }
  }

  // Whatever changes are allowed, they leave no corner bare and rob no constellation.
  claim if result is some(best) {
    best.stars.size == @figure.corners.size
      and every star in best.stars { not @free.taken.has(star) }
  }

  // No part of a new figure is off the chart, wherever its corners are.
  claim if result is some(best) { is_in_sky(best.stars, @figure) }

  winner = try @winner()
  is_in_open_sky = anchors.keep_clear(winner.stars[0], winner.stars[1], @figure.corners, @others)
  polish.polished(winner, @figure, @free.taken, if is_in_open_sky { @others } else { [] })
}

// Does the part of the search that begins from the next `count` stars. However the search is cut
// into parts, it finds the same match.
pub fn Search.advance(edit self, count: Size) {
  // It goes on looking for the same figure among the same stars, and forgets no match.
  claim identical(@figure, old @figure) and identical(@free, old @free)
  claim identical(@others, old @others)
  claim every entry in old @contest.entries { @contest.entries.has(entry) }

  for _ in 0..count {
    invariant every entry in old @contest.entries { @contest.entries.has(entry) }

    if @is_over() { return }
    @try_from(sweep[@swept])
    @move_on()
  }
}

fn Search.move_on(edit self) {
  proved require @swept < sweep.size and @has_tried(sweep[@swept], sky.star_count)

  needs_another = @is_first_sweep and not @others.is_empty() and @likeness_to_beat() < good_likeness
  proof sweep_misses_no_star()
  @swept += 1
  if @swept == sweep.size and needs_another { (@is_first_sweep, @swept) = (false, 0) }
}

fn Search.likeness_to_beat(self) -> fit.Likeness { @contest.leader?.likeness else 0 }

fn Search.try_from(edit self, first: StarId) {
  claim @has_tried(first, sky.star_count)
  claim every entry in old @contest.entries { @contest.entries.has(entry) }

  if @free.taken.has(first) { return }
  spread = fit.spread_of(@figure.corners)
  for second in 0..sky.star_count {
    invariant @has_tried(first, second)

    if not is_good_width(first, second) or second == first or @free.taken.has(second) { continue }
    if not @has_room(first, second) { continue }
    @tries += 1
    @latest = (first, second)
    stars = @follow(first, second, spread) else continue
    entry = Match(@figure.corners, stars)
    if @contest.leader is some(leader) and not entry.beats(leader) { continue }
    if inking.stays_in_sky(@figure, stars) { @contest.enter(entry) } else { @has_met_rim = true }
  }
}

// Where the figure is when its two widest corners are on these stars.
pub fn Search.pose_on(self, first: StarId, second: StarId) -> Pose {
  anchors.pose(first, second, @figure.corners)
}

fn Search.has_room(self, first: StarId, second: StarId) -> Bool {
  claim result == (not @is_first_sweep or is_clear(first, second, @figure.corners, @others))

  not @is_first_sweep or anchors.keep_clear(first, second, @figure.corners, @others)
}

// Finds stars for the other corners. It gives up once the match could neither beat the leader nor
// tie with it.
fn Search.follow(self, first: StarId, second: StarId, spread: F64) -> List<StarId>? {
  proved require can_anchor(first, second, @free.taken)
  proved require identical(spread, fit.spread_of(@figure.corners))
  claim if result is some(found) {
    found.size == @figure.corners.size
      and are_different(found)
      and every star in found { not @free.taken.has(star) }
  }

  claim if result is some(found) {
    is_candidate(found, @figure.corners, @free.taken) and found[..2] == [first, second]
  }

  claim every whole: List<StarId> {
    if is_candidate(whole, @figure.corners, @free.taken)
        and whole[0] == first
        and whole[1] == second {
      result == whole or likeness_of(@figure.corners, whole) < @likeness_to_beat()
    }
  }

  var stars: List<StarId> = [first, second]
  var so_far = Fit.of(@figure.corners[..2], [sky.position(first), sky.position(second)])
  proof begins(stars, @figure.corners, @free.taken)
  for done, corner in @figure.corners[2..] {
    invariant stars.size == done + 2 and stars[0] == first and stars[1] == second
    invariant identical(so_far, fit_so_far(stars, @figure.corners))
      and is_begun(stars, @figure.corners, @free.taken)

    proof next_is_forced(stars, @figure.corners, @free.taken)
    star = try @free.nearest(so_far.pose().place(corner), stars)
    spec before = stars
    stars.push(star)
    so_far.add(corner, sky.position(star))
    proof goes_on(before, stars, @figure.corners, @free.taken)
    prove identical(so_far, fit_so_far(stars, @figure.corners))
    proof ends_no_better(stars, @figure.corners, @free.taken)
    if so_far.best_likeness(spread) < @likeness_to_beat() { return none }
  }

  proof is_finished(stars, @figure.corners, @free.taken)
  stars
}
