// The search gives each corner its nearest star, though another may make a closer fit, or one as
// close and brighter. This changes a match's stars one at a time, for as long as that betters it.
import ./anchors
import ./candidates { cannot_beat, differ_only_at, is_allowed, no_change_beats }
import ./figure { Figure }
import ./fit { Fit }
import ./geometry { Circle, Point }
import ./inking
import ./matches { Match, are_different, likeness_of }
import ./sky { StarId }

part proofs/polish

// The match has to stay clear of all of `avoided`.
pub fn polished(start: Match, figure: Figure, taken: Set<StarId>, avoided: [Circle]) -> Match {
  proved require is_allowed(start.stars, figure, taken, avoided)
  proved require start.likeness == likeness_of(figure.corners, start.stars)
  claim is_allowed(result.stars, figure, taken, avoided)
  claim result.likeness == likeness_of(figure.corners, result.stars)
  claim cannot_beat(start.stars, figure.corners, result)
  claim no_change_beats(result.stars, result, figure, taken, avoided)
  claim terminates

  var best = copy start
  loop {
    decreases (100 - best.likeness, 100 * figure.corners.size - best.brightness)

    next = best_change(best, figure, taken, avoided)
    if not next.beats(best) { return best }
    best = next
  }
}

// The closest and then the brightest match that's one change away, or this one if none is better.
// A tie goes to the earliest corner, and then to the star with the lowest number.
fn best_change(from: Match, figure: Figure, taken: Set<StarId>, avoided: [Circle]) -> Match {
  proved require is_allowed(from.stars, figure, taken, avoided)
  proved require from.likeness == likeness_of(figure.corners, from.stars)
  claim is_allowed(result.stars, figure, taken, avoided)
  claim result.likeness == likeness_of(figure.corners, result.stars)
  claim differ_once_at_most(result.stars, from.stars)
  claim no_change_beats(from.stars, result, figure, taken, avoided)

  var best = copy from
  for corner in 0..figure.corners.size {
    invariant is_allowed(best.stars, figure, taken, avoided)
    invariant best.likeness == likeness_of(figure.corners, best.stars)
    invariant not from.beats(best)
    invariant differ_once_at_most(best.stars, from.stars)
    invariant every done in 0..corner {
      has_tried(done, sky.star_count, from.stars, best, figure, taken, avoided)
    }

    best = try_corner(corner, from.stars, best, figure, taken, avoided)
  }

  best
}

// Gives this corner each star in turn, and returns the best of those matches and `leader`.
fn try_corner(
  corner: Int,
  from: [StarId],
  leader: Match,
  figure: Figure,
  taken: Set<StarId>,
  avoided: [Circle],
) -> Match {
  proved require 0 <= corner < figure.corners.size and from.size == figure.corners.size >= 2
  claim identical(result, leader)
    or (result.beats(leader) and is_change(corner, from, result, figure, taken, avoided))
  claim has_tried(corner, sky.star_count, from, result, figure, taken, avoided)

  spread = fit.spread_of(figure.corners)
  earlier = Fit.of(figure.corners[..corner], from[..corner].map(sky.position))
  var best = copy leader
  var stars = from.list()
  for star in 0..sky.star_count {
    invariant differ_only_at(corner, stars, from)
    invariant identical(best, leader)
      or (best.beats(leader) and is_change(corner, from, best, figure, taken, avoided))
    invariant has_tried(corner, star, from, best, figure, taken, avoided)

    stars[corner] = star
    proof only_one_change(corner, stars, from)

    // Most stars are so far off that the later corners couldn't make up for it.
    proof ends_no_better(corner, stars, from, figure.corners)
    if earlier.plus(figure.corners[corner], sky.position(star)).best_likeness(spread)
        < best.likeness {
      continue
    }

    best = better_match(stars, best, figure, taken, avoided) else continue
  }

  best
}

// It's none unless these stars are allowed, and beat `best`.
fn better_match(
  stars: [StarId],
  best: Match,
  figure: Figure,
  taken: Set<StarId>,
  avoided: [Circle],
) -> Match? {
  proved require stars.size == figure.corners.size >= 2
  claim (result is not none)
    == (is_allowed(stars, figure, taken, avoided) and not cannot_beat(stars, figure.corners, best))
  claim if result is some(it) {
    it.stars == stars and it.likeness == likeness_of(figure.corners, stars)
  }

  if not anchors.is_good_width(stars[0], stars[1]) { return none }
  if not anchors.keep_clear(stars[0], stars[1], figure.corners, avoided) { return none }
  if not are_different(stars) or stars.any(star => taken.has(star)) { return none }
  changed = Match(figure.corners, stars)
  if changed.beats(best) and inking.stays_in_sky(figure, stars) { changed } else { none }
}
