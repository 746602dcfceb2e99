// What the search chooses among, as README.md says it. None of this runs. The search's claims are
// stated in these terms, so it has no grid, no order and no giving up, and spells out its numbers.
import ./figure { Figure }
import ./fit
import ./free_stars { is_nearest }
import ./geometry { Circle, Point }
import ./inking { Inking }
import ./matches { Match, are_different, likeness_of }
import ./sky { StarId }

// The two widest corners are on free stars that are 190 to 330 apart, and each other corner is on
// the nearest free star to where the corners before it say that it should be.
pub spec fn is_candidate(stars: [StarId], corners: [Point], taken: Set<StarId>) -> Bool {
  stars.size == corners.size
    and stars.size >= 2
    and can_anchor(stars[0], stars[1], taken)
    and every i in 2..stars.size {
      is_nearest(stars[i], aim(stars, corners, i), taken, stars[..i])
    }
}

pub spec fn can_anchor(first: StarId, second: StarId, taken: Set<StarId>) -> Bool {
  spec squared = sky.position(first).squared_distance(sky.position(second))
  first != second
    and not taken.has(first)
    and not taken.has(second)
    and 190.0 * 190.0 <= squared <= 330.0 * 330.0
}

pub spec fn aim(stars: [StarId], corners: [Point], corner: Int) -> Point {
  opaque

  require 0 <= corner < corners.size, corner <= stars.size

  fit.first_pairs(corners, stars.map(sky.position), corner).pose().place(corners[corner])
}

// Bent over these stars, every point of the drawing is within 1000 of the middle of the sky.
pub spec fn is_in_sky(stars: [StarId], figure: Figure) -> Bool {
  opaque

  every path in Inking.over(figure, stars).strokes() {
    every point in path { point.length() <= 1000.0 }
  }
}

// A circle as wide as the figure, about its middle, cuts into none of the others.
pub spec fn is_clear(first: StarId, second: StarId, corners: [Point], others: [Circle]) -> Bool {
  opaque

  require corners.size >= 2

  spec center =
    fit.first_pairs(corners[..2], [sky.position(first), sky.position(second)], 2).pose().origin
  spec radius = sky.position(first).distance(sky.position(second)) / 2.0
  every other in others { other.center.distance(center) >= other.radius + radius }
}

// Open sky has a candidate that's 85% alike, and doesn't cross the rim.
pub spec fn has_good_open_sky(figure: Figure, taken: Set<StarId>, others: [Circle]) -> Bool {
  any stars: List<StarId> {
    is_candidate(stars, figure.corners, taken)
      and is_in_sky(stars, figure)
      and is_clear(stars[0], stars[1], figure.corners, others)
      and likeness_of(figure.corners, stars) >= 85
  }
}

// A candidate that crosses the rim never counts, and one among the other constellations counts only
// if open sky has no good one.
pub spec fn is_eligible(
  stars: [StarId],
  figure: Figure,
  taken: Set<StarId>,
  others: [Circle],
) -> Bool {
  is_candidate(stars, figure.corners, taken)
    and is_in_sky(stars, figure)
    and (is_clear(stars[0], stars[1], figure.corners, others)
      or not has_good_open_sky(figure, taken, others))
}

// These stars are no closer a fit than the winner, and if they're as close, they're no brighter.
pub spec fn cannot_beat(stars: [StarId], corners: [Point], winner: Match?) -> Bool {
  require stars.size == corners.size

  winner is some(best)
    and likeness_of(corners, stars) <= best.likeness
    and if likeness_of(corners, stars) == best.likeness {
      stars.sum(star => sky.stars[star].brightness) <= best.brightness
    }
}

// What a change has to leave true: each corner has a free star of its own, the two widest are 190
// to 330 apart, and the figure is in the sky and clear of the circles that it has to avoid.
pub spec fn is_allowed(
  stars: [StarId],
  figure: Figure,
  taken: Set<StarId>,
  avoided: [Circle],
) -> Bool {
  stars.size == figure.corners.size
    and stars.size >= 2
    and are_different(stars)
    and every star in stars { not taken.has(star) }
    and can_anchor(stars[0], stars[1], taken)
    and is_clear(stars[0], stars[1], figure.corners, avoided)
    and is_in_sky(stars, figure)
}

// Every corner but this one has the same star in both.
pub spec fn differ_only_at(corner: Int, stars: [StarId], others: [StarId]) -> Bool {
  stars.size == others.size and every i in 0..stars.size { i == corner or stars[i] == others[i] }
}

// No allowed change to one of these stars gives a closer fit than `best`, or one that's as close
// and brighter. The new star may be anywhere in the sky.
pub spec fn no_change_beats(
  stars: [StarId],
  best: Match,
  figure: Figure,
  taken: Set<StarId>,
  avoided: [Circle],
) -> Bool {
  every corner in 0..figure.corners.size {
    every changed: List<StarId> {
      if differ_only_at(corner, changed, stars) and is_allowed(changed, figure, taken, avoided) {
        cannot_beat(changed, figure.corners, best)
      }
    }
  }
}
