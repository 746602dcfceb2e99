// Why no change that could better a match is passed over.
part of polish

spec fn differ_once_at_most(stars: [StarId], others: [StarId]) -> Bool {
  stars.size == others.size and every j in 0..stars.size {
    every i in 0..j { stars[i] == others[i] or stars[j] == others[j] }
  }
}

// The match is `from` with an allowed star at this corner.
spec fn is_change(
  corner: Int,
  from: [StarId],
  changed: Match,
  figure: Figure,
  taken: Set<StarId>,
  avoided: [Circle],
) -> Bool {
  differ_only_at(corner, changed.stars, from)
    and is_allowed(changed.stars, figure, taken, avoided)
    and changed.likeness == likeness_of(figure.corners, changed.stars)
}

// Giving this corner one of the first `count` stars can't beat `best`.
spec fn has_tried(
  corner: Int,
  count: Int,
  from: [StarId],
  best: Match,
  figure: Figure,
  taken: Set<StarId>,
  avoided: [Circle],
) -> Bool {
  require 0 <= corner < from.size

  every changed: List<StarId> {
    if differ_only_at(corner, changed, from)
        and changed[corner] < count
        and is_allowed(changed, figure, taken, avoided) {
      cannot_beat(changed, figure.corners, best)
    }
  }
}

proof fn only_one_change(corner: Int, stars: [StarId], from: [StarId]) {
  require 0 <= corner < from.size, differ_only_at(corner, stars, from)
  claim every changed: List<StarId> {
    if differ_only_at(corner, changed, from) and changed[corner] == stars[corner] {
      changed == stars
    }
  }
}

proof fn ends_no_better(corner: Int, stars: [StarId], from: [StarId], corners: [Point]) {
  require 0 <= corner < corners.size, from.size == corners.size, differ_only_at(corner, stars, from)

  spec earlier = Fit.of(corners[..corner], from[..corner].map(sky.position))
  claim likeness_of(corners, stars)
    <= earlier.plus(corners[corner], sky.position(stars[corner]))
      .best_likeness(fit.spread_of(corners))

  fit.ignores_the_rest(
    corners[..corner],
    corners,
    from[..corner].map(sky.position),
    stars.map(sky.position),
    corner,
  )
  fit.never_recovers(corners, stars.map(sky.position), corner + 1)
}
