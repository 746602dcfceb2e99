// Why the search passes over no candidate that could win.
part of search

// The build works this out.
const is_sweep_whole: Bool = has_every_star(sweep)

fn has_every_star(stars: [StarId]) -> Bool {
  claim if result {
    every star: StarId { stars.has(star) }
  }

  var seen = List.filled(sky.star_count, false)
  for star in stars {
    invariant seen.size == sky.star_count and every it: StarId {
      if seen[it] { stars.has(it) }
    }

    seen[star] = true
  }

  seen.all(it => it)
}

proof fn sweep_misses_no_star() {
  claim every star: StarId { sweep.has(star) }

  prove is_sweep_whole
}

// These stars can't beat the leader, or they cross the rim and the search knows that some do.
spec fn Search.has_ruled_out(self, stars: [StarId]) -> Bool {
  require stars.size == @figure.corners.size

  cannot_beat(stars, @figure.corners, @contest.leader)
    or (@has_met_rim and not is_in_sky(stars, @figure))
}

// No candidate that begins with `first`, and then one of the first `count` stars, could take the
// lead.
spec fn Search.has_tried(self, first: StarId, count: Int) -> Bool {
  every stars: List<StarId> {
    if is_candidate(stars, @figure.corners, @free.taken)
        and stars[0] == first
        and stars[1] < count
        and (not @is_first_sweep or is_clear(stars[0], stars[1], @figure.corners, @others)) {
      @has_ruled_out(stars)
    }
  }
}

// These are the right stars for the first few corners, and no candidate that begins with the same
// two has any others.
spec fn is_begun(stars: [StarId], corners: [Point], taken: Set<StarId>) -> Bool {
  opaque

  2 <= stars.size <= corners.size
    and every i in 2..stars.size {
      free_stars.is_nearest(stars[i], candidates.aim(stars, corners, i), taken, stars[..i])
    }
    and every whole: List<StarId> {
      if is_rival(whole, stars, corners, taken) { whole[..stars.size] == stars }
    }
}

spec fn is_rival(whole: [StarId], stars: [StarId], corners: [Point], taken: Set<StarId>) -> Bool {
  stars.size >= 2
    and is_candidate(whole, corners, taken)
    and whole[0] == stars[0]
    and whole[1] == stars[1]
}

spec fn fit_so_far(stars: [StarId], corners: [Point]) -> Fit {
  require stars.size <= corners.size

  fit.first_pairs(corners, stars.map(sky.position), stars.size)
}

proof fn begins(stars: [StarId], corners: [Point], taken: Set<StarId>) {
  require stars.size == 2, corners.size >= 2

  spec anchors = [sky.position(stars[0]), sky.position(stars[1])]
  claim is_begun(stars, corners, taken)
  claim identical(fit_so_far(stars, corners), fit.first_pairs(corners[..2], anchors, 2))

  fit.ignores_the_rest(corners[..2], corners, anchors, stars.map(sky.position), 2)
}

proof fn is_finished(stars: [StarId], corners: [Point], taken: Set<StarId>) {
  require is_begun(stars, corners, taken), stars.size == corners.size
  require can_anchor(stars[0], stars[1], taken)
  claim is_candidate(stars, corners, taken)
  claim every whole: List<StarId> {
    if is_rival(whole, stars, corners, taken) { whole == stars }
  }
}

proof fn same_aim(stars: [StarId], others: [StarId], corners: [Point], count: Int) {
  require 0 <= count < corners.size, count <= stars.size, count <= others.size
  require stars[..count] == others[..count]
  claim identical(candidates.aim(stars, corners, count), candidates.aim(others, corners, count))

  fit.ignores_the_rest(corners, corners, stars.map(sky.position), others.map(sky.position), count)
}

proof fn next_is_forced(stars: [StarId], corners: [Point], taken: Set<StarId>) {
  require is_begun(stars, corners, taken), stars.size < corners.size
  claim every whole: List<StarId> {
    if is_rival(whole, stars, corners, taken) {
      free_stars.is_nearest(
        whole[stars.size],
        candidates.aim(stars, corners, stars.size),
        taken,
        stars,
      )
    }
  } by {
    same_aim(stars, whole, corners, stars.size)
  }
}

proof fn goes_on(before: [StarId], stars: [StarId], corners: [Point], taken: Set<StarId>) {
  require is_begun(before, corners, taken),
    stars.size == before.size + 1,
    stars.size <= corners.size
  require stars[..before.size] == before
  require every star: StarId {
    (star == stars[before.size])
      == free_stars.is_nearest(star, candidates.aim(before, corners, before.size), taken, before)
  }

  claim is_begun(stars, corners, taken)
  claim identical(
    fit.first_pairs(corners, stars.map(sky.position), before.size),
    fit_so_far(before, corners),
  )

  fit.ignores_the_rest(
    corners,
    corners,
    before.map(sky.position),
    stars.map(sky.position),
    before.size,
  )
  next_is_forced(before, corners, taken)
  prove every i in 2..stars.size {
    free_stars.is_nearest(stars[i], candidates.aim(stars, corners, i), taken, stars[..i])
  } by {
    same_aim(before, stars, corners, i)
  }
}

proof fn ends_no_better(stars: [StarId], corners: [Point], taken: Set<StarId>) {
  require is_begun(stars, corners, taken)
  claim every whole: List<StarId> {
    if is_rival(whole, stars, corners, taken) {
      likeness_of(corners, whole)
        <= fit_so_far(stars, corners).best_likeness(fit.spread_of(corners))
    }
  } by {
    prove whole[..stars.size] == stars
    fit.ignores_the_rest(
      corners,
      corners,
      stars.map(sky.position),
      whole.map(sky.position),
      stars.size,
    )
    fit.never_recovers(corners, whole.map(sky.position), stars.size)
  }
}
