test "the nearest free star is the one that a look at every star finds" {
  taken = Set.of(List.filled_by(800, i => StarId(i * 3)))
  free = FreeStars(taken)
  for step in 0..600 {
    // The spiral ends beyond the rim, where there's no star in reach.
    point = geometry.polar(F64(step) * 1.8, F64(step))
    in_reach = List
      .filled_by(sky.star_count, i => StarId(i))
      .filter(star => not taken.has(star) and sky.position(star).distance(point) < reach)
      .sorted_by(star => sky.position(star).distance(point))
    expect free.nearest(point, []) == in_reach.first()
    if in_reach.first() is some(first) { expect free.nearest(point, [first]) == in_reach.get(1) }
  }
}
