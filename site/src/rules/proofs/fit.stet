// The lemmas behind `never_recovers`.
part of fit

proof fn corners_ignore_stars(corners: [Point], stars: [Point], others: [Point], count: Int) {
  require 0 <= count <= corners.size, stars.size == corners.size, others.size == corners.size

  spec a = first_pairs(corners, stars, count)
  spec b = first_pairs(corners, others, count)
  claim identical(
    (a.count, a.corner_sum, a.corner_squares),
    (b.count, b.corner_sum, b.corner_squares),
  )

  if count > 0 { corners_ignore_stars(corners, stars, others, count - 1) }
}

proof fn only_worsens(corners: [Point], stars: [Point], early: Int, late: Int, spread: F64) {
  require 0 <= early <= late <= corners.size, stars.size == corners.size
  claim first_pairs(corners, stars, late).best_likeness(spread)
    <= first_pairs(corners, stars, early).best_likeness(spread)

  if early < late {
    only_worsens(corners, stars, early, late - 1, spread)
    spec before = first_pairs(corners, stars, late - 1)
    spec after = first_pairs(corners, stars, late)
    more_error_is_worse(before.error, after.error, spread)
  }
}

// This is about floats as they're really rounded, and `more` may be a NaN.
proof fn more_error_is_worse(less: F64, more: F64, spread: F64) {
  require 0.0 <= less <= more or more.is_nan()
  claim percent(more, spread) <= percent(less, spread)

  if not (more / spread >= 0.0) or spread == 0.0 {
    prove percent(more, spread) == 0
  } else if spread > 0.0 {
    prove 0.0 <= less / spread <= more / spread
    prove (less / spread).sqrt() <= (more / spread).sqrt()
    prove 100.5 - 100.0 * (more / spread).sqrt() <= 100.5 - 100.0 * (less / spread).sqrt()
  } else {
    prove spread < 0.0
    prove less / spread >= more / spread
    prove less / spread == 0.0
  }
}
