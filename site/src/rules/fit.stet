// Measures how nearly some stars have the shape of some corners, by least squares.
import ./geometry { Point, Pose }

part proofs/fit

// Running totals over pairs of a corner and its star. They're all that least squares needs, so a
// search can add one pair at a time.
pub type Fit {
  count: F64 = 0.0,
  corner_sum: Point = Point {},
  star_sum: Point = Point {},
  corner_squares: F64 = 0.0,
  star_squares: F64 = 0.0,
  dots: F64 = 0.0,
  crosses: F64 = 0.0,
  // The sum of the squares of the distances that are left, once the stars have been laid over the
  // corners as well as they can be.
  error: F64 = 0.0,
}
  claim not (@error < 0.0)

pub fn Fit.new() -> Fit { Fit {} }

pub fn Fit.of(corners: [Point], stars: [Point]) -> Fit {
  require corners.size == stars.size
  claim identical(result, first_pairs(corners, stars, corners.size))

  var fit = Fit {}
  for i, corner in corners { fit.add(corner, stars[i]) }
  fit
}

// The fit of the first `count` corners to their stars.
pub spec fn first_pairs(corners: [Point], stars: [Point], count: Int) -> Fit {
  require 0 <= count <= corners.size, count <= stars.size

  if count == 0 { return Fit {} }
  first_pairs(corners, stars, count - 1).plus(corners[count - 1], stars[count - 1])
}

pub fn Fit.plus(self, corner: Point, star: Point) -> Fit {
  var next = copy self
  next.add(corner, star)
  next
}

pub fn Fit.add(edit self, corner: Point, star: Point) {
  @count += 1.0
  @corner_sum += corner
  @star_sum += star
  @corner_squares += corner.dot(corner)
  @star_squares += star.dot(star)
  @dots += corner.dot(star)
  @crosses += corner.cross(star)

  // In exact arithmetic another pair never lessens the error. The search relies on that, so
  // rounding isn't allowed to either.
  if @count > 1.0 { @error = max(@error, @least_squares()) }
}

// The sum of the squares of the corners' distances from their middle.
pub fn Fit.corner_spread(self) -> F64 { @corner_squares - @corner_sum.dot(@corner_sum) / @count }

fn Fit.star_spread(self) -> F64 { @star_squares - @star_sum.dot(@star_sum) / @count }

// Its direction is the best turn, and it's longer the more the two shapes agree.
fn Fit.agreement(self) -> Point {
  Point {
    x: @dots - @corner_sum.dot(@star_sum) / @count,
    y: @crosses - @corner_sum.cross(@star_sum) / @count,
  }
}

// The position, size and turn that bring the corners closest to their stars.
pub fn Fit.pose(self) -> Pose {
  Pose.pinning(@corner_sum / @count, @star_sum / @count, @agreement() / @corner_spread())
}

fn Fit.least_squares(self) -> F64 {
  agreement = @agreement()
  @corner_spread() - agreement.dot(agreement) / @star_spread()
}

// At 95, a star typically misses its corner by 5% of a corner's typical distance from the middle.
// A percent is about the width of the pen, so fits that round to the same one are equally close.
pub type Likeness = Int where 0 <= it <= 100

pub fn Fit.likeness(self) -> Likeness { @best_likeness(@corner_spread()) }

// The best that these pairs can lead to, if all the figure's corners have this spread.
pub fn Fit.best_likeness(self, whole_spread: F64) -> Likeness { percent(@error, whole_spread) }

// The extra half rounds it to the nearest.
fn percent(error: F64, spread: F64) -> Likeness {
  (100.5 - 100.0 * (error / spread).sqrt()).to_int_clamped(0, 100)
}

pub fn spread_of(corners: [Point]) -> F64 { Fit.of(corners, corners).corner_spread() }

// However the other corners are placed, a fit ends no better than its first pairs promised.
pub proof fn never_recovers(corners: [Point], stars: [Point], count: Int) {
  require corners.size == stars.size, 0 <= count <= corners.size
  claim Fit.of(corners, stars).likeness()
    <= first_pairs(corners, stars, count).best_likeness(spread_of(corners))

  corners_ignore_stars(corners, stars, corners, corners.size)
  only_worsens(corners, stars, count, corners.size, spread_of(corners))
}

pub proof fn ignores_the_rest(
  corners: [Point],
  other_corners: [Point],
  stars: [Point],
  other_stars: [Point],
  count: Int,
) {
  require 0 <= count <= corners.size,
    count <= other_corners.size,
    count <= stars.size,
    count <= other_stars.size
  require every i in 0..count {
    identical(corners[i], other_corners[i]) and identical(stars[i], other_stars[i])
  }

  claim identical(
    first_pairs(corners, stars, count),
    first_pairs(other_corners, other_stars, count),
  )

  if count > 0 {
    ignores_the_rest(corners, other_corners, stars, other_stars, count - 1)
  }
}
