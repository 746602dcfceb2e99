// Measures how nearly some stars have the shape of some corners, by least squares.
import ./geometry { Point, Pose }

// Running totals over pairs of a corner and its star. They're all that least squares needs, so a
// search can add one pair at a time.
pub type Fit {
  count: F64 = 0.0,
  corner_sum: Point = Point {},
  star_sum: Point = Point {},
  corner_squares: F64 = 0.0,
  star_squares: F64 = 0.0,
  dots: F64 = 0.0,
  crosses: F64 = 0.0,
}

pub fn Fit.new() -> Fit { Fit {} }

pub fn Fit.of(corners: [Point], stars: [Point]) -> Fit {
  require corners.size == stars.size

  var fit = Fit {}
  for i, corner in corners { fit.add(corner, stars[i]) }
  fit
}

pub fn Fit.add(edit self, corner: Point, star: Point) {
  @count += 1.0
  @corner_sum += corner
  @star_sum += star
  @corner_squares += corner.dot(corner)
  @star_squares += star.dot(star)
  @dots += corner.dot(star)
  @crosses += corner.cross(star)
}

// The sum of the squares of the corners' distances from their middle.
pub fn Fit.corner_spread(self) -> F64 { @corner_squares - @corner_sum.dot(@corner_sum) / @count }

fn Fit.star_spread(self) -> F64 { @star_squares - @star_sum.dot(@star_sum) / @count }

// Its direction is the best turn, and it's longer the more the two shapes agree.
fn Fit.agreement(self) -> Point {
  Point {
    x: @dots - @corner_sum.dot(@star_sum) / @count,
    y: @crosses - @corner_sum.cross(@star_sum) / @count,
  }
}

// The position, size and turn that bring the corners closest to their stars.
pub fn Fit.pose(self) -> Pose {
  Pose.pinning(@corner_sum / @count, @star_sum / @count, @agreement() / @corner_spread())
}

// The sum of the squares of the distances that are left, once the stars have been laid over the
// corners as well as they can be. Adding a pair never makes it smaller.
pub fn Fit.error(self) -> F64 {
  agreement = @agreement()
  max(@corner_spread() - agreement.dot(agreement) / @star_spread(), 0.0)
}

// At 95, a star typically misses its corner by 5% of a corner's typical distance from the middle.
// A percent is about the width of the pen, so fits that round to the same one are equally close.
pub type Likeness = Int where 0 <= it <= 100

pub fn Fit.likeness(self) -> Likeness {
  (100.0 * (1.0 - (@error() / @corner_spread()).sqrt())).round().to_int_clamped(0, 100)
}

// The greatest error that still rounds to this likeness, for corners that have this spread.
pub fn error_limit(likeness: Likeness, corner_spread: F64) -> F64 {
  miss = (100.5 - F64(likeness)) / 100.0
  miss * miss * corner_spread
}
