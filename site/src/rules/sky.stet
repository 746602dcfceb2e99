// The sky is a disc of invented stars. They're a constant, worked out when the page is built, so
// nothing that runs can add one or move one. Everything else refers to a star by its number.
import random
import ./geometry { Point }

pub const radius = 1000.0
pub const star_count = 2600

// Saved constellations name their stars by number, so a change to any of this would scramble them.
const seed = 1729
const least_gap = 9.0

pub type StarId = Int where 0 <= it < star_count
pub type Brightness = Int where 1 <= it <= 100

pub data Star { position: Point, brightness: Brightness }
  where position.x.abs() <= radius and position.y.abs() <= radius

pub const stars: [Star; star_count] = scatter()

pub fn position(star: StarId) -> Point { stars[star].position }
pub fn brightness(star: StarId) -> Int { stars[star].brightness }

// The line down the middle of the Milky Way.
pub fn milky_way(x: F64) -> Point { Point { x, y: 0.55 * x + x * x / 3200.0 - 170.0 } }

fn scatter() -> [Star; star_count] {
  var rng = random.new(seed)
  var scattered = [Star { position: Point {}, brightness: 1 }; star_count]
  var count = 0
  while count < star_count {
    spot = Point { x: F64(rng.between(-1000, 1000)), y: F64(rng.between(-1000, 1000)) }
    if spot.length() > radius - least_gap or not rng.chance(density(spot)) { continue }
    if scattered[..count].any(star => are_crowded(star.position, spot)) { continue }

    // As in the real sky, there are a few bright stars and a great many faint ones.
    scattered[count] = Star { position: spot, brightness: 4200 / (count + 42) }
    count += 1
  }

  scattered
}

fn are_crowded(a: Point, b: Point) -> Bool { a.squared_distance(b) < least_gap * least_gap }

// Stars are a little thicker in the Milky Way.
fn density(spot: Point) -> F64 {
  if (spot.y - milky_way(spot.x).y).abs() < 170.0 { 1.0 } else { 0.7 }
}

// The class that an atlas gives a star, from 1 for the brightest to 6 for the faintest.
pub table magnitude(light: Int) -> Int {
  60..=100 => 1
  30..=59  => 2
  14..=29  => 3
  7..=13   => 4
  3..=6    => 5
  else     => 6
}

const first_syllables = [
  "Al", "Bel", "Cor", "Dun", "Esh", "Fen", "Gal", "Hal", "Ith", "Kes", "Lum", "Mir", "Nov", "Or",
  "Sel", "Thal", "Vel",
]

const middle_syllables = [
  "a", "e", "i", "o", "ara", "eli", "ino", "una", "ado", "emi", "ora", "u", "ia",
]

const last_syllables = ["b", "dor", "k", "tis", "m", "n", "ne", "ph", "ra", "s", "th", "x"]

// The three lists' sizes have no common factor, so no two stars get the same three syllables.
pub fn name(star: StarId) -> Text {
  first = first_syllables[star % first_syllables.size]
  middle = middle_syllables[star % middle_syllables.size]
  last = last_syllables[star % last_syllables.size]
  "{first}{middle}{last}"
}
