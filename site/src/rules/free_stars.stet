// The stars that no constellation has taken, filed by where they are.
import ./geometry { Point }
import ./sky { StarId }

// A corner never strays further than this to find a star.
pub const reach = 45.0

const cell_size = 20.0
const cells_across = 100

// Each cell lists every free star that's within reach of any point in it.
pub type FreeStars { cells: List<List<StarId>>, pub readonly taken: Set<StarId> }
  claim @cells.size == cells_across * cells_across
  claim every cell in @cells {
    every star in cell { not @taken.has(star) }
  }

pub fn FreeStars.new(take taken: Set<StarId>) -> FreeStars {
  claim identical(result.taken, old taken)

  var cells = List.filled(cells_across * cells_across, List<StarId>())
  for star in 0..sky.star_count {
    if taken.has(star) { continue }
    for cell in cells_near(sky.position(star)) { cells[cell].push(star) }
  }

  FreeStars { cells, taken }
}

fn cells_near(point: Point) -> List<Int> {
  var cells = List<Int>()
  for row in band(point.y - reach)..=band(point.y + reach) {
    for column in band(point.x - reach)..=band(point.x + reach) {
      cells.push(row * cells_across + column)
    }
  }

  cells
}

fn band(coordinate: F64) -> Int {
  ((coordinate + sky.radius) / cell_size).floor().to_int_clamped(0, cells_across - 1)
}

pub fn FreeStars.nearest(self, point: Point, except: [StarId]) -> StarId? {
  claim if result is some(star) { not @taken.has(star) and not except.has(star) }

  var found: StarId? = none
  var least = reach * reach
  for star in @cells[band(point.y) * cells_across + band(point.x)] {
    distance = sky.position(star).squared_distance(point)
    if distance < least and not except.has(star) { (found, least) = (some(star), distance) }
  }

  found
}
