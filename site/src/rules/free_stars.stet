// The stars that no constellation has taken, filed by where they are.
import ./geometry { Point }
import ./sky { StarId }

part proofs/free_stars

// A corner never strays further than this to find a star.
pub const reach = 45.0

// Stars are filed a hair further out, so that rounding can't hide one.
const filing_reach = reach + 0.001

const cell_size = 20.0
const cells_across = 100

// Each cell lists every free star that's within reach of any point in it, in order of number.
pub type FreeStars { cells: List<List<StarId>>, pub readonly taken: Set<StarId> }
  claim @cells.size == cells_across * cells_across
  claim every cell in @cells {
    every star in cell { not @taken.has(star) }
  }
  claim every cell in @cells { is_in_order(cell) }
  claim is_filed(@cells, @taken, sky.star_count)

pub fn FreeStars.new(take taken: Set<StarId>) -> FreeStars {
  claim identical(result.taken, old taken)

  var cells = List.filled(cells_across * cells_across, List<StarId>())
  for star in 0..sky.star_count {
    invariant cells.size == cells_across * cells_across and is_filed(cells, taken, star)
    invariant every cell in cells {
      is_in_order(cell) and every it in cell { it <= star and not taken.has(it) }
    }

    if taken.has(star) { continue }
    near = cells_near(sky.position(star))
    for done, cell in near {
      invariant cells.size == cells_across * cells_across and is_filed(cells, taken, star)
      invariant every other in cells {
        is_in_order(other) and every it in other { it <= star and not taken.has(it) }
      }

      invariant every other in near[..done] { cells[other].has(star) }

      cells[cell].push(star)
    }
  }

  FreeStars { cells, taken }
}

fn cells_near(point: Point) -> List<Int> {
  claim every cell in result { 0 <= cell < cells_across * cells_across }
  claim has_rows(result, point, cells_across)

  var cells = List<Int>()
  for row in band(point.y - filing_reach)..=band(point.y + filing_reach) {
    for column in band(point.x - filing_reach)..=band(point.x + filing_reach) {
      invariant has_rows(cells, point, row)
      invariant every left in band(point.x - filing_reach)..column {
        cells.has(row * cells_across + left)
      }

      cells.push(row * cells_across + column)
    }
  }

  cells
}

fn band(coordinate: F64) -> Int {
  ((coordinate + sky.radius) / cell_size).to_int_clamped(0, cells_across - 1)
}

pub spec fn squared_distance(star: StarId, point: Point) -> F64 {
  opaque
  sky.position(star).squared_distance(point)
}

pub fn FreeStars.nearest(self, point: Point, except: [StarId]) -> StarId? {
  claim if result is some(star) { not @taken.has(star) and not except.has(star) }
  claim if result is some(star) { squared_distance(star, point) < 45.0 * 45.0 }

  // The grid hides no star. None is nearer, and any that's as near comes later, so is no brighter.
  claim every other: StarId {
    if squared_distance(other, point) < 45.0 * 45.0
        and not @taken.has(other)
        and not except.has(other) {
      result is some(star) and comes_first(star, other, point)
    }
  }

  // So the answer is the one star that fits this description.
  claim every star: StarId { (result == star) == is_nearest(star, point, @taken, except) }

  var found: StarId? = none
  var least = reach * reach
  cell = @cells[band(point.y) * cells_across + band(point.x)]
  prove every other: StarId {
    if squared_distance(other, point) < reach * reach and not @taken.has(other) { cell.has(other) }
  } by {
    in_reach_is_near(other, point)
  }

  for done, star in cell {
    invariant if found is some(it) {
      cell[..done].has(it)
        and not except.has(it)
        and identical(least, squared_distance(it, point))
        and least < reach * reach
    } else {
      least == reach * reach
    }

    invariant every other in cell[..done] {
      if squared_distance(other, point) < reach * reach and not except.has(other) {
        found is some(it) and comes_first(it, other, point)
      }
    }

    squared = sky.position(star).squared_distance(point)
    prove identical(squared, squared_distance(star, point))
    if squared < least and not except.has(star) { (found, least) = (some(star), squared) }
  }

  found
}

pub spec fn comes_first(star: StarId, other: StarId, point: Point) -> Bool {
  squared_distance(star, point) < squared_distance(other, point)
    or (squared_distance(star, point) == squared_distance(other, point) and star <= other)
}

pub spec fn is_nearest(star: StarId, point: Point, taken: Set<StarId>, except: [StarId]) -> Bool {
  opaque

  squared_distance(star, point) < 45.0 * 45.0
    and not taken.has(star)
    and not except.has(star)
    and every other: StarId {
      if squared_distance(other, point) < 45.0 * 45.0
          and not taken.has(other)
          and not except.has(other) {
        comes_first(star, other, point)
      }
    }
}
