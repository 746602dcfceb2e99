// Why one cell of the grid has every star that's in reach.
part of free_stars

spec fn is_in_order(cell: [StarId]) -> Bool {
  every j in 0..cell.size {
    every i in 0..j { cell[i] <= cell[j] }
  }
}

// Whether a star at this coordinate is filed in this row or column.
spec fn is_near(coordinate: F64, line: Int) -> Bool {
  opaque
  band(coordinate - filing_reach) <= line <= band(coordinate + filing_reach)
}

// Whether the list has every cell that's near the point, in the first `count` rows.
spec fn has_rows(cells: [Int], point: Point, count: Int) -> Bool {
  every row in 0..count {
    every column in 0..cells_across {
      if is_near(point.y, row) and is_near(point.x, column) {
        cells.has(row * cells_across + column)
      }
    }
  }
}

// Whether each of the first `count` stars is taken, or is in all the cells that are near it.
spec fn is_filed(cells: [List<StarId>], taken: Set<StarId>, count: Int) -> Bool {
  cells.size == cells_across * cells_across and every star: StarId {
    every row in 0..cells_across {
      every column in 0..cells_across {
        if star < count
            and not taken.has(star)
            and is_near(sky.position(star).y, row)
            and is_near(sky.position(star).x, column) {
          cells[row * cells_across + column].has(star)
        }
      }
    }
  }
}

proof fn in_reach_is_near(star: StarId, point: Point) {
  require squared_distance(star, point) < reach * reach
  claim is_near(sky.position(star).x, band(point.x))
    and is_near(sky.position(star).y, band(point.y))

  spec at = sky.position(star)
  sides_are_shorter(at.x - point.x, at.y - point.y)
  band_is_near(at.x, point.x)
  band_is_near(at.y, point.y)
}

proof fn sides_are_shorter(x: F64, y: F64) {
  require x * x + y * y < reach * reach
  claim x.abs() <= reach and y.abs() <= reach
}

proof fn band_is_near(star: F64, point: F64) {
  require star.abs() <= sky.radius, (star - point).abs() <= reach
  claim is_near(star, band(point))

  // The extra hair of filing_reach outweighs any rounding.
  prove star - filing_reach <= point <= star + filing_reach

  bands_ascend(star - filing_reach, point)
  bands_ascend(point, star + filing_reach)
}

proof fn bands_ascend(low: F64, high: F64) {
  require low <= high
  claim band(low) <= band(high)

  prove (low + sky.radius) / cell_size <= (high + sky.radius) / cell_size
}
