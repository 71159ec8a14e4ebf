// What the index's totals count, and why four of them show whether a rectangle has water.
part of water_index

// The water cells in the row's first columns.
spec fn water_in_row(grid: Grid, row: Int, columns: Int) -> Int {
  claim 0 <= result <= max(columns, 0)

  if columns <= 0 { return 0 }
  water_in_row(grid, row, columns - 1) + Int(pace_at(grid, columns - 1, row) > 0)
}

spec fn water_before(grid: Grid, row: Int, column: Int) -> Int {
  claim result >= 0 and (column > 4096 or result <= 4096 * max(row, 0))

  if row <= 0 { return 0 }
  water_before(grid, row - 1, column) + water_in_row(grid, row - 1, column)
}

spec fn are_totals(grid: Grid, row: Int, counts: [u32]) -> Bool {
  counts.size == grid.shape.columns + 1
    and every column, count in counts { count == water_before(grid, row, column) }
}

// This leaves out the column `right` and the row `bottom`.
spec fn has_water(grid: Grid, left: Int, right: Int, top: Int, bottom: Int) -> Bool {
  any cell: Cell {
    left <= cell.column < right and top <= cell.row < bottom and is_sea(grid, cell)
  }
}

proof fn row_shows_water(grid: Grid, left: Int, right: Int, row: Int) {
  require 0 <= left <= right <= grid.shape.columns, 0 <= row < grid.shape.rows

  spec count = water_in_row(grid, row, right) - water_in_row(grid, row, left)
  claim count >= 0 and (count > 0) == has_water(grid, left, right, row, row + 1)

  if left < right { row_shows_water(grid, left, right - 1, row) }
}

proof fn totals_show_water(grid: Grid, left: Int, right: Int, top: Int, bottom: Int) {
  require 0 <= left <= right <= grid.shape.columns, 0 <= top <= bottom <= grid.shape.rows

  spec count = water_before(grid, bottom, right)
    - water_before(grid, bottom, left)
    - (water_before(grid, top, right) - water_before(grid, top, left))
  claim count >= 0 and (count > 0) == has_water(grid, left, right, top, bottom)

  if top < bottom {
    totals_show_water(grid, left, right, top, bottom - 1)
    row_shows_water(grid, left, right, bottom - 1)
  }
}
