// Tells at once whether a rectangle has any water, however large it is (a summed-area table).
part proofs/water_index

import ./grid { Area, Cell, Grid }
import ./routes { is_inside, is_sea, pace_at }

// `totals[row][column]` counts the water cells that are before both that row and that column.
pub type WaterIndex { pub readonly grid: Frozen<Grid>, totals: List<List<u32>> }
  claim @totals.size == @grid.shape.rows + 1
  claim every row, counts in @totals { are_totals(@grid, row, counts) }

pub fn WaterIndex.new(take grid: Frozen<Grid>) -> WaterIndex {
  claim result.grid == old grid

  var totals: List<List<u32>> = [List.filled(grid.shape.columns + 1, u32(0))]
  for row in 0..grid.shape.rows { totals.push(with_row(grid, row, totals[row])) }

  WaterIndex { grid, totals }
}

fn with_row(grid: Grid, row: Int, before: [u32]) -> List<u32> {
  proved require 0 <= row < grid.shape.rows, are_totals(grid, row, before)
  claim are_totals(grid, row + 1, result)

  var counts = List.filled(before.size, u32(0)), in_row = 0
  for column, terrain in grid.terrain[row] {
    invariant counts.size == before.size and in_row == water_in_row(grid, row, column)

    if terrain is :water(_) { in_row += 1 }
    counts[column + 1] = u32(before[column + 1] + in_row)
  }

  counts
}

pub fn WaterIndex.has_water_in(self, area: Area) -> Bool {
  proved require @grid.contains(area.last)
  proved require area.first.column <= area.last.column, area.first.row <= area.last.row
  claim result == any cell: Cell { is_inside(area, cell) and is_sea(@grid, cell) }

  (left, right) = (Int(area.first.column), Int(area.last.column) + 1)
  (top, bottom) = (Int(area.first.row), Int(area.last.row) + 1)
  proof totals_show_water(@grid, left, right, top, bottom)
  Int(@totals[bottom][right]) - @totals[bottom][left]
    > Int(@totals[top][right]) - @totals[top][left]
}
