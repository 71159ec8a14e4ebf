// What the answers mean, in terms of routes through the water. Only claims use these definitions,
// and they call none of the code that they judge.
import ./grid { Area, Cell, Grid }

// A cell's pace, or 0 if it's land or off the grid.
pub spec fn pace_at(grid: Grid, column: Int, row: Int) -> Int {
  claim 0 <= result <= 320_000_000

  if 0 <= row < grid.terrain.size
      and 0 <= column < grid.terrain[row].size
      and grid.terrain[row][column] is :water(pace) {
    pace
  } else {
    0
  }
}

pub spec fn is_sea(grid: Grid, cell: Cell) -> Bool { pace_at(grid, cell.column, cell.row) > 0 }

pub spec fn is_inside(area: Area, cell: Cell) -> Bool {
  area.first.column <= cell.column <= area.last.column
    and area.first.row <= cell.row <= area.last.row
}

pub spec fn cells_in(area: Area) -> Int {
  claim result >= 0

  if area.first.column > area.last.column or area.first.row > area.last.row { return 0 }
  (area.last.column + 1 - area.first.column) * (area.last.row + 1 - area.first.row)
}

// True if a loop over rows, and then columns, has passed the cell when it gets to this place.
pub spec fn is_before(cell: Cell, column: Int, row: Int) -> Bool {
  cell.row < row or (cell.row == row and cell.column < column)
}

// A step joins two water cells that touch, and doesn't pass between two corners of land.
pub spec fn can_step(grid: Grid, from: Cell, to: Cell) -> Bool {
  is_sea(grid, from)
    and is_sea(grid, to)
    and from != to
    and -1 <= Int(to.column) - from.column <= 1
    and -1 <= Int(to.row) - from.row <= 1
    and (pace_at(grid, from.column, to.row) > 0 or pace_at(grid, to.column, from.row) > 0)
}

// A diagonal step between the widest and shallowest cells takes less than this.
pub const max_step_micros = 1 << 36

// The step's length times the mean of the two paces. A diagonal is 1.4142 cells long.
pub spec fn step_micros(grid: Grid, from: Cell, to: Cell) -> Int {
  opaque

  claim 0 <= result <= max_step_micros

  length = if from.column == to.column or from.row == to.row { 10_000 } else { 14_142 }
  paces = pace_at(grid, from.column, from.row) + pace_at(grid, to.column, to.row)
  grid.shape.cell_meters * length * paces / 20_000_000
}

// A way for the wave to go, as the cells that it passes through. It may be of any length.
pub spec data Route { cells: List<Cell> }

// True if the cells start in the source's water, and go by allowed steps to `end`.
pub spec fn leads_to(grid: Grid, source: Area, cells: [Cell], end: Cell) -> Bool {
  claim if result { is_sea(grid, end) }

  if cells.size == 0 or cells[cells.size - 1] != end { return false }
  if cells.size == 1 { return is_inside(source, end) and is_sea(grid, end) }
  previous = cells[cells.size - 2]
  can_step(grid, previous, end) and leads_to(grid, source, cells[..cells.size - 1], previous)
}

pub spec fn route_micros(grid: Grid, cells: [Cell]) -> Int {
  claim result >= 0

  if cells.size <= 1 { return 0 }
  route_micros(grid, cells[..cells.size - 1])
    + step_micros(grid, cells[cells.size - 2], cells[cells.size - 1])
}

// Some route gets there in just this time.
pub spec fn can_arrive(grid: Grid, source: Area, cell: Cell, time: Int) -> Bool {
  any route: Route {
    leads_to(grid, source, route.cells, cell) and route_micros(grid, route.cells) == time
  }
}

// No route gets there in less.
pub spec fn is_unbeaten(grid: Grid, source: Area, cell: Cell, time: Int) -> Bool {
  every route: Route {
    if leads_to(grid, source, route.cells, cell) { route_micros(grid, route.cells) >= time }
  }
}

// No route gets there at all.
pub spec fn is_cut_off(grid: Grid, source: Area, cell: Cell) -> Bool {
  every route: Route { not leads_to(grid, source, route.cells, cell) }
}

// True if this place is a land cell of the area. What's beyond the grid's edge isn't land.
spec fn is_land_in(grid: Grid, area: Area, column: Int, row: Int) -> Bool {
  area.first.column <= column <= min(area.last.column, grid.shape.columns - 1)
    and area.first.row <= row <= min(area.last.row, grid.shape.rows - 1)
    and pace_at(grid, column, row) == 0
}

// A zone's shore is the water, inside its area or not, that shares a side with land in that area.
pub spec fn is_shore(grid: Grid, area: Area, cell: Cell) -> Bool {
  is_sea(grid, cell)
    and (is_land_in(grid, area, cell.column - 1, cell.row)
      or is_land_in(grid, area, cell.column + 1, cell.row)
      or is_land_in(grid, area, cell.column, cell.row - 1)
      or is_land_in(grid, area, cell.column, cell.row + 1))
}

// A straight line of cells. The cells of a diagonal touch only at their corners.
pub type Line = row(Int) | column(Int) | rising(Int) | falling(Int)

// This is 0 on the line, and its sign tells the two sides apart.
pub spec fn offset(line: Line, column: Int, row: Int) -> Int {
  match line {
    :row(at) => row - at
    :column(at) => column - at
    :rising(at) => column + row - at
    :falling(at) => column - row - at
  }
}

// The harm that the rule for a step has to prevent: a wave on the far side of a wall of land, even
// one that's a single cell thick.
pub proof fn a_wall_stops_the_wave(grid: Grid, source: Area, wall: Line, cells: [Cell], end: Cell) {
  require every cell: Cell {
    if offset(wall, cell.column, cell.row) == 0 { not is_sea(grid, cell) }
  }

  require leads_to(grid, source, cells, end)
  claim (offset(wall, end.column, end.row) > 0) == (offset(wall, cells[0].column, cells[0].row) > 0)

  if cells.size > 1 {
    previous = cells[cells.size - 2]
    a_wall_stops_the_wave(grid, source, wall, cells[..cells.size - 1], previous)
  }
}
