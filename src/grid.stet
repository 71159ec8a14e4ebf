// The ocean: which cells are water, and how quickly a wave moves through each.
import ./routes { can_step, cells_in, is_before, is_inside, is_sea, is_shore, step_micros }

pub const max_side = 4096
pub const max_cells = 2048 * 2048

pub type Side = Int where 1 <= it <= max_side
pub type CellMeters = Int where 1 <= it <= 100_000

// Meters below sea level, so 0 or less is land. The range covers every trench and mountain.
pub type Depth = Int where -12_000 <= it <= 12_000

// The nanoseconds that a wave takes to move one meter.
pub type Pace = u32 where 1 <= it <= 320_000_000

pub type Terrain = land | water(Pace)

pub data Shape { columns: Side, rows: Side, cell_meters: CellMeters }

pub data Grid { shape: Shape, terrain: List<List<Terrain>> }
  where terrain.size == shape.rows and every row in terrain { row.size == shape.columns }

// A long wave moves at sqrt(g * depth) meters a second, where g is 9.81. Its pace squared is
// therefore this constant divided by the depth.
const pace_squared_at_one_meter = 101_936_799_184_505_606  // 10^18 / 9.81

// A depth of 0 or less is land. Water's pace is 10^9 / sqrt(9.81 * depth), rounded down.
pub spec fn is_terrain_at(depth: Int, terrain: Terrain) -> Bool {
  match terrain {
    :land => depth <= 0
    :water(pace) =>
      981 * depth * pace * pace <= 10.power(20) < 981 * depth * (pace + 1) * (pace + 1)
  }
}

pub fn Terrain.at_depth(depth: Depth) -> Terrain {
  claim (result is :land) == (depth <= 0)
  claim is_terrain_at(depth, result)

  if depth <= 0 { :land } else { :water(Pace((pace_squared_at_one_meter / depth).isqrt())) }
}

pub proof fn deeper_water_is_never_slower(shallow: Depth, deep: Depth) {
  require shallow <= deep
  claim if Terrain.at_depth(shallow) is :water(shallow_pace) {
    Terrain.at_depth(deep) is :water(deep_pace) and deep_pace <= shallow_pace
  }
}

pub fn Shape.cell_count(self) -> Size { @columns * @rows }

// A place on the grid. Row 0 is the first row that the console sent.
pub data Cell { column: u16, row: u16 }

// A rectangle of cells, which includes both corners.
pub data Area { first: Cell, last: Cell }

// Simulated time, in microseconds. Even a maze of the slowest cells takes under 2^58.
pub type Micros = Int where 0 <= it <= 1 << 62

pub fn Grid.contains(self, cell: Cell) -> Bool {
  cell.column < @shape.columns and cell.row < @shape.rows
}

pub fn Grid.is_water(self, cell: Cell) -> Bool {
  claim result == is_sea(self, cell)

  @contains(cell) and @terrain[cell.row][cell.column] is :water(_)
}

// The cell and the eight around it, or fewer at an edge of the grid.
pub fn Grid.around(self, cell: Cell) -> Area {
  require @contains(cell)
  claim @contains(result.last)
  claim 0 <= result.last.column - result.first.column <= 2
  claim 0 <= result.last.row - result.first.row <= 2
  claim every next: Cell {
    if can_step(self, cell, next) { is_inside(result, next) }
  }

  Area {
    first: Cell { column: max(cell.column, 1) - 1, row: max(cell.row, 1) - 1 },
    last: Cell {
      column: u16(min(Int(cell.column) + 1, @shape.columns - 1)),
      row: u16(min(Int(cell.row) + 1, @shape.rows - 1)),
    },
  }
}

// How long the wave takes from the middle of one cell to the middle of the next, or none if it
// can't take that step. It covers half of the distance at each cell's pace.
pub fn Grid.step_time(self, from: Cell, to: Cell) -> Micros? {
  require @contains(from), @contains(to)
  claim (result is not none) == can_step(self, from, to)
  claim if result is some(time) { time == step_micros(self, from, to) }

  across = (Int(to.column) - from.column).abs()
  down = (Int(to.row) - from.row).abs()
  if max(across, down) != 1 { return none }
  :water(from_pace) = @terrain[from.row][from.column] else return none
  :water(to_pace) = @terrain[to.row][to.column] else return none

  is_diagonal = across == down
  if is_diagonal
      and @terrain[from.row][to.column] is :land
      and @terrain[to.row][from.column] is :land {
    return none
  }

  travel_time(@shape.cell_meters, is_diagonal, from_pace, to_pace)
}

// This rounds down, since an estimate that's early does less harm than one that's late.
fn travel_time(cell_meters: CellMeters, is_diagonal: Bool, from: Pace, to: Pace) -> Micros {
  tenths_of_mm = cell_meters * if is_diagonal { 14_142 } else { 10_000 }
  tenths_of_mm * (Int(from) + to) / 20_000_000
}

// Returns none if the place is off the grid.
pub fn Grid.cell_at(self, column: Int, row: Int) -> Cell? {
  claim (result is not none) == (0 <= column < @shape.columns and 0 <= row < @shape.rows)
  claim if result is some(cell) { cell.column == column and cell.row == row }

  cell = Cell { column: try u16.of(column), row: try u16.of(row) }
  if @contains(cell) { cell } else { none }
}

// The area that has these two cells at opposite corners.
pub fn Area.between(a: Cell, b: Cell) -> Area {
  Area {
    first: Cell { column: min(a.column, b.column), row: min(a.row, b.row) },
    last: Cell { column: max(a.column, b.column), row: max(a.row, b.row) },
  }
}

pub fn Area.cell_count(self) -> Size {
  claim result == cells_in(self)

  max(Int(@last.column) - @first.column + 1, 0) * max(Int(@last.row) - @first.row + 1, 0)
}

// The area and the cells that touch it, as far as the grid goes.
fn Grid.surroundings(self, area: Area) -> Area {
  require @contains(area.first), @contains(area.last)
  claim @contains(result.last)
  claim every cell: Cell {
    if is_shore(self, area, cell) { is_inside(result, cell) }
  }

  Area { first: @around(area.first).first, last: @around(area.last).last }
}

// True if the cell is water that shares a side with land in the area.
pub fn Grid.is_on_shore(self, area: Area, cell: Cell) -> Bool {
  claim result == is_shore(self, area, cell)

  column = Int(cell.column)
  row = Int(cell.row)
  (@has_land_at(area, column - 1, row)
      or @has_land_at(area, column + 1, row)
      or @has_land_at(area, column, row - 1)
      or @has_land_at(area, column, row + 1))
    and @is_water(cell)
}

fn Grid.has_land_at(self, area: Area, column: Int, row: Int) -> Bool {
  area.first.column <= column <= area.last.column
    and area.first.row <= row <= area.last.row
    and @cell_at(column, row) is some(cell)
    and not @is_water(cell)
}

pub fn Grid.shore_of(self, area: Area) -> List<Cell> {
  require @contains(area.first), @contains(area.last)
  claim every cell: Cell { result.has(cell) == is_shore(self, area, cell) }

  var shore = List<Cell>()
  nearby = @surroundings(area)
  for row in Int(nearby.first.row)..Int(nearby.last.row) + 1 {
    for column in Int(nearby.first.column)..Int(nearby.last.column) + 1 {
      invariant every cell: Cell {
        shore.has(cell) == (is_shore(self, area, cell) and is_before(cell, column, row))
      }

      cell = Cell { column: u16(column), row: u16(row) }
      if @is_on_shore(area, cell) { shore.push(cell) }
    }
  }

  shore
}
