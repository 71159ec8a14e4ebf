// Small grids for tests.
import ./grid { Area, Cell, CellMeters, Depth, Grid, Shape, Terrain }

pub fn cell(column: Int, row: Int) -> Cell { Cell { column: u16(column), row: u16(row) } }

pub fn spot(column: Int, row: Int) -> Area {
  Area { first: cell(column, row), last: cell(column, row) }
}

pub fn grid_of(depths: [List<Int>], cell_meters: CellMeters = 1000) -> Grid {
  Grid {
    shape: Shape { columns: depths[0].size, rows: depths.size, cell_meters },
    terrain: depths.map(row => row.map(depth => Terrain.at_depth(Depth(depth)))),
  }
}

// Draws a grid with 1 km cells, where `#` is land, `.` is 10 m deep and `~` is 4000 m deep.
pub fn chart(rows: [Str]) -> Grid {
  grid_of(rows.map(row => row.bytes.map(symbol => depth_of(symbol))))
}

fn depth_of(symbol: u8) -> Int {
  match symbol {
    '#' => 0
    '.' => 10
    '~' => 4000
    else => panic("not a chart's symbol")
  }
}
