// The ocean: which cells are water, and how quickly a wave moves through each.

pub const max_side = 4096
pub const max_cells = 2048 * 2048

pub type Side = Int where 1 <= it <= max_side
pub type CellMeters = Int where 1 <= it <= 100_000

// Meters below sea level, so 0 or less is land. The range covers every trench and mountain.
pub type Depth = Int where -12_000 <= it <= 12_000

// The nanoseconds that a wave takes to move one meter.
pub type Pace = u32 where 1 <= it <= 320_000_000

pub type Terrain = land | water(Pace)

pub data Shape { columns: Side, rows: Side, cell_meters: CellMeters }

pub data Grid { shape: Shape, terrain: List<List<Terrain>> }
  where terrain.size == shape.rows and every row in terrain { row.size == shape.columns }

// A long wave moves at sqrt(g * depth) meters a second, where g is 9.81. Its pace squared is
// therefore this constant divided by the depth.
const pace_squared_at_one_meter = 101_936_799_184_505_606  // 10^18 / 9.81

pub fn Terrain.at_depth(depth: Depth) -> Terrain {
  if depth <= 0 { :land } else { :water(Pace((pace_squared_at_one_meter / depth).isqrt())) }
}

pub fn Shape.cell_count(self) -> Size { @columns * @rows }
