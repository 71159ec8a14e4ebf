// The lines that a console sends and receives. README.md describes them for users.
import ./grid { CellMeters, Depth, Shape, Side, Terrain, max_cells, max_side }

pub const max_command_size = 256
pub const max_row_size = 16 * max_side  // This leaves room for columns that are lined up.

// Input that ends the connection. The reason is sent to the console.
pub data BadInput { reason: Text }

// Reads `grid COLUMNS ROWS CELL_METERS`.
pub fn parse_shape(line: [u8]) -> Shape fails BadInput {
  ["grid", columns, rows, cell_meters] = line.utf8_lossy().words().list()
    else fail BadInput { reason: "expected grid COLUMNS ROWS CELL_METERS" }
  shape = Shape {
    columns: parse_side(columns),
    rows: parse_side(rows),
    cell_meters: CellMeters.of(parse_number(cell_meters))
      else fail BadInput { reason: "a cell is 1 to 100000 meters wide" },
  }

  if shape.cell_count() > max_cells {
    fail BadInput { reason: "a grid has at most {max_cells} cells" }
  }

  shape
}

fn parse_side(word: Str) -> Side fails BadInput {
  Side.of(parse_number(word)) else fail BadInput { reason: "a side has 1 to {max_side} cells" }
}

pub fn parse_row(line: [u8], columns: Side) -> List<Terrain> fails BadInput {
  var row = List<Terrain>()
  row.reserve(columns)
  for word in line.words() {
    depth = Depth.of(parse_number(word))
      else fail BadInput { reason: "a depth is -12000 to 12000 meters" }
    row.push(Terrain.at_depth(depth))
  }

  if row.size != columns {
    fail BadInput { reason: "expected {columns} depths, not {row.size}" }
  }

  row
}

fn parse_number(word: [u8]) -> Int fails BadInput {
  word.to_int() else fail BadInput { reason: "expected a whole number" }
}

// The last line of a connection that the server ends.
pub fn error_line(reason: Str) -> Text { "error {reason}\n" }
