// Reads a grid's rows from the connection.
import server/listener { Connection }
import ./goodbye { StoppedShort }
import ./grid { Grid, Shape, Terrain }
import ./lines
import ./protocol { BadInput, max_row_size }

pub fn read_grid(edit connection: Connection, shape: Shape) -> Grid {
  claim if succeeds {
    result.shape == shape
      and Connection.read_line.calls.size == shape.rows
      and every row, call in Connection.read_line.calls {
        call.result is some(line) and lines.gives_row(line, result.terrain[row])
      }
  }

  var terrain = List<List<Terrain>>()
  for row in 0..shape.rows {
    line = connection.read_line(max_row_size) catch :closed { fail StoppedShort.in_mid_grid }
    terrain.push(protocol.parse_row(line, shape.columns) catch bad {
      fail BadInput { reason: "row {row}: {bad.reason}" }
    })
  }

  Grid { shape, terrain }
}
