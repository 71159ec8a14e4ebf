// One source's wave, which spreads a cell at a time in order of arrival (Dijkstra's algorithm).
import ./front { Front, Visit }
import ./grid { Area, Cell, Grid, Micros }

pub type Outcome = arrives(Micros) | unreachable

pub type Wave { pub readonly grid: Frozen<Grid>, pub readonly source: Area, front: Front }

// Starts a wave at time 0 from every water cell of the source.
pub fn Wave.new(take grid: Frozen<Grid>, source: Area) -> Wave {
  var front = Front(grid.shape)
  for row in source.first.row..=source.last.row {
    for column in source.first.column..=source.last.column {
      cell = Cell { column, row }
      if grid.is_water(cell) { front.offer(cell, 0) }
    }
  }

  Wave { grid, source, front }
}

pub fn Wave.is_finished(self) -> Bool { @front.is_empty() }

// Returns none if the cell hasn't been calculated yet.
pub fn Wave.outcome(self, cell: Cell) -> Outcome? {
  match @front.mark(cell) {
    :reached(time) => :arrives(time)
    :unseen if @is_finished() => :unreachable
    :unseen | :due(_) => none
  }
}

// Does one small piece of work, and returns the cell that the wave reached by it, if any.
pub fn Wave.advance(edit self) -> Cell? {
  Visit { time, cell } = try @front.reach_next()
  around = @grid.around(cell)
  for row in around.first.row..=around.last.row {
    for column in around.first.column..=around.last.column {
      next = Cell { column, row }
      if @grid.step_time(cell, next) is some(step) { @front.offer(next, time + step) }
    }
  }

  cell
}
