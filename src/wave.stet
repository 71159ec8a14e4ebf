// One source's wavefront, which spreads a cell at a time in order of arrival (Dijkstra's
// algorithm).
import ./grid { Area, Cell, Grid, Micros }

pub type Outcome = arrives(Micros) | unreachable

// A `due` time is the best one found so far, and may still improve. A `reached` time is final.
type Mark = unseen | due(Micros) | reached(Micros)

data Visit { time: Micros, cell: Cell }

pub type Wave {
  pub readonly grid: Frozen<Grid>,
  pub readonly source: Area,
  marks: List<List<Mark>>,
  front: Heap<Visit>,  // When a due time improves, the later visit stays here, and is skipped.
}

fn is_earlier(a: Visit, b: Visit) -> Bool { a.time < b.time }

// Starts a wave at time 0 from every water cell of the source.
pub fn Wave.new(take grid: Frozen<Grid>, source: Area) -> Wave {
  require grid.contains(source.last)

  var marks = List.filled(grid.shape.rows, List.filled(grid.shape.columns, Mark.unseen))
  var front = Heap<Visit>()
  for row in source.first.row..=source.last.row {
    for column in source.first.column..=source.last.column {
      cell = Cell { column, row }
      if grid.is_water(cell) { offer(edit marks, edit front, Visit { time: 0, cell }) }
    }
  }

  Wave { grid, source, marks, front }
}

pub fn Wave.is_finished(self) -> Bool { @front.is_empty() }

// Returns none if the cell hasn't been calculated yet.
pub fn Wave.outcome(self, cell: Cell) -> Outcome? {
  require @grid.contains(cell)

  match @marks[cell.row][cell.column] {
    :reached(time) => :arrives(time)
    :unseen if @is_finished() => :unreachable
    :unseen | :due(_) => none
  }
}

// Makes the earliest visit, and returns its cell if the wave hadn't reached that before.
pub fn Wave.advance(edit self) -> Cell? {
  Visit { time, cell } = try @front.pop(is_earlier)
  if @marks[cell.row][cell.column] is :reached(_) { return none }
  @marks[cell.row][cell.column] = :reached(time)

  around = @grid.around(cell)
  for row in around.first.row..=around.last.row {
    for column in around.first.column..=around.last.column {
      next = Cell { column, row }
      if @grid.step_time(cell, next) is some(step) {
        offer(edit @marks, edit @front, Visit { time: time + step, cell: next })
      }
    }
  }

  cell
}

// Schedules the visit, unless the wave is known to get there as soon.
fn offer(edit marks: List<List<Mark>>, edit front: Heap<Visit>, visit: Visit) {
  edit mark = marks[visit.cell.row][visit.cell.column]
  is_improvement = match mark {
    :unseen => true
    :due(time) => visit.time < time
    :reached(_) => false
  }

  if is_improvement {
    mark = :due(visit.time)
    front.push(visit, is_earlier)
  }
}
