// One source's wave, which spreads a cell at a time in order of arrival (Dijkstra's algorithm).
part proofs/wave

import ./front { Front, Visit, is_due_by }
import ./grid { Area, Cell, Grid, Micros }
import ./routes {
  Route, can_arrive, can_step, is_before, is_cut_off, is_inside, is_sea, is_shore, is_unbeaten,
  leads_to, max_step_micros, route_micros, step_micros,
}

pub type Outcome = arrives(Micros) | unreachable

pub spec fn is_right(grid: Grid, source: Area, cell: Cell, outcome: Outcome) -> Bool {
  match outcome {
    :arrives(time) => can_arrive(grid, source, cell, time) and is_unbeaten(grid, source, cell, time)
    :unreachable => is_cut_off(grid, source, cell)
  }
}

// What a map shows at a cell.
pub type Reading = land | water(Outcome)

// The readings are right for the row's first cells.
pub spec fn are_right(grid: Grid, source: Area, row: u16, readings: [Reading]) -> Bool {
  readings.size <= grid.shape.columns and every column, reading in readings {
    cell = Cell { column: u16(column), row }
    match reading {
      :land => not is_sea(grid, cell)
      :water(outcome) => is_sea(grid, cell) and is_right(grid, source, cell, outcome)
    }
  }
}

// Where and when the wave first reaches an area's shore.
pub type Landfall = at(cell: Cell, time: Micros) | nowhere

pub spec fn is_first_landfall(grid: Grid, source: Area, area: Area, landfall: Landfall) -> Bool {
  match landfall {
    :at(cell, time) => is_shore(grid, area, cell)
      and can_arrive(grid, source, cell, time)
      and every other: Cell {
        if is_shore(grid, area, other) { is_unbeaten(grid, source, other, time) }
      }
    :nowhere => every cell: Cell {
      if is_shore(grid, area, cell) { is_cut_off(grid, source, cell) }
    }
  }
}

pub type Wave { pub readonly grid: Frozen<Grid>, pub readonly source: Area, front: Front }
  claim marks_are_true(@grid, @source, @front)
  claim covers_source(@grid, @source, @front)
  claim covers_steps(@grid, @front, none)
  claim is_in_order(@front)
  claim @front.shape == @grid.shape and times_are_bounded(@front)
  claim @work_left() <= 10 * @grid.shape.columns * @grid.shape.rows

// A limit on the calls of `advance` until the wave is finished. Each call takes one visit off the
// front, and reaching a cell adds at most nine.
pub spec fn Wave.work_left(self) -> Int {
  claim result >= 0

  @front.visit_count() + 9 * @front.unreached_count()
}

// Starts a wave at time 0 from every water cell of the source.
pub fn Wave.new(take grid: Frozen<Grid>, source: Area) -> Wave {
  proved require grid.contains(source.last)
  claim result.grid == old grid and result.source == source
  claim every cell: Cell { not result.has_reached(cell) }
  claim terminates

  var front = Front(grid.shape)
  for row in Int(source.first.row)..Int(source.last.row) + 1 {
    for column in Int(source.first.column)..Int(source.last.column) + 1 {
      invariant front.unreached_count() == grid.shape.columns * grid.shape.rows
      invariant front.visit_count() <= row * grid.shape.columns + min(column, grid.shape.columns)
      invariant every cell: Cell {
        front.mark_at(cell)
          == if is_inside(source, cell) and is_sea(grid, cell) and is_before(cell, column, row) {
            :due(0)
          } else {
            :unseen
          }
      }

      cell = Cell { column: u16(column), row: u16(row) }
      if grid.is_water(cell) { front.offer(cell, 0) }
    }
  }

  prove every cell: Cell {
    if is_inside(source, cell) and is_sea(grid, cell) { can_arrive(grid, source, cell, 0) }
  } by {
    can_start(grid, source, cell)
  }

  Wave { grid, source, front }
}

pub spec fn Wave.has_reached(self, cell: Cell) -> Bool { @front.mark_at(cell) is :reached(_) }

pub fn Wave.is_finished(self) -> Bool {
  claim if result {
    every cell: Cell { @has_reached(cell) or is_cut_off(@grid, @source, cell) }
  }

  proof if @front.visit_count() == 0 { the_rest_is_cut_off(self) }
  @front.is_empty()
}

// Returns none if the cell hasn't been calculated yet.
pub fn Wave.outcome(self, cell: Cell) -> Outcome? {
  proved require @grid.contains(cell)
  claim if result is some(outcome) { is_right(@grid, @source, cell, outcome) }
  claim (result is not none) == (@has_reached(cell) or @is_finished())

  // Wherever the wave has yet to go, it gets there no sooner.
  claim if result is some(:arrives(time)) {
    every other: Cell {
      @has_reached(other) or is_unbeaten(@grid, @source, other, time)
    }
  }

  proof nothing_ahead_is_sooner(self)
  match @front.mark(cell) {
    :reached(time) => :arrives(time)
    :unseen if @is_finished() => :unreachable
    :unseen | :due(_) => none
  }
}

// True for water that the wave hasn't reached, but still might.
pub spec fn Wave.is_uncalculated(self, cell: Cell) -> Bool {
  is_sea(@grid, cell) and not @has_reached(cell) and not @is_finished()
}

// Adds to a row's readings, up to its end or the first cell that hasn't been calculated yet.
pub fn Wave.read_row(self, row: u16, edit readings: List<Reading>) {
  proved require row < @grid.shape.rows, are_right(@grid, @source, row, readings)
  claim are_right(@grid, @source, row, readings)
  claim every cell: Cell {
    if cell.row == row and old readings.size <= cell.column < readings.size {
      not @is_uncalculated(cell)
    }
  }

  claim readings.size == @grid.shape.columns
    or @is_uncalculated(Cell { column: u16(readings.size), row })
  claim terminates

  while readings.size < @grid.shape.columns {
    cell = Cell { column: u16(readings.size), row }
    readings.push(if @grid.is_water(cell) { :water(@outcome(cell) else return) } else { :land })
  }
}

pub spec fn Wave.has_reached_shore(self, area: Area) -> Bool {
  any cell: Cell { is_shore(@grid, area, cell) and @has_reached(cell) }
}

// Returns none if the wave hasn't reached the area's shore, but still might.
pub fn Wave.landfall(self, area: Area) -> Landfall? {
  proved require @grid.contains(area.first), @grid.contains(area.last)
  claim if result is some(landfall) { is_first_landfall(@grid, @source, area, landfall) }
  claim (result is not none) == (@has_reached_shore(area) or @is_finished())

  var first = Landfall.nowhere
  shore = @grid.shore_of(area)
  for i, cell in shore {
    invariant if first is :at(place, best) {
      is_shore(@grid, area, place) and @front.mark_at(place) == :reached(best)
    }

    invariant every j in 0..i {
      if @front.mark_at(shore[j]) is :reached(time) { first is :at(_, best) and best <= time }
    }

    :reached(time) = @front.mark(cell) else continue
    if first is :at(_, best) and best <= time { continue }
    first = :at(cell, time)
  }

  proof nothing_ahead_is_sooner(self)
  if first is :nowhere and not @is_finished() { none } else { first }
}

// Does one small piece of work, and returns the cell that the wave reached by it, if any.
pub fn Wave.advance(edit self) -> Cell? {
  claim @grid == old @grid and @source == old @source
  claim every cell: Cell {
    @has_reached(cell) == ((old self).has_reached(cell) or result == cell)
  }

  claim terminates
  claim @work_left() <= (old self).work_left() - Int(not (old self).is_finished())

  spec earlier = @front
  Visit { time, cell } = try @front.reach_next()

  // Every route here passes through the front, on which nothing was due sooner.
  prove every route: Route {
    if leads_to(@grid, @source, route.cells, cell) { route_micros(@grid, route.cells) >= time }
  } by {
    crosses_front(@grid, @source, earlier, route.cells, cell)
  }

  // This is why adding a step to the time can't overflow.
  prove time
    <= (@grid.shape.columns * @grid.shape.rows - earlier.unreached_count()) * max_step_micros

  spec start = @front
  around = @grid.around(cell)
  for row in Int(around.first.row)..Int(around.last.row) + 1 {
    invariant has_offered(@grid, start, @front, cell, time, 0, row)

    for column in Int(around.first.column)..Int(around.last.column) + 1 {
      invariant has_offered(@grid, start, @front, cell, time, column, row)
      invariant @front.unreached_count() == start.unreached_count()
      invariant @front.visit_count()
        <= start.visit_count() + 3 * (row - around.first.row) + column - around.first.column

      next = Cell { column: u16(column), row: u16(row) }
      if @grid.step_time(cell, next) is some(step) { @front.offer(next, time + step) }
    }
  }

  prove every next: Cell {
    if can_step(@grid, cell, next) {
      can_arrive(@grid, @source, next, time + step_micros(@grid, cell, next))
    }
  } by {
    can_continue(@grid, @source, cell, time, next)
  }

  cell
}
