// Why the wave's outcomes are right.
part of wave

// A due time is that of a real route, and a reached time is also the best.
spec fn marks_are_true(grid: Grid, source: Area, front: Front) -> Bool {
  every cell: Cell {
    match front.mark_at(cell) {
      :unseen => true
      :due(time) => can_arrive(grid, source, cell, time)
      :reached(time) =>
        can_arrive(grid, source, cell, time) and is_unbeaten(grid, source, cell, time)
    }
  }
}

spec fn covers_source(grid: Grid, source: Area, front: Front) -> Bool {
  every cell: Cell {
    if is_inside(source, cell) and is_sea(grid, cell) { is_due_by(front.mark_at(cell), 0) }
  }
}

// Every step out of a reached cell has been offered, apart from the cell that's being worked on.
spec fn covers_steps(grid: Grid, front: Front, in_progress: Cell?) -> Bool {
  every from: Cell {
    every to: Cell {
      if in_progress != from
          and front.mark_at(from) is :reached(time)
          and can_step(grid, from, to) {
        is_due_by(front.mark_at(to), time + step_micros(grid, from, to))
      }
    }
  }
}

// Nothing that's still due is sooner than a cell that has been reached.
spec fn is_in_order(front: Front) -> Bool {
  every behind: Cell {
    every ahead: Cell {
      if front.mark_at(behind) is :reached(time) and front.mark_at(ahead) is :due(due) {
        time <= due
      }
    }
  }
}

// No time is more than one step for each cell that's been reached, so a time can't overflow.
spec fn times_are_bounded(front: Front) -> Bool {
  reached_count = front.shape.columns * front.shape.rows - front.unreached_count()
  reached_count >= 0 and every cell: Cell {
    if front.mark_at(cell) is :due(time) { time <= reached_count * max_step_micros }
  }
}

// `front` is `start` after the steps out of `from` have been offered, up to this place.
spec fn has_offered(
  grid: Grid,
  start: Front,
  front: Front,
  from: Cell,
  time: Int,
  column: Int,
  row: Int,
) -> Bool {
  every to: Cell {
    arrival = time + step_micros(grid, from, to)
    if can_step(grid, from, to)
        and is_before(to, column, row)
        and not is_due_by(start.mark_at(to), arrival) {
      front.mark_at(to) is :due(due) and due == arrival
    } else {
      front.mark_at(to) == start.mark_at(to)
    }
  }
}

proof fn can_start(grid: Grid, source: Area, cell: Cell) {
  require is_inside(source, cell), is_sea(grid, cell)
  claim can_arrive(grid, source, cell, 0)

  route = Route { cells: [cell] }
  prove leads_to(grid, source, route.cells, cell) and route_micros(grid, route.cells) == 0
}

proof fn can_continue(grid: Grid, source: Area, from: Cell, time: Int, to: Cell) {
  require can_arrive(grid, source, from, time), can_step(grid, from, to)
  claim can_arrive(grid, source, to, time + step_micros(grid, from, to))

  prove every route: Route {
    if leads_to(grid, source, route.cells, from) and route_micros(grid, route.cells) == time {
      can_arrive(grid, source, to, time + step_micros(grid, from, to))
    }
  } by {
    longer = Route { cells: route.cells + [to] }
    prove leads_to(grid, source, longer.cells, to)
  }
}

// A route to a cell that hasn't been reached has to pass through the front, no later than it ends.
proof fn crosses_front(grid: Grid, source: Area, front: Front, cells: [Cell], end: Cell) {
  require marks_are_true(grid, source, front),
    covers_source(grid, source, front),
    covers_steps(grid, front, none)
  require leads_to(grid, source, cells, end), front.mark_at(end) is not :reached(_)
  claim any cell: Cell {
    front.mark_at(cell) is :due(time) and time <= route_micros(grid, cells)
  }

  if cells.size > 1 {
    previous = cells[cells.size - 2]
    route = Route { cells: cells[..cells.size - 1] }
    if front.mark_at(previous) is :reached(time) {
      // The route's last step has been offered, so `end` itself is on the front.
      prove is_due_by(front.mark_at(end), time + step_micros(grid, previous, end))
      prove time <= route_micros(grid, route.cells)  // No route beats a reached time.
    } else {
      crosses_front(grid, source, front, route.cells, previous)
    }
  }
}

// A route to a cell that hasn't been reached takes at least as long as any time that's final.
proof fn nothing_ahead_is_sooner(wave: Wave) {
  claim every behind: Cell {
    every ahead: Cell {
      if wave.front.mark_at(behind) is :reached(time) and not wave.has_reached(ahead) {
        is_unbeaten(wave.grid, wave.source, ahead, time)
      }
    }
  } by {
    prove every route: Route {
      if leads_to(wave.grid, wave.source, route.cells, ahead)
          and wave.front.mark_at(behind) is :reached(time) {
        route_micros(wave.grid, route.cells) >= time
      }
    } by {
      crosses_front(wave.grid, wave.source, wave.front, route.cells, ahead)
    }
  }
}

// With nothing on the front, no route leads to a cell that hasn't been reached.
proof fn the_rest_is_cut_off(wave: Wave) {
  require wave.front.visit_count() == 0
  claim every cell: Cell {
    if not wave.has_reached(cell) { is_cut_off(wave.grid, wave.source, cell) }
  } by {
    prove every route: Route { not leads_to(wave.grid, wave.source, route.cells, cell) } by {
      if leads_to(wave.grid, wave.source, route.cells, cell) {
        crosses_front(wave.grid, wave.source, wave.front, route.cells, cell)
      }
    }
  }
}
