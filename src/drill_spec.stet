// The terms of the drill's claims. Only claims use these definitions.
part of drill

spec fn has_forecast(grid: Grid, source: Area, zone: Zone) -> Bool {
  zone.last is some(landfall) and is_first_landfall(grid, source, zone.area, landfall)
}

spec fn Drill.waiting_at(self, cell: Cell) -> [Text] {
  if @open.get(cell) is some(names) { names } else { [] }
}

// The answer is about water, names the latest revision, and is right for that revision's source.
spec fn Drill.stands_by(self, answer: Answer) -> Bool {
  is_sea(@grid, answer.cell)
    and 1 <= answer.revision == @revision
    and is_right(@grid, @sources[answer.revision - 1], answer.cell, answer.outcome)
}

// The forecast is for a watched zone, names the latest revision, and is right for that revision's
// source. There's no landfall only if the wave has nowhere left to go.
spec fn Drill.stands_by_forecast(self, forecast: Forecast) -> Bool {
  1 <= forecast.revision == @revision
    and @zones.by_name.get(forecast.name) is some(zone)
    and is_first_landfall(@grid, @sources[@revision - 1], zone.area, forecast.landfall)
    and (forecast.landfall is not :nowhere or (@wave is some(wave) and wave.is_finished()))
}

// Its forecasts are right, and only the latest revision is called complete, when every zone has
// been sent the right forecast for it.
spec fn Drill.stands_by_bulletin(self, bulletin: Bulletin) -> Bool {
  (every forecast in bulletin.forecasts { @stands_by_forecast(forecast) })
    and if bulletin.completed is some(revision) {
      1 <= revision == @revision and every _, zone in @zones.by_name {
        not zone.is_waiting and has_forecast(@grid, @sources[revision - 1], zone)
      }
    }
}

// It's a whole row, which has been calculated. It names the latest revision, and is right for that
// revision's source. No query or zone is left waiting behind it.
pub spec fn Drill.stands_by_times(self, times: Times) -> Bool {
  1 <= times.revision == @revision
    and (every cell: Cell { @waiting_at(cell).size == 0 })
    and (every name: Text { not @zones.is_waiting(name) })
    and @has_calculated_row(times.row)
    and times.readings.size == @grid.shape.columns
    and are_right(@grid, @sources[@revision - 1], times.row, times.readings)
}

// A map never contradicts the answer to a query.
pub proof fn times_agree_with_answers(drill: Drill, times: Times, answer: Answer) {
  require drill.stands_by_times(times), drill.stands_by(answer), answer.cell.row == times.row
  claim times.revision == answer.revision
  claim times.readings[answer.cell.column] == :water(answer.outcome)
}

spec fn is_at(cell: Cell, position: Position) -> Bool {
  cell.column == position.column and cell.row == position.row
}

spec fn is_on(grid: Grid, position: Position) -> Bool {
  0 <= position.column < grid.shape.columns and 0 <= position.row < grid.shape.rows
}

spec fn is_between(cell: Cell, a: Position, b: Position) -> Bool {
  min(a.column, b.column) <= cell.column <= max(a.column, b.column)
    and min(a.row, b.row) <= cell.row <= max(a.row, b.row)
}

// The rectangle with these opposite corners, if they're on the grid.
pub spec fn area_between(a: Position, b: Position) -> Area {
  Area {
    first: Cell { column: u16.wrap(min(a.column, b.column)), row: u16.wrap(min(a.row, b.row)) },
    last: Cell { column: u16.wrap(max(a.column, b.column)), row: u16.wrap(max(a.row, b.row)) },
  }
}

// Why a source has to be refused, if it does.
pub spec fn Drill.source_refusal(self, corner: Position, opposite: Position) -> Refusal? {
  if not is_on(@grid, corner) or not is_on(@grid, opposite) { return :off_grid }
  has_water = any cell: Cell { is_between(cell, corner, opposite) and is_sea(@grid, cell) }
  if has_water { none } else { :on_land }
}

// Why a query has to be refused, if it does. One that can be answered at once needs no room.
pub spec fn Drill.query_refusal(self, position: Position) -> Refusal? {
  if not is_on(@grid, position) { return :off_grid }
  if pace_at(@grid, position.column, position.row) == 0 { return :on_land }
  if @open_count == max_open_queries and not @has_calculated(position) { :too_many } else { none }
}

// Why a zone has to be refused, if it does.
pub spec fn Drill.zone_refusal(self, name: Str, corner: Position, opposite: Position) -> Refusal? {
  if not is_on(@grid, corner) or not is_on(@grid, opposite) { return :off_grid }
  if @zones.by_name.has(name) { return :name_taken }
  area = area_between(corner, opposite)
  if not @zones.has_room_for(area) { return :too_many }
  has_shore = any cell: Cell { is_shore(@grid, area, cell) }
  if has_shore { none } else { :no_shore }
}

// Why a `times` has to be refused, if it does.
pub spec fn Drill.times_refusal(self, row: Int) -> Refusal? {
  if not (0 <= row < @grid.shape.rows) { return :off_grid }
  if @revision == 0 { :no_source } else { none }
}

// A `times` gets its reply once its row is calculated, no query is open and no zone is waiting.
pub spec fn Drill.is_times_due(self, row: Int) -> Bool {
  @has_calculated_row(row) and @open_count == 0 and not @zones.has_waiting()
}

spec fn Drill.has_calculated_row(self, row: Int) -> Bool {
  @wave is some(wave) and every cell: Cell {
    if cell.row == row { not wave.is_uncalculated(cell) }
  }
}

pub spec fn Drill.has_calculated(self, position: Position) -> Bool {
  @wave is some(wave)
    and is_on(@grid, position)
    and (wave.is_finished()
      or wave.has_reached(Cell { column: u16(position.column), row: u16(position.row) }))
}

// The next revision starts from the rectangle with these corners, and has the same open queries.
// Every zone waits for it.
pub spec fn Drill.is_revision_of(
  self,
  before: Drill,
  corner: Position,
  opposite: Position,
) -> Bool {
  @grid == before.grid
    and identical(@open, before.open)
    and @zones.has_restarted(before.zones)
    and not @owes_times()
    and @revision == before.revision + 1
    and @sources[..before.revision] == before.sources
    and every cell: Cell {
      is_inside(@sources[before.revision], cell) == is_between(cell, corner, opposite)
    }
}

pub spec fn Drill.answers_query(self, answer: Answer, name: Str, position: Position) -> Bool {
  answer.names == [name] and is_at(answer.cell, position) and @stands_by(answer)
}

// This query has joined the open ones, and nothing else has changed.
pub spec fn Drill.has_opened(self, before: Drill, name: Str, position: Position) -> Bool {
  identical(self, Drill { ..before, open: @open, open_count: @open_count }) and every cell: Cell {
    @waiting_at(cell)
      == if is_at(cell, position) {
        before.waiting_at(cell) + [name]
      } else {
        before.waiting_at(cell)
      }
  }
}

pub spec fn Drill.has_started_times(self, before: Drill, row: Int) -> Bool {
  identical(self, Drill { ..before, owed_times: @owed_times }) and @owed_times?.row == row
}

pub spec fn Drill.has_dropped_times(self, before: Drill) -> Bool {
  identical(self, Drill { ..before, owed_times: none })
}

// The zone has been added with no history. If its shore has been calculated, it has its forecast.
pub spec fn Drill.has_watched(
  self,
  before: Drill,
  name: Str,
  area: Area,
  bulletin: Bulletin,
) -> Bool {
  identical(self, Drill { ..before, zones: @zones })
    and @zones.keeps_others(before.zones, name)
    and @stands_by_bulletin(bulletin)
    and if @wave is some(wave) and (wave.has_reached_shore(area) or wave.is_finished()) {
      bulletin.forecasts is [forecast]
        and forecast.name == name
        and forecast.previous is none
        and @zones.by_name.get(name) == Zone { area, is_waiting: false, last: forecast.landfall }
        and (bulletin.completed is not none) == not @zones.has_waiting()
    } else {
      bulletin == Bulletin {} and @zones.by_name.get(name) == Zone { area }
    }
}

// The zone is gone, which completes the bulletin if it was the last one that waited for a wave.
pub spec fn Drill.has_unwatched(self, before: Drill, name: Str, bulletin: Bulletin) -> Bool {
  identical(self, Drill { ..before, zones: @zones })
    and @zones.keeps_others(before.zones, name)
    and not @zones.by_name.has(name)
    and @stands_by_bulletin(bulletin)
    and bulletin.forecasts.size == 0
    and (bulletin.completed is not none)
      == (@revision > 0 and before.zones.has_waiting() and not @zones.has_waiting())
}

// A query stays open unless it's in the answer, which is right, and then it's closed.
spec fn Drill.accounts_for_queries(self, before: Drill, given: Answer?) -> Bool {
  (if given is some(answer) { @stands_by(answer) }) and every cell: Cell {
    if given is some(answer) and answer.cell == cell {
      answer.names == before.waiting_at(cell) and @waiting_at(cell).size == 0
    } else {
      @waiting_at(cell) == before.waiting_at(cell)
    }
  }
}

// A zone waits until it has a forecast, which is right, and the last one completes the bulletin.
spec fn Drill.accounts_for_zones(self, before: Drill, bulletin: Bulletin) -> Bool {
  @stands_by_bulletin(bulletin)
    and @zones.has_issued(before.zones, bulletin.forecasts)
    and (bulletin.completed is not none)
      == (before.zones.has_waiting() and not @zones.has_waiting())
}

// A `times` is owed until it gets its reply, which is right.
spec fn Drill.accounts_for_times(self, before: Drill, given: Times?) -> Bool {
  if given is some(times) {
    @stands_by_times(times) and before.owed_times?.row == times.row and not @owes_times()
  } else {
    @owed_times?.row == before.owed_times?.row
  }
}

// A limit on the calls of `advance` until nothing waits, unless there's a new source.
spec fn Drill.work_left(self) -> Int {
  claim result >= 0

  waiting = @open_count + Int(@zones.has_waiting()) + Int(@owes_times())
  waiting + if @wave is some(wave) { wave.work_left() } else { 0 }
}
