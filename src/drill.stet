// One console's drill: its latest source, and the queries, zones and row of times that wait for
// that source's wave.
import ./grid { Area, Cell, Grid }
import ./routes { is_inside, is_sea, is_shore, pace_at }
import ./water_index { WaterIndex }
import ./wave { Outcome, Reading, Wave, are_right, is_first_landfall, is_right }
import ./zones { Forecast, Zone, Zones }

pub const max_open_queries = 100_000

// A place as the console gave it, which may be off the grid.
pub data Position { column: Int, row: Int }

// The answer to all of the named queries, which are at one cell.
pub data Answer { names: List<Text>, cell: Cell, revision: Size, outcome: Outcome }

// Forecasts to send, and then the revision that has just become complete, if any.
pub data Bulletin { forecasts: List<Forecast> = [], completed: Size? = none }

// A row of the map, from column 0.
pub data Times { row: u16, revision: Size, readings: List<Reading> = [] }

pub data Progress { answer: Answer? = none, bulletin: Bulletin = Bulletin {}, times: Times? = none }

pub table Refusal | word: Str {
  off_grid        | "off-grid"
  on_land         | "on-land"
  too_many        | "too-many"
  name_taken      | "name-taken"
  no_shore        | "no-shore"
  no_source       | "no-source"
  revised         | "revised"
  unknown         | "unknown"
}

// It can't be copied, since going back to a copy would lose queries or answer them twice.
pub unique type Drill {
  pub readonly grid: Frozen<Grid>,
  water: WaterIndex,
  wave: Wave? = none,  // There's none until the first source, which is revision 1.
  pub readonly revision: Size = 0,
  open: Map<Cell, List<Text>> = Map(),
  pub readonly open_count: Size = 0,
  pub readonly zones: Zones = Zones(),
  partial_times: Times? = none,  // The row that a `times` waits for, as far as it has been read.
  sources: ProofOnly<List<Area>> = proof_only([]),  // The source of each revision so far.
}
  claim @water.grid == @grid
  claim @sources.size == @revision and (@wave is none) == (@revision == 0)
  claim if @wave is some(wave) {
    wave.grid == @grid and wave.source == @sources[@revision - 1]
  }
  claim @open_count == @open.values().sum(names => names.size) and @open_count <= max_open_queries

  // Queries wait only on water. One on land would end as `unreachable`, which reads as safe.
  claim every cell, names in @open { is_sea(@grid, cell) and names.size > 0 }

  // No query is left waiting at a cell that the wave has reached.
  claim if @wave is some(wave) {
    every cell, _ in @open { not wave.has_reached(cell) }
  }

  // A zone waits only while the wave hasn't reached its shore. If it doesn't wait, it has been sent
  // the right forecast for the latest source.
  claim every _, zone in @zones.by_name {
    if @wave is some(wave) {
      if zone.is_waiting {
        not wave.has_reached_shore(zone.area)
      } else {
        has_forecast(@grid, wave.source, zone)
      }
    } else {
      zone.is_waiting
    }
  }

  // A row is read from the latest wave, and never past a cell that hasn't been calculated.
  claim if @partial_times is some(times) {
    @wave is some(wave)
      and times.revision == @revision
      and times.row < @grid.shape.rows
      and are_right(@grid, wave.source, times.row, times.readings)
      and every cell: Cell {
        if cell.row == times.row and cell.column < times.readings.size {
          not wave.is_uncalculated(cell)
        }
      }
  }

spec fn has_forecast(grid: Grid, source: Area, zone: Zone) -> Bool {
  zone.last is some(landfall) and is_first_landfall(grid, source, zone.area, landfall)
}

spec fn Drill.waiting_at(self, cell: Cell) -> [Text] {
  if @open.get(cell) is some(names) { names } else { [] }
}

// The answer is about water, names the latest revision, and is right for that revision's source.
spec fn Drill.stands_by(self, answer: Answer) -> Bool {
  is_sea(@grid, answer.cell)
    and 1 <= answer.revision == @revision
    and is_right(@grid, @sources[answer.revision - 1], answer.cell, answer.outcome)
}

// The forecast is for a watched zone, names the latest revision, and is right for that revision's
// source. There's no landfall only if the wave has nowhere left to go.
spec fn Drill.stands_by_forecast(self, forecast: Forecast) -> Bool {
  1 <= forecast.revision == @revision
    and @zones.by_name.get(forecast.name) is some(zone)
    and is_first_landfall(@grid, @sources[@revision - 1], zone.area, forecast.landfall)
    and (forecast.landfall is not :nowhere or (@wave is some(wave) and wave.is_finished()))
}

// Its forecasts are right, and only the latest revision is called complete, when every zone has
// been sent the right forecast for it.
spec fn Drill.stands_by_bulletin(self, bulletin: Bulletin) -> Bool {
  (every forecast in bulletin.forecasts { @stands_by_forecast(forecast) })
    and if bulletin.completed is some(revision) {
      1 <= revision == @revision and every _, zone in @zones.by_name {
        not zone.is_waiting and has_forecast(@grid, @sources[revision - 1], zone)
      }
    }
}

// It's a whole row, which has been calculated. It names the latest revision, and is right for that
// revision's source. No query or zone is left waiting behind it.
pub spec fn Drill.stands_by_times(self, times: Times) -> Bool {
  1 <= times.revision == @revision
    and (every cell: Cell { @waiting_at(cell).size == 0 })
    and (every name: Text { not @zones.is_waiting(name) })
    and @has_calculated_row(times.row)
    and times.readings.size == @grid.shape.columns
    and are_right(@grid, @sources[@revision - 1], times.row, times.readings)
}

// A map never contradicts the answer to a query.
pub proof fn times_agree_with_answers(drill: Drill, times: Times, answer: Answer) {
  require drill.stands_by_times(times), drill.stands_by(answer), answer.cell.row == times.row
  claim times.revision == answer.revision
  claim times.readings[answer.cell.column] == :water(answer.outcome)
}

spec fn is_at(cell: Cell, position: Position) -> Bool {
  cell.column == position.column and cell.row == position.row
}

spec fn is_on(grid: Grid, position: Position) -> Bool {
  0 <= position.column < grid.shape.columns and 0 <= position.row < grid.shape.rows
}

spec fn is_between(cell: Cell, a: Position, b: Position) -> Bool {
  min(a.column, b.column) <= cell.column <= max(a.column, b.column)
    and min(a.row, b.row) <= cell.row <= max(a.row, b.row)
}

// The rectangle with these opposite corners, if they're on the grid.
pub spec fn area_between(a: Position, b: Position) -> Area {
  Area {
    first: Cell { column: u16.wrap(min(a.column, b.column)), row: u16.wrap(min(a.row, b.row)) },
    last: Cell { column: u16.wrap(max(a.column, b.column)), row: u16.wrap(max(a.row, b.row)) },
  }
}

// Why a source has to be refused, if it does.
pub spec fn Drill.source_refusal(self, corner: Position, opposite: Position) -> Refusal? {
  if not is_on(@grid, corner) or not is_on(@grid, opposite) { return :off_grid }
  has_water = any cell: Cell { is_between(cell, corner, opposite) and is_sea(@grid, cell) }
  if has_water { none } else { :on_land }
}

// Why a query has to be refused, if it does. One that can be answered at once needs no room.
pub spec fn Drill.query_refusal(self, position: Position) -> Refusal? {
  if not is_on(@grid, position) { return :off_grid }
  if pace_at(@grid, position.column, position.row) == 0 { return :on_land }
  if @open_count == max_open_queries and not @has_calculated(position) { :too_many } else { none }
}

// Why a zone has to be refused, if it does.
pub spec fn Drill.zone_refusal(self, name: Str, corner: Position, opposite: Position) -> Refusal? {
  if not is_on(@grid, corner) or not is_on(@grid, opposite) { return :off_grid }
  if @zones.by_name.has(name) { return :name_taken }
  area = area_between(corner, opposite)
  if not @zones.has_room_for(area) { return :too_many }
  has_shore = any cell: Cell { is_shore(@grid, area, cell) }
  if has_shore { none } else { :no_shore }
}

// Why a `times` has to be refused, if it does. It's revised if an accepted source is behind it.
pub spec fn Drill.times_refusal(self, row: Int, is_revised: Bool) -> Refusal? {
  if not (0 <= row < @grid.shape.rows) { return :off_grid }
  if @revision == 0 { :no_source } else if is_revised { :revised } else { none }
}

// A row is sent once it's calculated, no query is open and no zone is waiting.
pub spec fn Drill.is_row_due(self, row: Int) -> Bool {
  @has_calculated_row(row) and @open_count == 0 and not @zones.has_waiting()
}

spec fn Drill.has_calculated_row(self, row: Int) -> Bool {
  @wave is some(wave) and every cell: Cell {
    if cell.row == row { not wave.is_uncalculated(cell) }
  }
}

pub spec fn Drill.has_calculated(self, position: Position) -> Bool {
  @wave is some(wave)
    and is_on(@grid, position)
    and (wave.is_finished()
      or wave.has_reached(Cell { column: u16(position.column), row: u16(position.row) }))
}

// The next revision starts from the rectangle with these corners, and has the same open queries.
// Every zone waits for it.
pub spec fn Drill.is_revision_of(
  self,
  before: Drill,
  corner: Position,
  opposite: Position,
) -> Bool {
  @grid == before.grid
    and identical(@open, before.open)
    and @zones.has_restarted(before.zones)
    and not @owes_times()
    and @revision == before.revision + 1
    and @sources[..before.revision] == before.sources
    and every cell: Cell {
      is_inside(@sources[before.revision], cell) == is_between(cell, corner, opposite)
    }
}

pub spec fn Drill.answers_query(self, answer: Answer, name: Str, position: Position) -> Bool {
  answer.names == [name] and is_at(answer.cell, position) and @stands_by(answer)
}

// This query has joined the open ones, and the calculation is as it was.
pub spec fn Drill.has_opened(self, before: Drill, name: Str, position: Position) -> Bool {
  @grid == before.grid
    and @sources == before.sources
    and identical(@wave, before.wave)
    and identical(@zones, before.zones)
    and @partial_times == before.partial_times
    and every cell: Cell {
      @waiting_at(cell)
        == if is_at(cell, position) {
          before.waiting_at(cell) + [name]
        } else {
          before.waiting_at(cell)
        }
    }
}

// Nothing but the row that a `times` waits for has changed.
spec fn Drill.differs_only_in_row(self, before: Drill) -> Bool {
  @grid == before.grid
    and @sources == before.sources
    and identical(@wave, before.wave)
    and identical(@open, before.open)
    and identical(@zones, before.zones)
}

pub spec fn Drill.has_started_row(self, before: Drill, row: Int) -> Bool {
  @differs_only_in_row(before) and @partial_times is some(times) and times.row == row
}

pub spec fn Drill.has_dropped_row(self, before: Drill) -> Bool {
  @differs_only_in_row(before) and not @owes_times()
}

// Nothing but the zones has changed.
spec fn Drill.has_same_calculation(self, before: Drill) -> Bool {
  @grid == before.grid
    and @sources == before.sources
    and identical(@wave, before.wave)
    and identical(@open, before.open)
    and @partial_times == before.partial_times
}

// The zone has been added with no history. If its shore has been calculated, it has its forecast.
pub spec fn Drill.has_watched(
  self,
  before: Drill,
  name: Str,
  area: Area,
  bulletin: Bulletin,
) -> Bool {
  @has_same_calculation(before)
    and @zones.keeps_others(before.zones, name)
    and @stands_by_bulletin(bulletin)
    and if @wave is some(wave) and (wave.has_reached_shore(area) or wave.is_finished()) {
      bulletin.forecasts is [forecast]
        and forecast.name == name
        and forecast.previous is none
        and @zones.by_name.get(name) == Zone { area, is_waiting: false, last: forecast.landfall }
        and (bulletin.completed is not none) == not @zones.has_waiting()
    } else {
      bulletin == Bulletin {} and @zones.by_name.get(name) == Zone { area }
    }
}

// The zone is gone, which completes the bulletin if it was the last one that waited for a wave.
pub spec fn Drill.has_unwatched(self, before: Drill, name: Str, bulletin: Bulletin) -> Bool {
  @has_same_calculation(before)
    and @zones.keeps_others(before.zones, name)
    and not @zones.by_name.has(name)
    and @stands_by_bulletin(bulletin)
    and bulletin.forecasts.size == 0
    and (bulletin.completed is not none)
      == (@revision > 0 and before.zones.has_waiting() and not @zones.has_waiting())
}

pub fn Drill.new(take grid: Grid) -> Drill {
  claim result.grid == old grid and result.revision == 0 and result.open_count == 0
  claim result.zones.by_name.is_empty() and not result.owes_times()

  shared_grid = Frozen.of(grid)
  Drill { grid: shared_grid, water: WaterIndex(shared_grid) }
}

// Starts a new calculation, which takes over the open queries and all of the zones.
pub fn Drill.revise(edit self, corner: Position, opposite: Position) fails Refusal {
  proved require not @owes_times()
  claim if (old self).source_refusal(corner, opposite) is some(why) { fails why } else { succeeds }
  claim if fails { identical(self, old self) }
  claim if succeeds { @is_revision_of(old self, corner, opposite) }
  claim Wave.advance never called

  source = @locate_source(corner, opposite)
  @wave = none  // This frees the old wave first, so that two are never in memory.
  @wave = Wave(@grid, source)
  @revision += 1
  @zones.restart()
  @sources = proof_only(@sources + [source])
}

pub fn Drill.accepts_source(self, corner: Position, opposite: Position) -> Bool {
  claim result == (@source_refusal(corner, opposite) is none)

  _ = @locate_source(corner, opposite) catch _ { return false }
  true
}

fn Drill.locate_source(self, corner: Position, opposite: Position) -> Area fails Refusal {
  source = Area.between(locate(@grid, corner), locate(@grid, opposite))

  // A source with no water would report every shore as safe.
  if not @water.has_water_in(source) { fail Refusal.on_land }
  source
}

// Returns the answer if it's known already. Otherwise the query stays open until `advance` answers
// it.
pub fn Drill.ask(edit self, name: Str, position: Position) -> Answer? fails Refusal {
  claim if (old self).query_refusal(position) is some(why) { fails why } else { succeeds }
  claim if fails or result is not none { identical(self, old self) }
  claim if succeeds { (result is not none) == (old self).has_calculated(position) }
  claim if succeeds and result is some(answer) { @answers_query(answer, name, position) }
  claim if succeeds and result is none { @has_opened(old self, name, position) }

  cell = locate(@grid, position)
  if not @grid.is_water(cell) { fail Refusal.on_land }
  if @wave is some(wave) and wave.outcome(cell) is some(outcome) {
    return Answer { names: [name], cell, revision: @revision, outcome }
  }

  if @open_count >= max_open_queries { fail Refusal.too_many }
  @open.get_or_insert(cell, []).push(name)
  @open_count += 1
  none
}

// The bulletin has the zone's forecast if that's known already. Otherwise the zone waits until
// `advance` issues it.
pub fn Drill.watch(edit self, name: Str, corner: Position, opposite: Position) -> Bulletin
    fails Refusal {
  claim if (old self).zone_refusal(name, corner, opposite) is some(why) {
    fails why
  } else {
    succeeds
  }

  claim if fails { identical(self, old self) }
  claim if succeeds {
    @has_watched(old self, name, area_between(corner, opposite), result)
  }

  area = Area.between(locate(@grid, corner), locate(@grid, opposite))
  if @zones.by_name.has(name) { fail Refusal.name_taken }
  if not @zones.has_room_for(area) { fail Refusal.too_many }

  // A zone with no shore would get `no-landfall`, which reads as safe.
  if @grid.shore_of(area).is_empty() { fail Refusal.no_shore }

  known = if @wave is some(wave) { wave.landfall(area) } else { none }
  @zones.add(name, area)
  landfall = known else return Bulletin {}
  forecasts = @zones.issue([name], @revision, landfall)
  prove forecasts.size == 1
  @bulletin_of(forecasts)
}

pub fn Drill.unwatch(edit self, name: Str) -> Bulletin fails Refusal {
  claim if (old self).zones.by_name.has(name) { succeeds } else { fails :unknown }
  claim if fails { identical(self, old self) }
  claim if succeeds { @has_unwatched(old self, name, result) }

  zone = @zones.remove(name) else fail Refusal.unknown
  is_complete = @revision > 0 and zone.is_waiting and not @zones.has_waiting()
  Bulletin { completed: if is_complete { @revision } else { none } }
}

// Returns the row if it has been calculated and no warning has to go first. Otherwise it's owed
// until `advance` returns it.
pub fn Drill.read_times(edit self, row: Int, is_revised: Bool = false) -> Times? fails Refusal {
  proved require not @owes_times()
  claim if (old self).times_refusal(row, is_revised) is some(why) { fails why } else { succeeds }
  claim if fails or result is not none { identical(self, old self) }
  claim if succeeds { (result is not none) == (old self).is_row_due(row) }
  claim if succeeds and result is some(times) { times.row == row and @stands_by_times(times) }
  claim if succeeds and result is none { @has_started_row(old self, row) }

  start = locate(@grid, Position { column: 0, row })
  wave = @wave else fail Refusal.no_source
  if is_revised { fail Refusal.revised }
  var times = Times { row: start.row, revision: @revision }
  wave.read_row(times.row, edit times.readings)
  if times.readings.size == @grid.shape.columns and not @owes_warnings() { return times }
  @partial_times = times
  none
}

pub fn Drill.drop_row(edit self) {
  claim @has_dropped_row(old self)

  @partial_times = none
}

pub fn Drill.owes_times(self) -> Bool { @partial_times is not none }

// A warning is a query's answer or a zone's forecast.
pub fn Drill.owes_warnings(self) -> Bool { not @open.is_empty() or @zones.has_waiting() }

fn locate(grid: Grid, position: Position) -> Cell fails Refusal {
  grid.cell_at(position.column, position.row) else fail Refusal.off_grid
}

// The wave only spreads while a query, a zone or a `times` is waiting for it. A later one resumes
// it where it paused.
pub fn Drill.has_work(self) -> Bool {
  claim result == (@revision > 0 and (@open_count > 0 or @zones.has_waiting() or @owes_times()))

  @wave is not none and (@owes_warnings() or @owes_times())
}

// A limit on the calls of `advance` until nothing waits, unless there's a new source.
spec fn Drill.work_left(self) -> Int {
  claim result >= 0

  waiting = @open_count + Int(@zones.has_waiting()) + Int(@owes_times())
  waiting + if @wave is some(wave) { wave.work_left() } else { 0 }
}

// Does one small piece of work, and returns what it led to.
pub fn Drill.advance(edit self) -> Progress {
  claim @sources == old @sources and @grid == old @grid
  claim if result.answer is some(answer) { @stands_by(answer) }
  claim @stands_by_bulletin(result.bulletin)

  // Every call gets nearer to the end, so the calculation can't go on forever.
  claim terminates
  claim if (old self).has_work() {
    @work_left() < (old self).work_left()
  } else {
    identical(self, old self)
  }

  // The wave reaches one cell at most, so an answer doesn't wait for the rest of the ocean.
  claim Wave.advance.calls.size <= 1

  // A query stays open unless it's in the answer, and then it's closed.
  claim every cell: Cell {
    if result.answer is some(answer) and answer.cell == cell {
      answer.names == (old self).waiting_at(cell) and @waiting_at(cell).size == 0
    } else {
      @waiting_at(cell) == (old self).waiting_at(cell)
    }
  }

  // Likewise a zone waits until it has a forecast, and the last one completes the bulletin.
  claim @zones.has_issued(old @zones, result.bulletin.forecasts)
  claim (result.bulletin.completed is not none)
    == ((old @zones).has_waiting() and not @zones.has_waiting())

  // A row is owed until it's returned, and the wave goes no further once it's due.
  claim if result.times is some(times) {
    @stands_by_times(times) and (old @partial_times)?.row == times.row and not @owes_times()
  } else {
    @partial_times?.row == (old @partial_times)?.row
  }

  claim if (old @partial_times) is some(times) and (old self).is_row_due(times.row) {
    Wave.advance never called
  }

  var progress = Progress {}
  if not @has_work() { return progress }
  owes_warnings = @owes_warnings()
  edit wave = @wave else return progress
  if wave.is_finished() and @zones.has_waiting() {
    forecasts = @zones.issue(@zones.by_name.keys(), @revision, :nowhere)
    return Progress { bulletin: @bulletin_of(forecasts) }
  }

  if not owes_warnings and edit @partial_times is some(times) {
    wave.read_row(times.row, edit times.readings)
    if times.readings.size == @grid.shape.columns {
      return Progress { times: @partial_times.take() }
    }
  }

  cell = if wave.is_finished() { @open.key_at(0) } else { wave.advance() else return progress }
  outcome = wave.outcome(cell) else return progress
  if @open.swap_remove(cell) is some(names) {
    @open_count -= names.size
    progress.answer = Answer { names, cell, revision: @revision, outcome }
  }

  if @zones.has_waiting() and outcome is :arrives(time) {
    forecasts = @zones.issue(@zones.index.names_at(@grid, cell), @revision, :at(cell, time))
    progress.bulletin = @bulletin_of(forecasts)
  }

  progress
}

fn Drill.bulletin_of(self, take forecasts: List<Forecast>) -> Bulletin {
  is_complete = not forecasts.is_empty() and not @zones.has_waiting()
  Bulletin { forecasts, completed: if is_complete { @revision } else { none } }
}
