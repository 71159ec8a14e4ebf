// One console's drill: its latest source, and the queries, zones and `times` that wait for that
// source's wave.
part drill_spec

import ./grid { Area, Cell, Grid }
import ./routes { is_inside, is_sea, is_shore, pace_at }
import ./water_index { WaterIndex }
import ./wave { Outcome, Reading, Wave, are_right, is_first_landfall, is_right }
import ./zones { Forecast, Zone, Zones }

pub const max_open_queries = 100_000

// A place as the console gave it, which may be off the grid.
pub data Position { column: Int, row: Int }

// The answer to all of the named queries, which are at one cell.
pub data Answer { names: List<Text>, cell: Cell, revision: Size, outcome: Outcome }

// Forecasts to send, and then the revision that has just become complete, if any.
pub data Bulletin { forecasts: List<Forecast> = [], completed: Size? = none }

// The reply to a `times`, with a reading for each cell of its row from column 0.
pub data Times { row: u16, revision: Size, readings: List<Reading> = [] }

pub data Progress { answer: Answer? = none, bulletin: Bulletin = Bulletin {}, times: Times? = none }

pub table Refusal | word: Str {
  off_grid        | "off-grid"
  on_land         | "on-land"
  too_many        | "too-many"
  name_taken      | "name-taken"
  no_shore        | "no-shore"
  no_source       | "no-source"
  unknown         | "unknown"
}

// It can't be copied, since going back to a copy would lose queries or answer them twice.
pub unique type Drill {
  pub readonly grid: Frozen<Grid>,
  water: WaterIndex,
  wave: Wave? = none,  // There's none until the first source, which is revision 1.
  pub readonly revision: Size = 0,
  open: Map<Cell, List<Text>> = Map(),
  pub readonly open_count: Size = 0,
  pub readonly zones: Zones = Zones(),
  owed_times: Times? = none,  // The reply to a waiting `times`, as far as it has been read.
  sources: ProofOnly<List<Area>> = proof_only([]),  // The source of each revision so far.
}
  claim @water.grid == @grid
  claim @sources.size == @revision and (@wave is none) == (@revision == 0)
  claim if @wave is some(wave) {
    wave.grid == @grid and wave.source == @sources[@revision - 1]
  }
  claim @open_count == @open.values().sum(names => names.size) and @open_count <= max_open_queries

  // Queries wait only on water. One on land would end as `unreachable`, which reads as safe.
  claim every cell, names in @open { is_sea(@grid, cell) and names.size > 0 }

  // No query is left waiting at a cell that the wave has reached.
  claim if @wave is some(wave) {
    every cell, _ in @open { not wave.has_reached(cell) }
  }

  // A zone waits only while the wave hasn't reached its shore. If it doesn't wait, it has been sent
  // the right forecast for the latest source.
  claim every _, zone in @zones.by_name {
    if @wave is some(wave) {
      if zone.is_waiting {
        not wave.has_reached_shore(zone.area)
      } else {
        has_forecast(@grid, wave.source, zone)
      }
    } else {
      zone.is_waiting
    }
  }

  // A `times` is read from the latest wave, and never past a cell that hasn't been calculated.
  claim if @owed_times is some(times) {
    @wave is some(wave)
      and times.revision == @revision
      and times.row < @grid.shape.rows
      and are_right(@grid, wave.source, times.row, times.readings)
      and every cell: Cell {
        if cell.row == times.row and cell.column < times.readings.size {
          not wave.is_uncalculated(cell)
        }
      }
  }

pub fn Drill.new(take grid: Grid) -> Drill {
  claim result.grid == old grid and result.revision == 0 and result.open_count == 0
  claim result.zones.by_name.is_empty() and not result.owes_times()

  shared_grid = Frozen.of(grid)
  Drill { grid: shared_grid, water: WaterIndex(shared_grid) }
}

// Starts a new calculation, which takes over the open queries and all of the zones.
pub fn Drill.revise(edit self, corner: Position, opposite: Position) fails Refusal {
  proved require not @owes_times()
  claim if (old self).source_refusal(corner, opposite) is some(why) { fails why } else { succeeds }
  claim if fails { identical(self, old self) }
  claim if succeeds { @is_revision_of(old self, corner, opposite) }
  claim Wave.advance never called

  source = @locate_source(corner, opposite)
  @wave = none  // This frees the old wave first, so that two are never in memory.
  @wave = Wave(@grid, source)
  @revision += 1
  @zones.restart()
  @sources = proof_only(@sources + [source])
}

pub fn Drill.accepts_source(self, corner: Position, opposite: Position) -> Bool {
  claim result == (@source_refusal(corner, opposite) is none)

  _ = @locate_source(corner, opposite) catch _ { return false }
  true
}

fn Drill.locate_source(self, corner: Position, opposite: Position) -> Area fails Refusal {
  source = Area.between(locate(@grid, corner), locate(@grid, opposite))

  // A source with no water would report every shore as safe.
  if not @water.has_water_in(source) { fail Refusal.on_land }
  source
}

// Returns the answer if it's known already. Otherwise the query stays open until `advance` answers
// it.
pub fn Drill.ask(edit self, name: Str, position: Position) -> Answer? fails Refusal {
  claim if (old self).query_refusal(position) is some(why) { fails why } else { succeeds }
  claim if fails or result is not none { identical(self, old self) }
  claim if succeeds { (result is not none) == (old self).has_calculated(position) }
  claim if succeeds and result is some(answer) { @answers_query(answer, name, position) }
  claim if succeeds and result is none { @has_opened(old self, name, position) }

  cell = locate(@grid, position)
  if not @grid.is_water(cell) { fail Refusal.on_land }
  if @wave is some(wave) and wave.outcome(cell) is some(outcome) {
    return Answer { names: [name], cell, revision: @revision, outcome }
  }

  if @open_count >= max_open_queries { fail Refusal.too_many }
  @open.get_or_insert(cell, []).push(name)
  @open_count += 1
  none
}

// The bulletin has the zone's forecast if that's known already. Otherwise the zone waits until
// `advance` issues it.
pub fn Drill.watch(edit self, name: Str, corner: Position, opposite: Position) -> Bulletin
    fails Refusal {
  claim if (old self).zone_refusal(name, corner, opposite) is some(why) {
    fails why
  } else {
    succeeds
  }

  claim if fails { identical(self, old self) }
  claim if succeeds {
    @has_watched(old self, name, area_between(corner, opposite), result)
  }

  area = Area.between(locate(@grid, corner), locate(@grid, opposite))
  if @zones.by_name.has(name) { fail Refusal.name_taken }
  if not @zones.has_room_for(area) { fail Refusal.too_many }

  // A zone with no shore would get `no-landfall`, which reads as safe.
  if @grid.shore_of(area).is_empty() { fail Refusal.no_shore }

  known = if @wave is some(wave) { wave.landfall(area) } else { none }
  @zones.add(name, area)
  landfall = known else return Bulletin {}
  forecasts = @zones.issue([name], @revision, landfall)
  prove forecasts.size == 1
  @bulletin_of(forecasts)
}

pub fn Drill.unwatch(edit self, name: Str) -> Bulletin fails Refusal {
  claim if (old self).zones.by_name.has(name) { succeeds } else { fails :unknown }
  claim if fails { identical(self, old self) }
  claim if succeeds { @has_unwatched(old self, name, result) }

  zone = @zones.remove(name) else fail Refusal.unknown
  if zone.is_waiting { @bulletin_of([]) } else { Bulletin {} }
}

// Returns the times if their row has been calculated, and no answer or forecast has to go first.
// Otherwise they're owed until `advance` returns them.
pub fn Drill.read_times(edit self, row: Int) -> Times? fails Refusal {
  proved require not @owes_times()
  claim if (old self).times_refusal(row) is some(why) { fails why } else { succeeds }
  claim if fails or result is not none { identical(self, old self) }
  claim if succeeds { (result is not none) == (old self).is_times_due(row) }
  claim if succeeds and result is some(times) { times.row == row and @stands_by_times(times) }
  claim if succeeds and result is none { @has_started_times(old self, row) }

  start = locate(@grid, Position { column: 0, row })
  wave = @wave else fail Refusal.no_source
  var times = Times { row: start.row, revision: @revision }
  wave.read_row(times.row, edit times.readings)
  if times.readings.size == @grid.shape.columns and not @owes_answers_or_forecasts() {
    return times
  }

  @owed_times = times
  none
}

pub fn Drill.accepts_times(self, row: Int) -> Bool {
  claim result == (@times_refusal(row) is none)

  @grid.cell_at(0, row) is not none and @wave is not none
}

pub fn Drill.drop_times(edit self) {
  claim @has_dropped_times(old self)

  @owed_times = none
}

pub fn Drill.owes_times(self) -> Bool { @owed_times is not none }

pub fn Drill.owes_answers_or_forecasts(self) -> Bool {
  not @open.is_empty() or @zones.has_waiting()
}

fn locate(grid: Grid, position: Position) -> Cell fails Refusal {
  grid.cell_at(position.column, position.row) else fail Refusal.off_grid
}

// The wave only spreads while a query, a zone or a `times` is waiting for it. A later one resumes
// it where it paused.
pub fn Drill.has_work(self) -> Bool {
  claim result == (@revision > 0 and (@open_count > 0 or @zones.has_waiting() or @owes_times()))

  @wave is not none and (@owes_answers_or_forecasts() or @owes_times())
}

// Does one small piece of work, and returns what it led to.
pub fn Drill.advance(edit self) -> Progress {
  claim @sources == old @sources and @grid == old @grid
  claim @accounts_for_queries(old self, result.answer)
  claim @accounts_for_zones(old self, result.bulletin)
  claim @accounts_for_times(old self, result.times)

  // Every call gets nearer to the end, so the calculation can't go on forever.
  claim terminates
  claim if (old self).has_work() {
    @work_left() < (old self).work_left()
  } else {
    identical(self, old self)
  }

  // The wave reaches one cell at most, so an answer doesn't wait for the rest of the ocean. It goes
  // no further once a `times` is due.
  claim Wave.advance.calls.size <= 1
  claim if (old @owed_times) is some(times) and (old self).is_times_due(times.row) {
    Wave.advance never called
  }

  if not @has_work() { return Progress {} }
  if @zones.has_waiting() and @wave is some(wave) and wave.is_finished() {
    return Progress { bulletin: @issue_no_landfalls() }
  }

  if not @owes_answers_or_forecasts() and @continue_times() is some(times) {
    return Progress { times }
  }

  @settle_next_cell()
}

// Ends the wait of the zones that the wave never reached.
fn Drill.issue_no_landfalls(edit self) -> Bulletin {
  proved require @zones.has_waiting(), @wave is some(wave) and wave.is_finished()
  claim identical(self, Drill { ..old self, zones: @zones })
  claim @accounts_for_zones(old self, result) and not @zones.has_waiting()
  claim terminates

  forecasts = @zones.issue(@zones.by_name.keys(), @revision, :nowhere)
  @bulletin_of(forecasts)
}

// Reads on along the row of the `times` that's owed, and returns it once it's whole.
fn Drill.continue_times(edit self) -> Times? {
  proved require @owes_times(), not @owes_answers_or_forecasts()
  claim identical(self, Drill { ..old self, owed_times: @owed_times })
  claim @accounts_for_times(old self, result)
  claim if (old @owed_times) is some(times) and (old self).is_times_due(times.row) {
    result is not none
  }

  claim terminates

  wave = try @wave
  edit times = @owed_times else return none
  wave.read_row(times.row, edit times.readings)
  if times.readings.size == @grid.shape.columns { @owed_times.take() } else { none }
}

// Tells whatever waits at the next cell that the wave reaches. Once the wave has nowhere left to
// go, it's the next cell with open queries, which are unreachable.
fn Drill.settle_next_cell(edit self) -> Progress {
  proved require @wave is some(wave) and (not wave.is_finished() or @open.size > 0)
  claim @sources == old @sources and @grid == old @grid
  claim @accounts_for_queries(old self, result.answer)
  claim @accounts_for_zones(old self, result.bulletin)
  claim @owed_times == old @owed_times and result.times is none
  claim @work_left() < (old self).work_left()
  claim Wave.advance.calls.size <= 1
  claim terminates

  var progress = Progress {}
  edit wave = @wave else return progress
  cell = if wave.is_finished() { @open.key_at(0) } else { wave.advance() else return progress }
  outcome = wave.outcome(cell) else return progress
  if @open.swap_remove(cell) is some(names) {
    @open_count -= names.size
    progress.answer = Answer { names, cell, revision: @revision, outcome }
  }

  if @zones.has_waiting() and outcome is :arrives(time) {
    forecasts = @zones.issue(@zones.index.names_at(@grid, cell), @revision, :at(cell, time))
    progress.bulletin = @bulletin_of(forecasts)
  }

  progress
}

// The bulletin for a change that began with a zone waiting. It's complete if none is left to wait
// for the wave.
fn Drill.bulletin_of(self, take forecasts: List<Forecast>) -> Bulletin {
  is_complete = @revision > 0 and not @zones.has_waiting()
  Bulletin { forecasts, completed: if is_complete { @revision } else { none } }
}
