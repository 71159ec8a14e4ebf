// One console's drill: its latest source, and the queries and zones that wait for that source's
// wave.
import ./grid { Area, Cell, Grid }
import ./routes { is_inside, is_sea, is_shore, pace_at }
import ./wave { Outcome, Wave, is_right }
import ./zones { Zone, Zones }

pub const max_open_queries = 100_000

// A place as the console gave it, which may be off the grid.
pub data Position { column: Int, row: Int }

// The answer to all of the named queries, which are at one cell.
pub data Answer { names: List<Text>, cell: Cell, revision: Size, outcome: Outcome }

pub table Refusal | word: Str {
  off_grid        | "off-grid"
  on_land         | "on-land"
  too_many        | "too-many"
  name_taken      | "name-taken"
  no_shore        | "no-shore"
  unknown         | "unknown"
}

// It can't be copied, since going back to a copy would lose queries or answer them twice.
pub unique type Drill {
  pub readonly grid: Frozen<Grid>,
  wave: Wave? = none,  // There's none until the first source, which is revision 1.
  pub readonly revision: Size = 0,
  open: Map<Cell, List<Text>> = Map(),
  pub readonly open_count: Size = 0,
  pub readonly zones: Zones = Zones(),
  sources: ProofOnly<List<Area>> = proof_only([]),  // The source of each revision so far.
}
  claim @sources.size == @revision and (@wave is none) == (@revision == 0)
  claim if @wave is some(wave) {
    wave.grid == @grid and wave.source == @sources[@revision - 1]
  }
  claim @open_count == @open.values().sum(names => names.size) and @open_count <= max_open_queries

  // Queries wait only on water. One on land would end as `unreachable`, which reads as safe.
  claim every cell, names in @open { is_sea(@grid, cell) and names.size > 0 }

  // No query is left waiting at a cell that the wave has reached.
  claim if @wave is some(wave) {
    every cell, _ in @open { not wave.has_reached(cell) }
  }

spec fn Drill.waiting_at(self, cell: Cell) -> [Text] {
  if @open.get(cell) is some(names) { names } else { [] }
}

// The answer is about water, names the latest revision, and is right for that revision's source.
spec fn Drill.stands_by(self, answer: Answer) -> Bool {
  is_sea(@grid, answer.cell)
    and 1 <= answer.revision == @revision
    and is_right(@grid, @sources[answer.revision - 1], answer.cell, answer.outcome)
}

spec fn is_at(cell: Cell, position: Position) -> Bool {
  cell.column == position.column and cell.row == position.row
}

spec fn is_on(grid: Grid, position: Position) -> Bool {
  0 <= position.column < grid.shape.columns and 0 <= position.row < grid.shape.rows
}

spec fn is_between(cell: Cell, a: Position, b: Position) -> Bool {
  min(a.column, b.column) <= cell.column <= max(a.column, b.column)
    and min(a.row, b.row) <= cell.row <= max(a.row, b.row)
}

// The rectangle with these opposite corners, if they're on the grid.
spec fn area_between(a: Position, b: Position) -> Area {
  Area {
    first: Cell { column: u16.wrap(min(a.column, b.column)), row: u16.wrap(min(a.row, b.row)) },
    last: Cell { column: u16.wrap(max(a.column, b.column)), row: u16.wrap(max(a.row, b.row)) },
  }
}

// Why a source has to be refused, if it does.
pub spec fn Drill.source_refusal(self, corner: Position, opposite: Position) -> Refusal? {
  if not is_on(@grid, corner) or not is_on(@grid, opposite) { return :off_grid }
  has_water = any cell: Cell { is_between(cell, corner, opposite) and is_sea(@grid, cell) }
  if has_water { none } else { :on_land }
}

// Why a query has to be refused, if it does. One that can be answered at once needs no room.
pub spec fn Drill.query_refusal(self, position: Position) -> Refusal? {
  if not is_on(@grid, position) { return :off_grid }
  if pace_at(@grid, position.column, position.row) == 0 { return :on_land }
  if @open_count == max_open_queries and not @has_calculated(position) { :too_many } else { none }
}

// Why a zone has to be refused, if it does.
pub spec fn Drill.zone_refusal(self, name: Str, corner: Position, opposite: Position) -> Refusal? {
  if not is_on(@grid, corner) or not is_on(@grid, opposite) { return :off_grid }
  if @zones.by_name.has(name) { return :name_taken }
  area = area_between(corner, opposite)
  if not @zones.has_room_for(area) { return :too_many }
  has_shore = any cell: Cell { is_shore(@grid, area, cell) }
  if has_shore { none } else { :no_shore }
}

pub spec fn Drill.has_calculated(self, position: Position) -> Bool {
  @wave is some(wave)
    and is_on(@grid, position)
    and (wave.is_finished()
      or wave.has_reached(Cell { column: u16(position.column), row: u16(position.row) }))
}

// The next revision starts from the rectangle with these corners, and has the same open queries.
pub spec fn Drill.is_revision_of(
  self,
  before: Drill,
  corner: Position,
  opposite: Position,
) -> Bool {
  @grid == before.grid
    and identical(@open, before.open)
    and @revision == before.revision + 1
    and @sources[..before.revision] == before.sources
    and every cell: Cell {
      is_inside(@sources[before.revision], cell) == is_between(cell, corner, opposite)
    }
}

pub spec fn Drill.answers_query(self, answer: Answer, name: Str, position: Position) -> Bool {
  answer.names == [name] and is_at(answer.cell, position) and @stands_by(answer)
}

// This query has joined the open ones, and the calculation is as it was.
pub spec fn Drill.has_opened(self, before: Drill, name: Str, position: Position) -> Bool {
  @grid == before.grid
    and @sources == before.sources
    and identical(@wave, before.wave)
    and identical(@zones, before.zones)
    and every cell: Cell {
      @waiting_at(cell)
        == if is_at(cell, position) {
          before.waiting_at(cell) + [name]
        } else {
          before.waiting_at(cell)
        }
    }
}

// Nothing but the zones has changed.
spec fn Drill.has_same_calculation(self, before: Drill) -> Bool {
  @grid == before.grid
    and @sources == before.sources
    and identical(@wave, before.wave)
    and identical(@open, before.open)
}

pub spec fn Drill.has_watched(
  self,
  before: Drill,
  name: Str,
  corner: Position,
  opposite: Position,
) -> Bool {
  @has_same_calculation(before)
    and @zones.keeps_others(before.zones, name)
    and @zones.by_name.get(name) == Zone { area: area_between(corner, opposite) }
}

pub spec fn Drill.has_unwatched(self, before: Drill, name: Str) -> Bool {
  @has_same_calculation(before)
    and @zones.keeps_others(before.zones, name)
    and not @zones.by_name.has(name)
}

pub fn Drill.new(take grid: Grid) -> Drill {
  claim result.grid == old grid and result.revision == 0 and result.open_count == 0
  claim result.zones.by_name.is_empty()

  Drill { grid: Frozen.of(grid) }
}

// Starts a new calculation, which takes over the open queries.
pub fn Drill.revise(edit self, corner: Position, opposite: Position) fails Refusal {
  claim if (old self).source_refusal(corner, opposite) is some(why) { fails why } else { succeeds }
  claim if fails { identical(self, old self) }
  claim if succeeds { @is_revision_of(old self, corner, opposite) }
  claim Wave.advance never called

  source = Area.between(locate(@grid, corner), locate(@grid, opposite))

  // A source with no water would report every shore as safe.
  if not @grid.has_water_in(source) { fail Refusal.on_land }

  @wave = none  // This frees the old wave first, so that two are never in memory.
  @wave = Wave(@grid, source)
  @revision += 1
  @sources = proof_only(@sources + [source])
}

// Returns the answer if it's known already. Otherwise the query stays open until `advance` answers
// it.
pub fn Drill.ask(edit self, name: Str, position: Position) -> Answer? fails Refusal {
  claim if (old self).query_refusal(position) is some(why) { fails why } else { succeeds }
  claim if fails or result is not none { identical(self, old self) }
  claim if succeeds { (result is not none) == (old self).has_calculated(position) }
  claim if succeeds and result is some(answer) { @answers_query(answer, name, position) }
  claim if succeeds and result is none { @has_opened(old self, name, position) }

  cell = locate(@grid, position)
  if not @grid.is_water(cell) { fail Refusal.on_land }
  if @wave is some(wave) and wave.outcome(cell) is some(outcome) {
    return Answer { names: [name], cell, revision: @revision, outcome }
  }

  if @open_count >= max_open_queries { fail Refusal.too_many }
  @open.get_or_insert(cell, []).push(name)
  @open_count += 1
  none
}

pub fn Drill.watch(edit self, name: Str, corner: Position, opposite: Position) fails Refusal {
  claim if (old self).zone_refusal(name, corner, opposite) is some(why) {
    fails why
  } else {
    succeeds
  }

  claim if fails { identical(self, old self) }
  claim if succeeds { @has_watched(old self, name, corner, opposite) }

  area = Area.between(locate(@grid, corner), locate(@grid, opposite))
  if @zones.by_name.has(name) { fail Refusal.name_taken }
  if not @zones.has_room_for(area) { fail Refusal.too_many }

  // A zone with no shore would get `no-landfall`, which reads as safe.
  if @grid.shore_of(area).is_empty() { fail Refusal.no_shore }

  @zones.add(name, area)
}

pub fn Drill.unwatch(edit self, name: Str) fails Refusal {
  claim if (old self).zones.by_name.has(name) { succeeds } else { fails :unknown }
  claim if fails { identical(self, old self) }
  claim if succeeds { @has_unwatched(old self, name) }

  _ = @zones.remove(name) else fail Refusal.unknown
}

fn locate(grid: Grid, position: Position) -> Cell fails Refusal {
  grid.cell_at(position.column, position.row) else fail Refusal.off_grid
}

// The wave only spreads while a query is waiting for it. A later query resumes it where it paused.
pub fn Drill.has_work(self) -> Bool {
  claim result == (@revision > 0 and @open_count > 0)

  @wave is not none and not @open.is_empty()
}

// A limit on the calls of `advance` until no query is open, unless there's a new source.
spec fn Drill.work_left(self) -> Int {
  claim result >= 0

  @open_count + if @wave is some(wave) { wave.work_left() } else { 0 }
}

// Does one small piece of work, and returns the answer that it led to, if any.
pub fn Drill.advance(edit self) -> Answer? {
  claim @sources == old @sources and @grid == old @grid
  claim if result is some(answer) { @stands_by(answer) }

  // Every call gets nearer to the end, so the calculation can't go on forever.
  claim terminates
  claim if (old self).has_work() {
    @work_left() < (old self).work_left()
  } else {
    identical(self, old self)
  }

  // The wave reaches one cell at most, so an answer doesn't wait for the rest of the ocean.
  claim Wave.advance.calls.size <= 1

  // A query stays open unless it's in the answer, and then it's closed.
  claim every cell: Cell {
    if result is some(answer) and answer.cell == cell {
      answer.names == (old self).waiting_at(cell) and @waiting_at(cell).size == 0
    } else {
      @waiting_at(cell) == (old self).waiting_at(cell)
    }
  }

  if @open.is_empty() { return none }
  edit wave = @wave else return none
  cell = if wave.is_finished() { @open.key_at(0) } else { try wave.advance() }
  outcome = try wave.outcome(cell)
  names = try @open.swap_remove(cell)
  @open_count -= names.size
  Answer { names, cell, revision: @revision, outcome }
}
