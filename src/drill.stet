// One console's drill: its latest source, and the queries that are waiting for that source's wave.
import ./grid { Area, Cell, Grid }
import ./wave { Outcome, Wave }

pub const max_open_queries = 100_000

// A place as the console gave it, which may be off the grid.
pub data Position { column: Int, row: Int }

// The answer to all of the named queries, which are at one cell.
pub data Answer { names: List<Text>, cell: Cell, revision: Size, outcome: Outcome }

pub table Refusal | word: Str {
  off_grid        | "off-grid"
  on_land         | "on-land"
  too_many        | "too-many"
}

pub type Drill {
  grid: Frozen<Grid>,
  wave: Wave? = none,  // There's none until the first source, which is revision 1.
  pub readonly revision: Size = 0,
  open: Map<Cell, List<Text>> = Map(),
  pub readonly open_count: Size = 0,
}

pub fn Drill.new(take grid: Grid) -> Drill { Drill { grid: Frozen.of(grid) } }

// Starts a new calculation, which takes over the open queries.
pub fn Drill.revise(edit self, corner: Position, opposite: Position) fails Refusal {
  source = Area.between(locate(@grid, corner), locate(@grid, opposite))

  // A source with no water would report every shore as safe.
  if not @grid.has_water_in(source) { fail Refusal.on_land }

  @wave = none  // This frees the old wave first, so that two are never in memory.
  @wave = Wave(@grid, source)
  @revision += 1
}

// Returns the answer if it's known already. Otherwise the query stays open until `advance` answers
// it.
pub fn Drill.ask(edit self, name: Str, position: Position) -> Answer? fails Refusal {
  cell = locate(@grid, position)
  if not @grid.is_water(cell) { fail Refusal.on_land }
  if @wave is some(wave) and wave.outcome(cell) is some(outcome) {
    return Answer { names: [name], cell, revision: @revision, outcome }
  }

  if @open_count >= max_open_queries { fail Refusal.too_many }
  @open.get_or_insert(cell, []).push(name)
  @open_count += 1
  none
}

fn locate(grid: Grid, position: Position) -> Cell fails Refusal {
  grid.cell_at(position.column, position.row) else fail Refusal.off_grid
}

// The wave only spreads while a query is waiting for it. A later query resumes it where it paused.
pub fn Drill.has_work(self) -> Bool { @wave is not none and not @open.is_empty() }

// Does one small piece of work, and returns the answer that it led to, if any.
pub fn Drill.advance(edit self) -> Answer? {
  if @open.is_empty() { return none }
  edit wave = @wave else return none
  cell = if wave.is_finished() { @open.key_at(0) } else { try wave.advance() }
  outcome = try wave.outcome(cell)
  names = try @open.swap_remove(cell)
  @open_count -= names.size
  Answer { names, cell, revision: @revision, outcome }
}
