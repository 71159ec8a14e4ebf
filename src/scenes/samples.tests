// The grids and lines that scenes share.

// A strait, and beyond its land a lake. The wave takes 5.048 s for each cell.
pub const strait = "grid 6 1 1000\n4000 4000 4000 4000 0 4000\n"

// A channel that takes several turns to calculate, with a lake in its last column.
pub fn channel() -> Text { "grid 4096 1 1000\n{"4000 ".repeat(4094)}0 4000\n" }

// The channel's row, from a source in this column.
pub fn channel_times(revision: Int, source: Int) -> Text {
  words = List.filled_by(4094, column => {
    (F64((column - source).abs() * 5_048_187 / 1000) / 1000.0).to_fixed(3)
  })

  "times 0 {revision} {words.join(" ")} land unreachable"
}

// The channel, turned so that its map has the most rows that there can be.
pub fn tall_channel() -> Text { "grid 1 4096 1000\n{"4000\n".repeat(4094)}0\n4000\n" }

// A sea in the west, and a lake at 4 2 that touches it only at a corner.
pub const coast = """
  grid 6 3 10000
  4000 4000 1000 100  0 0
  4000 4000 1000   0  0 0
  4000 2000  100   0 50 0

  """

// The simulated network holds 64 KiB that a console hasn't read, which is 809 of these answers.
pub fn long_query() -> Text { "ask {"n".repeat(64)} 0 0\n" }
pub fn long_answer() -> Text { "arrival {"n".repeat(64)} 1 0.000\n" }
