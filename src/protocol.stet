// The lines that a console sends and receives. README.md describes them for users.
import ./drill { Answer, Bulletin, Drill, Position, Times }
import ./grid { CellMeters, Depth, Micros, Shape, Side, Terrain, max_cells, max_side }
import ./lines
import ./wave { Landfall, Outcome, Reading }
import ./zones { Forecast }

pub const max_command_size = 256
pub const max_row_size = 16 * max_side  // This leaves room for columns that are lined up.
const max_name_size = 64

pub type Command =
  | source(corner: Position, opposite: Position)
  | ask(name: Text, at: Position)
  | watch(name: Text, corner: Position, opposite: Position)
  | unwatch(name: Text)
  | times(row: Int)
  | status

// Input that ends the connection. The reason is sent to the console.
pub data BadInput { reason: Text }

// Reads `grid COLUMNS ROWS CELL_METERS`.
pub fn parse_shape(line: [u8]) -> Shape fails BadInput {
  claim succeeds == lines.is_shape_line(line)
  claim if succeeds { lines.gives_shape(line, result) }

  ["grid", columns, rows, cell_meters] = line.words().list()
    else fail BadInput { reason: "expected grid COLUMNS ROWS CELL_METERS" }
  shape = Shape {
    columns: parse_side(columns),
    rows: parse_side(rows),
    cell_meters: CellMeters.of(parse_number(cell_meters))
      else fail BadInput { reason: "a cell is 1 to 100000 meters wide" },
  }

  if shape.cell_count() > max_cells {
    fail BadInput { reason: "a grid has at most {max_cells} cells" }
  }

  shape
}

fn parse_side(word: [u8]) -> Side fails BadInput {
  Side.of(parse_number(word)) else fail BadInput { reason: "a side has 1 to {max_side} cells" }
}

pub fn parse_row(line: [u8], columns: Side) -> List<Terrain> fails BadInput {
  claim succeeds == lines.is_row_line(line, columns)
  claim if succeeds { lines.gives_row(line, result) }

  var row = List<Terrain>()
  row.reserve(columns)
  for word in line.words() {
    invariant row.size <= line.word_list().size
      and _rest.remaining() == line.word_list()[row.size..]
    invariant every i in 0..row.size { lines.is_depth(line.word_list()[i]) }

    depth = Depth.of(parse_number(word))
      else fail BadInput { reason: "a depth is -12000 to 12000 meters" }
    row.push(Terrain.at_depth(depth))
  }

  if row.size != columns {
    fail BadInput { reason: "expected {columns} depths, not {row.size}" }
  }

  row
}

pub fn parse_command(line: [u8]) -> Command fails BadInput {
  claim succeeds == lines.is_command_line(line)
  claim if succeeds { lines.gives_command(line, result) }

  text = line.utf8() else fail BadInput { reason: "a command has to be UTF-8" }
  match text.words().list() {
    ["source", column, row, other_column, other_row] =>
      :source(parse_position(column, row), parse_position(other_column, other_row))
    ["ask", name, column, row] => :ask(parse_name(name), parse_position(column, row))
    ["watch", name, column, row, other_column, other_row] =>
      :watch(parse_name(name), parse_position(column, row), parse_position(other_column, other_row))
    ["unwatch", name] => :unwatch(parse_name(name))
    ["times", row] => :times(parse_number(row))
    ["status"] => :status
    else => fail BadInput {
      reason: "expected source COLUMN ROW COLUMN ROW, ask NAME COLUMN ROW, "
        + "watch NAME COLUMN ROW COLUMN ROW, unwatch NAME, times ROW or status",
    }
  }
}

// A name is sent back in its answer. There a control character could make it pass for another line,
// and a no-break space could make part of it pass for the revision.
fn parse_name(word: Str) -> Text fails BadInput {
  claim succeeds == lines.is_name(word.bytes)
  claim if succeeds { result == word }

  if word.size > max_name_size
      or word.chars.any(char => char.is_unsafe_to_print() or char.is_space()) {
    fail BadInput {
      reason: "a name is at most {max_name_size} bytes of printable text, with no spaces",
    }
  }

  word
}

fn parse_position(column: Str, row: Str) -> Position fails BadInput {
  Position { column: parse_number(column), row: parse_number(row) }
}

fn parse_number(word: [u8]) -> Int fails BadInput {
  word.to_int() else fail BadInput { reason: "expected a whole number" }
}

// Carries out the command, and returns what to send at once. That's nothing for a query that stays
// open, or a `times` that has to wait. It's inline to save a call for each command.
pub inline fn reply_to(command: Command, edit drill: Drill) -> Text {
  proved require not drill.owes_times()  // Otherwise this reply would overtake that one.
  claim lines.carries_out(command, old drill, drill, result.bytes)

  match command {
    :source(corner, opposite) => {
      drill.revise(corner, opposite) catch refusal { return "refused source {refusal.word}\n" }
      "revision {drill.revision} {drill.open_count}\n"
    }
    :ask(name, position) => {
      known = drill.ask(name, position) catch refusal {
        return "refused ask {name} {refusal.word}\n"
      }

      if known is some(answer) { answer_lines(answer) } else { "" }
    }
    :watch(name, corner, opposite) => {
      bulletin = drill.watch(name, corner, opposite) catch refusal {
        return "refused watch {name} {refusal.word}\n"
      }

      "watching {name}\n{bulletin_lines(bulletin)}"
    }
    :unwatch(name) => {
      bulletin = drill.unwatch(name) catch refusal {
        return "refused unwatch {name} {refusal.word}\n"
      }

      "unwatched {name}\n{bulletin_lines(bulletin)}"
    }
    :times(row) => {
      known = drill.read_times(row) catch refusal { return "refused times {refusal.word}\n" }

      if known is some(times) { times_line(times) } else { "" }
    }
    :status => "status {drill.revision} {drill.open_count}\n"
  }
}

pub fn answer_lines(answer: Answer) -> Text {
  claim result.bytes == lines.answers_text(answer)

  answer.names.map(name => answer_line(name, answer.revision, answer.outcome)).join("")
}

fn answer_line(name: Str, revision: Size, outcome: Outcome) -> Text {
  match outcome {
    :arrives(time) => "arrival {name} {revision} {seconds(time)}\n"
    :unreachable => "unreachable {name} {revision}\n"
  }
}

pub fn bulletin_lines(bulletin: Bulletin) -> Text {
  claim result.bytes == lines.bulletin_text(bulletin)

  forecasts = bulletin.forecasts.map(forecast => forecast_line(forecast)).join("")
  if bulletin.completed is some(revision) { "{forecasts}complete {revision}\n" } else { forecasts }
}

fn forecast_line(forecast: Forecast) -> Text {
  claim result.bytes == lines.forecast_text(forecast)

  Forecast { name, revision, landfall, previous } = forecast
  match landfall {
    :at(cell, time) => "landfall {name} {revision} {seconds(time)} {cell.column} {cell.row} {change(previous, time)}\n"
    :nowhere => "no-landfall {name} {revision}\n"
  }
}

// Both times are rounded first, so that this is the difference between the two that were printed.
fn change(previous: Landfall?, time: Micros) -> Text {
  claim result.bytes == lines.change_text(previous, time)

  some(:at(_, earlier)) = previous else return "new"
  micros = (time / 1000 - earlier / 1000) * 1000
  if micros < 0 { "-{seconds(-micros)}" } else { "+{seconds(micros)}" }
}

pub fn times_line(times: Times) -> Text {
  claim result.bytes == lines.times_text(times)

  words = times.readings.map(reading => reading_word(reading)).join(" ")
  "times {times.row} {times.revision} {words}\n"
}

fn reading_word(reading: Reading) -> Text {
  claim result.bytes == lines.reading_text(reading)

  match reading {
    :land => "land"
    :water(:arrives(time)) => seconds(time)
    :water(:unreachable) => "unreachable"
  }
}

fn seconds(time: Micros) -> Text { "{time / 1_000_000}.{(time / 1000 % 1000).zero_pad(3)}" }

// The last line of a connection that the server ends.
pub fn error_line(reason: Str) -> Text { "error {reason}\n" }
