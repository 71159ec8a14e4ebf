import unicode
import ./charts { cell, chart, grid_of }
import ./console { Action, Script }
import ./drill { Progress }
import ./model { Place, Seabed }

test "times are rounded down to the millisecond" {
  expect seconds(0) == "0.000"
  expect seconds(2_999) == "0.002"
  expect seconds(59_999_999) == "59.999"
  expect seconds(86_400_050_000) == "86400.050"
}

test "a change is the difference between the times as they were printed" {
  last = Landfall.at(cell(0, 0), 2_000_999)
  expect change(last, each(2_000_000, 2_000_999)) == "+0.000"
  expect change(last, 2_001_000) == "+0.001"
  expect change(last, 1_999_999) == "-0.001"
  expect change(last, 0) == "-2.000"
  expect change(each(none, some(Landfall.nowhere)), 0) == "new"
}

test "a name may have 64 bytes, and has to be UTF-8" {
  name = "é".repeat(32)
  expect parse_command("ask {name} 1 2") == :ask(name, Position { column: 1, row: 2 })
  expect parse_command(concat(["ask ", [u8(255)], " 1 2"])) fails BadInput { .. }
}

test "whatever is in its name, an answer has four words" {
  var drill = Drill(chart(["~"]))
  _ = reply_to(parse_command("source 0 0 0 0"), edit drill)
  _ = reply_to(parse_command("ask first 0 0"), edit drill)
  _ = drill.advance()
  for code in 0..0xd800 {  // Every space and control character is in this range.
    name = "a{Char.of(u32(code)) else panic("not a character")}b"
    command = parse_command("ask {name} 0 0") catch _ { continue }
    expect unicode.words(reply_to(command, edit drill)) == ["arrival", name, "1", "0.000"]
  }
}

test "any bytes are read or rejected, without a panic" (bytes: [u8]) {
  line = concat([
    each("", "grid 1 1 ", "ask a 1 ", "source 1 1 1 ", "watch a 1 1 1 ", "unwatch ", "times "),
    bytes,
  ])
  _ = parse_shape(line) catch _ {}
  _ = parse_row(line, 1) catch _ {}
  _ = parse_command(line) catch _ {}
}

test "any position off the grid is refused" (column: Int, row: Int) {
  var drill = Drill(chart(["~"]))
  replies = ["ask a {column} {row}", "source 0 0 {column} {row}"].map(
    line => reply_to(parse_command(line), edit drill)
  )
  expect replies
    == if column == 0 and row == 0 {
      ["", "revision 1 1\n"]
    } else {
      ["refused ask a off-grid\n", "refused source off-grid\n"]
    }
}

test "any corner of a zone that's off the grid is refused" (column: Int, row: Int) {
  var drill = Drill(chart(["~#"]))
  corners = each("1 0 {column} {row}", "{column} {row} 1 0")
  expect reply_to(parse_command("watch a {corners}"), edit drill)
    == if 0 <= column <= 1 and row == 0 { "watching a\n" } else { "refused watch a off-grid\n" }
}

fn next_lines(edit drill: Drill) -> Text {
  Progress { answer, bulletin, times } = drill.advance()
  (answer.map(known => answer_lines(known)) else "")
    + bulletin_lines(bulletin)
    + (times.map(row => times_line(row)) else "")
}

// The server finishes a small ocean in one turn, so only this test has commands in the middle.
test "wherever in the calculation each command comes, the lines agree with the model" (
  seabed: Seabed,
  more: [Seabed],
  steps: [(Action, Place)],
) {
  depths = model.ocean(5, 5, seabed, more)
  script = Script(depths, 1000, steps.map(step => step.0))
  var drill = Drill(grid_of(depths)), output = "ready\n"
  for i, line in script.input.lines()[1 + depths.size..] {
    output.add(reply_to(parse_command(line), edit drill))
    while drill.owes_times() { output.add(next_lines(edit drill)) }
    pause = steps[i % steps.size].1
    for _ in 0..pause * pause { output.add(next_lines(edit drill)) }
  }

  while drill.has_work() { output.add(next_lines(edit drill)) }
  script.check(output, List.filled_by(script.input.size, at => at))
}

// Runs the command, and then the wave for as long as anything waits.
fn all_lines_for(command: Str, edit drill: Drill) -> Text {
  var output = reply_to(parse_command(command), edit drill)
  while drill.has_work() { output.add(next_lines(edit drill)) }
  output
}

test "a row says of each cell just what a query does, in a drill that has read no times" (
  seabed: Seabed,
  more: [Seabed],
  source: (Place, Place),
  row: Place,
) {
  var depths = model.ocean(5, 5, seabed, more)
  depths[source.1][source.0] = 4000
  var mapped = Drill(grid_of(depths)), asked = Drill(grid_of(depths))
  corner = Position { column: source.0, row: source.1 }
  mapped.revise(corner, corner)
  asked.revise(corner, corner)

  words = all_lines_for("times {row}", edit mapped).words().list()
  for column in 0..6 {
    expect all_lines_for("ask a {column} {row}", edit asked) == match words[3 + column] {
      "land" => "refused ask a on-land\n"
      "unreachable" => "unreachable a 1\n"
      else => "arrival a 1 {words[3 + column]}\n"
    }
  }
}
