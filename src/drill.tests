import ./charts { cell, chart, grid_of }
import ./model { Place, Seabed }

const deep_step = 5_048_187

fn at(column: Int, row: Int = 0) -> Position { Position { column, row } }

// Works until the next answer.
fn Drill.next_answer(edit self) -> Answer {
  loop {
    expect @has_work()
    if @advance().answer is some(answer) { return answer }
  }
}

test "queries share one wave, and are answered as it reaches them" {
  var drill = Drill(chart(["~~~~#~"]))
  for (name, column) in [("lake", 5), ("far", 3), ("near", 1), ("also near", 1)] {
    expect drill.ask(name, at(column)) is none
  }

  expect not drill.has_work()
  drill.revise(at(0), at(0))
  expect drill.advance().answer is none
  expect drill.advance().answer == Answer {
    names: ["near", "also near"],
    cell: cell(1, 0),
    revision: 1,
    outcome: :arrives(deep_step),
  }

  expect drill.next_answer().names == ["far"]
  expect drill.next_answer()
    == Answer { names: ["lake"], cell: cell(5, 0), revision: 1, outcome: :unreachable }
  expect not drill.has_work()
}

test "a paused wave answers behind its front at once, and resumes for anything else" {
  var drill = Drill(chart(["~~~~#~"]))
  drill.revise(at(0), at(0))
  _ = drill.ask("first", at(2))
  _ = drill.next_answer()

  expect drill.ask("behind", at(1))?.outcome == :arrives(deep_step)
  expect drill.ask("lake", at(5)) is none
  expect drill.ask("ahead", at(3)) is none
  expect drill.next_answer().outcome == :arrives(3 * deep_step)
}

test "a revision in mid-calculation takes over just the open queries" {
  var drill = Drill(chart(["~~~~#~~"]))
  drill.revise(at(0), at(0))
  for (name, column) in [("near", 1), ("far", 3), ("lake", 5)] { _ = drill.ask(name, at(column)) }
  expect drill.next_answer().names == ["near"]

  drill.revise(at(6), at(6))
  expect drill.next_answer()
    == Answer { names: ["lake"], cell: cell(5, 0), revision: 2, outcome: :arrives(deep_step) }
  expect drill.next_answer()
    == Answer { names: ["far"], cell: cell(3, 0), revision: 2, outcome: :unreachable }
  expect not drill.has_work()
}

test "a refused source leaves the calculation as it was" {
  var drill = Drill(chart(["~~#"]))
  drill.revise(at(0), at(0))
  expect drill.revise(at(2), at(2)) fails :on_land
  expect drill.revise(at(1), at(each(-1, 3, 65_536, Int.min_value()))) fails :off_grid
  _ = drill.ask("a", at(1))
  expect drill.next_answer()
    == Answer { names: ["a"], cell: cell(1, 0), revision: 1, outcome: :arrives(deep_step) }
}

test "a query over the quota is refused, until an answer makes room" {
  var drill = Drill(chart(["~~~"]))
  _ = drill.ask("near", at(1))
  for _ in 1..100_000 { _ = drill.ask("far", at(2)) }
  expect drill.ask("extra", at(2)) fails :too_many

  drill.revise(at(0), at(0))
  expect drill.next_answer().names == ["near"]
  expect drill.ask("extra", at(2)) is none
  expect drill.next_answer().names.size == 100_000
}

test "a query on land is refused, before a source and after the wave has finished" {
  var drill = Drill(chart(["~#~"]))
  expect drill.ask("town", at(1)) fails :on_land
  drill.revise(at(0), at(0))
  _ = drill.ask("lake", at(2))
  expect drill.next_answer().outcome == :unreachable
  expect drill.ask("town", at(1)) fails :on_land
}

test "a query behind the front is answered even when the quota is full" {
  var drill = Drill(chart(["~~~"]))
  drill.revise(at(0), at(0))
  for _ in 0..100_000 { _ = drill.ask("far", at(2)) }
  expect drill.advance().answer is none
  expect drill.ask("ahead", at(1)) fails :too_many
  expect drill.ask("behind", at(0))?.outcome == :arrives(0)
}

test "there may be 10,000 zones, whatever the number of open queries" {
  var drill = Drill(chart(["~~#"]))
  for _ in 0..100_000 { _ = drill.ask("0", at(1)) }
  for i in 0..10_000 { _ = drill.watch("{i}", at(2), at(2)) }
  expect drill.watch("extra", at(2), at(2)) fails :too_many
  expect drill.watch("sea", at(0), at(0)) fails :too_many
  expect drill.watch("0", at(2), at(2)) fails :name_taken

  _ = drill.unwatch("0")
  _ = drill.watch("extra", at(2), at(2))
}

test "zones may have 1,000,000 cells, counting overlaps each time" {
  var drill = Drill(chart(List.filled(10, "#" + "~".repeat(999)).map(row => row[..])))
  for i in 0..100 { _ = drill.watch("{i}", at(999, 0), at(0, 9)) }
  expect drill.watch("extra", at(0), at(0)) fails :too_many

  _ = drill.unwatch("0")
  _ = drill.watch("one", at(0), at(0))
  expect drill.watch("0", at(0, 0), at(999, 9)) fails :too_many
  _ = drill.watch("0", at(0, 0), at(998, 9))
}

// Works until nothing waits, and returns all that it led to.
fn Drill.finish(edit self) -> List<Progress> {
  var results = List<Progress>()
  while @has_work() { results.push(@advance()) }
  results.filter(progress => progress != Progress {})
}

test "a row is refused if it's off the grid, or else if there's no source" {
  var drill = Drill(chart(["~", "#"]))
  expect drill.read_times(each(-1, 2, 65_536, Int.min_value())) fails :off_grid
  expect drill.read_times(each(0, 1)) fails :no_source
}

test "a row ahead of the front resumes the wave, which stops once it has crossed that row" {
  var drill = Drill(chart(["~", "~", "~", "#"]))
  drill.revise(at(0), at(0))
  expect drill.read_times(3) == Times { row: 3, revision: 1, readings: [:land] }

  times = Times { row: 1, revision: 1, readings: [:water(:arrives(deep_step))] }
  expect drill.read_times(1) is none
  expect drill.finish() == [Progress { times }]
  expect drill.read_times(1) == times
  expect drill.read_times(2) is none
}

test "a row with a lake waits for the wave to end, and comes after every answer and forecast" {
  var drill = Drill(chart(["~#~#", "~###", "~###"]))
  _ = drill.ask("far", at(0, 2))
  _ = drill.ask("lake", at(2))
  _ = drill.watch("lakeside", at(3), at(3))
  drill.revise(at(0), at(0))
  expect drill.read_times(0) is none

  [far, lakeside, lake, row] = drill.finish() else panic("expected four results")
  expect far.answer?.names == ["far"] and lake.answer?.names == ["lake"]
  expect lakeside.bulletin.completed == 1
  expect row.times?.readings == [:water(:arrives(0)), :land, :water(:unreachable), :land]
}

test "a row may wait when the quota of queries is full, and isn't counted" {
  var drill = Drill(chart(["~~"]))
  drill.revise(at(0), at(0))
  for _ in 0..100_000 { _ = drill.ask("far", at(1)) }
  expect drill.read_times(0) is none
  expect drill.open_count == 100_000
  expect drill.finish().count(progress => progress.times is not none) == 1
}

type Step = ask(Place, Place) | revise(Place, Place, Place, Place) | advance(Place)

// What a console knows: its unanswered queries, and what the model says of its latest source.
type Expected {
  open: Map<Text, (Int, Int)> = Map(),
  revision: Int = 0,
  times: Map<(Int, Int), F64> = Map(),
}

fn Expected.check(edit self, reply: Answer?) {
  answer = reply else return
  expect answer.revision == @revision and @revision > 0
  for name in answer.names {
    place = @open.swap_remove(name) else panic("a query was answered twice")
    match answer.outcome {
      :arrives(time) => expect model.agrees(time, @times[place])
      :unreachable => expect not @times.has(place)
    }
  }
}

test "however a drill goes, each query gets one answer, which is right for its revision" (
  seabed: Seabed,
  more: [Seabed],
  steps: [Step],
) {
  depths = model.ocean(5, 5, seabed, more)
  var drill = Drill(grid_of(depths)), expected = Expected {}
  for i, step in steps {
    match step {
      :ask(x, y) if depths[y][x] <= 0 => expect drill.ask("{i}", at(x, y)) fails :on_land
      :ask(x, y) => {
        expected.open["{i}"] = (x, y)
        expected.check(drill.ask("{i}", at(x, y)))
      }
      :revise(x1, y1, x2, y2) => {
        times = model.arrivals(depths, (min(x1, x2), min(y1, y2)), (max(x1, x2), max(y1, y2)))
        if times.is_empty() {
          expect drill.revise(at(x1, y1), at(x2, y2)) fails :on_land
        } else {
          drill.revise(at(x1, y1), at(x2, y2))
          expected.revision += 1
          expected.times = times
        }
      }
      :advance(count) => for _ in 0..=count * count { expected.check(drill.advance().answer) }
    }

    expect drill.open_count == expected.open.size
  }

  while drill.has_work() { expected.check(drill.advance().answer) }
  expect expected.revision == 0 or expected.open.is_empty()
}
