import ./charts { cell, chart, grid_of, spot }
import ./model { Place, Seabed }

fn finished(rows: [Str], source: Area) -> Wave {
  var wave = Wave(Frozen.of(chart(rows)), source)
  while not wave.is_finished() { _ = wave.advance() }
  wave
}

test "the wave starts from all of the source's water, and none of its land" {
  wave = finished(["~#.#~"], Area { first: cell(0, 0), last: cell(3, 0) })
  expect wave.outcome(cell(each(0, 2), 0)) == :arrives(0)
  expect wave.outcome(cell(each(1, 3, 4), 0)) == :unreachable
}

test "a diagonal line of land stops the wave" {
  expect finished(["~~#", "~#~", "#~~"], spot(0, 0)).outcome(cell(each(1, 2), 2)) == :unreachable
  expect finished(["#~~", "~#~", "~~#"], spot(2, 0)).outcome(cell(each(0, 1), 2)) == :unreachable
}

test "a long way through deep water beats a short one through shallows" {
  wave = finished(["~.~", "~#~", "~~~"], spot(0, 0))
  expect wave.outcome(cell(2, 0)) == :arrives(2 * 5_048_187 + 2 * 7_139_146)
}

test "a lake has no outcome until the sea is finished, and a near cell has one long before" {
  var wave = Wave(Frozen.of(chart(["~~~~#~"])), spot(0, 0))
  for column in 0..4 {
    expect wave.outcome(cell(column, 0)) is none and wave.outcome(cell(5, 0)) is none
    expect wave.advance() == cell(column, 0)
    expect wave.outcome(cell(column, 0)) == :arrives(column * 5_048_187)
  }

  expect wave.outcome(cell(5, 0)) == :unreachable
  expect wave.advance() is none
}

test "at every moment, each outcome agrees with the model" (
  size: (Place, Place),
  seabed: Seabed,
  more: [Seabed],
  a: (Place, Place),
  b: (Place, Place),
) {
  depths = model.ocean(size.0, size.1, seabed, more)
  last = (min(max(a.0, b.0), size.0), min(max(a.1, b.1), size.1))
  first = (min(min(a.0, b.0), size.0), min(min(a.1, b.1), size.1))
  expected = model.arrivals(depths, first, last)
  source = Area { first: cell(first.0, first.1), last: cell(last.0, last.1) }
  var wave = Wave(Frozen.of(grid_of(depths)), source)
  loop {
    for row in 0..=size.1 {
      for column in 0..=size.0 {
        match wave.outcome(cell(column, row)) {
          none => expect not wave.is_finished()
          some(:unreachable) => expect not expected.has((column, row))
          some(:arrives(time)) => expect model.agrees(time, expected[(column, row)])
        }
      }
    }

    if wave.is_finished() { return }
    _ = wave.advance()
  }
}

test "a landfall is at the shore cell that's reached first, which needn't be the nearest" {
  wave = finished(["~.#~", "~~~~"], spot(0, 0))
  expect wave.landfall(spot(2, 0)) == :at(cell(2, 1), 7_139_146 + 5_048_187)
}

test "a lake's shore has no forecast until the sea is finished" {
  var wave = Wave(Frozen.of(chart(["~~##~"])), spot(0, 0))
  while not wave.is_finished() {
    expect wave.landfall(spot(3, 0)) is none
    _ = wave.advance()
  }

  expect wave.landfall(spot(3, 0)) == :nowhere
}

test "at every moment, a landfall agrees with the model" (
  seabed: Seabed,
  more: [Seabed],
  start: (Place, Place),
  a: (Place, Place),
  b: (Place, Place),
) {
  depths = model.ocean(5, 5, seabed, more)
  times = model.arrivals(depths, (start.0, start.1), (start.0, start.1))
  shore = model.shore(depths, (a.0, a.1), (b.0, b.1))
  expected = model.first_arrival(times, shore)
  var wave = Wave(Frozen.of(grid_of(depths)), spot(start.0, start.1)), is_reached = false
  loop {
    match wave.landfall(Area.between(cell(a.0, a.1), cell(b.0, b.1))) {
      none => expect not is_reached and not wave.is_finished()
      some(:nowhere) => expect expected is none and wave.is_finished()
      some(:at(Cell { column, row }, time)) => {
        expect shore.has((column, row)) and model.agrees(time, times[(column, row)])
        expect expected is some(seconds) and model.agrees(time, seconds)
      }
    }

    if wave.is_finished() { return }
    if wave.advance() is some(Cell { column, row }) and shore.has((column, row)) {
      is_reached = true
    }
  }
}
