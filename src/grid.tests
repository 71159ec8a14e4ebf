import ./charts { cell, chart, grid_of, spot }

fn pace(depth: Depth) -> Pace {
  :water(pace) = Terrain.at_depth(depth) else panic("not water")
  pace
}

test "sea level and anything above it is land" {
  expect Terrain.at_depth(each(0, -1, -12_000)) == :land
}

test "a wave moves at the square root of g times the depth" {
  for depth in 1..=12_000 {
    meters_per_second = 1e9 / F64(pace(depth))
    expect (meters_per_second / (9.81 * F64(depth)).sqrt() - 1.0).abs() < 1e-6
  }
}

test "every extra meter of depth makes the wave faster" {
  for depth in 1..12_000 { expect pace(depth + 1) < pace(depth) }
}

test "a step covers half of its distance at each cell's speed" {
  // The speeds are 198.09 and 9.9045 meters a second.
  grid = chart(["~~.", "~~."])
  expect grid.step_time(cell(0, 0), cell(1, 0)) == 5_048_187
  expect grid.step_time(cell(0, 0), cell(0, 1)) == 5_048_187
  expect grid.step_time(cell(0, 0), cell(1, 1)) == 7_139_146
  expect grid.step_time(cell(1, 0), cell(2, 0)) == 53_005_971
  expect grid.step_time(cell(2, 0), cell(1, 0)) == 53_005_971
}

test "a step joins two water cells that touch" {
  grid = chart(["~#~", "~~~"])
  expect grid.step_time(cell(0, 0), cell(1, 0)) is none
  expect grid.step_time(cell(1, 0), cell(0, 0)) is none
  expect grid.step_time(cell(0, 0), cell(2, 0)) is none
  expect grid.step_time(cell(0, 0), cell(0, 0)) is none
}

test "a step may round one corner of land, but not pass between two" {
  expect chart(["~#", "~~"]).step_time(cell(0, 0), cell(1, 1)) is not none
  expect chart(["~~", "#~"]).step_time(cell(0, 0), cell(1, 1)) is not none
  expect chart(["~#", "#~"]).step_time(cell(0, 0), cell(1, 1)) is none
  expect chart(["~#", "#~"]).step_time(cell(1, 1), cell(0, 0)) is none
  expect chart(["#~", "~#"]).step_time(cell(1, 0), cell(0, 1)) is none
  expect chart(["#~", "~#"]).step_time(cell(0, 1), cell(1, 0)) is none
}

test "the quickest step takes some time, and a grid of the slowest fits in Micros" {
  expect grid_of([[12_000, 12_000]], 1).step_time(cell(0, 0), cell(1, 0)) == 2914
  slowest =
    grid_of([[1, 1], [1, 1]], 100_000).step_time(cell(0, 0), cell(1, 1)) else panic("no step")
  expect slowest * max_cells < 1 << 58
}

test "a shore is the water that shares a side with an area's land, inside the area or not" {
  grid = chart(["~~~~", "~##~", "~~~~"])
  expect grid.shore_of(spot(1, 1)) == [cell(1, 0), cell(0, 1), cell(1, 2)]
  expect grid.shore_of(Area.between(cell(3, 2), cell(2, 0))) == [cell(2, 0), cell(3, 1), cell(2, 2)]
}

test "open water has no shore, even beside land or at the grid's edge" {
  expect chart(["~~#", "~~#"]).shore_of(Area.between(cell(0, 0), cell(1, 1))) == []
}

test "land that touches water only at a corner has no shore" {
  expect chart(["##", "#~"]).shore_of(spot(0, 0)) == []
  expect chart(["~#", "##"]).shore_of(spot(1, 1)) == []
}
