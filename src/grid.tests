fn pace(depth: Depth) -> Pace {
  :water(pace) = Terrain.at_depth(depth) else panic("not water")
  pace
}

test "sea level and anything above it is land" {
  expect Terrain.at_depth(each(0, -1, -12_000)) == :land
}

test "a wave moves at the square root of g times the depth" {
  for depth in 1..=12_000 {
    meters_per_second = 1e9 / F64(pace(depth))
    expect (meters_per_second / (9.81 * F64(depth)).sqrt() - 1.0).abs() < 1e-6
  }
}

test "every extra meter of depth makes the wave faster" {
  for depth in 1..12_000 { expect pace(depth + 1) < pace(depth) }
}
