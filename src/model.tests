// A slow model of the wave, written from README.md. It shares no code with the server.

pub type Seabed = Int where 0 <= it < seabeds.size
pub type Place = Int where 0 <= it < 6

const seabeds = [0, -20, 0, 1, 30, 4000, 4000, 12_000]

// The depths of a small ocean. The seabeds are repeated to fill it.
pub fn ocean(
  last_column: Place,
  last_row: Place,
  first: Seabed,
  rest: [Seabed],
) -> List<List<Int>> {
  pattern = rest + [first]
  List.filled_by(last_row + 1, row => List.filled_by(last_column + 1, column => {
    seabeds[pattern[(row * (last_column + 1) + column) % pattern.size]]
  }))
}

// The seconds until the wave reaches each cell that it can, by column and row.
pub fn arrivals(
  depths: [List<Int>],
  first: (Int, Int),
  last: (Int, Int),
  cell_meters: Int = 1000,
) -> Map<(Int, Int), F64> {
  var times = Map<(Int, Int), F64>()
  for x in first.0..=last.0 {
    for y in first.1..=last.1 {
      if speed(depths, x, y) > 0.0 { times[(x, y)] = 0.0 }
    }
  }

  loop {
    before = copy times
    for (x, y), time in before {
      for (dx, dy) in [(1, 0), (-1, 0), (0, 1), (0, -1), (1, 1), (1, -1), (-1, 1), (-1, -1)] {
        if speed(depths, x + dx, y + dy) == 0.0 { continue }
        if speed(depths, x + dx, y) == 0.0 and speed(depths, x, y + dy) == 0.0 { continue }
        half = F64(cell_meters) * if dx == 0 or dy == 0 { 0.5 } else { 0.7071 }
        arrival = time + half / speed(depths, x, y) + half / speed(depths, x + dx, y + dy)
        if arrival < (times.get((x + dx, y + dy)) else F64.infinity()) {
          times[(x + dx, y + dy)] = arrival
        }
      }
    }

    if times == before { return times }
  }
}

// The water beside each land cell of the rectangle with these opposite corners.
pub fn shore(depths: [List<Int>], a: (Int, Int), b: (Int, Int)) -> Set<(Int, Int)> {
  var cells = Set<(Int, Int)>()
  for x in min(a.0, b.0)..=max(a.0, b.0) {
    for y in min(a.1, b.1)..=max(a.1, b.1) {
      if depths[y][x] > 0 { continue }
      for (dx, dy) in [(1, 0), (-1, 0), (0, 1), (0, -1)] {
        if speed(depths, x + dx, y + dy) > 0.0 { cells.add((x + dx, y + dy)) }
      }
    }
  }

  cells
}

// The earliest of the times on a shore, or none if the wave never gets there.
pub fn first_arrival(times: Map<(Int, Int), F64>, shore_cells: Set<(Int, Int)>) -> F64? {
  shore_cells.filter_map(place => times.get(place)).min()
}

fn speed(depths: [List<Int>], x: Int, y: Int) -> F64 {
  if 0 <= y < depths.size and 0 <= x < depths[y].size and depths[y][x] > 0 {
    (9.81 * F64(depths[y][x])).sqrt()
  } else {
    0.0
  }
}

// The server rounds each step down by under 3 microseconds, and no route here has over 35 steps.
pub fn agrees(micros: Int, seconds: F64) -> Bool { -0.001 <= seconds * 1e6 - F64(micros) <= 105.0 }
