import ./charts { cell, grid_of, spot }
import ./model

test "a zone is found from each side, even across the edge of a tile" {
  (column, row) = (each(15, 16), each(15, 16))
  var depths = List.filled(20, List.filled(20, 4000)), index = ZoneIndex()
  depths[row][column] = 0
  grid = grid_of(depths)
  index.add("island", spot(column, row))
  for (across, down) in [(-1, 0), (1, 0), (0, -1), (0, 1)] {
    expect index.names_at(grid, cell(column + across, row + down)) == ["island"]
  }

  expect index.names_at(grid, cell(column + 1, row + 1)) == []
}

// A place on a grid that's three tiles wide.
type Place = Int where 0 <= it < 34
type Name = Int where 0 <= it < 4

test "as zones come and go, a cell finds just those whose shore has it" (
  toggles: [(Name, Place, Place, Place, Place)],
) {
  depths = List.filled_by(34, row => List.filled_by(34, column => (column + 2 * row) % 5))
  grid = grid_of(depths)
  var index = ZoneIndex(), corners = Map<Text, ((Int, Int), (Int, Int))>()
  for (number, x1, y1, x2, y2) in toggles {
    name = "{number}"
    if corners.swap_remove(name) is some((a, b)) {
      index.remove(name, Area.between(cell(a.0, a.1), cell(b.0, b.1)))
    } else {
      corners[name] = ((x1, y1), (x2, y2))
      index.add(name, Area.between(cell(x1, y1), cell(x2, y2)))
    }
  }

  shores = corners.map((name, (a, b)) => (name, model.shore(depths, a, b)))
  for row in 0..34 {
    for column in 0..34 {
      expected = shores.filter(((_, shore)) => shore.has((column, row))).map(((name, _)) => name)
      expect index.names_at(grid, cell(column, row)).sorted() == expected.sorted()
    }
  }
}
