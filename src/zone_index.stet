// Finds the zones whose shore has a given cell. The grid is cut into square tiles, and each lists
// the zones in or beside it. A list for each shore cell could take hundreds of MiB.
import ./grid { Area, Cell, Grid }
import ./routes { is_inside, is_shore }

const tile_side = 16

// A zone's entries share one copy of its name.
data Entry { name: Frozen<Text>, area: Area }

pub type ZoneIndex {
  pub readonly areas: ProofOnly<SpecMap<Text, Area>> = proof_only(SpecMap()),
  tiles: Map<Cell, List<Entry>> = Map(),  // A tile's place is counted in tiles.
}
  claim every tile: Cell {
    every name: Text {
      every area: Area {
        lists(@tiles, tile, name, area)
          == (@areas.get(name) == area and is_inside(tiles_near(area), tile))
      }
    }
  }

spec fn lists(tiles: Map<Cell, List<Entry>>, tile: Cell, name: Str, area: Area) -> Bool {
  tiles.get(tile) is some(entries)
    and any entry in entries { entry.name.value == name and entry.area == area }
}

// The tiles that hold the area, or a cell that touches it.
fn tiles_near(area: Area) -> Area {
  Area {
    first: Cell {
      column: (max(area.first.column, 1) - 1) / tile_side,
      row: (max(area.first.row, 1) - 1) / tile_side,
    },
    last: Cell {
      column: u16((Int(area.last.column) + 1) / tile_side),
      row: u16((Int(area.last.row) + 1) / tile_side),
    },
  }
}

pub fn ZoneIndex.new() -> ZoneIndex {
  claim result.areas == SpecMap<Text, Area>()

  ZoneIndex {}
}

pub fn ZoneIndex.add(edit self, name: Str, area: Area) {
  proved require not @areas.has(name)
  claim @areas == (old @areas).with_entry(name, area)

  entry = Entry { name: Frozen.of(name), area }
  near = tiles_near(area)
  for row in near.first.row..=near.last.row {
    for column in near.first.column..=near.last.column {
      @tiles.get_or_insert(Cell { column, row }, []).push(entry)
    }
  }

  @areas = proof_only(@areas.with_entry(name, area))
}

pub fn ZoneIndex.remove(edit self, name: Str, area: Area) {
  proved require @areas.get(name) == area
  claim @areas == (old @areas).without(name)

  near = tiles_near(area)
  for row in near.first.row..=near.last.row {
    for column in near.first.column..=near.last.column {
      edit entries = @tiles[Cell { column, row }]
      entries.retain(entry => entry.name.value != name)

      // Otherwise a console could leave every tile with room for a full quota of zones.
      entries.shrink_to_fit()
    }
  }

  @areas = proof_only(@areas.without(name))
}

// The zones whose shore has this cell.
pub fn ZoneIndex.names_at(self, grid: Grid, cell: Cell) -> List<Text> {
  claim every name: Text {
    result.has(name) == (@areas.get(name) is some(area) and is_shore(grid, area, cell))
  }

  tile = Cell { column: cell.column / tile_side, row: cell.row / tile_side }
  entries = @tiles.get(tile) else return []
  var names = List<Text>()
  for entry in entries {
    if grid.is_on_shore(entry.area, cell) { names.push(entry.name.value) }
  }

  names
}
