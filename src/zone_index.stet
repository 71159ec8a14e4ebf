// Finds the zones whose shore has a given cell. The grid is cut into square tiles, and each lists
// the zones in or beside it. A list for each shore cell could take hundreds of MiB.
part proofs/zone_index

import ./grid { Area, Cell, Grid }
import ./routes { is_before, is_inside, is_shore }

const tile_side = 16

// A zone's entries share one copy of its name.
data Entry { name: Frozen<Text>, area: Area }

type Tiles = Map<Cell, List<Entry>>  // A tile's place is counted in tiles.

pub type ZoneIndex {
  pub readonly areas: ProofOnly<SpecMap<Text, Area>> = proof_only(SpecMap()),
  tiles: Tiles = Map(),
}
  // A tile lists just the zones that are near it.
  claim every tile: Cell {
    every name: Text {
      every area: Area {
        lists(@tiles, tile, name, area)
          == (@areas.get(name) == area and is_inside(tiles_near(area), tile))
      }
    }
  }

spec fn entries_in(tiles: Tiles, tile: Cell) -> [Entry] {
  if tiles.get(tile) is some(entries) { entries } else { [] }
}

spec fn lists(tiles: Tiles, tile: Cell, name: Str, area: Area) -> Bool {
  any entry in entries_in(tiles, tile) { entry.name.value == name and entry.area == area }
}

// The tiles that hold the area, or a cell that touches it.
fn tiles_near(area: Area) -> Area {
  Area {
    first: Cell {
      column: (max(area.first.column, 1) - 1) / tile_side,
      row: (max(area.first.row, 1) - 1) / tile_side,
    },
    last: Cell {
      column: u16((Int(area.last.column) + 1) / tile_side),
      row: u16((Int(area.last.row) + 1) / tile_side),
    },
  }
}

pub fn ZoneIndex.new() -> ZoneIndex {
  claim result.areas == SpecMap<Text, Area>()

  ZoneIndex {}
}

pub fn ZoneIndex.add(edit self, name: Str, area: Area) {
  proved require not @areas.has(name)
  claim @areas == (old @areas).with_entry(name, area)

  entry = Entry { name: Frozen.of(name), area }
  near = tiles_near(area)
  for row in Int(near.first.row)..Int(near.last.row) + 1 {
    invariant has_added(old @tiles, @tiles, name, area, 0, row)

    for column in Int(near.first.column)..Int(near.last.column) + 1 {
      invariant has_added(old @tiles, @tiles, name, area, column, row)

      @tiles.get_or_insert(Cell { column: u16(column), row: u16(row) }, []).push(entry)
    }
  }

  @areas = proof_only(@areas.with_entry(name, area))
}

pub fn ZoneIndex.remove(edit self, name: Str, area: Area) {
  proved require @areas.get(name) == area
  claim @areas == (old @areas).without(name)

  near = tiles_near(area)
  for row in Int(near.first.row)..Int(near.last.row) + 1 {
    invariant has_removed(old @tiles, @tiles, name, area, 0, row)

    for column in Int(near.first.column)..Int(near.last.column) + 1 {
      invariant has_removed(old @tiles, @tiles, name, area, column, row)

      tile = Cell { column: u16(column), row: u16(row) }
      prove lists(old @tiles, tile, name, area)
      edit entries = @tiles[tile]
      entries.retain(entry => entry.name.value != name)

      // Otherwise a console could leave every tile with room for a full quota of zones.
      entries.shrink_to_fit()
    }
  }

  @areas = proof_only(@areas.without(name))
}

// The zones whose shore has this cell.
pub fn ZoneIndex.names_at(self, grid: Grid, cell: Cell) -> List<Text> {
  claim every name: Text {
    result.has(name) == (@areas.get(name) is some(area) and is_shore(grid, area, cell))
  }

  tile = Cell { column: cell.column / tile_side, row: cell.row / tile_side }

  // This is why the cell's own tile is enough.
  prove every area: Area {
    if is_shore(grid, area, cell) { is_inside(tiles_near(area), tile) }
  }

  entries = @tiles.get(tile) else return []
  var names = List<Text>()
  for i, entry in entries {
    invariant every name in names {
      @areas.get(name) is some(area) and is_shore(grid, area, cell)
    }

    invariant every j in 0..i {
      if is_shore(grid, entries[j].area, cell) { names.has(entries[j].name.value) }
    }

    if grid.is_on_shore(entry.area, cell) { names.push(entry.name.value) }
  }

  names
}
