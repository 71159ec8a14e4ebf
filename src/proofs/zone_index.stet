// What the index's loops have done to a zone's tiles, when they get to a place.
part of zone_index

spec fn has_added(
  before: Tiles,
  after: Tiles,
  name: Str,
  area: Area,
  column: Int,
  row: Int,
) -> Bool {
  every tile: Cell {
    entries_in(after, tile)
      == if is_inside(tiles_near(area), tile) and is_before(tile, column, row) {
        entries_in(before, tile) + [Entry { name: Frozen.of(name), area }]
      } else {
        entries_in(before, tile)
      }
  }
}

spec fn has_removed(
  before: Tiles,
  after: Tiles,
  name: Str,
  area: Area,
  column: Int,
  row: Int,
) -> Bool {
  every tile: Cell {
    entries_in(after, tile)
      == if is_inside(tiles_near(area), tile) and is_before(tile, column, row) {
        entries_in(before, tile).filter(entry => entry.name.value != name)
      } else {
        entries_in(before, tile)
      }
  }
}
