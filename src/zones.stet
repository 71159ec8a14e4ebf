// The stretches of coast that a console watches.
import ./grid { Area }
import ./zone_index { ZoneIndex }

const max_zones = 10_000
const max_zone_cells = 1_000_000

pub data Zone { area: Area }

pub type Zones {
  pub readonly by_name: Map<Text, Zone> = Map(),
  cell_count: Size = 0,
  index: ZoneIndex = ZoneIndex(),
}
  claim @cell_count == @cells_watched()
  claim @by_name.size <= max_zones and @cell_count <= max_zone_cells
  claim every name: Text { @index.areas.get(name) == @by_name.get(name)?.area }

// The cells in the zones' rectangles, counting overlaps each time.
spec fn Zones.cells_watched(self) -> Int { @by_name.values().sum(zone => zone.area.cell_count()) }

// Every zone but the named one is as it was.
pub spec fn Zones.keeps_others(self, before: Zones, name: Str) -> Bool {
  every other: Text {
    other == name or @by_name.get(other) == before.by_name.get(other)
  }
}

pub fn Zones.new() -> Zones {
  claim result.by_name.is_empty()

  Zones {}
}

pub fn Zones.has_room_for(self, area: Area) -> Bool {
  claim result == (@by_name.size < 10_000 and @cells_watched() + area.cell_count() <= 1_000_000)

  @by_name.size < max_zones and area.cell_count() <= max_zone_cells - @cell_count
}

pub fn Zones.add(edit self, name: Str, area: Area) {
  proved require not @by_name.has(name), @has_room_for(area)
  claim @by_name.get(name) == Zone { area }
  claim @keeps_others(old self, name)

  @by_name[name] = Zone { area }
  @cell_count += area.cell_count()
  @index.add(name, area)
}

// Returns none if no zone has that name.
pub fn Zones.remove(edit self, name: Str) -> Zone? {
  claim result == (old self).by_name.get(name)
  claim if result is none { identical(self, old self) }
  claim not @by_name.has(name) and @keeps_others(old self, name)

  zone = try @by_name.swap_remove(name)
  @cell_count -= zone.area.cell_count()
  @index.remove(name, zone.area)
  zone
}
