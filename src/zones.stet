// The stretches of coast that a console watches, and which of them wait for a forecast.
import ./grid { Area }
import ./routes { cells_in }
import ./wave { Landfall }
import ./zone_index { ZoneIndex }

const max_zones = 10_000
const max_zone_cells = 1_000_000

// `last` is the latest forecast that the zone was sent, which may be for an earlier revision.
pub data Zone { area: Area, is_waiting: Bool = true, last: Landfall? = none }

pub data Forecast { name: Text, revision: Size, landfall: Landfall, previous: Landfall? }

pub type Zones {
  pub readonly by_name: Map<Text, Zone> = Map(),
  cell_count: Size = 0,
  waiting_count: Size = 0,
  pub readonly index: ZoneIndex = ZoneIndex(),
}
  claim @cell_count == @cells_watched()
  claim @waiting_count == @by_name.values().count(zone => zone.is_waiting)
  claim @by_name.size <= max_zones and @cell_count <= max_zone_cells
  claim every name: Text { @index.areas.get(name) == @by_name.get(name)?.area }

// The cells in the zones' rectangles, counting overlaps each time.
spec fn Zones.cells_watched(self) -> Int { @by_name.values().sum(zone => cells_in(zone.area)) }

// Every zone but the named one is as it was.
pub spec fn Zones.keeps_others(self, before: Zones, name: Str) -> Bool {
  every other: Text {
    other == name or @by_name.get(other) == before.by_name.get(other)
  }
}

pub spec fn Zones.is_waiting(self, name: Str) -> Bool {
  @by_name.get(name) is some(zone) and zone.is_waiting
}

// Every zone waits again, and keeps its area and its last forecast.
pub spec fn Zones.has_restarted(self, before: Zones) -> Bool {
  every name: Text {
    if before.by_name.get(name) is some(zone) {
      @by_name.get(name) == Zone { ..zone, is_waiting: true }
    } else {
      not @by_name.has(name)
    }
  }
}

// Each forecast ends the wait of a different zone, and becomes its last. No other zone changes.
pub spec fn Zones.has_issued(self, before: Zones, forecasts: [Forecast]) -> Bool {
  (every i, forecast in forecasts {
    before.by_name.get(forecast.name) is some(zone)
      and zone.is_waiting
      and forecast.previous == zone.last
      and @by_name.get(forecast.name)
        == Zone { area: zone.area, is_waiting: false, last: forecast.landfall }
      and every j in 0..i { forecasts[j].name != forecast.name }
  })
    and every name: Text {
      @by_name.get(name) == before.by_name.get(name)
        or any forecast in forecasts { forecast.name == name }
    }
}

pub fn Zones.new() -> Zones {
  claim result.by_name.is_empty()

  Zones {}
}

pub fn Zones.has_waiting(self) -> Bool {
  claim result == any name: Text { @is_waiting(name) }

  @waiting_count > 0
}

pub fn Zones.has_room_for(self, area: Area) -> Bool {
  claim result == (@by_name.size < 10_000 and @cells_watched() + cells_in(area) <= 1_000_000)

  @by_name.size < max_zones and area.cell_count() <= max_zone_cells - @cell_count
}

pub fn Zones.add(edit self, name: Str, area: Area) {
  proved require not @by_name.has(name), @has_room_for(area)
  claim @by_name.get(name) == Zone { area }
  claim @keeps_others(old self, name)

  @by_name[name] = Zone { area }
  @cell_count += area.cell_count()
  @waiting_count += 1
  @index.add(name, area)
}

// Returns none if no zone has that name.
pub fn Zones.remove(edit self, name: Str) -> Zone? {
  claim result == (old self).by_name.get(name)
  claim if result is none { identical(self, old self) }
  claim not @by_name.has(name) and @keeps_others(old self, name)

  zone = try @by_name.swap_remove(name)
  @cell_count -= zone.area.cell_count()
  if zone.is_waiting { @waiting_count -= 1 }
  @index.remove(name, zone.area)
  zone
}

pub fn Zones.restart(edit self) {
  claim @has_restarted(old self)

  for _, edit zone in @by_name { zone.is_waiting = true }
  @waiting_count = @by_name.size
}

// Gives this landfall to each of the named zones that's still waiting.
pub fn Zones.issue(edit self, names: [Text], revision: Size, landfall: Landfall) -> List<Forecast> {
  proved require every name in names { @by_name.has(name) }
  claim @has_issued(old self, result)
  claim every forecast in result {
    names.has(forecast.name) and forecast.revision == revision and forecast.landfall == landfall
  }

  claim every name in names { not @is_waiting(name) }
  claim result.size <= names.size
  claim terminates

  var forecasts = List<Forecast>()
  for name in names {
    edit zone = @by_name[name]
    if not zone.is_waiting { continue }
    forecasts.push(Forecast { name, revision, landfall, previous: zone.last })
    zone.is_waiting = false
    zone.last = landfall
    @waiting_count -= 1
  }

  forecasts
}
