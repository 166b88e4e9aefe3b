// The rules about the levels that a minute reports. Only claims use these.

import ./catchment { Catchment, Place }
import ./layout { follows_the_map, site_of }
import ./network { Network, Pool }
import ./report { Minute }
import ./sense { streams_make_sense }
import ./surface { Surface, level_is_highest_water }

// Whether each house and the village has the level of the highest water at it or further down its
// way, and each dam and culvert has the level of water that's where it stands.
pub spec fn shows_the_surface(
  minute: Minute,
  map: Catchment,
  pools: [Pool],
  surface: Surface,
) -> Bool {
  has_entries_for(minute, map)
    and surface.is_highest_water(map, pools, map.village, minute.village_level_mm)
    and every i, house in map.houses {
      surface.is_highest_water(map, pools, house.beside, minute.house_levels_mm[i])
    }
    and every i, dam in map.dams {
      if minute.dams[i].level_mm is some(level) {
        surface.has_water(map, pools, site_of(dam.place), level)
      }
    }
    and every i, culvert in map.culverts {
      if minute.culverts[i].pond.level_mm is some(level) {
        surface.has_water(map, pools, site_of(culvert.place), level)
      }
    }
}

spec fn has_entries_for(minute: Minute, map: Catchment) -> Bool {
  minute.house_levels_mm.size == map.houses.size
    and minute.dams.size == map.dams.size
    and minute.culverts.size == map.culverts.size
}

pub proof fn levels_are_read(minute: Minute, map: Catchment, network: Network, surface: Surface) {
  spec pools = network.pools

  require streams_make_sense(map.streams)
    and follows_the_map(network, map)
    and surface.covers(pools)
  require has_entries_for(minute, map)
    and surface.is_level_at(network.village, minute.village_level_mm)
  require every i, mark in network.houses { surface.is_level_at(mark, minute.house_levels_mm[i]) }
  require every i, dam in network.dams { minute.dams[i].level_mm == surface.ponds_mm[dam.pool] }
  require every i, culvert in network.culverts {
    minute.culverts[i].pond.level_mm == surface.ponds_mm[culvert.pool]
  }

  claim shows_the_surface(minute, map, pools, surface)

  level_is_highest_water(map, pools, surface, network.village, map.village, minute.village_level_mm)
  prove every i, house in map.houses {
    surface.is_highest_water(map, pools, house.beside, minute.house_levels_mm[i])
  } by {
    level_is_highest_water(
      map,
      pools,
      surface,
      network.houses[i],
      house.beside,
      minute.house_levels_mm[i],
    )
  }
}
