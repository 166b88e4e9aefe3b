// The rules about the levels that a minute reports.

import /interface/catchment { Catchment, Culvert, Place }
import /interface/report { Minute, Ponding }
import /water/network { Network, Pool }
import /water/surface { Surface, level_is_highest_water }
import ./layout { follows_the_map, spot_of }
import ./sense { bed_level, has_place, map_makes_sense, streams_make_sense }
import ./ways { fed_is_watered, is_fed, is_watered, runs_on, runs_to, way_falls }

// Whether any water that a minute reports, at a place or further down its way, is above `level`.
pub spec fn has_water_above(minute: Minute, map: Catchment, place: Place, level: Int) -> Bool {
  streams = map.streams
  has_entries_for(minute, map)
    and ((runs_to(streams, place, map.village) and minute.village_level_mm > level)
      or any i, house in map.houses {
        runs_to(streams, place, house.beside) and minute.house_levels_mm[i] > level
      }
      or any i, dam in map.dams {
        runs_to(streams, place, spot_of(dam.place)) and is_above(minute.dams[i], level)
      }
      or any i, culvert in map.culverts {
        runs_to(streams, place, spot_of(culvert.place)) and is_above(minute.culverts[i].pond, level)
      })
}

spec fn is_above(pond: Ponding, level: Int) -> Bool {
  pond.level_mm is some(water) and water > level
}

// Whether no house, and nor the village, has a level that's below some water further down.
pub spec fn lies_level(minute: Minute, map: Catchment) -> Bool {
  has_entries_for(minute, map)
    and not has_water_above(minute, map, map.village, minute.village_level_mm)
    and every i, house in map.houses {
      not has_water_above(minute, map, house.beside, minute.house_levels_mm[i])
    }
}

// Whether each culvert is overtopped if any water, at its place or further down, is above its road.
pub spec fn warns_of_every_road(minute: Minute, map: Catchment) -> Bool {
  has_entries_for(minute, map) and every i, culvert in map.culverts {
    if has_water_above(minute, map, spot_of(culvert.place), road_level(map, culvert)) {
      minute.culverts[i].pond.is_overtopped
    }
  }
}

spec fn road_level(map: Catchment, culvert: Culvert) -> Int {
  spot = spot_of(culvert.place)
  bed_level(map.streams, spot.stream, spot.meters) + culvert.road_mm
}

// Whether no hillside's water runs past any place on the way from `upper` until it comes to
// `lower`.
spec fn is_dry_until(map: Catchment, upper: Place, lower: Place) -> Bool {
  every place: Place {
    if runs_to(map.streams, upper, place) and is_watered(map, place) {
      runs_to(map.streams, lower, place)
    }
  }
}

// Whether a house or the village that's above all of the water has only its bed, or that water's
// level.
pub spec fn climbs_no_higher(minute: Minute, map: Catchment) -> Bool {
  has_entries_for(minute, map)
    and is_no_higher(minute, map, map.village, minute.village_level_mm)
    and every i, house in map.houses {
      is_no_higher(minute, map, house.beside, minute.house_levels_mm[i])
    }
}

spec fn is_no_higher(minute: Minute, map: Catchment, place: Place, level: Int) -> Bool {
  if level <= bed_level(map.streams, place.stream, place.meters) { return true }

  has_entries_for(minute, map)
    and (not is_dry_until(map, place, map.village) or level <= minute.village_level_mm)
    and every i, house in map.houses {
      not is_dry_until(map, place, house.beside) or level <= minute.house_levels_mm[i]
    }
}

// Whether each house and the village has the level of the highest water at it or further down its
// way, and each dam and culvert has the level of water that's where it stands.
pub spec fn shows_the_surface(
  minute: Minute,
  map: Catchment,
  pools: [Pool],
  surface: Surface,
) -> Bool {
  has_entries_for(minute, map)
    and surface.is_highest_water(map, pools, map.village, minute.village_level_mm)
    and every i, house in map.houses {
      surface.is_highest_water(map, pools, house.beside, minute.house_levels_mm[i])
    }
    and every i, dam in map.dams {
      if minute.dams[i].level_mm is some(level) {
        surface.has_water(map, pools, spot_of(dam.place), level)
      }
    }
    and every i, culvert in map.culverts {
      if minute.culverts[i].pond.level_mm is some(level) {
        surface.has_water(map, pools, spot_of(culvert.place), level)
      }
    }
}

// Whether each culvert is overtopped, or else no water at it or further down is above its road.
pub spec fn shows_the_roads(
  minute: Minute,
  map: Catchment,
  pools: [Pool],
  surface: Surface,
) -> Bool {
  has_entries_for(minute, map) and every i, culvert in map.culverts {
    minute.culverts[i].pond.is_overtopped or any level: Int {
      surface.is_highest_water(map, pools, spot_of(culvert.place), level)
        and level <= road_level(map, culvert)
    }
  }
}

spec fn has_entries_for(minute: Minute, map: Catchment) -> Bool {
  minute.house_levels_mm.size == map.houses.size
    and minute.dams.size == map.dams.size
    and minute.culverts.size == map.culverts.size
}

pub proof fn levels_are_read(minute: Minute, map: Catchment, network: Network, surface: Surface) {
  spec pools = network.pools

  require streams_make_sense(map.streams)
    and follows_the_map(network, map)
    and surface.covers(pools)
  require has_entries_for(minute, map)
    and surface.is_level_at(network.village, minute.village_level_mm)
  require every i, mark in network.houses { surface.is_level_at(mark, minute.house_levels_mm[i]) }
  require every i, dam in network.dams {
    minute.dams[i].level_mm is none or minute.dams[i].level_mm == surface.ponds_mm[dam.barrier.pool]
  }

  require every i, culvert in network.culverts {
    minute.culverts[i].pond.level_mm == surface.ponds_mm[culvert.barrier.pool]
  }

  claim shows_the_surface(minute, map, pools, surface)

  level_is_highest_water(map, pools, surface, network.village, map.village, minute.village_level_mm)
  prove every i, house in map.houses {
    surface.is_highest_water(map, pools, house.beside, minute.house_levels_mm[i])
  } by {
    level_is_highest_water(
      map,
      pools,
      surface,
      network.houses[i],
      house.beside,
      minute.house_levels_mm[i],
    )
  }
}

pub proof fn surface_lies_level(minute: Minute, map: Catchment, pools: [Pool], surface: Surface) {
  require map_makes_sense(map) and shows_the_surface(minute, map, pools, surface)
  claim lies_level(minute, map)

  none_is_above(minute, map, pools, surface, map.village, minute.village_level_mm)
}

pub proof fn no_road_is_missed(minute: Minute, map: Catchment, network: Network, surface: Surface) {
  spec pools = network.pools

  require map_makes_sense(map) and follows_the_map(network, map) and surface.covers(pools)
  require shows_the_surface(minute, map, pools, surface)
  require every i, culvert in map.culverts {
    minute.culverts[i].pond.is_overtopped or any level: Int {
      surface.is_level_at(network.culverts[i].beside, level) and level <= road_level(map, culvert)
    }
  }

  claim shows_the_roads(minute, map, pools, surface) and warns_of_every_road(minute, map)

  prove every i, culvert in map.culverts {
    every level: Int {
      if surface.is_level_at(network.culverts[i].beside, level) {
        surface.is_highest_water(map, pools, spot_of(culvert.place), level)
          and not has_water_above(minute, map, spot_of(culvert.place), level)
      }
    }
  } by {
    level_is_highest_water(
      map,
      pools,
      surface,
      network.culverts[i].beside,
      spot_of(culvert.place),
      level,
    )
    none_is_above(minute, map, pools, surface, spot_of(culvert.place), level)
  }
}

proof fn none_is_above(
  minute: Minute,
  map: Catchment,
  pools: [Pool],
  surface: Surface,
  place: Place,
  level: Int,
) {
  require streams_make_sense(map.streams) and place.stream < map.streams.size
  require shows_the_surface(minute, map, pools, surface)
  require surface.is_highest_water(map, pools, place, level)
  claim not has_water_above(minute, map, place, level)

  prove every middle: Place {
    every below: Place {
      if runs_to(map.streams, place, middle) and runs_to(map.streams, middle, below) {
        runs_to(map.streams, place, below)
      }
    }
  } by {
    runs_on(map.streams, place, middle, below)
  }
}

pub proof fn surface_climbs_no_higher(
  minute: Minute,
  map: Catchment,
  network: Network,
  surface: Surface,
) {
  require map_makes_sense(map)
    and follows_the_map(network, map)
    and surface.is_dry_unless_fed(network)
  require shows_the_surface(minute, map, network.pools, surface)
  claim climbs_no_higher(minute, map)

  stays_no_higher(minute, map, network, surface, map.village, minute.village_level_mm)
  prove every i, house in map.houses {
    is_no_higher(minute, map, house.beside, minute.house_levels_mm[i])
  } by {
    stays_no_higher(minute, map, network, surface, house.beside, minute.house_levels_mm[i])
  }
}

proof fn stays_no_higher(
  minute: Minute,
  map: Catchment,
  network: Network,
  surface: Surface,
  place: Place,
  level: Int,
) {
  spec pools = network.pools

  require streams_make_sense(map.streams) and has_place(map.streams, place)
  require follows_the_map(network, map) and surface.is_dry_unless_fed(network)
  require shows_the_surface(minute, map, pools, surface)
  require surface.is_highest_water(map, pools, place, level)

  claim is_no_higher(minute, map, place, level)

  if level <= bed_level(map.streams, place.stream, place.meters) { return }

  prove every below: Place {
    if runs_to(map.streams, place, below) and surface.has_water(map, pools, below, level) {
      is_watered(map, below)
    }
  } by {
    way_falls(map.streams, place, below)
    prove every i, pool in pools {
      if is_fed(network, i) and (pool.has(below) or below == pool.place) { is_watered(map, below) }
    } by {
      fed_is_watered(map, network, i, below)
    }
  }
}
