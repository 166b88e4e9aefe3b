// Reads from the water how things stand at the end of a minute, for the report.

import /claims/layout { follows_the_map }
import /claims/levels {
  climbs_no_higher, levels_are_read, lies_level, no_road_is_missed, shows_the_roads,
  shows_the_surface, surface_climbs_no_higher, surface_lies_level, warns_of_every_road,
}
import /claims/sense { map_makes_sense }
import /interface/catchment { Catchment }
import /interface/report { Balance, Crossing, Flow, Minute }
import ./ending { is_choking }
import ./network { Network }
import ./surface { Surface }
import ./water { Water }

pub fn read_minute(
  water: Water,
  catchment: Catchment,
  network: Network,
  surface: Surface,
  take village: Flow,
  has_risen: Bool,
) -> Minute {
  spec pools = network.pools
  proved require map_makes_sense(catchment) and follows_the_map(network, catchment)
  proved require surface.covers(pools) and surface.is_dry_unless_fed(network)
  claim result.balance.adds_up()
    and result.balance.rain == water.rain
    and result.village == old village
  claim result.house_levels_mm.size == catchment.houses.size
  claim result.dams.size == catchment.dams.size and result.culverts.size == catchment.culverts.size
  claim shows_the_surface(result, catchment, pools, surface)
  claim shows_the_roads(result, catchment, pools, surface)
  claim lies_level(result, catchment) and climbs_no_higher(result, catchment)
  claim warns_of_every_road(result, catchment)

  minute = Minute {
    balance: balance_of(water),
    village,
    village_level_mm: surface.level_at(network.village),
    house_levels_mm: network.houses.map(house => surface.level_at(house)),
    dams: network.dams.map(course => surface.behind_course(course)),
    culverts: List.filled_by(network.culverts.size, i => Crossing {
      pond: surface.behind_road(network.culverts[i], catchment.culverts[i].road_mm),
      blocked_percent: water.blockage(catchment, network, i),
    }),
    is_rising: has_risen,
    is_choking: is_choking(water, catchment, network),
  }

  proof levels_are_read(minute, catchment, network, surface)
  proof surface_lies_level(minute, catchment, pools, surface)
  proof surface_climbs_no_higher(minute, catchment, network, surface)
  proof no_road_is_missed(minute, catchment, network, surface)
  minute
}

// What's stored is counted afresh, and isn't worked out from what came and went.
fn balance_of(water: Water) -> Balance {
  claim result.adds_up() and result.rain == water.rain

  Balance {
    rain: water.rain,
    in_soil: water.grounds.sum(ground => ground.soil),
    on_hillsides: water.grounds.sum(ground => ground.surface),
    in_streams: water.pools.sum(pool => pool.total),
    evaporated: water.evaporated,
    passed_downstream: water.passed,
  }
}
