// Moves the storm's water down the valley, a minute at a time.

import /claims/layout { follows_the_map }
import /claims/levels {
  climbs_no_higher, levels_are_read, lies_level, no_road_is_missed, shows_the_roads,
  shows_the_surface, surface_climbs_no_higher, surface_lies_level, warns_of_every_road,
}
import /claims/replay { is_replayed, water_after }
import /claims/reports { rainfall }
import /claims/sense { map_makes_sense }
import /interface/catchment { Catchment }
import /interface/report { Balance, Crossing, Flow, Minute }
import /interface/storm { Storm }
import ./debris { blocked_percent }
import ./ending { is_choking, is_rising, may_get_worse }
import ./network { Network }
import ./surface { Surface }
import ./water { Water }

pub data Run { minutes: List<Minute>, ended_too_soon: Bool }

// Runs a storm from a dry start. The map and the storm have to have been checked.
pub fn route(catchment: Catchment, network: Network, storm: Storm) -> Run {
  proved require map_makes_sense(catchment) and follows_the_map(network, catchment)
  claim result.minutes.size == storm.duration()
  claim every minute in result.minutes { minute.covers(catchment) }
  claim every minute in result.minutes { minute.balance.adds_up() and minute.village.adds_up() }
  claim every minute in result.minutes {
    lies_level(minute, catchment) and climbs_no_higher(minute, catchment)
  }

  claim every minute in result.minutes { warns_of_every_road(minute, catchment) }
  claim every m, minute in result.minutes {
    minute.balance.rain == rainfall(catchment.hillsides, storm, m + 1)
  }

  claim every m, minute in result.minutes { is_replayed(minute, catchment, network, storm, m) }

  // The water only ever learns of the present minute's clearings.
  weather = storm.without_clearings()
  var water = Water.dry(catchment, network), minutes = List<Minute>()
  for minute in 0..storm.duration() {
    invariant minutes.size == minute
      and water.rain == rainfall(catchment.hillsides, weather, minute)
    invariant water.fits(catchment, network) and water.has_shares_for(catchment.tributary_count())
    invariant water_after(catchment, network, storm, minute) is some(same)
      and identical(same, water)
    invariant every m, done in minutes { is_replayed(done, catchment, network, storm, m) }

    water.clear_each(network, storm.clearings_in(minute, catchment.culverts.size))
    minutes.push(advance(edit water, catchment, network, weather, minute))
  }

  ended_too_soon = may_get_worse(water, catchment, network, storm, minutes)
  Run { minutes, ended_too_soon }
}

// Moves the water for one minute, and returns how things then stand.
pub fn advance(
  edit water: Water,
  catchment: Catchment,
  network: Network,
  storm: Storm,
  minute: Size,
) -> Minute {
  proved require water.fits(catchment, network)
  claim water.fits(catchment, network)
  claim if (old water).has_shares_for(catchment.tributary_count()) {
    water.has_shares_for(catchment.tributary_count()) and result.covers(catchment)
  }

  claim result.balance.adds_up() and result.village.adds_up()
  claim lies_level(result, catchment) and climbs_no_higher(result, catchment)
  claim warns_of_every_road(result, catchment)
  claim result.balance.rain == water.rain
  claim water.rain - old water.rain
    == rainfall(catchment.hillsides, storm, minute + 1)
      - rainfall(catchment.hillsides, storm, minute)

  before = water.held()
  water.rain_on(catchment, network, storm, minute)
  village = water.flow_down(network)
  surface = Surface.new(network, water)
  to_minute(water, catchment, network, surface, village, is_rising(before, surface.held))
}

fn to_minute(
  water: Water,
  catchment: Catchment,
  network: Network,
  surface: Surface,
  take village: Flow,
  has_risen: Bool,
) -> Minute {
  spec pools = network.pools
  proved require map_makes_sense(catchment) and follows_the_map(network, catchment)
  proved require surface.covers(pools) and surface.is_dry_unless_fed(network)
  claim result.balance.adds_up()
    and result.balance.rain == water.rain
    and result.village == old village
  claim result.house_levels_mm.size == catchment.houses.size
  claim result.dams.size == catchment.dams.size and result.culverts.size == catchment.culverts.size
  claim shows_the_surface(result, catchment, pools, surface)
  claim shows_the_roads(result, catchment, pools, surface)
  claim lies_level(result, catchment) and climbs_no_higher(result, catchment)
  claim warns_of_every_road(result, catchment)

  minute = Minute {
    balance: balance_of(water),
    village,
    village_level_mm: surface.level_at(network.village),
    house_levels_mm: network.houses.map(house => surface.level_at(house)),
    dams: List.filled_by(
      network.dams.size,
      i => network.layers[i].part_of(surface.behind(network.dams[i])),
    ),
    culverts: List.filled_by(network.culverts.size, i => Crossing {
      pond: surface.behind_road(
        network.culverts[i],
        network.roads[i],
        catchment.culverts[i].road_mm,
      ),
      blocked_percent: water.blockage(catchment, network, i),
    }),
    is_rising: has_risen,
    is_choking: is_choking(water, catchment, network),
  }

  proof levels_are_read(minute, catchment, network, surface)
  proof surface_lies_level(minute, catchment, pools, surface)
  proof surface_climbs_no_higher(minute, catchment, network, surface)
  proof no_road_is_missed(minute, catchment, network, surface)
  minute
}

// What's stored is counted afresh, and isn't worked out from what came and went.
fn balance_of(water: Water) -> Balance {
  claim result.adds_up() and result.rain == water.rain

  Balance {
    rain: water.rain,
    in_soil: water.grounds.sum(ground => ground.soil),
    on_hillsides: water.grounds.sum(ground => ground.surface),
    in_streams: water.pools.sum(pool => pool.total),
    evaporated: water.evaporated,
    passed_downstream: water.passed,
  }
}
