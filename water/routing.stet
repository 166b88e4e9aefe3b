// Moves the storm's water down the valley, a minute at a time.

import /claims/layout { follows_the_map }
import /claims/levels {
  climbs_no_higher, levels_are_read, lies_level, no_road_is_missed, shows_the_roads,
  shows_the_surface, surface_climbs_no_higher, surface_lies_level, warns_of_every_road,
}
import /claims/replay { is_replayed, water_after }
import /claims/reports { rainfall }
import /claims/sense { map_makes_sense }
import /interface/catchment { Catchment }
import /interface/report { Balance, Crossing, Flow, Minute }
import /interface/storm { Storm }
import /interface/units { Liters, Milligrams }
import ./debris { blocked_percent, may_pass, swept_off }
import ./network { Network }
import ./records { Records }
import ./surface { Surface }
import ./water { Water }

pub data Run { minutes: List<Minute>, ended_too_soon: Bool }

// Runs a storm from a dry start. The map and the storm have to have been checked.
pub fn route(catchment: Catchment, network: Network, storm: Storm) -> Run {
  proved require map_makes_sense(catchment) and follows_the_map(network, catchment)
  claim result.minutes.size == storm.duration()
  claim every minute in result.minutes { minute.covers(catchment) }
  claim every minute in result.minutes { minute.balance.adds_up() and minute.village.adds_up() }
  claim every minute in result.minutes {
    lies_level(minute, catchment) and climbs_no_higher(minute, catchment)
  }

  claim every minute in result.minutes { warns_of_every_road(minute, catchment) }
  claim every m, minute in result.minutes {
    minute.balance.rain == rainfall(catchment.hillsides, storm, m + 1)
  }

  claim every m, minute in result.minutes { is_replayed(minute, catchment, network, storm, m) }

  // The water only ever learns of the present minute's clearings.
  weather = storm.without_clearings()
  var water = Water.dry(catchment, network), minutes = List<Minute>()
  for minute in 0..storm.duration() {
    invariant minutes.size == minute
      and water.rain == rainfall(catchment.hillsides, weather, minute)
    invariant water.fits(catchment, network) and water.has_shares_for(catchment.tributary_count())
    invariant water_after(catchment, network, storm, minute) is some(same)
      and identical(same, water)
    invariant every m, done in minutes { is_replayed(done, catchment, network, storm, m) }

    water.clear_each(network, storm.clearings_in(minute, catchment.culverts.size))
    minutes.push(advance(edit water, catchment, network, weather, minute))
  }

  // After the rain, water that's falling everywhere can only rise again behind a choking culvert,
  // or below one that's cleared.
  last = minutes[minutes.size - 1]
  ended_too_soon = last.is_rising
    or last.is_choking
    or may_be_worse_once_cleared(water, catchment, network, storm, minutes)
  Run { minutes, ended_too_soon }
}

// Moves the water for one minute, and returns how things then stand.
pub fn advance(
  edit water: Water,
  catchment: Catchment,
  network: Network,
  storm: Storm,
  minute: Size,
) -> Minute {
  proved require water.fits(catchment, network)
  claim water.fits(catchment, network)
  claim if (old water).has_shares_for(catchment.tributary_count()) {
    water.has_shares_for(catchment.tributary_count()) and result.covers(catchment)
  }

  claim result.balance.adds_up() and result.village.adds_up()
  claim lies_level(result, catchment) and climbs_no_higher(result, catchment)
  claim warns_of_every_road(result, catchment)
  claim result.balance.rain == water.rain
  claim water.rain - old water.rain
    == rainfall(catchment.hillsides, storm, minute + 1)
      - rainfall(catchment.hillsides, storm, minute)

  before = water.held()
  water.rain_on(catchment, network, storm, minute)
  village = water.flow_down(network)
  surface = Surface.new(network, water)
  is_rising = has_gained(before, surface.held)
  to_minute(water, catchment, network, surface, village, is_rising)
}

// Whether the clearings that are due after some minutes could bring worse than any of those had.
// In the last of them, nothing was rising or choking.
//
// A clearing may be years away, so there's no waiting while nothing rises. That errs toward a
// warning, since there's no less water now than there would be then.
fn may_be_worse_once_cleared(
  take water: Water,
  catchment: Catchment,
  network: Network,
  storm: Storm,
  minutes: [Minute],
) -> Bool {
  proved require water.fits(catchment, network)

  late = storm.clearings.filter(due => due.minute >= minutes.size).sorted_by(due => due.minute)
  if late.is_empty() { return false }

  records = Records.new(minutes)
  var minute = minutes.size, may_rise = false
  for i, clearing in late {
    if water.blockage(catchment, network, clearing.culvert) > 0 { may_rise = true }
    water.clear(network, clearing.culvert)

    // Debris could hold back a flood here that would really come after the debris had gone.
    if is_choking(water, catchment, network) { return true }

    wait = late.get(i + 1).map(next => next.minute - clearing.minute) else Int.max_value()
    for _ in 0..wait {
      if not may_rise { break }
      state = advance(edit water, catchment, network, storm, minute)
      if state.is_choking or records.are_broken_by(state) { return true }
      may_rise = state.is_rising
      minute += 1
    }
  }

  false
}

fn has_gained(before: [Liters], after: [Liters]) -> Bool {
  for pool, liters in after {
    if liters > before[pool] { return true }
  }

  false
}

// Whether a culvert would be more choked if it had all of the debris that's on its way to it, in
// the streams or in the water that's still running over the ground.
fn is_choking(water: Water, catchment: Catchment, network: Network) -> Bool {
  var coming: List<Milligrams> = List.filled(water.debris.size, 0)
  for i, hillside in catchment.hillsides {
    coming[network.inlets[i]] += swept_off(hillside, water.grounds[i].surface)
  }

  for i, pool in reverse network.pools {
    debris = water.debris[i]
    if pool.shape is :culvert(_, culvert)
        and blocked_percent(culvert, debris + coming[i]) > blocked_percent(culvert, debris) {
      return true
    }

    next = pool.downstream else continue
    coming[next] += may_pass(pool.shape, debris, coming[i], water.pools[i].total, water.outflows[i])
  }

  false
}

fn to_minute(
  water: Water,
  catchment: Catchment,
  network: Network,
  surface: Surface,
  take village: Flow,
  is_rising: Bool,
) -> Minute {
  spec pools = network.pools
  proved require map_makes_sense(catchment) and follows_the_map(network, catchment)
  proved require surface.covers(pools) and surface.is_dry_unless_fed(network)
  claim result.balance.adds_up()
    and result.balance.rain == water.rain
    and result.village == old village
  claim result.house_levels_mm.size == catchment.houses.size
  claim result.dams.size == catchment.dams.size and result.culverts.size == catchment.culverts.size
  claim shows_the_surface(result, catchment, pools, surface)
  claim shows_the_roads(result, catchment, pools, surface)
  claim lies_level(result, catchment) and climbs_no_higher(result, catchment)
  claim warns_of_every_road(result, catchment)

  minute = Minute {
    balance: balance_of(water),
    village,
    village_level_mm: surface.level_at(network.village),
    house_levels_mm: network.houses.map(house => surface.level_at(house)),
    dams: List.filled_by(
      network.dams.size,
      i => network.layers[i].part_of(surface.behind(network.dams[i])),
    ),
    culverts: List.filled_by(network.culverts.size, i => Crossing {
      pond: surface.behind_road(
        network.culverts[i],
        network.roads[i],
        catchment.culverts[i].road_mm,
      ),
      blocked_percent: water.blockage(catchment, network, i),
    }),
    is_rising,
    is_choking: is_choking(water, catchment, network),
  }

  proof levels_are_read(minute, catchment, network, surface)
  proof surface_lies_level(minute, catchment, pools, surface)
  proof surface_climbs_no_higher(minute, catchment, network, surface)
  proof no_road_is_missed(minute, catchment, network, surface)
  minute
}

// What's stored is counted afresh, and isn't worked out from what came and went.
fn balance_of(water: Water) -> Balance {
  claim result.adds_up() and result.rain == water.rain

  Balance {
    rain: water.rain,
    in_soil: water.grounds.sum(ground => ground.soil),
    on_hillsides: water.grounds.sum(ground => ground.surface),
    in_streams: water.pools.sum(pool => pool.total),
    evaporated: water.evaporated,
    passed_downstream: water.passed,
  }
}
