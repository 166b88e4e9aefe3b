// Moves the storm's water down the valley, a minute at a time.

import /claims/layout { drains_in_order, follows_the_map, is_a_culvert }
import /claims/levels {
  climbs_no_higher, levels_are_read, lies_level, no_road_is_missed, shows_the_roads,
  shows_the_surface, surface_climbs_no_higher, surface_lies_level, warns_of_every_road,
}
import /claims/replay { is_replayed, water_after }
import /claims/reports { rainfall }
import /claims/sense { map_makes_sense }
import /claims/ways { feeds_the_next, is_fed }
import /interface/catchment { Catchment }
import /interface/report { Balance, Crossing, Flow, Minute }
import /interface/storm { Storm }
import /interface/units { Index, Liters, Milligrams, Percent }
import ./debris { blocked_percent, debris_at_start, may_pass, swept_off, washed_on }
import ./ground { Ground }
import ./hydraulics { released }
import ./mix { Mix }
import ./network { Network, Pool, Shape }
import ./records { Records }
import ./surface { Surface }

pub data Run { minutes: List<Minute>, ended_too_soon: Bool }

// Runs a storm from a dry start. The map and the storm have to have been checked.
pub fn route(catchment: Catchment, network: Network, storm: Storm) -> Run {
  proved require map_makes_sense(catchment) and follows_the_map(network, catchment)
  claim result.minutes.size == storm.duration()
  claim every minute in result.minutes { minute.covers(catchment) }
  claim every minute in result.minutes { minute.balance.adds_up() and minute.village.adds_up() }
  claim every minute in result.minutes {
    lies_level(minute, catchment) and climbs_no_higher(minute, catchment)
  }

  claim every minute in result.minutes { warns_of_every_road(minute, catchment) }
  claim every m, minute in result.minutes {
    minute.balance.rain == rainfall(catchment.hillsides, storm, m + 1)
  }

  claim every m, minute in result.minutes { is_replayed(minute, catchment, network, storm, m) }

  // The water only ever learns of the present minute's clearings.
  weather = storm.without_clearings()
  var water = Water.dry(catchment, network), minutes = List<Minute>()
  for minute in 0..storm.duration() {
    invariant minutes.size == minute
      and water.rain == rainfall(catchment.hillsides, weather, minute)
    invariant water.fits(catchment, network) and water.has_shares_for(catchment.tributary_count())
    invariant water_after(catchment, network, storm, minute) is some(same)
      and identical(same, water)
    invariant every m, done in minutes { is_replayed(done, catchment, network, storm, m) }

    water.clear_each(network, storm.clearings_in(minute, catchment.culverts.size))
    minutes.push(water.advance(catchment, network, weather, minute))
  }

  // After the rain, water that's falling everywhere can only rise again behind a choking culvert,
  // or below one that's cleared.
  last = minutes[minutes.size - 1]
  ended_too_soon = last.is_rising
    or last.is_choking
    or water.may_be_worse_once_cleared(catchment, network, storm, minutes)
  Run { minutes, ended_too_soon }
}

// Moves the water for one minute, and returns how things then stand.
pub fn Water.advance(
  edit self,
  catchment: Catchment,
  network: Network,
  storm: Storm,
  minute: Size,
) -> Minute {
  proved require @fits(catchment, network)
  claim @fits(catchment, network)
  claim if (old self).has_shares_for(catchment.tributary_count()) {
    @has_shares_for(catchment.tributary_count()) and result.covers(catchment)
  }

  claim result.balance.adds_up() and result.village.adds_up()
  claim lies_level(result, catchment) and climbs_no_higher(result, catchment)
  claim warns_of_every_road(result, catchment)
  claim result.balance.rain == @rain
  claim @rain - old @rain
    == rainfall(catchment.hillsides, storm, minute + 1)
      - rainfall(catchment.hillsides, storm, minute)

  before = @held()
  @rain_on(catchment, network, storm, minute)
  village = @flow_down(network)
  held = @held()
  is_rising = has_gained(before, held)
  surface = Surface.new(network, held, @outflows)
  @to_minute(catchment, network, surface, village, is_rising)
}

// Whether the clearings that are due after some minutes could bring worse than any of those had.
// In the last of them, nothing was rising or choking.
//
// A clearing may be years away, so there's no waiting while nothing rises. That errs toward a
// warning, since there's no less water now than there would be then.
fn Water.may_be_worse_once_cleared(
  take self,
  catchment: Catchment,
  network: Network,
  storm: Storm,
  minutes: [Minute],
) -> Bool {
  proved require @fits(catchment, network)

  late = storm.clearings.filter(due => due.minute >= minutes.size).sorted_by(due => due.minute)
  if late.is_empty() { return false }

  records = Records.new(minutes)
  var minute = minutes.size, may_rise = false
  for i, clearing in late {
    if @blockage(catchment, network, clearing.culvert) > 0 { may_rise = true }
    @clear(network, clearing.culvert)

    // Debris could hold back a flood here that would really come after the debris had gone.
    if @is_choking(catchment, network) { return true }

    wait = late.get(i + 1).map(next => next.minute - clearing.minute) else Int.max_value()
    for _ in 0..wait {
      if not may_rise { break }
      state = @advance(catchment, network, storm, minute)
      if state.is_choking or records.are_broken_by(state) { return true }
      may_rise = state.is_rising
      minute += 1
    }
  }

  false
}

fn has_gained(before: [Liters], after: [Liters]) -> Bool {
  for pool, liters in after {
    if liters > before[pool] { return true }
  }

  false
}

// All of the rain so far. There's a Ground for each hillside, and a Mix and some debris for each
// pool.
pub type Water {
  grounds: List<Ground>,
  pools: List<Mix>,
  debris: List<Milligrams>,
  // What left each pool in the latest minute.
  outflows: List<Liters>,
  rain: Liters = 0,
  evaporated: Liters = 0,
  passed: Liters = 0,
}
  claim @rain == on_land(@grounds) + in_pools(@pools) + @evaporated + @passed

spec fn on_land(grounds: [Ground]) -> Int {
  grounds.sum(ground => ground.soil) + grounds.sum(ground => ground.surface)
}

spec fn in_pools(pools: [Mix]) -> Int { pools.sum(pool => pool.total) }

spec fn Water.has_shares_for(self, tributaries: Int) -> Bool {
  every pool in @pools { pool.shares.size == tributaries }
}

spec fn Water.is_dry_unless_fed(self, network: Network) -> Bool {
  @pools.size == network.pools.size
    and @outflows.size == @pools.size
    and every i in 0..@pools.size {
      is_fed(network, i) or (@pools[i].total == 0 and @outflows[i] == 0)
    }
}

// Whether this water can be moved over a map.
pub spec fn Water.fits(self, catchment: Catchment, network: Network) -> Bool {
  map_makes_sense(catchment) and follows_the_map(network, catchment) and @is_dry_unless_fed(network)
}

pub fn Water.dry(catchment: Catchment, network: Network) -> Water {
  Water {
    grounds: List.filled(catchment.hillsides.size, Ground {}),
    pools: List.filled(network.pools.size, Mix.empty(catchment.tributary_count())),
    debris: network.pools.map(pool => if pool.shape is :culvert(_, culvert) {
      debris_at_start(culvert)
    } else {
      0
    }),
    outflows: List.filled(network.pools.size, 0),
  }
}

// Clears the map's culverts that are due, and leaves all other debris and all water where it is.
pub fn Water.clear_each(edit self, network: Network, are_due: [Bool]) {
  proved require network.culverts.all(culvert => is_a_culvert(network.pools, culvert))
  claim identical(self, Water { ..old self, debris: @debris })
  claim every i, is_due in are_due {
    if is_due {
      network.culverts.get(i) is some(culvert) and @debris.get(culvert.pool) == 0
    }
  }

  // What's taken out doesn't float on, and no dam or reach loses any.
  claim every i, pool in network.pools {
    @debris.get(i) == (old @debris).get(i) or (pool.shape is :culvert(_, _) and @debris.get(i) == 0)
  }

  for culvert, is_due in are_due {
    if is_due { @clear(network, culvert) }
  }
}

// Carts off all that blocks one of the map's culverts.
fn Water.clear(edit self, network: Network, culvert: Index) {
  @debris[network.culverts[culvert].pool] = 0
}

fn Water.blockage(self, catchment: Catchment, network: Network, culvert: Index) -> Percent {
  blocked_percent(catchment.culverts[culvert], @debris[network.culverts[culvert].pool])
}

fn Water.rain_on(edit self, catchment: Catchment, network: Network, storm: Storm, minute: Size) {
  proved require @is_dry_unless_fed(network)
  claim @is_dry_unless_fed(network)

  claim every i, pool in @pools { network.inlets.has(i) or pool == (old @pools)[i] }
  claim every n: Size {
    if (old self).has_shares_for(n) { @has_shares_for(n) }
  }

  claim @rain - old @rain
    == rainfall(catchment.hillsides, storm, minute + 1)
      - rainfall(catchment.hillsides, storm, minute)

  for i in 0..catchment.hillsides.size { @rain_on_hillside(catchment, network, storm, minute, i) }
}

fn Water.rain_on_hillside(
  edit self,
  catchment: Catchment,
  network: Network,
  storm: Storm,
  minute: Size,
  index: Size,
) {
  require index < catchment.hillsides.size and index < network.inlets.size
  spec gauge = catchment.hillsides[index].gauge
  spec area = catchment.hillsides[index].area_m2

  // A hillside's water goes into no pool but its own.
  claim every i, pool in @pools { i == network.inlets[index] or pool == (old @pools)[i] }
  claim @pools.size == old @pools.size and @outflows == old @outflows
  claim every i, pool in @pools { pool.shares.size == (old @pools)[i].shares.size }
  claim @rain - old @rain
    == storm.measured(gauge, area, minute + 1) - storm.measured(gauge, area, minute)

  (hillside, inlet) = (catchment.hillsides[index], network.inlets[index])
  exchange = @grounds[index].advance(hillside, storm, minute)
  @pools[inlet].add(catchment.tributary_of(hillside), exchange.runoff + exchange.seepage)
  @debris[inlet] += swept_off(hillside, exchange.runoff)
  @rain += exchange.rain
  @evaporated += exchange.evaporated
}

// Lets each pool drain into the next, from the top down, and returns what left the village's.
fn Water.flow_down(edit self, network: Network) -> Flow {
  proved require drains_in_order(network.pools) and @is_dry_unless_fed(network)
  claim @is_dry_unless_fed(network)
  claim result.adds_up() and @rain == old @rain
  claim every n: Size {
    if (old self).has_shares_for(n) { @has_shares_for(n) and result.shares.size == n }
  }

  // No liter goes upstream or skips a pool. Each gains just what leaves those that drain into it.
  claim every i, pool in @pools {
    pool.total + @outflows[i] == (old @pools)[i].total + inflow(network.pools, @outflows, i, 0)
  }

  claim @outflows.get(network.village_pool) == result.liters

  // A dam that ends the minute empty has caught no debris in it, and has lost none.
  claim every i, pool in network.pools {
    if pool.shape is :dam(_) and @pools[i].total == 0 { @debris.get(i) == (old @debris).get(i) }
  }

  // Nor has a culvert that was wholly blocked already, and has its pond over the road.
  claim every i, pool in network.pools {
    if pool.shape is :culvert(pond, culvert) and (old @debris).get(i) is some(caught) {
      if blocked_percent(culvert, caught) == 100 and pond.is_overtopped(@pools[i].total) {
        @debris.get(i) == caught
      }
    }
  }

  var at_village: Flow? = none, arrived: List<Milligrams> = List.filled(@debris.size, 0)
  for i, pool in reverse network.pools {
    invariant every k, mix in @pools {
      mix.total + (if k >= i { @outflows[k] } else { 0 })
        == (old @pools)[k].total + inflow(network.pools, @outflows, k, i)
    }

    invariant if at_village is some(flow) {
      network.village_pool >= i and @outflows.get(network.village_pool) == flow.liters
    }

    invariant every k in 0..min(i, @debris.size) { @debris[k] == (old @debris)[k] + arrived[k] }

    water = @pools[i].total
    leaving = @pools[i].draw(outflow(pool.shape, water, @debris[i]))
    afloat = washed_on(pool.shape, @debris[i], arrived[i], water, leaving.total)
    @debris[i] -= afloat
    @outflows[i] = leaving.total

    if i == network.village_pool {
      at_village = Flow { liters: leaving.total, shares: leaving.shares }
    }

    if pool.downstream is some(next) {
      proof if is_fed(network, i) { feeds_the_next(network, i, next) }
      @pools[next].pour_in(leaving)
      @debris[next] += afloat
      arrived[next] += afloat
    } else {
      @passed += leaving.total
    }
  }

  at_village else panic("the village is on one of the reaches")
}

// What comes into a pool from those that drain into it, counting only those from `first` on.
spec fn inflow(pools: [Pool], outflows: [Liters], pool: Int, first: Int) -> Int {
  decreases pools.size - first

  if not (0 <= first < min(pools.size, outflows.size)) { return 0 }

  rest = inflow(pools, outflows, pool, first + 1)
  if pools[first].downstream is some(next) and next == pool { outflows[first] + rest } else { rest }
}

fn outflow(shape: Shape, water: Liters, debris: Milligrams) -> Liters {
  match shape {
    :reach(reach) => released(water, held => reach.flow(held))
    :dam(pond) => released(water, held => pond.flow(held))
    :culvert(clear, culvert) => {
      pond = clear.choked(blocked_percent(culvert, debris))
      released(water, held => pond.flow(held))
    }
  }
}

fn Water.held(self) -> List<Liters> { @pools.map(pool => pool.total) }

// Whether a culvert would be more choked if it had all of the debris that's on its way to it, in
// the streams or in the water that's still running over the ground.
fn Water.is_choking(self, catchment: Catchment, network: Network) -> Bool {
  var coming: List<Milligrams> = List.filled(@debris.size, 0)
  for i, hillside in catchment.hillsides {
    coming[network.inlets[i]] += swept_off(hillside, @grounds[i].surface)
  }

  for i, pool in reverse network.pools {
    debris = @debris[i]
    if pool.shape is :culvert(_, culvert)
        and blocked_percent(culvert, debris + coming[i]) > blocked_percent(culvert, debris) {
      return true
    }

    next = pool.downstream else continue
    coming[next] += may_pass(pool.shape, debris, coming[i], @pools[i].total, @outflows[i])
  }

  false
}

fn Water.to_minute(
  self,
  catchment: Catchment,
  network: Network,
  surface: Surface,
  take village: Flow,
  is_rising: Bool,
) -> Minute {
  spec pools = network.pools
  proved require map_makes_sense(catchment) and follows_the_map(network, catchment)
  proved require surface.covers(pools) and surface.is_dry_unless_fed(network)
  claim result.balance.adds_up() and result.balance.rain == @rain and result.village == old village
  claim result.house_levels_mm.size == catchment.houses.size
  claim result.dams.size == catchment.dams.size and result.culverts.size == catchment.culverts.size
  claim shows_the_surface(result, catchment, pools, surface)
  claim shows_the_roads(result, catchment, pools, surface)
  claim lies_level(result, catchment) and climbs_no_higher(result, catchment)
  claim warns_of_every_road(result, catchment)

  minute = Minute {
    balance: @balance(),
    village,
    village_level_mm: surface.level_at(network.village),
    house_levels_mm: network.houses.map(house => surface.level_at(house)),
    dams: List.filled_by(
      network.dams.size,
      i => network.layers[i].part_of(surface.behind(network.dams[i])),
    ),
    culverts: List.filled_by(network.culverts.size, i => Crossing {
      pond: surface.behind_road(
        network.culverts[i],
        network.roads[i],
        catchment.culverts[i].road_mm,
      ),
      blocked_percent: @blockage(catchment, network, i),
    }),
    is_rising,
    is_choking: @is_choking(catchment, network),
  }

  proof levels_are_read(minute, catchment, network, surface)
  proof surface_lies_level(minute, catchment, pools, surface)
  proof surface_climbs_no_higher(minute, catchment, network, surface)
  proof no_road_is_missed(minute, catchment, network, surface)
  minute
}

// What's stored is counted afresh, and isn't worked out from what came and went.
fn Water.balance(self) -> Balance {
  claim result.adds_up() and result.rain == @rain

  Balance {
    rain: @rain,
    in_soil: @grounds.sum(ground => ground.soil),
    on_hillsides: @grounds.sum(ground => ground.surface),
    in_streams: @pools.sum(pool => pool.total),
    evaporated: @evaporated,
    passed_downstream: @passed,
  }
}
