// Where the storm's water and debris are, and how they move in a minute.

import /claims/layout { drains_in_order, follows_the_map }
import /claims/reports { rainfall }
import /claims/sense { map_makes_sense }
import /claims/ways { feeds_the_next, is_fed }
import /interface/catchment { Catchment }
import /interface/report { Flow }
import /interface/storm { Storm }
import /interface/units { Index, Liters, Milligrams, Percent }
import ./debris { blocked_percent, debris_at_start, swept_off, washed_on }
import ./ground { Ground }
import ./hydraulics { released }
import ./mix { Mix }
import ./network { Network, Pool, Shape }

// All of the rain so far. There's a Ground for each hillside, and a Mix and some debris for each
// pool.
pub type Water {
  pub readonly grounds: List<Ground>,
  pub readonly pools: List<Mix>,
  pub readonly debris: List<Milligrams>,
  // What left each pool in the latest minute.
  pub readonly outflows: List<Liters>,
  pub readonly rain: Liters = 0,
  pub readonly evaporated: Liters = 0,
  pub readonly passed: Liters = 0,
}
  claim @rain == on_land(@grounds) + in_pools(@pools) + @evaporated + @passed

spec fn on_land(grounds: [Ground]) -> Int {
  grounds.sum(ground => ground.soil) + grounds.sum(ground => ground.surface)
}

spec fn in_pools(pools: [Mix]) -> Int { pools.sum(pool => pool.total) }

pub spec fn Water.has_shares_for(self, tributaries: Int) -> Bool {
  every pool in @pools { pool.shares.size == tributaries }
}

// Whether the pools that no hillside's water runs through are empty, and let nothing out.
pub spec fn Water.is_dry_unless_fed(self, network: Network) -> Bool {
  @pools.size == network.pools.size
    and @outflows.size == @pools.size
    and every i in 0..@pools.size {
      is_fed(network, i) or (@pools[i].total == 0 and @outflows[i] == 0)
    }
}

// Whether this water can be moved over a map.
pub spec fn Water.fits(self, catchment: Catchment, network: Network) -> Bool {
  map_makes_sense(catchment) and follows_the_map(network, catchment) and @is_dry_unless_fed(network)
}

pub spec fn Water.differs_only_in_debris(self, other: Water) -> Bool {
  identical(self, Water { ..other, debris: @debris })
}

pub fn Water.dry(catchment: Catchment, network: Network) -> Water {
  Water {
    grounds: List.filled(catchment.hillsides.size, Ground {}),
    pools: List.filled(network.pools.size, Mix.empty(catchment.tributary_count())),
    debris: network.pools.map(pool => if pool.shape is :culvert(_, culvert) {
      debris_at_start(culvert)
    } else {
      0
    }),
    outflows: List.filled(network.pools.size, 0),
  }
}

pub fn Water.held(self) -> List<Liters> { @pools.map(pool => pool.total) }

pub fn Water.blockage(self, catchment: Catchment, network: Network, culvert: Index) -> Percent {
  blocked_percent(catchment.culverts[culvert], @debris[network.culverts[culvert].barrier.pool])
}

pub fn Water.rain_on(
  edit self,
  catchment: Catchment,
  network: Network,
  storm: Storm,
  minute: Size,
) {
  proved require @is_dry_unless_fed(network)
  claim @is_dry_unless_fed(network)

  claim every i, pool in @pools { network.inlets.has(i) or pool == (old @pools)[i] }
  claim every n: Size {
    if (old self).has_shares_for(n) { @has_shares_for(n) }
  }

  claim @rain - old @rain
    == rainfall(catchment.hillsides, storm, minute + 1)
      - rainfall(catchment.hillsides, storm, minute)

  for i in 0..catchment.hillsides.size { @rain_on_hillside(catchment, network, storm, minute, i) }
}

fn Water.rain_on_hillside(
  edit self,
  catchment: Catchment,
  network: Network,
  storm: Storm,
  minute: Size,
  index: Size,
) {
  require index < catchment.hillsides.size and index < network.inlets.size
  spec gauge = catchment.hillsides[index].gauge
  spec area = catchment.hillsides[index].area_m2

  // A hillside's water goes into no pool but its own.
  claim every i, pool in @pools { i == network.inlets[index] or pool == (old @pools)[i] }
  claim @pools.size == old @pools.size and @outflows == old @outflows
  claim every i, pool in @pools { pool.shares.size == (old @pools)[i].shares.size }
  claim @rain - old @rain
    == storm.measured(gauge, area, minute + 1) - storm.measured(gauge, area, minute)

  (hillside, inlet) = (catchment.hillsides[index], network.inlets[index])
  exchange = @grounds[index].advance(hillside, storm, minute)
  @pools[inlet].add(catchment.tributary_of(hillside), exchange.runoff + exchange.seepage)
  @debris[inlet] += swept_off(hillside, exchange.runoff)
  @rain += exchange.rain
  @evaporated += exchange.evaporated
}

// Lets each pool drain into the next, from the top down, and returns what left the village's.
pub fn Water.flow_down(edit self, network: Network) -> Flow {
  proved require drains_in_order(network.pools) and @is_dry_unless_fed(network)
  claim @is_dry_unless_fed(network)
  claim result.adds_up() and @rain == old @rain
  claim every n: Size {
    if (old self).has_shares_for(n) { @has_shares_for(n) and result.shares.size == n }
  }

  // No liter goes upstream or skips a pool. Each gains just what leaves those that drain into it.
  claim every i, pool in @pools {
    pool.total + @outflows[i] == (old @pools)[i].total + inflow(network.pools, @outflows, i, 0)
  }

  claim @outflows.get(network.village_pool) == result.liters

  // A dam that ends the minute empty has caught no debris in it, and has lost none.
  claim every i, pool in network.pools {
    if pool.shape is :dam(_) and @pools[i].total == 0 { @debris.get(i) == (old @debris).get(i) }
  }

  // Nor has a culvert that was wholly blocked already, and has its pond over the road.
  claim every i, pool in network.pools {
    if pool.shape is :culvert(pond, culvert) and (old @debris).get(i) is some(caught) {
      if blocked_percent(culvert, caught) == 100 and pond.is_overtopped(@pools[i].total) {
        @debris.get(i) == caught
      }
    }
  }

  var at_village: Flow? = none, arrived: List<Milligrams> = List.filled(@debris.size, 0)
  for i, pool in reverse network.pools {
    invariant every k, mix in @pools {
      mix.total + (if k >= i { @outflows[k] } else { 0 })
        == (old @pools)[k].total + inflow(network.pools, @outflows, k, i)
    }

    invariant if at_village is some(flow) {
      network.village_pool >= i and @outflows.get(network.village_pool) == flow.liters
    }

    invariant every k in 0..min(i, @debris.size) { @debris[k] == (old @debris)[k] + arrived[k] }

    water = @pools[i].total
    leaving = @pools[i].draw(outflow(pool.shape, water, @debris[i]))
    afloat = washed_on(pool.shape, @debris[i], arrived[i], water, leaving.total)
    @debris[i] -= afloat
    @outflows[i] = leaving.total

    if i == network.village_pool {
      at_village = Flow { liters: leaving.total, shares: leaving.shares }
    }

    if pool.downstream is some(next) {
      proof if is_fed(network, i) { feeds_the_next(network, i, next) }
      @pools[next].pour_in(leaving)
      @debris[next] += afloat
      arrived[next] += afloat
    } else {
      @passed += leaving.total
    }
  }

  at_village else panic("the village is on one of the reaches")
}

// What comes into a pool from those that drain into it, counting only those from `first` on.
spec fn inflow(pools: [Pool], outflows: [Liters], pool: Int, first: Int) -> Int {
  decreases pools.size - first

  if not (0 <= first < min(pools.size, outflows.size)) { return 0 }

  rest = inflow(pools, outflows, pool, first + 1)
  if pools[first].downstream is some(next) and next == pool { outflows[first] + rest } else { rest }
}

fn outflow(shape: Shape, water: Liters, debris: Milligrams) -> Liters {
  match shape {
    :reach(reach) => released(water, held => reach.flow(held))
    :dam(pond) => released(water, held => pond.flow(held))
    :culvert(clear, culvert) => {
      pond = clear.choked(blocked_percent(culvert, debris))
      released(water, held => pond.flow(held))
    }
  }
}

// Takes all of the debris in one pool off the map.
pub fn Water.cart_off(edit self, pool: Size) { @debris[pool] = 0 }
