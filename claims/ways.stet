// The way that water takes down the map, and down the network's pools. The lemmas show that the two
// are the same, so that a rule about pools is a rule about the places that the caller named.

import /interface/catchment { Catchment, Place, Stream }
import /water/network { Network, Pool }
import ./layout { follows_the_map, is_a_stretch, is_inlet, is_laid_out }
import ./sense { bed_level, leaves_the_map, streams_make_sense }

// Whether water runs from one place to the other, or they're the same.
pub spec fn runs_to(streams: [Stream], from: Place, to: Place) -> Bool {
  runs_within(streams, from, to, streams.size)
}

pub spec fn runs_within(streams: [Stream], from: Place, to: Place, junctions: Int) -> Bool {
  decreases junctions

  if from.stream == to.stream and from.meters <= to.meters { return true }

  stream = streams.get(from.stream) else return false
  junction = stream.joins else return false
  junctions > 0 and runs_within(streams, junction, to, junctions - 1)
}

// Whether what leaves one pool comes to the other, sooner or later.
pub spec fn drains_into(pools: [Pool], from: Int, to: Int) -> Bool {
  claim if result { 0 <= to < from < pools.size }
  decreases from

  pool = pools.get(from) else return false
  next = pool.downstream else return false
  next < from and (next == to or drains_into(pools, next, to))
}

// Whether the water from some hillside runs past a place.
pub spec fn is_watered(map: Catchment, place: Place) -> Bool {
  map.hillsides.any(hillside => runs_to(map.streams, hillside.drains_to, place))
}

// Whether the water from some hillside runs through a pool.
pub spec fn is_fed(network: Network, pool: Int) -> Bool {
  network.inlets.any(inlet => inlet == pool or drains_into(network.pools, inlet, pool))
}

pub proof fn feeds_the_next(network: Network, pool: Int, next: Int) {
  require 0 <= next < pool < network.pools.size and network.pools[pool].downstream == next
  require is_fed(network, pool)
  claim is_fed(network, next)

  prove every inlet in network.inlets {
    if drains_into(network.pools, inlet, pool) { drains_into(network.pools, inlet, next) }
  } by {
    drains_on(network.pools, inlet, pool, next)
  }
}

// A hillside's water runs past every place in a pool that it feeds.
pub proof fn fed_is_watered(map: Catchment, network: Network, pool: Int, place: Place) {
  spec pools = network.pools

  require streams_make_sense(map.streams)
    and follows_the_map(network, map)
    and 0 <= pool < pools.size
  require place.stream == pools[pool].place.stream and place.meters >= pools[pool].place.meters
  require is_fed(network, pool)

  claim is_watered(map, place)

  prove every i, inlet in network.inlets {
    if inlet == pool or drains_into(pools, inlet, pool) {
      runs_to(map.streams, map.hillsides[i].drains_to, place)
    }
  } by {
    spec from = map.hillsides[i].drains_to
    prove is_inlet(map, from.stream, from.meters) and is_a_stretch(map, pools[inlet], inlet)
    if inlet != pool { drains_down_the_way(map, pools, inlet, from, pool, place) }
  }
}

pub proof fn runs_on(streams: [Stream], a: Place, b: Place, c: Place) {
  require streams_make_sense(streams) and a.stream < streams.size
  require runs_to(streams, a, b) and runs_to(streams, b, c)
  claim runs_to(streams, a, c)

  runs_on_within(streams, a, b, c, streams.size, streams.size)
}

proof fn runs_on_within(streams: [Stream], a: Place, b: Place, c: Place, first: Int, second: Int) {
  require leaves_the_map(streams, a.stream, first)
  require runs_within(streams, a, b, first) and runs_within(streams, b, c, second)
  claim runs_within(streams, a, c, first)
  decreases first

  junction = streams[a.stream].joins else return
  if not (a.stream == b.stream and a.meters <= b.meters) {
    runs_on_within(streams, junction, b, c, first - 1, second)
  } else if not (b.stream == c.stream and b.meters <= c.meters) {
    runs_on_within(streams, junction, junction, c, first - 1, second - 1)
  }
}

// No pool that's further down a place's way is missed.
pub proof fn way_is_drained(map: Catchment, pools: [Pool], a: Int, from: Place, b: Int, to: Place) {
  require is_laid_out(map, pools) and 0 <= a < pools.size and 0 <= b < pools.size
  require pools[a].has(from) or (from == pools[a].place and from != to)
  require pools[b].place.stream == to.stream and to.meters <= pools[b].foot_m
  require runs_to(map.streams, from, to)
  claim drains_into(pools, a, b) or (a == b and from.meters <= to.meters)

  drained_within(map, pools, a, from, b, to, map.streams.size)
}

proof fn drained_within(
  map: Catchment,
  pools: [Pool],
  a: Int,
  from: Place,
  b: Int,
  to: Place,
  junctions: Int,
) {
  require is_laid_out(map, pools) and 0 <= a < pools.size and 0 <= b < pools.size
  require pools[a].has(from) or (from == pools[a].place and from != to)
  require pools[b].place.stream == to.stream and to.meters <= pools[b].foot_m
  require runs_within(map.streams, from, to, junctions)
  claim drains_into(pools, a, b) or (a == b and from.meters <= to.meters)
  decreases junctions

  if from.stream == to.stream and from.meters <= to.meters {
    if a < b { down_one_stream(map, pools, b, a) }
    return
  }

  junction = map.streams[from.stream].joins else return
  outlet = outlet_of(pools, a)
  reaches_outlet(map, pools, a, junction)
  drained_within(map, pools, outlet, junction, b, to, junctions - 1)
  if outlet != b { drains_on(pools, a, outlet, b) }
}

proof fn down_one_stream(map: Catchment, pools: [Pool], upper: Int, lower: Int) {
  require is_laid_out(map, pools) and 0 <= lower < upper < pools.size
  require pools[upper].place.stream == pools[lower].place.stream
  claim drains_into(pools, upper, lower) and pools[upper].foot_m < pools[lower].top_m()
  decreases upper

  if lower < upper - 1 { down_one_stream(map, pools, upper - 1, lower) }
}

// The pool that the foot of pool `i`'s stream drains into.
spec fn outlet_of(pools: [Pool], i: Int) -> Int {
  decreases i

  pool = pools.get(i) else return 0
  if i > 0 and pools[i - 1].place.stream == pool.place.stream { return outlet_of(pools, i - 1) }
  pool.downstream else 0
}

proof fn reaches_outlet(map: Catchment, pools: [Pool], i: Int, junction: Place) {
  require is_laid_out(map, pools) and 0 <= i < pools.size
  require map.streams[pools[i].place.stream].joins == junction
  claim drains_into(pools, i, outlet_of(pools, i)) and pools[outlet_of(pools, i)].has(junction)
  decreases i

  if i > 0 and pools[i - 1].place.stream == pools[i].place.stream {
    reaches_outlet(map, pools, i - 1, junction)
  }
}

pub proof fn drains_on(pools: [Pool], a: Int, b: Int, c: Int) {
  require drains_into(pools, a, b) and drains_into(pools, b, c)
  claim drains_into(pools, a, c)
  decreases a

  if pools[a].downstream is some(next) and next != b { drains_on(pools, next, b, c) }
}

// The whole of each pool that a place drains into is further down its way.
pub proof fn drains_down_the_way(
  map: Catchment,
  pools: [Pool],
  a: Int,
  from: Place,
  b: Int,
  to: Place,
) {
  require streams_make_sense(map.streams) and is_laid_out(map, pools) and drains_into(pools, a, b)
  require from.stream == pools[a].place.stream and from.meters <= pools[a].foot_m
  require to.stream == pools[b].place.stream and to.meters >= pools[b].place.meters
  claim runs_to(map.streams, from, to)

  down_the_way_within(map, pools, a, from, b, to, map.streams.size)
}

proof fn down_the_way_within(
  map: Catchment,
  pools: [Pool],
  a: Int,
  from: Place,
  b: Int,
  to: Place,
  junctions: Int,
) {
  require is_laid_out(map, pools) and drains_into(pools, a, b)
  require from.stream == pools[a].place.stream and from.meters <= pools[a].foot_m
  require to.stream == pools[b].place.stream and to.meters >= pools[b].place.meters
  require leaves_the_map(map.streams, from.stream, junctions)
  claim runs_within(map.streams, from, to, junctions)
  decreases a

  next = pools[a].downstream else return
  if a > 0 and pools[a - 1].place.stream == from.stream {
    if next != b {
      down_the_way_within(map, pools, next, from, b, to, junctions)
    }
  } else if map.streams[from.stream].joins is some(junction) {
    // Water enters a pool only at its very top, so none of that pool is above the junction.
    prove is_inlet(map, junction.stream, junction.meters)
    prove junction.meters == pools[next].place.meters
    if next != b {
      down_the_way_within(map, pools, next, junction, b, to, junctions - 1)
    }
  }
}

pub proof fn way_falls(streams: [Stream], from: Place, to: Place) {
  require streams_make_sense(streams) and runs_to(streams, from, to)
  require from.stream < streams.size and from.meters <= streams[from.stream].length_m
  claim bed_level(streams, from.stream, from.meters) >= bed_level(streams, to.stream, to.meters)

  falls_within(streams, from, to, streams.size)
}

proof fn falls_within(streams: [Stream], from: Place, to: Place, junctions: Int) {
  require streams_make_sense(streams) and runs_within(streams, from, to, junctions)
  require from.stream < streams.size and from.meters <= streams[from.stream].length_m
  claim bed_level(streams, from.stream, from.meters) >= bed_level(streams, to.stream, to.meters)
  decreases junctions

  if from.stream == to.stream and from.meters <= to.meters { return }
  if streams[from.stream].joins is some(junction) {
    falls_within(streams, junction, to, junctions - 1)
  }
}
