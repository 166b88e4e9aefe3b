// What it means for a network of pools to follow the map.

import /interface/catchment { Catchment, Place }
import /water/network { Barrier, Mark, Network, Pool }
import ./sense { bed_level }

// Whether a hillside or another stream enters a stream at this distance from its top.
pub spec fn is_inlet(map: Catchment, index: Int, meters: Int) -> Bool {
  map.hillsides.any(
    hillside => hillside.drains_to.stream == index and hillside.drains_to.meters == meters
  )
    or map.streams.any(
      stream => stream.joins is some(place) and place.stream == index and place.meters == meters
    )
}

// Whether no water enters a stream below `top_m`, down to `foot_m`.
pub spec fn has_no_inlet(map: Catchment, index: Int, top_m: Int, foot_m: Int) -> Bool {
  every meters in top_m + 1..=foot_m { not is_inlet(map, index, meters) }
}

// A dam, a culvert or the village at 0 m is put at 1 m.
pub spec fn spot_of(place: Place) -> Place { Place { ..place, meters: max(place.meters, 1) } }

// Whether a pool is a stretch of its stream which takes in water only at its very top.
pub spec fn is_a_stretch(map: Catchment, pool: Pool, position: Int) -> Bool {
  index = pool.place.stream
  index < map.streams.size
    and pool.place.meters <= pool.foot_m <= map.streams[index].length_m
    and has_no_inlet(map, index, pool.place.meters, pool.foot_m)
    and match pool.top {
      some(top) => pool.top_m() <= pool.foot_m
        and top.pool == position
        and top.bed_mm == bed_level(map.streams, index, pool.top_m())
      none => pool.top_m() > pool.foot_m
    }
}

// Whether a pool drains into the next stretch down its stream, or from the stream's foot into the
// one at its junction. A stream's pools are side by side in the list, and the last is a reach.
pub spec fn is_linked(map: Catchment, pools: [Pool], i: Int) -> Bool {
  pool = pools.get(i) else return false
  stream = map.streams.get(pool.place.stream) else return false
  if i > 0 and pools[i - 1].place.stream == pool.place.stream {
    return pool.downstream is some(next)
      and next == i - 1
      and pool.foot_m + 1 == pools[next].top_m()
  }

  pool.foot_m == stream.length_m
    and (i == 0 or pools[i - 1].shape is :reach(_))
    and every k in 0..i { pools[k].place.stream != pool.place.stream }
    and match stream.joins {
      some(junction) => pool.downstream is some(next) and next < i and pools[next].has(junction)
      none => pool.downstream is none
    }
}

pub spec fn is_laid_out(map: Catchment, pools: [Pool]) -> Bool {
  every i, pool in pools { is_a_stretch(map, pool, i) and is_linked(map, pools, i) }
}

pub spec fn ends_in_a_reach(pools: [Pool]) -> Bool {
  pools.size == 0 or pools[pools.size - 1].shape is :reach(_)
}

// Whether each pool comes after the one that it drains into.
pub spec fn drains_in_order(pools: [Pool]) -> Bool {
  every i, pool in pools {
    if pool.downstream is some(next) { next < i }
  }
}

// Whether each pond comes just before the pool that feeds it.
pub spec fn feeds_its_ponds(pools: [Pool]) -> Bool {
  every i, pool in pools {
    pool.shape is :reach(_) or (i + 1 < pools.size and pools[i + 1].downstream == i)
  }
}

// Whether a mark has a place's own bed, and the pool that the place is in.
pub spec fn is_at(map: Catchment, pools: [Pool], mark: Mark, place: Place) -> Bool {
  mark.pool < pools.size
    and pools[mark.pool].has(place)
    and mark.bed_mm == bed_level(map.streams, place.stream, place.meters)
}

pub spec fn stands_at(pools: [Pool], barrier: Barrier, place: Place) -> Bool {
  pools.get(barrier.pool) is some(pool)
    and pool.shape is not :reach(_)
    and pool.place == spot_of(place)
}

pub spec fn is_a_culvert(pools: [Pool], barrier: Barrier) -> Bool {
  pools.get(barrier.pool) is some(pool) and pool.shape is :culvert(_, _)
}

pub spec fn follows_the_map(network: Network, map: Catchment) -> Bool {
  pools = network.pools
  is_laid_out(map, pools)
    and feeds_its_ponds(pools)
    and network.inlets.size == map.hillsides.size
    and network.houses.size == map.houses.size
    and network.dams.size == map.dams.size
    and network.culverts.size == map.culverts.size
    and every i, inlet in network.inlets {
      inlet < pools.size and pools[inlet].has(map.hillsides[i].drains_to)
    }
    and every i, mark in network.houses { is_at(map, pools, mark, map.houses[i].beside) }
    and every i, dam in network.dams { stands_at(pools, dam.barrier, map.dams[i].place) }
    and every i, road in network.culverts {
      stands_at(pools, road.barrier, map.culverts[i].place)
        and is_a_culvert(pools, road.barrier)
        and is_at(map, pools, road.beside, spot_of(map.culverts[i].place))
    }
    and is_at(map, pools, network.village, map.village)
    and network.village_pool < pools.size
    and pools[network.village_pool].has(spot_of(map.village))
}
