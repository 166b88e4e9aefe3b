// Turns the liters in each pool into water levels.

import /claims/layout { feeds_its_ponds, is_at, is_laid_out }
import /claims/sense { bed_level, streams_make_sense }
import /claims/ways {
  drains_down_the_way, drains_into, feeds_the_next, is_fed, runs_to, way_is_drained,
}
import /interface/catchment { Catchment, Place }
import /interface/report { Ponding }
import /interface/units { Liters, Millimeters }
import ./network { Barrier, Course, Mark, Network, Pool, Road }
import ./water { Water }

pub type Surface {
  pub readonly held: List<Liters>,
  // For each pool, the depth of the stream at the places that take theirs from it.
  pub readonly depths_mm: List<Int>,
  // For each pool, the level of its pond, if it has one with any water in it.
  pub readonly ponds_mm: List<Int?>,
  // For each pool, the level of the highest water below it, if there's any.
  backwater_mm: List<Int?>,
}

pub fn Surface.new(network: Network, water: Water) -> Surface {
  proved require feeds_its_ponds(network.pools) and water.is_dry_unless_fed(network)
  claim result.covers(network.pools) and result.is_dry_unless_fed(network)

  held = water.held()
  depths_mm = stream_depths(network, water)
  ponds_mm = List.filled_by(network.pools.size, i => pond_level(network.pools[i], held[i]))
  var backwater_mm = List<Int?>()
  for i, pool in network.pools {
    // Each pool drains into an earlier one, whose backwater is already known.
    invariant backwater_mm.size == i
    invariant every k in 0..i {
      is_backwater(network.pools, depths_mm, ponds_mm, k, backwater_mm[k])
    }

    // A dry reach counts as its bed, which lifts nothing, since a checked map never runs uphill.
    var below: Int? = none
    if pool.downstream is some(next) {
      below = backwater_mm[next]
      if network.pools[next].top is some(top) {
        below = higher(top.bed_mm + depths_mm[next], below)
      }

      if ponds_mm[next] is some(level) { below = higher(level, below) }
    }

    backwater_mm.push(below)
  }

  Surface { held, depths_mm, ponds_mm, backwater_mm }
}

fn pond_level(pool: Pool, held: Liters) -> Int? {
  match pool.shape {
    :reach(_) => none
    :dam(pond) | :culvert(pond, _) => pond.level_mm(held)
  }
}

// A reach has one depth, down to the first of its dams that holds water back or lets some go. From
// there on, the stream is as deep as it has to be to carry what leaves each dam.
fn stream_depths(network: Network, water: Water) -> List<Int> {
  proved require feeds_its_ponds(network.pools) and water.is_dry_unless_fed(network)
  claim result.size == network.pools.size
  claim every i, depth in result { is_fed(network, i) or depth == 0 }

  var depths_mm = List.filled(network.pools.size, 0), unhindered: Liters? = none
  for i, pool in reverse network.pools {
    invariant (unhindered else 0) == 0 or is_fed(network, i)

    proof if pool.shape is not :reach(_) and is_fed(network, i + 1) {
      feeds_the_next(network, i + 1, i)
    }

    (held, outflow) = (water.pools[i].total, water.outflows[i])
    if pool.shape is :reach(_) {
      unhindered = held
    } else if held > 0 or outflow != water.outflows[i + 1] {
      unhindered = none
    }

    top = pool.top else continue
    depths_mm[i] = top.reach.depth_mm(unhindered else top.reach.held_at(outflow))
  }

  depths_mm
}

// The level at a place is the stream's own, unless water further down stands higher.
pub fn Surface.level_at(self, mark: Mark) -> Int {
  claim @is_level_at(mark, result)

  higher(mark.bed_mm + @depths_mm[mark.pool], @backwater_mm[mark.pool])
}

fn Surface.behind(self, barrier: Barrier) -> Ponding {
  held = @held[barrier.pool]
  Ponding {
    held,
    level_mm: @ponds_mm[barrier.pool],
    is_overtopped: barrier.pond.is_overtopped(held),
  }
}

pub fn Surface.behind_course(self, course: Course) -> Ponding {
  course.layer.part_of(@behind(course.barrier))
}

// A road can be under water that isn't its own culvert's, such as the next one's pond.
pub fn Surface.behind_road(self, road: Road, road_mm: Millimeters) -> Ponding {
  own = @behind(road.barrier)
  is_covered = @level_at(road.beside) > road.beside.bed_mm + road_mm
  Ponding { ..own, is_overtopped: own.is_overtopped or is_covered }
}

fn higher(level: Int, other: Int?) -> Int { max(level, other else level) }

// Whether water stands at this level at a place, in the stream there or in a pond that's held
// there.
pub spec fn Surface.has_water(
  self,
  map: Catchment,
  pools: [Pool],
  place: Place,
  level: Int,
) -> Bool {
  any i in 0..pools.size { @has_water_in(map, pools[i], i, place, level) }
}

spec fn Surface.has_water_in(
  self,
  map: Catchment,
  pool: Pool,
  i: Int,
  place: Place,
  level: Int,
) -> Bool {
  bed = bed_level(map.streams, place.stream, place.meters)
  (pool.has(place) and @depths_mm.get(i) is some(depth) and level == bed + depth)
    or (place == pool.place and @ponds_mm.get(i) is some(pond) and pond == level)
}

// Whether a level is that of some water at a place or further down its way, and none there is
// higher.
pub spec fn Surface.is_highest_water(
  self,
  map: Catchment,
  pools: [Pool],
  place: Place,
  level: Int,
) -> Bool {
  (any below: Place {
    runs_to(map.streams, place, below) and @has_water(map, pools, below, level)
  })
    and every below: Place {
      every other: Int {
        if runs_to(map.streams, place, below) and @has_water(map, pools, below, other) {
          other <= level
        }
      }
    }
}

pub spec fn Surface.is_dry_unless_fed(self, network: Network) -> Bool {
  (every i, depth in @depths_mm { is_fed(network, i) or depth == 0 })
    and every i, pond in @ponds_mm { is_fed(network, i) or pond is none }
}

// Whether the surface has an entry for each pool, and the right backwater.
pub spec fn Surface.covers(self, pools: [Pool]) -> Bool {
  @depths_mm.size == pools.size
    and @ponds_mm.size == pools.size
    and @backwater_mm.size == pools.size
    and every i, pool in pools {
      (@ponds_mm[i] is none or pool.shape is not :reach(_))
        and is_backwater(pools, @depths_mm, @ponds_mm, i, @backwater_mm[i])
    }
}

// Whether this is the highest water in all of the pools that pool `i` drains into.
spec fn is_backwater(pools: [Pool], depths: [Int], ponds: [Int?], i: Int, backwater: Int?) -> Bool {
  (every k in 0..i {
    if drains_into(pools, i, k) and highest_in(pools, depths, ponds, k) is some(level) {
      backwater is some(highest) and level <= highest
    }
  })
    and if backwater is some(highest) {
      any k in 0..i {
        drains_into(pools, i, k)
          and highest_in(pools, depths, ponds, k) is some(level)
          and level == highest
      }
    }
}

// The level of a pool's pond or of its stream's highest place, whichever is higher.
spec fn highest_in(pools: [Pool], depths: [Int], ponds: [Int?], i: Int) -> Int? {
  if not (0 <= i < pools.size and i < depths.size and i < ponds.size) { return none }

  top = pools[i].top else return ponds[i]
  stream = top.bed_mm + depths[i]
  if ponds[i] is some(pond) { max(pond, stream) } else { stream }
}

pub spec fn Surface.is_level_at(self, mark: Mark, level: Int) -> Bool {
  @depths_mm.get(mark.pool) is some(depth)
    and @backwater_mm.get(mark.pool) is some(backwater)
    and level
      == if backwater is some(other) {
        max(mark.bed_mm + depth, other)
      } else {
        mark.bed_mm + depth
      }
}

pub proof fn level_is_highest_water(
  map: Catchment,
  pools: [Pool],
  surface: Surface,
  mark: Mark,
  place: Place,
  level: Int,
) {
  require streams_make_sense(map.streams) and is_laid_out(map, pools) and surface.covers(pools)
  require is_at(map, pools, mark, place) and surface.is_level_at(mark, level)
  claim surface.is_highest_water(map, pools, place, level)

  spec depths = surface.depths_mm
  spec ponds = surface.ponds_mm
  prove is_backwater(pools, depths, ponds, mark.pool, surface.backwater_mm[mark.pool])

  prove every k in 0..pools.size {
    every below: Place {
      every other: Int {
        if runs_to(map.streams, place, below)
            and surface.has_water_in(map, pools[k], k, below, other) {
          other <= level
        }
      }
    }
  } by {
    way_is_drained(map, pools, mark.pool, place, k, below)
  }

  if level == mark.bed_mm + depths[mark.pool] { return }

  prove every k in 0..mark.pool {
    if drains_into(pools, mark.pool, k) and highest_in(pools, depths, ponds, k) == level {
      any below: Place {
        runs_to(map.streams, place, below) and surface.has_water(map, pools, below, level)
      }
    }
  } by {
    spec below = if ponds[k] == level {
      pools[k].place
    } else {
      Place { ..pools[k].place, meters: pools[k].top_m() }
    }

    drains_down_the_way(map, pools, mark.pool, place, k, below)
  }
}
