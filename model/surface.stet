// Turns the liters in each pool into water levels.

import ./network { Barrier, Mark, Network }
import ./report { Ponding }
import ./units { Liters }

pub type Surface {
  held: List<Liters>,
  // For each pool, the depth of the stream at the places that take theirs from it.
  depths_mm: List<Int>,
  // For each pool, the level of the highest water below it, if there's any.
  backwater_mm: List<Int?>,
}

pub fn Surface.new(network: Network, take held: List<Liters>, outflows: [Liters]) -> Surface {
  depths_mm = stream_depths(network, held, outflows)
  var surface = Surface { held, depths_mm, backwater_mm: [] }
  for pool in network.pools {
    below = if pool.downstream is some(next) { surface.highest_from(network, next) } else { none }
    surface.backwater_mm.push(below)
  }

  surface
}

// A reach has one depth, down to the first of its dams that holds water back or lets some go. From
// there on, the stream is as deep as it has to be to carry what leaves each dam.
fn stream_depths(network: Network, held: [Liters], outflows: [Liters]) -> List<Int> {
  var depths_mm = List.filled(held.size, 0), unhindered: Liters? = none
  for i, pool in reverse network.pools {
    if pool.shape is :reach(_) {
      unhindered = held[i]
    } else if held[i] > 0 or outflows[i] != outflows[i + 1] {
      unhindered = none
    }

    top = pool.top else continue
    depths_mm[i] = top.reach.depth_mm(unhindered else top.reach.held_at(outflows[i]))
  }

  depths_mm
}

// Returns the level of the highest water in a pool or further down. A dry reach counts as its bed,
// which lifts nothing, since a checked map never runs uphill.
fn Surface.highest_from(self, network: Network, i: Size) -> Int? {
  pool = network.pools[i]
  stream_mm = if pool.top is some(top) { @level_at(top) } else { @backwater_mm[i] }
  pond_mm = match pool.shape {
    :reach(_) => none
    :dam(pond) | :culvert(pond, _) => pond.level_mm(@held[i])
  }

  if pond_mm is some(level) { higher(level, stream_mm) } else { stream_mm }
}

// The level at a place is the stream's own, unless water further down stands higher.
pub fn Surface.level_at(self, mark: Mark) -> Int {
  higher(mark.bed_mm + @depths_mm[mark.pool], @backwater_mm[mark.pool])
}

pub fn Surface.behind(self, barrier: Barrier) -> Ponding {
  held = @held[barrier.pool]
  Ponding {
    held,
    level_mm: barrier.pond.level_mm(held),
    is_overtopped: barrier.pond.is_overtopped(held),
  }
}

fn higher(level: Int, other: Int?) -> Int { max(level, other else level) }
