// Turns the liters in each pool into water levels.

import ./network { Barrier, Mark, Network }
import ./report { Ponding }
import ./units { Liters }

pub type Surface {
  held: List<Liters>,
  // For each pool, the level of the highest water below it, if there's any.
  backwater_mm: List<Int?>,
}

pub fn Surface.new(network: Network, take held: List<Liters>) -> Surface {
  var surface = Surface { held, backwater_mm: [] }
  for pool in network.pools {
    below = if pool.downstream is some(next) { surface.highest_from(network, next) } else { none }
    surface.backwater_mm.push(below)
  }

  surface
}

// Returns the level of the highest water in a pool or further down. A dry reach counts as its bed,
// which lifts nothing, since a checked map never runs uphill.
fn Surface.highest_from(self, network: Network, i: Size) -> Int? {
  pool = network.pools[i]
  stream_mm = if pool.top is some(top) { @level_at(top) } else { @backwater_mm[i] }
  pond_mm = match pool.shape {
    :reach(_) => none
    :dam(pond) | :culvert(pond, _) => pond.level_mm(@held[i])
  }

  if pond_mm is some(level) { higher(level, stream_mm) } else { stream_mm }
}

// The level at a place is the stream's own, unless water further down stands higher.
pub fn Surface.level_at(self, mark: Mark) -> Int {
  higher(mark.bed_mm + mark.reach.depth_mm(@held[mark.pool]), @backwater_mm[mark.pool])
}

pub fn Surface.behind(self, barrier: Barrier) -> Ponding {
  held = @held[barrier.pool]
  Ponding {
    held,
    level_mm: barrier.pond.level_mm(held),
    is_overtopped: barrier.pond.is_overtopped(held),
  }
}

fn higher(level: Int, other: Int?) -> Int { max(level, other else level) }
