// Turns the liters in each pool into water levels.

import ./network { Barrier, Mark, Network }
import ./report { Ponding }
import ./units { Liters }

pub type Surface {
  held: List<Liters>,
  // For each pool, the level of the highest pond from there down, if any holds water.
  backwater_mm: List<Int?>,
}

pub fn Surface.new(network: Network, take held: List<Liters>) -> Surface {
  var backwater_mm = List<Int?>()
  for i, pool in network.pools {
    below = if pool.downstream is some(next) { backwater_mm[next] } else { none }
    own = match pool.shape {
      :reach(_) => none
      :dam(pond) | :culvert(pond, _) => pond.level_mm(held[i])
    }

    backwater_mm.push(if own is some(level) { higher(level, below) } else { below })
  }

  Surface { held, backwater_mm }
}

// The level at a place is the stream's own, unless a pond further down has backed up above that.
pub fn Surface.level_at(self, mark: Mark) -> Int {
  higher(mark.bed_mm + mark.reach.depth_mm(@held[mark.pool]), @backwater_mm[mark.pool])
}

pub fn Surface.behind(self, barrier: Barrier) -> Ponding {
  held = @held[barrier.pool]
  Ponding {
    held,
    level_mm: barrier.pond.level_mm(held),
    is_overtopped: barrier.pond.is_overtopped(held),
  }
}

fn higher(level: Int, other: Int?) -> Int { max(level, other else level) }
