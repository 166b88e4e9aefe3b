// Clears the map's culverts.

import /claims/layout { is_a_culvert }
import /interface/units { Index }
import ./network { Network }
import ./water { Water }

// Clears the map's culverts that are due, and leaves all other debris and all water where it is.
pub fn clear_each(edit water: Water, network: Network, are_due: [Bool]) {
  proved require network.culverts.all(culvert => is_a_culvert(network.pools, culvert.barrier))
  claim water.differs_only_in_debris(old water)
  claim every i, is_due in are_due {
    if is_due {
      network.culverts.get(i) is some(culvert) and water.debris.get(culvert.barrier.pool) == 0
    }
  }

  // What's taken out doesn't float on, and no dam or reach loses any.
  claim every i, pool in network.pools {
    water.debris.get(i) == (old water.debris).get(i)
      or (pool.shape is :culvert(_, _) and water.debris.get(i) == 0)
  }

  for culvert, is_due in are_due {
    if is_due { clear(edit water, network, culvert) }
  }
}

// Carts off all that blocks one of the map's culverts.
pub fn clear(edit water: Water, network: Network, culvert: Index) {
  water.cart_off(network.culverts[culvert].barrier.pool)
}
