// Carries debris down the streams until a dam or a culvert catches it. It takes up no room in the
// water, and only matters by the pipes that it chokes.

import ./catchment { Culvert, Hillside }
import ./network { Shape }
import ./units { Liters, Milligrams, Percent }

const milligrams_per_kilogram = 1_000_000

// A gram in a cubic meter is a milligram in a liter.
pub fn swept_off(hillside: Hillside, runoff: Liters) -> Milligrams {
  runoff * hillside.debris_g_per_m3
}

// Returns how much of a pool's debris goes with `leaving` of its `water`.
pub fn washed_on(shape: Shape, debris: Milligrams, water: Liters, leaving: Liters) -> Milligrams {
  require leaving <= water
  claim result <= debris

  is_caught = match shape {
    :reach(_) => false
    :dam(pond) => not pond.is_overtopped(water - leaving)
    :culvert(_, _) => true
  }

  if is_caught or leaving == 0 { return 0 }
  debris.mul_div(leaving, water, :floor) else never
}

pub fn blocked_percent(culvert: Culvert, caught: Milligrams) -> Percent {
  per_percent = culvert.chokes_at_kg * milligrams_per_kilogram / 100
  min(culvert.blocked_percent + caught / per_percent, 100)
}
