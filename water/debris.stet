// Carries debris down the streams until a dam or a culvert catches it. It takes up no room in the
// water, and only matters by the pipes that it chokes.

import /interface/catchment { Culvert, Hillside }
import /interface/units { Liters, Milligrams, Percent }
import ./network { Shape }

const milligrams_per_kilogram = 1_000_000

// A gram in a cubic meter is a milligram in a liter.
pub fn swept_off(hillside: Hillside, runoff: Liters) -> Milligrams {
  runoff * hillside.debris_g_per_m3
}

// Returns how much of a pool's debris goes with `leaving` of its `water`. `arrived` is the part
// that came down to it in this minute.
pub fn washed_on(
  shape: Shape,
  debris: Milligrams,
  arrived: Milligrams,
  water: Liters,
  leaving: Liters,
) -> Milligrams {
  require leaving <= water and arrived <= debris
  claim result <= debris

  if shape is :dam(_) and leaving == water { return arrived }
  if is_swamped(shape, debris - arrived, water - leaving) { return arrived }
  if not lets_debris_go(shape, water - leaving, leaving) { return 0 }
  debris.mul_div(leaving, water, :floor) else never
}

// Returns how much debris may yet go past a pool: of what it `has`, and of what's `coming` to it.
pub fn may_pass(
  shape: Shape,
  has: Milligrams,
  coming: Milligrams,
  held: Liters,
  outflow: Liters,
) -> Milligrams {
  if lets_debris_go(shape, held, outflow) { return has + coming }

  // A dam's pond may have drained by the time that the debris comes to it.
  if shape is :dam(_) or is_swamped(shape, has, held) { coming } else { 0 }
}

// Whether a pool is a culvert that's wholly blocked by what it has `caught`, and has its own pond
// over the road.
fn is_swamped(shape: Shape, caught: Milligrams, held: Liters) -> Bool {
  shape is :culvert(pond, culvert)
    and blocked_percent(culvert, caught) == 100
    and pond.is_overtopped(held)
}

// Whether a pool that's left with `held` after a minute's `outflow` lets go of the debris it has.
fn lets_debris_go(shape: Shape, held: Liters, outflow: Liters) -> Bool {
  outflow > 0 and match shape {
    :reach(_) => true
    :dam(pond) => pond.is_overtopped(held)
    :culvert(_, _) => false
  }
}

// What blocks a pipe when the storm begins counts as debris that it has already caught.
pub fn debris_at_start(culvert: Culvert) -> Milligrams {
  claim blocked_percent(culvert, result) == culvert.blocked_percent

  culvert.blocked_percent * per_percent(culvert)
}

pub fn blocked_percent(culvert: Culvert, debris: Milligrams) -> Percent {
  min(debris / per_percent(culvert), 100)
}

fn per_percent(culvert: Culvert) -> Milligrams {
  culvert.chokes_at_kg * milligrams_per_kilogram / 100
}
