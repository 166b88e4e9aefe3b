// Carries debris down the streams until a dam or a culvert catches it. It takes up no room in the
// water, and only matters by the pipes that it chokes.

import /interface/catchment { Culvert, Hillside }
import /interface/units { Liters, Milligrams, Percent }
import ./network { Shape }

const milligrams_per_kilogram = 1_000_000

// A gram in a cubic meter is a milligram in a liter.
pub fn swept_off(hillside: Hillside, runoff: Liters) -> Milligrams {
  runoff * hillside.debris_g_per_m3
}

// Which debris a pool lets by.
type Passage =
  // Both what it has and what arrives, which go with the water.
  | everything
  // What arrives floats on, and what it caught earlier stays.
  | arrivals
  // It catches all that arrives, but only for as long as it has a pond.
  | nothing_until_drained
  | nothing

// Returns what a pool lets by, if it had `caught` some debris, and is left with `held` after a
// minute's `outflow`.
fn passage(shape: Shape, caught: Milligrams, held: Liters, outflow: Liters) -> Passage {
  match shape {
    :reach(_) => if outflow > 0 { :everything } else { :nothing }

    // With no pond, the stream runs under the timbers and doesn't touch what's lodged on them.
    :dam(_) if held == 0 => :arrivals
    :dam(pond) if outflow > 0 and pond.is_overtopped(held) => :everything
    :dam(_) => :nothing_until_drained

    // A pipe that's wholly blocked draws nothing in, so debris follows the water over the road.
    :culvert(pond, culvert)
      if blocked_percent(culvert, caught) == 100 and pond.is_overtopped(held) => :arrivals
    :culvert(_, _) => :nothing
  }
}

// Returns how much of a pool's debris goes with `leaving` of its `water`. `arrived` is the part
// that came down to it in this minute.
pub fn washed_on(
  shape: Shape,
  debris: Milligrams,
  arrived: Milligrams,
  water: Liters,
  leaving: Liters,
) -> Milligrams {
  require leaving <= water and arrived <= debris
  claim result <= debris

  match passage(shape, debris - arrived, water - leaving, leaving) {
    :everything => debris.mul_div(leaving, water, :floor) else never
    :arrivals => arrived
    :nothing_until_drained | :nothing => 0
  }
}

// Forecasts how much debris may yet go past a pool: of what it `has`, and of what's `coming` to it.
//
// This looks further ahead than the one minute of `washed_on`, so it differs in two ways. All that
// goes with the water counts, and not just a minute's share. And a dam isn't relied on to catch
// what's coming, since its pond may have drained by then.
pub fn may_pass(
  shape: Shape,
  has: Milligrams,
  coming: Milligrams,
  held: Liters,
  outflow: Liters,
) -> Milligrams {
  match passage(shape, has, held, outflow) {
    :everything => has + coming
    :arrivals | :nothing_until_drained => coming
    :nothing => 0
  }
}

// What blocks a pipe when the storm begins counts as debris that it has already caught.
pub fn debris_at_start(culvert: Culvert) -> Milligrams {
  claim blocked_percent(culvert, result) == culvert.blocked_percent

  culvert.blocked_percent * per_percent(culvert)
}

pub fn blocked_percent(culvert: Culvert, debris: Milligrams) -> Percent {
  min(debris / per_percent(culvert), 100)
}

fn per_percent(culvert: Culvert) -> Milligrams {
  culvert.chokes_at_kg * milligrams_per_kilogram / 100
}
