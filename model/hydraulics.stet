// How deep water stands and how fast it leaves. These are in meters and seconds, and are floats.
// They only decide how many whole liters move, so their rounding can't make or lose any.

import ./catchment { Stream }
import ./units { Liters, Meters }

const liters_per_cubic_meter = 1000.0
const seconds_per_minute = 60.0

// Returns how many of a pool's liters leave it in a minute. `flow_at` gives its outflow in cubic
// meters a second, for the liters that it holds.
//
// The flow is taken from what's left at the end of the minute, and not from what was there at the
// start. That takes a search, but otherwise a short reach would empty and refill by turns.
pub fn released(water: Liters, flow_at: fn(Liters) -> F64) -> Liters {
  claim result <= water

  var low = 0, high: Int = water
  while low < high {
    invariant 0 <= low <= high <= water

    middle = high - (high - low) / 2
    allowed = flow_at(water - middle) * liters_per_cubic_meter * seconds_per_minute
    if F64(middle) <= allowed { low = middle } else { high = middle - 1 }
  }

  low
}

// A short length of a stream, in which the water has one depth.
pub type Reach {
  length: F64,
  width: F64,
  bank: F64,
  floodplain: F64,
  // The square root of the slope, over the roughness.
  channel_ease: F64,
  floodplain_ease: F64,
}

pub fn Reach.new(stream: Stream, length: Meters) -> Reach {
  slope = thousandths(stream.top_mm - stream.foot_mm) / F64(stream.length_m)
  Reach {
    length: F64(length),
    width: thousandths(stream.width_mm),
    bank: thousandths(stream.bank_mm),
    floodplain: F64(stream.floodplain_m),
    channel_ease: slope.sqrt() / thousandths(stream.roughness),
    floodplain_ease: slope.sqrt() / thousandths(stream.floodplain_roughness),
  }
}

// This rounds down, so that rounding never floods a doorstep.
pub fn Reach.depth_mm(self, water: Liters) -> Int {
  (@depth(water) * 1000.0).floor().to_int() else panic("the limit on rain also limits depths")
}

fn Reach.depth(self, water: Liters) -> F64 {
  section = F64(water) / liters_per_cubic_meter / @length
  above_banks = section - @width * @bank
  if above_banks <= 0.0 { section / @width } else { @bank + above_banks / (@width + @floodplain) }
}

// The channel and the floodplain are worked out apart. As one section, the flow would drop as the
// water first spread over the fields.
pub fn Reach.flow(self, water: Liters) -> F64 {
  depth = @depth(water)
  section = @width * depth
  in_channel = manning(@channel_ease, section, section / (@width + 2.0 * min(depth, @bank)))
  if depth <= @bank { return in_channel }

  in_channel + manning(@floodplain_ease, @floodplain * (depth - @bank), depth - @bank)
}

// Manning's formula. The hydraulic radius is the section's area over its wetted perimeter.
fn manning(ease: F64, section: F64, hydraulic_radius: F64) -> F64 {
  ease * section * (hydraulic_radius * hydraulic_radius).cbrt()
}

fn thousandths(count: Int) -> F64 { F64(count) / 1000.0 }
