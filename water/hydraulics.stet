// How deep water stands and how fast it leaves. These are in meters and seconds, and are floats.
// They only decide how many whole liters move, so their rounding can't make or lose any.

import math { pi }
import /interface/catchment { Culvert, Dam, Stream }
import /interface/units { Index, Liters, Meters, Percent }

const liters_per_cubic_meter = 1000.0
const seconds_per_minute = 60.0

// Returns how many of a pool's liters leave it in a minute. `flow_at` gives its outflow in cubic
// meters a second, for the liters that it holds.
//
// The flow is taken from what's left at the end of the minute, and not from what was there at the
// start. That takes a search, but otherwise a short reach would empty and refill by turns.
pub fn released(water: Liters, flow_at: fn(Liters) -> F64) -> Liters {
  claim result <= water

  var low = 0, high: Int = water
  while low < high {
    middle = high - (high - low) / 2
    allowed = flow_at(water - middle) * liters_per_cubic_meter * seconds_per_minute
    if F64(middle) <= allowed { low = middle } else { high = middle - 1 }
  }

  low
}

// Water crosses a shorter stream than this on the slope of its own surface, which the way below
// draws down.
const slope_span_m = 100

// Returns the slope that one of a checked map's streams flows at. That's its own, or the mean of
// the first 100 m of its way if that's steeper. Drops at junctions don't count.
pub fn flowing_slope(streams: [Stream], index: Index) -> F64 {
  stream = streams[index]

  // `further` is how much more the way falls than it would at the stream's own slope.
  var span_m: Int = stream.length_m, further = 0.0, next = stream.joins
  while span_m < slope_span_m and next is some(junction) {
    below = streams[junction.stream]
    meters = min(below.length_m - junction.meters, slope_span_m - span_m)
    further += F64(meters) * (bed_slope(below) - bed_slope(stream))
    span_m += meters
    next = below.joins
  }

  bed_slope(stream) + max(further, 0.0) / F64(span_m)
}

fn bed_slope(stream: Stream) -> F64 {
  thousandths(stream.top_mm - stream.foot_mm) / F64(stream.length_m)
}

// A short length of a stream, in which the water has one depth.
pub type Reach {
  length: F64,
  width: F64,
  bank: F64,
  floodplain: F64,
  // The square root of the slope, over the roughness.
  channel_ease: F64,
  floodplain_ease: F64,
}

pub fn Reach.new(stream: Stream, slope: F64, length: Meters) -> Reach {
  Reach {
    length: F64(length),
    width: thousandths(stream.width_mm),
    bank: thousandths(stream.bank_mm),
    floodplain: F64(stream.floodplain_m),
    channel_ease: slope.sqrt() / thousandths(stream.roughness),
    floodplain_ease: slope.sqrt() / thousandths(stream.floodplain_roughness),
  }
}

pub fn Reach.depth_mm(self, water: Liters) -> Int {
  if water == 0 { 0 } else { whole_millimeters(@depth(water)) }
}

fn Reach.depth(self, water: Liters) -> F64 {
  section = F64(water) / liters_per_cubic_meter / @length
  above_banks = section - @width * @bank
  if above_banks <= 0.0 { section / @width } else { @bank + above_banks / (@width + @floodplain) }
}

pub fn Reach.flow(self, water: Liters) -> F64 { @flow_at_depth(@depth(water)) }

// The channel and the floodplain are worked out apart. As one section, the flow would drop as the
// water first spread over the fields.
fn Reach.flow_at_depth(self, depth: F64) -> F64 {
  section = @width * depth
  in_channel = manning(@channel_ease, section, section / (@width + 2.0 * min(depth, @bank)))
  if depth <= @bank { return in_channel }

  in_channel + manning(@floodplain_ease, @floodplain * (depth - @bank), depth - @bank)
}

// Returns the fewest liters that the reach has to hold for `outflow` to leave it in a minute.
pub fn Reach.held_at(self, outflow: Liters) -> Liters {
  claim if outflow == 0 { result == 0 }

  needed = F64(outflow) / liters_per_cubic_meter / seconds_per_minute
  var low = 0, high: Int = outflow
  while @flow(high) < needed {
    invariant outflow > 0 or high == 0

    high *= 2
  }

  while low < high {
    middle = low + (high - low) / 2
    if @flow(middle) < needed { low = middle + 1 } else { high = middle }
  }

  low
}

// Manning's formula. The hydraulic radius is the section's area over its wetted perimeter.
fn manning(ease: F64, section: F64, hydraulic_radius: F64) -> F64 {
  ease * section * (hydraulic_radius * hydraulic_radius).cbrt()
}

// The level water behind a barrier. It leaves by an opening at the bed, through the barrier's face
// and over its crest. Heights are above the bed.
pub type Pond {
  bed_mm: Int,
  area: F64,
  // The depth at which water begins to be held.
  sill: F64,
  opening_width: F64,
  opening_top: F64,
  // What the stream can carry without touching the barrier, and so the least that's let by.
  free_flow: F64,
  // The width of the face's leaks, if they were all side by side.
  leak_width: F64,
  crest: F64,
  crest_width: F64,
}

pub fn Pond.behind_dam(dam: Dam, reach: Reach, bed_mm: Int) -> Pond {
  Pond {
    bed_mm,
    area: F64(dam.pond_m2),
    sill: thousandths(dam.gap_mm),
    opening_width: reach.width,
    opening_top: thousandths(dam.gap_mm),
    free_flow: reach.flow_at_depth(thousandths(dam.gap_mm)),
    leak_width: thousandths(dam.span_mm) * F64(dam.leak_percent) / 100.0,
    crest: thousandths(dam.crest_mm),
    crest_width: thousandths(dam.span_mm),
  }
}

// The pipe is treated as a rectangle with the same height and area.
pub fn Pond.behind_culvert(culvert: Culvert, bed_mm: Int) -> Pond {
  Pond {
    bed_mm,
    area: F64(culvert.pond_m2),
    sill: 0.0,
    opening_width: thousandths(culvert.diameter_mm) * pi / 4.0,
    opening_top: thousandths(culvert.diameter_mm),
    free_flow: 0.0,
    leak_width: 0.0,
    crest: thousandths(culvert.road_mm),
    crest_width: thousandths(culvert.spill_mm),
  }
}

pub fn Pond.choked(self, blocked: Percent) -> Pond {
  Pond { ..self, opening_width: @opening_width * F64(100 - blocked) / 100.0 }
}

fn Pond.depth(self, water: Liters) -> F64 { @sill + F64(water) / liters_per_cubic_meter / @area }

// Returns the level of the pond's surface, or none if it's empty.
pub fn Pond.level_mm(self, water: Liters) -> Int? {
  if water == 0 { none } else { @bed_mm + whole_millimeters(@depth(water)) }
}

pub fn Pond.is_overtopped(self, water: Liters) -> Bool { @depth(water) > @crest }

pub fn Pond.flow(self, water: Liters) -> F64 {
  depth = @depth(water)
  over_bed = weir(depth)
  over_opening = weir(depth - @opening_top)
  over_crest = weir(depth - @crest)

  // A slot passes what would flow over its bottom edge, less what would flow over its top.
  through_opening = @opening_width * (over_bed - over_opening)
  through_face = @leak_width * (over_opening - over_crest)
  max(through_opening + through_face + @crest_width * over_crest, @free_flow)
}

// The flow over each meter of a broad-crested weir, when the water stands `head` above it.
fn weir(head: F64) -> F64 {
  if head > 0.0 { 1.7 * head * head.sqrt() } else { 0.0 }
}

// This rounds down, so that rounding never floods a doorstep.
fn whole_millimeters(depth: F64) -> Int {
  (depth * 1000.0).floor().to_int() else panic("the limit on rain also limits depths")
}

fn thousandths(count: Int) -> F64 { F64(count) / 1000.0 }
