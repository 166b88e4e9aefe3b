// What it means for a list of floods, or a house's greatest depth, to be true of the levels.

import /interface/catchment { House }
import /interface/report { Flood, Minute }

// How far the level beside a house is over its doorstep.
pub spec fn depth_at(houses: [House], house: Int, minute: Minute) -> Int {
  if not (0 <= house < houses.size and house < minute.house_levels_mm.size) { return 0 }
  minute.house_levels_mm[house] - houses[house].doorstep_mm
}

// Whether the level beside a house exceeds its doorstep. Water that's just level with it doesn't.
pub spec fn is_over_doorstep(houses: [House], house: Int, minute: Minute) -> Bool {
  depth_at(houses, house, minute) > 0
}

// Whether a flood names the first minute in which the water was over that house's doorstep.
pub spec fn is_real(flood: Flood, houses: [House], minutes: [Minute]) -> Bool {
  flood.minute < minutes.size
    and is_over_doorstep(houses, flood.house, minutes[flood.minute])
    and every m in 0..flood.minute { not is_over_doorstep(houses, flood.house, minutes[m]) }
}

// Whether a flood gives the depth in its first minute, and the greatest depth of any minute.
pub spec fn has_true_depths(flood: Flood, houses: [House], minutes: [Minute]) -> Bool {
  flood.minute < minutes.size
    and flood.first_depth_mm == depth_at(houses, flood.house, minutes[flood.minute])
    and minutes.all(minute => depth_at(houses, flood.house, minute) <= flood.deepest_mm)
    and minutes.any(minute => depth_at(houses, flood.house, minute) == flood.deepest_mm)
}

pub spec fn leaves_none_out(floods: [Flood], houses: [House], minutes: [Minute]) -> Bool {
  every house in 0..houses.size {
    floods.any(flood => flood.house == house)
      or every minute in minutes { not is_over_doorstep(houses, house, minute) }
  }
}

// Whether the floods are in order, with no house named twice.
pub spec fn is_in_order(floods: [Flood]) -> Bool {
  has_no_repeats(floods) and every j in 0..floods.size {
    every i in 0..j { comes_before(floods[i], floods[j]) }
  }
}

// The order is by time, then deepest first, and then the caller's.
spec fn comes_before(a: Flood, b: Flood) -> Bool {
  if a.minute != b.minute { return a.minute < b.minute }
  if a.first_depth_mm != b.first_depth_mm { return a.first_depth_mm > b.first_depth_mm }
  a.house < b.house
}

pub spec fn has_no_repeats(floods: [Flood]) -> Bool {
  every house: Int { floods.count(flood => flood.house == house) <= 1 }
}

// Whether `depth` is the furthest that the water ever stood over a house's doorstep, or 0 if it
// never did.
pub spec fn is_greatest_depth(depth: Int, houses: [House], house: Int, minutes: [Minute]) -> Bool {
  minutes.all(minute => depth_at(houses, house, minute) <= depth)
    and (depth == 0 or minutes.any(minute => depth_at(houses, house, minute) == depth))
}
