// Reads from the water levels which doorsteps flood, and in what order.

import /interface/catchment { House }
import /interface/report { Depths, Flood, Minute }
import /interface/units { Depth }

// How far the level beside a house is over its doorstep.
pub spec fn depth_at(houses: [House], house: Int, minute: Minute) -> Int {
  if not (0 <= house < houses.size and house < minute.house_levels_mm.size) { return 0 }
  minute.house_levels_mm[house] - houses[house].doorstep_mm
}

// Whether the level beside a house exceeds its doorstep. Water that's just level with it doesn't.
pub spec fn is_over_doorstep(houses: [House], house: Int, minute: Minute) -> Bool {
  depth_at(houses, house, minute) > 0
}

// Whether a flood names the first minute in which the water was over that house's doorstep.
pub spec fn is_real(flood: Flood, houses: [House], minutes: [Minute]) -> Bool {
  flood.minute < minutes.size
    and is_over_doorstep(houses, flood.house, minutes[flood.minute])
    and every m in 0..flood.minute { not is_over_doorstep(houses, flood.house, minutes[m]) }
}

// Whether a flood gives the depth in its first minute, and the greatest depth of any minute.
pub spec fn has_true_depths(flood: Flood, houses: [House], minutes: [Minute]) -> Bool {
  flood.minute < minutes.size
    and flood.first_depth_mm == depth_at(houses, flood.house, minutes[flood.minute])
    and minutes.all(minute => depth_at(houses, flood.house, minute) <= flood.deepest_mm)
    and minutes.any(minute => depth_at(houses, flood.house, minute) == flood.deepest_mm)
}

pub spec fn leaves_none_out(floods: [Flood], houses: [House], minutes: [Minute]) -> Bool {
  every house in 0..houses.size {
    floods.any(flood => flood.house == house)
      or every minute in minutes { not is_over_doorstep(houses, house, minute) }
  }
}

// Whether the floods are in order, with no house named twice.
pub spec fn is_in_order(floods: [Flood]) -> Bool {
  has_no_repeats(floods) and every j in 0..floods.size {
    every i in 0..j { comes_before(floods[i], floods[j]) }
  }
}

// The order is by time, then deepest first, and then the caller's.
spec fn comes_before(a: Flood, b: Flood) -> Bool {
  if a.minute != b.minute { return a.minute < b.minute }
  if a.first_depth_mm != b.first_depth_mm { return a.first_depth_mm > b.first_depth_mm }
  a.house < b.house
}

spec fn has_no_repeats(floods: [Flood]) -> Bool {
  every house: Int { floods.count(flood => flood.house == house) <= 1 }
}

pub fn find_floods(houses: [House], minutes: [Minute]) -> List<Flood> {
  claim every flood in result { is_real(flood, houses, minutes) }
  claim every flood in result { has_true_depths(flood, houses, minutes) }
  claim leaves_none_out(result, houses, minutes)
  claim is_in_order(result)

  // A warden who goes down the list never comes to a house that was still dry when one further down
  // the list was already wet.
  claim every j in 0..result.size {
    every i in 0..j {
      every m in 0..minutes.size {
        if is_over_doorstep(houses, result[j].house, minutes[m]) {
          minutes[..=m].any(minute => is_over_doorstep(houses, result[i].house, minute))
        }
      }
    }
  }

  var floods = List<Flood>()
  for house in 0..houses.size {
    invariant has_no_repeats(floods) and every flood in floods { flood.house < house }
    invariant every j in 0..floods.size {
      every i in 0..j { floods[i].house < floods[j].house }
    }

    if flood_of(houses, house, minutes) is some(flood) { floods.push(flood) }
  }

  // Of two doorsteps that flood in the same minute, the water reached the deeper one first.
  floods.sort_by(flood => (flood.minute, -flood.first_depth_mm))
  floods
}

fn flood_of(houses: [House], house: Size, minutes: [Minute]) -> Flood? {
  claim if result is some(flood) {
    flood.house == house
      and is_real(flood, houses, minutes)
      and has_true_depths(flood, houses, minutes)
  } else {
    every minute in minutes { not is_over_doorstep(houses, house, minute) }
  }

  depths = minutes.map(minute => minute.house_levels_mm[house] - houses[house].doorstep_mm)
  first = try depths.find_where(depth => depth > 0)
  Flood { house, minute: first, first_depth_mm: depths[first], deepest_mm: try depths.max() }
}

// Whether `depth` is the furthest that the water ever stood over a house's doorstep, or 0 if it
// never did.
pub spec fn is_greatest_depth(depth: Int, houses: [House], house: Int, minutes: [Minute]) -> Bool {
  minutes.all(minute => depth_at(houses, house, minute) <= depth)
    and (depth == 0 or minutes.any(minute => depth_at(houses, house, minute) == depth))
}

// Returns each house's greatest depth over its doorstep, from a rehearsal's floods.
pub fn greatest_depths(houses: Size, floods: [Flood]) -> List<Depth> {
  claim result.size == houses
  claim every house, depth in result {
    floods.any(flood => flood.house == house and flood.deepest_mm == depth)
      or (depth == 0 and floods.all(flood => flood.house != house))
  }

  var depths = List.filled(houses, Depth(0))
  for flood in floods { depths[flood.house] = flood.deepest_mm }
  depths
}

// The same, for two rehearsals of one storm.
pub fn compare_depths(houses: Size, before: [Flood], after: [Flood]) -> List<Depths> {
  (was, now) = (greatest_depths(houses, before), greatest_depths(houses, after))
  List.filled_by(houses, house => Depths { before_mm: was[house], after_mm: now[house] })
}
