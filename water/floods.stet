// Reads from the water levels which doorsteps flood, and in what order.

import /claims/doorsteps {
  has_no_repeats, has_true_depths, is_in_order, is_over_doorstep, is_real, leaves_none_out,
}
import /interface/catchment { House }
import /interface/report { Depths, Flood, Minute }
import /interface/units { Depth }

pub fn find_floods(houses: [House], minutes: [Minute]) -> List<Flood> {
  claim every flood in result { is_real(flood, houses, minutes) }
  claim every flood in result { has_true_depths(flood, houses, minutes) }
  claim leaves_none_out(result, houses, minutes)
  claim is_in_order(result)

  // A warden who goes down the list never comes to a house that was still dry when one further down
  // the list was already wet.
  claim every j in 0..result.size {
    every i in 0..j {
      every m in 0..minutes.size {
        if is_over_doorstep(houses, result[j].house, minutes[m]) {
          minutes[..=m].any(minute => is_over_doorstep(houses, result[i].house, minute))
        }
      }
    }
  }

  var floods = List<Flood>()
  for house in 0..houses.size {
    invariant has_no_repeats(floods) and every flood in floods { flood.house < house }
    invariant every j in 0..floods.size {
      every i in 0..j { floods[i].house < floods[j].house }
    }

    if flood_of(houses, house, minutes) is some(flood) { floods.push(flood) }
  }

  // Of two doorsteps that flood in the same minute, the water reached the deeper one first.
  floods.sort_by(flood => (flood.minute, -flood.first_depth_mm))
  floods
}

fn flood_of(houses: [House], house: Size, minutes: [Minute]) -> Flood? {
  claim if result is some(flood) {
    flood.house == house
      and is_real(flood, houses, minutes)
      and has_true_depths(flood, houses, minutes)
  } else {
    every minute in minutes { not is_over_doorstep(houses, house, minute) }
  }

  depths = minutes.map(minute => minute.house_levels_mm[house] - houses[house].doorstep_mm)
  first = try depths.find_where(depth => depth > 0)
  Flood { house, minute: first, first_depth_mm: depths[first], deepest_mm: try depths.max() }
}

// Returns each house's greatest depth over its doorstep, from a rehearsal's floods.
pub fn greatest_depths(houses: Size, floods: [Flood]) -> List<Depth> {
  claim result.size == houses
  claim every house, depth in result {
    floods.any(flood => flood.house == house and flood.deepest_mm == depth)
      or (depth == 0 and floods.all(flood => flood.house != house))
  }

  var depths = List.filled(houses, Depth(0))
  for flood in floods { depths[flood.house] = flood.deepest_mm }
  depths
}

// The same, for two rehearsals of one storm.
pub fn compare_depths(houses: Size, before: [Flood], after: [Flood]) -> List<Depths> {
  (was, now) = (greatest_depths(houses, before), greatest_depths(houses, after))
  List.filled_by(houses, house => Depths { before_mm: was[house], after_mm: now[house] })
}
