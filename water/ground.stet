// Soaks rain into a hillside, and lets it out again.

import /interface/catchment { Hillside }
import /interface/storm { Storm, liters_on, spread }
import /interface/units { Liters, Percent }

// The storm's water that a hillside is holding.
pub data Ground { soil: Liters = 0, surface: Liters = 0 }

// What came to a hillside in one minute, and what left it.
pub data Exchange { rain: Liters, runoff: Liters, seepage: Liters, evaporated: Liters }

pub fn Ground.advance(edit self, hillside: Hillside, storm: Storm, minute: Size) -> Exchange {
  claim old (@soil + @surface) + result.rain
    == @soil + @surface + result.runoff + result.seepage + result.evaporated
  claim result.rain
    == storm.measured(hillside.gauge, hillside.area_m2, minute + 1)
      - storm.measured(hillside.gauge, hillside.area_m2, minute)

  rain = storm.rain(hillside.gauge, hillside.area_m2, minute)
  fastest = spread(liters_on(hillside.area_m2, hillside.soak_um_per_hour), 60, minute)
  soaked = min(@would_soak(hillside, storm.wet_percent, rain), fastest)
  @soil += soaked
  @surface += rain - soaked

  evaporated = min(@soil, storm.evaporation(hillside.area_m2, minute))
  @soil -= evaporated

  // These round up, so that the last liters drain too.
  seepage = @soil.ceil_div(hillside.seep_minutes)
  runoff = @surface.ceil_div(hillside.runoff_minutes)
  @soil -= seepage
  @surface -= runoff
  Exchange { rain, runoff, seepage, evaporated }
}

// Soil takes in rain in proportion to the room that it has left, since more and more of the slope
// is waterlogged as it fills.
fn Ground.would_soak(self, hillside: Hillside, wet: Percent, rain: Liters) -> Liters {
  capacity = hillside.area_m2 * hillside.soil_mm
  room = capacity * (100 - wet) / 100 - @soil
  if room == 0 { return 0 }

  share = rain.mul_div(room, capacity, :half_even) else panic("the room is part of the capacity")
  min(share, room)
}
