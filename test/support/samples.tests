// Small maps and storms that the tests share.

import /interface/catchment { Catchment, Culvert, Dam, Hillside, House, Place, Stream }
import /interface/report { Balance, Flow, Minute }
import /interface/storm { Clearing, Gauge, Storm }
import /interface/units { Liters }
import /water/hydraulics { Reach }

pub fn at(stream: Int, meters: Int) -> Place { Place { stream, meters } }

// It's 2 m wide and 1 m deep, and falls 1 in 100.
pub fn beck(tributary: Int, length_m: Int, foot_mm: Int, joins: Place? = none) -> Stream {
  Stream {
    tributary,
    joins,
    length_m,
    top_mm: foot_mm + length_m * 10,
    foot_mm,
    width_mm: 2000,
    bank_mm: 1000,
    floodplain_m: 18,
    roughness: 40,
    floodplain_roughness: 100,
  }
}

// A reach of a `beck`.
pub fn beck_reach(length_m: Int = 100) -> Reach { Reach.new(beck(0, 1000, 0), 0.01, length_m) }

// A square kilometer with no soil, so that 3.6 mm of rain an hour gives a cubic meter a second.
pub fn bare_hill(drains_to: Place) -> Hillside {
  Hillside {
    drains_to,
    gauge: 0,
    area_m2: 1_000_000,
    soil_mm: 0,
    soak_um_per_hour: 20_000,
    runoff_minutes: 20,
    seep_minutes: 2000,
    debris_g_per_m3: 0,
  }
}

// On a `beck`, 0.3 cubic meters a second pass under this.
pub fn log_dam(place: Place) -> Dam {
  Dam { place, gap_mm: 200, crest_mm: 1000, span_mm: 5000, leak_percent: 5, pond_m2: 4000 }
}

// A pipe of a meter, under a road that's 2 m above the bed.
pub fn pipe(place: Place) -> Culvert {
  Culvert {
    place,
    diameter_mm: 1000,
    road_mm: 2000,
    spill_mm: 10_000,
    pond_m2: 500,
    blocked_percent: 0,
    chokes_at_kg: 100,
  }
}

// One beck of a kilometer, with its foot at the datum and the village at its foot.
pub fn one_beck() -> Catchment {
  Catchment {
    streams: [beck(0, 1000, 0)],
    hillsides: [bare_hill(at(0, 0))],
    dams: [],
    culverts: [],
    houses: [],
    village: at(0, 1000),
  }
}

// A house on `one_beck`, whose doorstep is `above_mm` over the bed.
pub fn beck_house(meters: Int, above_mm: Int) -> House {
  House { beside: at(0, meters), doorstep_mm: 10_000 - meters * 10 + above_mm }
}

// A lane crosses `one_beck`, with a house just above it that's lower than the road.
pub fn lane(debris_g_per_m3: Int) -> Catchment {
  var catchment = Catchment {
    ..one_beck(),
    culverts: [pipe(at(0, 800))],
    houses: [beck_house(790, 1500)],
  }

  catchment.hillsides[0].debris_g_per_m3 = debris_g_per_m3
  catchment
}

// A short beck and a long one, which meet 500 m above the foot of the village's own stream.
pub fn fork() -> Catchment {
  Catchment {
    streams: [beck(0, 600, 5000, at(1, 0)), beck(2, 500, 0), beck(1, 7000, 5000, at(1, 0))],
    hillsides: [bare_hill(at(0, 0)), bare_hill(at(2, 0))],
    dams: [],
    culverts: [],
    houses: [],
    village: at(1, 250),
  }
}

// The valley with a house at every meter, each with its doorstep on the bed.
pub fn lined_with_houses(valley: Catchment) -> Catchment {
  var catchment = Catchment { ..valley, houses: [] }
  for stream in 0..catchment.streams.size {
    for meters in 0..=catchment.streams[stream].length_m {
      beside = Place { stream, meters }
      catchment.houses.push(House { beside, doorstep_mm: catchment.bed(beside) })
    }
  }

  catchment
}

pub fn steady_rain(um_per_hour: Int, hours: Int, minutes_after: Int = 600) -> Storm {
  Storm {
    gauges: [Gauge { readings_um: List.filled(hours, um_per_hour) }],
    minutes_per_reading: 60,
    minutes_after,
    wet_percent: 0,
    evaporation_um_per_day: 0,
  }
}

// One reading of `um`, which falls in some `minutes`.
pub fn shower(um: Int, minutes: Int, minutes_after: Int) -> Storm {
  Storm { ..steady_rain(um, 1, minutes_after), minutes_per_reading: minutes }
}

// Each clearing is a culvert and a minute.
pub fn with_clearings(storm: Storm, rota: [(Int, Int)]) -> Storm {
  Storm { ..storm, clearings: rota.map(((culvert, minute)) => Clearing { culvert, minute }) }
}

pub fn quiet_minute() -> Minute {
  Minute {
    balance: Balance {
      rain: 0,
      in_soil: 0,
      on_hillsides: 0,
      in_streams: 0,
      evaporated: 0,
      passed_downstream: 0,
    },
    village: Flow { liters: 0, shares: [] },
    village_level_mm: 0,
    house_levels_mm: [],
    dams: [],
    culverts: [],
    is_rising: false,
    is_choking: false,
  }
}

// Each row is a minute, with each tributary's flow at the village.
pub fn minutes_of(rows: [List<Int>]) -> List<Minute> {
  rows.map(row => Minute {
    ..quiet_minute(),
    village: Flow { liters: row.sum(), shares: row.map(liters => Liters(liters)) },
  })
}
