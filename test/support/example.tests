// The valley, the storms and the dam of examples/wardens.c.

import /interface/catchment { Catchment, Culvert, Dam, Hillside, House, Stream }
import /interface/plan { Threat }
import /interface/storm { Gauge, Storm }
import ./samples { at }

pub const moor_beck = 0
pub const mill_sike = 1
pub const village_beck = 2

pub fn example() -> Catchment {
  Catchment {
    streams: [
      Stream {
        tributary: moor_beck,
        joins: at(village_beck, 0),
        length_m: 7000,
        top_mm: 190_000,
        foot_mm: 106_000,
        width_mm: 2500,
        bank_mm: 900,
        floodplain_m: 20,
        roughness: 50,
        floodplain_roughness: 100,
      },
      Stream {
        tributary: mill_sike,
        joins: at(village_beck, 0),
        length_m: 1200,
        top_mm: 136_000,
        foot_mm: 106_000,
        width_mm: 1500,
        bank_mm: 700,
        floodplain_m: 8,
        roughness: 45,
        floodplain_roughness: 100,
      },
      Stream {
        tributary: village_beck,
        joins: none,
        length_m: 800,
        top_mm: 106_000,
        foot_mm: 100_000,
        width_mm: 3500,
        bank_mm: 1000,
        floodplain_m: 15,
        roughness: 35,
        floodplain_roughness: 80,
      },
    ],
    hillsides: [
      Hillside {
        drains_to: at(moor_beck, 0),
        gauge: 0,
        area_m2: 2_600_000,
        soil_mm: 120,
        soak_um_per_hour: 25_000,
        runoff_minutes: 70,
        seep_minutes: 6000,
        debris_g_per_m3: 2,
      },
      Hillside {
        drains_to: at(moor_beck, 1500),
        gauge: 0,
        area_m2: 900_000,
        soil_mm: 180,
        soak_um_per_hour: 40_000,
        runoff_minutes: 60,
        seep_minutes: 6000,
        debris_g_per_m3: 10,
      },
      Hillside {
        drains_to: at(mill_sike, 100),
        gauge: 0,
        area_m2: 1_200_000,
        soil_mm: 90,
        soak_um_per_hour: 15_000,
        runoff_minutes: 15,
        seep_minutes: 4000,
        debris_g_per_m3: 3,
      },
      Hillside {
        drains_to: at(village_beck, 150),
        gauge: 0,
        area_m2: 60_000,
        soil_mm: 0,
        soak_um_per_hour: 0,
        runoff_minutes: 8,
        seep_minutes: 1,
        debris_g_per_m3: 0,
      },
    ],
    dams: [],
    culverts: [
      Culvert {
        place: at(village_beck, 500),
        diameter_mm: 1800,
        road_mm: 2600,
        spill_mm: 12_000,
        pond_m2: 1200,
        blocked_percent: 0,
        chokes_at_kg: 600,
      },
    ],
    houses: [
      house(village_beck, 490, 104_150),
      house(village_beck, 450, 104_450),
      house(village_beck, 420, 104_850),
      house(village_beck, 200, 106_500),
      house(village_beck, 700, 101_900),
    ],
    village: at(village_beck, 400),
  }
}

// Hourly rain, with the example's wetness and evaporation. The example follows it for a day.
pub fn wardens_storm(mm_each_hour: [Int], minutes_after: Int = 1440) -> Storm {
  Storm {
    gauges: [Gauge { readings_um: mm_each_hour.map(mm => mm * 1000) }],
    minutes_per_reading: 60,
    minutes_after,
    wet_percent: 55,
    evaporation_um_per_day: 1000,
  }
}

pub const short = wardens_storm([22])
pub const big = wardens_storm([35])
pub const long = wardens_storm([6; 6])

// This is quicker to rehearse than `short`, and every peak has passed by its end.
pub const short_for_six_hours = wardens_storm([22], minutes_after: 300)

pub const short_threat = Threat { storm: short, weight: 10 }
pub const big_threat = Threat { storm: big, weight: 2 }
pub const long_threat = Threat { storm: long, weight: 5 }

pub fn example_dam(stream: Int, meters: Int) -> Dam {
  Dam {
    place: at(stream, meters),
    gap_mm: 350,
    crest_mm: 1500,
    span_mm: 8000,
    leak_percent: 4,
    pond_m2: 3500,
  }
}

pub fn three_dams_from(stream: Int, meters: Int) -> List<Dam> {
  [0, 200, 400].map(further => example_dam(stream, meters + further))
}

pub fn house(stream: Int, meters: Int, doorstep_mm: Int) -> House {
  House { beside: at(stream, meters), doorstep_mm }
}
