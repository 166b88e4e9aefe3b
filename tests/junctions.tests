// Houses near the places where water enters, in the valley of examples/wardens.c.

import /model/catchment { Catchment, Culvert, Dam, Hillside, House, Stream }
import /model/report { Report }
import /model/samples { at, steady_rain }
import /model/storm { Storm }
import /valley { rehearse, try_dams }

const moor_beck = 0
const mill_sike = 1
const village_beck = 2
const side_stream = 3

fn example() -> Catchment {
  Catchment {
    streams: [
      Stream {
        tributary: moor_beck,
        joins: at(village_beck, 0),
        length_m: 7000,
        top_mm: 190_000,
        foot_mm: 106_000,
        width_mm: 2500,
        bank_mm: 900,
        floodplain_m: 20,
        roughness: 50,
        floodplain_roughness: 100,
      },
      Stream {
        tributary: mill_sike,
        joins: at(village_beck, 0),
        length_m: 1200,
        top_mm: 136_000,
        foot_mm: 106_000,
        width_mm: 1500,
        bank_mm: 700,
        floodplain_m: 8,
        roughness: 45,
        floodplain_roughness: 100,
      },
      Stream {
        tributary: village_beck,
        joins: none,
        length_m: 800,
        top_mm: 106_000,
        foot_mm: 100_000,
        width_mm: 3500,
        bank_mm: 1000,
        floodplain_m: 15,
        roughness: 35,
        floodplain_roughness: 80,
      },
    ],
    hillsides: [
      Hillside {
        drains_to: at(moor_beck, 0),
        gauge: 0,
        area_m2: 2_600_000,
        soil_mm: 120,
        soak_um_per_hour: 25_000,
        runoff_minutes: 70,
        seep_minutes: 6000,
        debris_g_per_m3: 2,
      },
      Hillside {
        drains_to: at(moor_beck, 1500),
        gauge: 0,
        area_m2: 900_000,
        soil_mm: 180,
        soak_um_per_hour: 40_000,
        runoff_minutes: 60,
        seep_minutes: 6000,
        debris_g_per_m3: 10,
      },
      Hillside {
        drains_to: at(mill_sike, 100),
        gauge: 0,
        area_m2: 1_200_000,
        soil_mm: 90,
        soak_um_per_hour: 15_000,
        runoff_minutes: 15,
        seep_minutes: 4000,
        debris_g_per_m3: 3,
      },
      Hillside {
        drains_to: at(village_beck, 150),
        gauge: 0,
        area_m2: 60_000,
        soil_mm: 0,
        soak_um_per_hour: 0,
        runoff_minutes: 8,
        seep_minutes: 1,
        debris_g_per_m3: 0,
      },
    ],
    dams: [],
    culverts: [
      Culvert {
        place: at(village_beck, 500),
        diameter_mm: 1800,
        road_mm: 2600,
        spill_mm: 12_000,
        pond_m2: 1200,
        blocked_percent: 0,
        chokes_at_kg: 600,
      },
    ],
    houses: [
      house(village_beck, 490, 104_150),
      house(village_beck, 450, 104_450),
      house(village_beck, 420, 104_850),
      house(village_beck, 200, 106_500),
      house(village_beck, 700, 101_900),
    ],
    village: at(village_beck, 400),
  }
}

// The example follows the water for a day, but every peak has passed after five hours.
fn example_storm() -> Storm {
  Storm {
    ..steady_rain(22_000, 1, minutes_after: 300),
    wet_percent: 55,
    evaporation_um_per_day: 1000,
  }
}

fn example_dam(stream: Int, meters: Int) -> Dam {
  Dam {
    place: at(stream, meters),
    gap_mm: 350,
    crest_mm: 1500,
    span_mm: 8000,
    leak_percent: 4,
    pond_m2: 3500,
  }
}

fn house(stream: Int, meters: Int, doorstep_mm: Int) -> House {
  House { beside: at(stream, meters), doorstep_mm }
}

fn both_joining_at(meters: Int, houses: List<House>) -> Catchment {
  var catchment = Catchment { ..example(), houses }
  for stream in [moor_beck, mill_sike] {
    catchment.streams[stream].joins = at(village_beck, meters)
  }

  catchment
}

// Adds a stream with no hillside, which joins Village Beck at 200 m.
fn with_side_stream(foot_mm: Int, houses: List<House>) -> Catchment {
  var catchment = Catchment { ..example(), houses }
  catchment.streams.push(Stream {
    tributary: village_beck,
    joins: at(village_beck, 200),
    length_m: 300,
    top_mm: 107_500,
    foot_mm,
    width_mm: 1000,
    bank_mm: 600,
    floodplain_m: 5,
    roughness: 40,
    floodplain_roughness: 80,
  })

  catchment
}

fn highest_levels(report: Report) -> List<Int> {
  List.filled_by(report.minutes[0].house_levels_mm.size, i => {
    report.minutes.map(minute => minute.house_levels_mm[i]).max() else panic("a report has minutes")
  })
}

fn expect_levels_about(report: Report, expected: [Int]) {
  levels = highest_levels(report)
  expect levels.size == expected.size
  for i, level in levels { expect expected[i] - 15 <= level <= expected[i] + 15 }
}

fn has_peak_about(report: Report, liters: Int) -> Bool {
  (report.peak.flow.liters - liters).abs() * 100 <= liters * 2
}

fn flooded(report: Report) -> List<Int> { report.floods.map(flood => Int(flood.house)).sorted() }

// Rehearses the example's storm, and checks that a trial agrees about the valley as it is.
fn rehearsed(catchment: Catchment) -> Report {
  report = rehearse(catchment, example_storm())
  trial = try_dams(catchment, example_storm(), [example_dam(village_beck, 50)])
  expect_levels_about(trial.before, highest_levels(report))
  report
}

test "above a junction, only a doorstep that's lower than its water floods" {
  houses = [house(village_beck, 10, 106_300), house(village_beck, 10, 106_100)]
  catchment = Catchment { ..both_joining_at(90, houses), village: at(village_beck, each(400, 90)) }
  report = rehearsed(catchment)
  expect_levels_about(report, [106_204, 106_204])
  expect flooded(report) == [1]
  expect has_peak_about(report, 320_000)
  expect report.peak.flow.shares[moor_beck] > 0 and report.peak.flow.shares[mill_sike] > 0
}

test "a junction's water lies back up the main stream" {
  report = rehearsed(both_joining_at(101, [house(village_beck, 95, 106_000)]))
  expect_levels_about(report, [106_122])
  expect flooded(report) == [0]
}

test "the main stream lies back up a side stream, as far as its level reaches" {
  houses = [
    house(side_stream, 295, 105_000),
    house(village_beck, 200, 105_000),
    house(side_stream, 100, 106_500),
  ]
  report = rehearsed(with_side_stream(104_500, houses))
  expect_levels_about(report, [105_379, 105_379, 106_500])
  expect highest_levels(report)[2] == 106_500 and flooded(report) == [0, 1]
}

test "a side stream that drops into the main one stays dry" {
  report = rehearsed(with_side_stream(105_600, [house(side_stream, 295, 105_632)]))
  expect highest_levels(report) == [105_632] and flooded(report) == []
}

test "a stream is dry well above the place that its hillside drains to" {
  catchment = Catchment { ..example(), houses: [house(mill_sike, 10, 136_000)] }
  report = rehearsed(catchment)
  expect highest_levels(report) == [135_750] and flooded(report) == []
}

test "the example's own levels and peak" {
  report = rehearsed(example())
  expect_levels_about(report, [104_462, 104_462, 104_462, 105_379, 101_604])
  expect has_peak_about(report, 319_625)
}

test "the example's dams raise the peak on Mill Sike, and lower it on Moor Beck" {
  near = try_dams(example(), example_storm(), [500, 700, 900].map(m => example_dam(mill_sike, m)))
  expect near.peak_change > 0
  expect near.coincidences.any(pair => pair.slowed == mill_sike and pair.other == moor_beck)

  far = try_dams(example(), example_storm(), [3000, 3200, 3400].map(m => example_dam(moor_beck, m)))
  expect far.peak_change < 0
}

test "in a cloudburst too, a trial agrees with a rehearsal about the valley as it is" {
  catchment = Catchment { ..example(), houses: [house(mill_sike, 102, 134_680)] }
  storm = Storm {
    ..steady_rain(10_000, 1, minutes_after: 30),
    minutes_per_reading: 5,
    wet_percent: 55,
  }

  trial = try_dams(catchment, storm, [example_dam(mill_sike, 105)])
  expect_levels_about(trial.before, highest_levels(rehearse(catchment, storm)))
}
