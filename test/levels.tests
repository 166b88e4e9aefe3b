// The levels beside houses, above all near the places where water enters a stream.

import /interface/catchment { Catchment, Dam, Hillside, House, Stream }
import /interface/report { Report }
import /test/support/example {
  example, house, mill_sike, moor_beck, short_for_six_hours, village_beck,
}
import /test/support/readings { expect_peak_about, is_near }
import /test/support/samples {
  at, bare_hill, beck, beck_house, log_dam, one_beck, pipe, steady_rain,
}
import /valley { rehearse }

test "doorsteps flood as the stream rises, and only those that it reaches" {
  houses = [beck_house(950, 430), beck_house(420, 450), beck_house(950, 200)]
  report = rehearse(Catchment { ..one_beck(), houses }, steady_rain(3600, 8))
  expect report.minutes[479].house_levels_mm == [500 + 440, 5800 + 440, 500 + 440]
  expect report.minutes[479].village_level_mm == 440
  expect report.floods.map(flood => (flood.house, flood.deepest_mm)) == [(2, 240), (0, 10)]
}

test "water deepens a stream from the very place where it enters, and is above whatever is there" {
  // This falls a meter in each, so its water is too shallow to lie back to the place above.
  place = at(0, each(0, 1, 2, 99, 100, 101, 149, 150))
  var catchment = Catchment {
    ..one_beck(),
    streams: [Stream { ..beck(0, 150, 0), top_mm: 150_000 }],
    hillsides: [Hillside { ..bare_hill(place), runoff_minutes: 1 }],
    houses: List.filled_by(151, meters => House { beside: at(0, meters), doorstep_mm: 200_000 }),
    village: each(place, at(0, 150)),
  }

  // A cubic meter a second runs 99 mm deep.
  storm = steady_rain(3600, 1, minutes_after: 1)
  steady = rehearse(catchment, storm).minutes[59]
  expect steady.village.liters == 60_000
  for meters, level in steady.house_levels_mm {
    depth = level - catchment.bed(at(0, meters))
    expect if meters < place.meters { depth == 0 } else { is_near(depth, 99, 1) }
  }

  catchment.dams.push(Dam { ..log_dam(place), gap_mm: 50, pond_m2: 10 })
  catchment.culverts.push(pipe(place))
  barred = rehearse(catchment, storm).minutes[59]
  expect barred.dams[0].held > 0 and barred.culverts[0].pond.held > 0
}

test "with no rain, not even the lowest doorstep floods" {
  report = rehearse(Catchment { ..one_beck(), houses: [beck_house(333, 0)] }, steady_rain(0, 1))
  expect report.floods == []
}

const side_stream = 3

fn both_joining_at(meters: Int, houses: List<House>) -> Catchment {
  var catchment = Catchment { ..example(), houses }
  for stream in [moor_beck, mill_sike] {
    catchment.streams[stream].joins = at(village_beck, meters)
  }

  catchment
}

// Adds a stream with no hillside, which joins Village Beck at 200 m.
fn with_side_stream(foot_mm: Int, houses: List<House>) -> Catchment {
  var catchment = Catchment { ..example(), houses }
  catchment.streams.push(Stream {
    tributary: village_beck,
    joins: at(village_beck, 200),
    length_m: 300,
    top_mm: 107_500,
    foot_mm,
    width_mm: 1000,
    bank_mm: 600,
    floodplain_m: 5,
    roughness: 40,
    floodplain_roughness: 80,
  })

  catchment
}

fn highest_levels(report: Report) -> List<Int> {
  List.filled_by(report.minutes[0].house_levels_mm.size, i => {
    report.minutes.map(minute => minute.house_levels_mm[i]).max() else panic("a report has minutes")
  })
}

fn expect_levels_about(report: Report, expected: [Int]) {
  levels = highest_levels(report)
  expect levels.size == expected.size
  for i, level in levels { expect expected[i] - 15 <= level <= expected[i] + 15 }
}

fn flooded(report: Report) -> List<Int> { report.floods.map(flood => Int(flood.house)).sorted() }

test "above a junction, only a doorstep that's lower than its water floods" {
  houses = [house(village_beck, 10, 106_300), house(village_beck, 10, 106_100)]
  catchment = Catchment { ..both_joining_at(90, houses), village: at(village_beck, each(400, 90)) }
  report = rehearse(catchment, short_for_six_hours)
  expect_levels_about(report, [106_204, 106_204])
  expect flooded(report) == [1]
  expect_peak_about(report, 320_000, within_thousandths: 20)
  expect report.peak.flow.shares[moor_beck] > 0 and report.peak.flow.shares[mill_sike] > 0
}

test "a junction's water lies back up the main stream" {
  report = rehearse(both_joining_at(101, [house(village_beck, 95, 106_000)]), short_for_six_hours)
  expect_levels_about(report, [106_122])
  expect flooded(report) == [0]
}

test "the main stream lies back up a side stream, as far as its level reaches" {
  houses = [
    house(side_stream, 295, 105_000),
    house(village_beck, 200, 105_000),
    house(side_stream, 100, 106_500),
  ]
  report = rehearse(with_side_stream(104_500, houses), short_for_six_hours)
  expect_levels_about(report, [105_379, 105_379, 106_500])
  expect highest_levels(report)[2] == 106_500 and flooded(report) == [0, 1]
}

test "a side stream that drops into the main one stays dry" {
  report =
    rehearse(with_side_stream(105_600, [house(side_stream, 295, 105_632)]), short_for_six_hours)
  expect highest_levels(report) == [105_632] and flooded(report) == []
}

test "a stream is dry well above the place that its hillside drains to" {
  catchment = Catchment { ..example(), houses: [house(mill_sike, 10, 136_000)] }
  report = rehearse(catchment, short_for_six_hours)
  expect highest_levels(report) == [135_750] and flooded(report) == []
}

test "the example's own levels and peak" {
  report = rehearse(example(), short_for_six_hours)
  expect_levels_about(report, [104_462, 104_462, 104_462, 105_379, 101_604])
  expect_peak_about(report, 319_625)
}
