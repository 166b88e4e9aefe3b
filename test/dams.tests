// What dams hold back and catch, on one beck and in the valley of examples/wardens.c.

import /interface/catchment { Catchment, Dam, Hillside, House }
import /interface/report { Minute, Report }
import /test/support/example {
  example, example_dam, mill_sike, moor_beck, short, short_for_six_hours, three_dams_from,
  village_beck, wardens_storm,
}
import /test/support/readings { blocked_at_the_end, expect_peak_about, is_near }
import /test/support/samples {
  at, bare_hill, beck, beck_house, lane, log_dam, one_beck, pipe, steady_rain,
}
import /valley { rehearse, try_dams }

test "a flow that fits under a dam isn't held at all" {
  dammed = rehearse(Catchment { ..one_beck(), dams: [log_dam(at(0, 500))] }, steady_rain(1000, 4))
  expect dammed.minutes.all(minute => minute.dams[0].held == 0)
  expect dammed.minutes.map(minute => minute.village)
    == rehearse(one_beck(), steady_rain(1000, 4)).minutes.map(minute => minute.village)
}

test "a dam takes the top off a short flood, and then empties" {
  storm = steady_rain(4000, 1)
  dammed = rehearse(Catchment { ..one_beck(), dams: [log_dam(at(0, 500))] }, storm)
  expect dammed.peak.flow.liters * 10 < rehearse(one_beck(), storm).peak.flow.liters * 7
  expect dammed.minutes.all(minute => not minute.dams[0].is_overtopped)
  expect dammed.minutes[659].dams[0].held == 0
}

test "a dam takes its water from the foot of its reach, which hardly changes the peak" {
  peaks = [500, 501, 600].map(meters => {
    catchment = Catchment { ..one_beck(), dams: [log_dam(at(0, meters))] }
    rehearse(catchment, steady_rain(10_000, 1)).peak.flow.liters
  })

  expect peaks[1] == peaks[2] and is_near(peaks[1], peaks[0], peaks[0] / 200)
}

test "a long flood fills a dam, and its pond backs up to a house above it but not one below" {
  houses = [beck_house(490, 1000), beck_house(501, 1000), beck_house(380, 1000)]
  catchment = Catchment { ..one_beck(), dams: [log_dam(at(0, 500))], houses }
  report = rehearse(catchment, steady_rain(7980, 12))

  // That's 2.2167 cubic meters a second, which takes a depth of 1.2 m.
  full = report.minutes[719]
  expect full.dams[0].is_overtopped and full.dams[0].level_mm == full.house_levels_mm[0]
  expect is_near(full.house_levels_mm[0], 5000 + 1200, 1)
  expect report.floods.map(flood => flood.house) == [0]
}

test "just below a dam, a house and the village have only what it lets by" {
  sealed = Dam { ..log_dam(at(0, 420)), gap_mm: 0, leak_percent: 0, pond_m2: 100_000 }
  catchment = Catchment {
    ..one_beck(),
    dams: [Dam { ..log_dam(at(0, 440)), gap_mm: 100, crest_mm: 200 }, sealed],
    houses: [beck_house(420, 0), beck_house(421, 0), beck_house(441, 0)],
    village: at(0, 450),
  }

  report = rehearse(catchment, steady_rain(3600, 8))
  expect report.floods.map(flood => (flood.house, flood.deepest_mm)) == [(0, 440)]
  expect report.peak.flow.liters == 0
}

test "a dam keeps debris out of the culvert below it" {
  report = rehearse(Catchment { ..lane(5), dams: [log_dam(at(0, 800))] }, steady_rain(3600, 8))
  expect report.floods == [] and report.minutes[1079].culverts[0].blocked_percent == 0

  // Debris counts as on its way until the dam has it.
  expect report.minutes[240].is_choking and not report.ended_too_soon
}

test "a dam catches no debris if it never holds water" {
  trial = try_dams(lane(5), steady_rain(3600, 8), [Dam { ..log_dam(at(0, 437)), gap_mm: 900 }])
  expect trial.after.minutes.all(minute => minute.dams[0].held == 0)
  expect trial.before.floods.size == 1 and trial.after.floods == trial.before.floods
}

// Moor Beck falls 6 in 100.
fn steep_valley() -> Catchment {
  var catchment = example()
  catchment.streams[moor_beck].top_mm = 526_000
  catchment
}

test "dams on a steep beck hold none of a flood that runs below their timbers" {
  trial = try_dams(steep_valley(), wardens_storm([5]), three_dams_from(moor_beck, 3000))
  expect trial.before.peak.flow.liters == 102_394
  expect trial.peak_change == 0 and trial.coincidences == []
  expect trial.after.minutes.all(minute => minute.dams.all(dam => dam.held == 0))
}

test "dams on a steep beck hold only the top of a flood that reaches their timbers" {
  trial = try_dams(steep_valley(), wardens_storm([12]), three_dams_from(moor_beck, 3000))
  expect trial.before.peak.flow.liters == 324_413
  expect_peak_about(trial.after, 241_500)
}

const bridge_cottage = 0
const the_forge = 1

fn expect_only_flood(report: Report, house: Int, about_mm: Int) {
  expect report.floods.map(flood => flood.house) == [house]
  expect (report.floods[0].deepest_mm - about_mm).abs() <= 20
}

fn minutes_ponded(report: Report) -> List<Int> {
  List.filled_by(report.minutes.size, m => m).filter(m => report.minutes[m].dams[0].held > 0)
}

test "timbers that the water never touches save no house" {
  high = Dam { ..example_dam(village_beck, 300), gap_mm: 5000, crest_mm: 6000 }
  trial = try_dams(example(), short, [high])
  expect blocked_at_the_end(trial.after) == [38]
  expect trial.after.floods.map(flood => (flood.house, flood.deepest_mm))
    == [(bridge_cottage, 308), (the_forge, 8)]
  expect trial.after.minutes.map(minute => Minute { ..minute, dams: [] }) == trial.before.minutes
}

test "a dam catches debris only while it holds water, and keeps it once it has drained" {
  dam = Dam { ..example_dam(village_beck, 300), gap_mm: 800, crest_mm: 2500 }
  report = try_dams(example(), short, [dam]).after
  ponded = minutes_ponded(report)
  expect 45 <= ponded.size <= 55 and ponded.has(report.peak.minute)
  expect report.minutes.all(minute => not minute.dams[0].is_overtopped)
  expect_peak_about(report, 308_200)
  expect is_near(blocked_at_the_end(report)[0], 29, 1)
  expect_only_flood(report, bridge_cottage, about_mm: 152)
}

test "debris that comes after a pond has drained chokes the culvert, and is warned of" {
  catchment = Catchment {
    ..one_beck(),
    streams: [beck(0, 4000, 0)],
    hillsides: [Hillside { ..bare_hill(at(0, 0)), runoff_minutes: 120, debris_g_per_m3: 30 }],
    dams: [Dam { ..log_dam(at(0, 3000)), gap_mm: 300 }],
    culverts: [pipe(at(0, 3800))],
    houses: [House { beside: at(0, 3790), doorstep_mm: 3600 }],
    village: at(0, 4000),
  }

  whole = rehearse(catchment, steady_rain(9000, 1, minutes_after: 1200))
  ponded = minutes_ponded(whole)
  expect 65 <= ponded[0] <= 75 and 187 <= ponded[ponded.size - 1] <= 197
  expect blocked_at_the_end(whole) == [100]
  expect_only_flood(whole, 0, about_mm: 317)
  expect 11 * 60 < whole.floods[0].minute < 13 * 60

  // Any of these minutes could be a shorter rehearsal's last.
  expect whole.minutes[60..660].all(minute => minute.is_rising or minute.is_choking)
  for minutes_after in [1, 60, 120, 130, 140, 300, 600] {
    early = rehearse(catchment, steady_rain(9000, 1, minutes_after))
    expect early.floods == [] and early.ended_too_soon
  }
}

test "the example's dams flood a house from Mill Sike, and save them all from Moor Beck" {
  near = try_dams(example(), short, three_dams_from(mill_sike, 500))
  expect_peak_about(near.after, 358_900)
  expect near.coincidences.map(pair => (pair.slowed, pair.other)) == [(mill_sike, moor_beck)]
  expect near.after.floods[0].house == bridge_cottage
  expect (near.after.floods[0].deepest_mm - 312).abs() <= 20

  far = try_dams(example(), short, three_dams_from(moor_beck, 3000))
  expect_peak_about(far.after, 276_900)
  expect far.after.floods == []
}

test "a dam may stand in a culvert's pond" {
  report = try_dams(example(), short_for_six_hours, [example_dam(village_beck, 495)]).after
  underside = example().bed(at(village_beck, 495)) + 350
  expect report.minutes.any(
    minute => minute.culverts[0].pond.level_mm is some(level) and level > underside
  )
}
