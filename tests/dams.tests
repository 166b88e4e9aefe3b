// What dams are credited with, in the valley of examples/wardens.c.

import /model/catchment { Catchment, Dam }
import /model/report { Report }
import /model/storm { Gauge, Storm }
import /valley { try_dams }
import ./example { example, example_dam, example_storm, moor_beck }

// An hour's rain, which is followed for a day as in the example.
fn storm_of(mm: Int) -> Storm {
  Storm { ..example_storm(), gauges: [Gauge { readings_um: [mm * 1000] }], minutes_after: 24 * 60 }
}

fn three_dams_from(stream: Int, meters: Int) -> List<Dam> {
  [0, 200, 400].map(further => example_dam(stream, meters + further))
}

fn expect_peak_about(report: Report, liters: Int) {
  expect (report.peak.flow.liters - liters).abs() * 200 <= liters
}

// Moor Beck falls 6 in 100.
fn steep_valley() -> Catchment {
  var catchment = example()
  catchment.streams[moor_beck].top_mm = 526_000
  catchment
}

test "dams on a steep beck hold none of a flood that runs below their timbers" {
  trial = try_dams(steep_valley(), storm_of(5), three_dams_from(moor_beck, 3000))
  expect trial.before.peak.flow.liters == 102_394
  expect trial.peak_change == 0 and trial.coincidences == []
  expect trial.after.minutes.all(minute => minute.dams.all(dam => dam.held == 0))
}

test "dams on a steep beck hold only the top of a flood that reaches their timbers" {
  trial = try_dams(steep_valley(), storm_of(12), three_dams_from(moor_beck, 3000))
  expect trial.before.peak.flow.liters == 324_413
  expect_peak_about(trial.after, 241_500)
}
