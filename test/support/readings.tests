// Reads from a report or a plan the figures that tests compare.

import /interface/plan { PassedOver, Reason }
import /interface/report { Report }
import /water/floods { greatest_depths }

pub fn is_near(actual: Int, expected: Int, within_by: Int) -> Bool {
  (actual - expected).abs() <= within_by
}

// The greatest depth over each of the example's five doorsteps.
pub fn depths(report: Report) -> List<Int> { greatest_depths(5, report.floods).map(mm => Int(mm)) }

// Some of the wardens' depths may be out by 2 mm.
pub fn expect_depths_about(report: Report, expected: [Int; 5]) {
  for house, mm in depths(report) { expect expected[house] - 2 <= mm <= expected[house] + 2 }
}

pub fn expect_peak_about(report: Report, liters: Int, within_thousandths: Int = 5) {
  expect is_near(report.peak.flow.liters, liters, liters * within_thousandths / 1000)
}

pub fn blocked_at_the_end(report: Report) -> List<Int> {
  report.minutes[report.minutes.size - 1].culverts.map(culvert => Int(culvert.blocked_percent))
}

// Each is a site, and why it was passed over.
pub fn reasons(passed_over: [PassedOver]) -> List<(Int, Reason)> {
  passed_over.map(passed => (Int(passed.site), passed.reason))
}
