import /test/support/samples { minutes_of }
import ./peaks { find_peak, find_tributary_peak }

// Each row is a minute, with each tributary's flow at the village.
fn report_of(rows: [List<Int>]) -> Report {
  minutes = minutes_of(rows)
  Report {
    floods: [],
    peak: find_peak(minutes),
    tributary_peaks: List.filled_by(rows[0].size, t => find_tributary_peak(minutes, t)),
    ended_too_soon: false,
    minutes,
  }
}

// Tributary 0 peaks in the last minute, and tributary 2 is dry. `flows` are tributary 1's.
fn beside_a_late_peak(flows: [Int]) -> Report {
  report_of([[0, flows[0], 0], [0, flows[1], 0], [500, flows[2], 0]])
}

fn coincide(before: [Int], after: [Int]) -> Bool {
  find_coincidences(beside_a_late_peak(before), beside_a_late_peak(after), [true, true, true]) != []
}

test "a slowed peak that lands on another is reported, if dams held it back" {
  before = beside_a_late_peak([200, 50, 10])
  after = beside_a_late_peak([60, 90, 100])
  expect find_coincidences(before, after, [true, true, true])
    == [Coincidence { slowed: 1, other: 0, minute: 2, liters_before: 10, liters_after: 100 }]
  expect find_coincidences(before, after, [true, false, true]) == []
}

test "if the village is no worse off, the slowed tributary has to be at half of its peak" {
  expect coincide([900, 50, 10], [60, 100, 50])
  expect not coincide([900, 50, 10], [60, 100, 49])
}

test "even the tail of a slowed flood is reported if it raises the village's peak" {
  expect coincide([600, 50, 10], [60, 400, 101])
  expect not coincide([600, 50, 10], [60, 400, 100])
}

test "peaks that met already, or have been moved apart, aren't the dams' doing" {
  expect coincide([0, 0, 100], [0, 0, 111])
  expect not coincide([0, 0, 100], [0, 0, 110])
  expect not coincide([0, 0, 100], [0, 0, 60])
}

test "if both are delayed, the slowed one has to add a tenth more to the other's peak than it did" {
  liters = each(110, 111)
  before = report_of([[500, 100], [0, 0]])
  after = report_of([[0, 0], [300, liters]])
  expect find_coincidences(before, after, [false, true]).is_empty() == (liters == 110)
}

test "at a peak that the dams have raised, the other tributary has to be at half of its own" {
  others = each(249, 250)
  before = report_of([[0, 600], [others, 100], [500, 0]])
  after = report_of([[0, 300], [others, 400], [500, 0]])
  pair = Coincidence { slowed: 1, other: 0, minute: 1, liters_before: 100, liters_after: 400 }
  expect find_coincidences(before, after, [false, true]) == if others == 250 { [pair] } else { [] }
}

test "the village's peak is only looked at if the dams have raised it" {
  after = report_of([[0, 300], [250, 400], [500, 0]])
  earlier = each(649, 650)
  before = report_of([[0, earlier], [250, 100], [500, 0]])
  expect find_coincidences(before, after, [false, true]).is_empty() == (earlier == 650)
}

test "a dry tributary has no peak to meet" { expect not coincide([10, 0, 0], [100, 0, 0]) }
