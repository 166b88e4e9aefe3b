import /interface/report { Flow }
import /test/support/samples { minutes_of }

test "the village's peak needn't be any tributary's" {
  minutes = minutes_of([[9, 0], [7, 6], [1, 8]])
  expect find_peak(minutes) == Peak { minute: 1, flow: Flow { liters: 13, shares: [7, 6] } }
  expect find_tributary_peak(minutes, 0) == TributaryPeak { minute: 0, liters: 9 }
  expect find_tributary_peak(minutes, 1) == TributaryPeak { minute: 2, liters: 8 }
}

test "of equal flows, the first is the peak" {
  expect find_peak(minutes_of([[1], [5], [2], [5]])).minute == 1
  expect find_peak(minutes_of([[0], [0]])).minute == 0
}
