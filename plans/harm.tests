import /interface/catchment { House }
import /test/support/samples { at, one_beck, steady_rain }

fn outcome(weight: Weight, depths_mm: [Int]) -> Outcome {
  Outcome { weight, depths_mm: depths_mm.map(depth => Depth(depth)), ended_too_soon: false }
}

test "a flooded house counts for its depth and 300 more, times its storm's weight" {
  expect harm_of([outcome(1, [0, 0])]) == 0
  expect harm_of([outcome(1, [0, 1])]) == 301
  expect harm_of([
    outcome(10, [308, 8, 0, 0, 0]),
    outcome(2, [985, 685, 285, 0, 6]),
    outcome(5, [662, 362, 0, 0, 0]),
  ]) == 23_602
}

test "harm is counted as far as 64 bits go" {
  expect harm_of([outcome(1, [Int.max_value() - 300])]) == Int.max_value()
  expect harm_of([outcome(1, [Int.max_value() - 299])]) is none
  expect harm_of([outcome(1000, [Int.max_value(), Int.max_value()])]) is none
}

test "the first storm that leaves a house worse off is named, with its first such house" {
  today = [outcome(1, [9, 0, 5]), outcome(1, [9, 0, 5]), outcome(1, [9, 0, 5])]
  expect first_worse_off(today, today) is none
  dammed = [outcome(1, [0, 0, 5]), outcome(1, [0, 1, 90]), outcome(1, [90, 0, 5])]
  expect first_worse_off(today, dammed) == WorseOff { storm: 1, house: 1, by_mm: 1 }
}

test "each storm's outcome has its own weight, depths and ending" {
  // A cubic meter a second runs 440.6 mm deep here.
  catchment = Catchment { ..one_beck(), houses: [House { beside: at(0, 1000), doorstep_mm: 400 }] }
  threats = [
    Threat { storm: steady_rain(3600, 8), weight: 7 },
    Threat { storm: steady_rain(100, 1, minutes_after: 1), weight: 2 },
  ]

  expect rehearse_all(catchment, threats)
    == [outcome(7, [40]), Outcome { ..outcome(2, [0]), ended_too_soon: true }]
}
