import /interface/report { Crossing, Flow, Ponding }
import /test/support/samples { quiet_minute }

fn pond(held: Int) -> Ponding { Ponding { held, level_mm: none, is_overtopped: false } }

fn minute_of(numbers: [Int; 5]) -> Minute {
  Minute {
    ..quiet_minute(),
    village: Flow { liters: numbers[0], shares: [numbers[0]] },
    village_level_mm: numbers[1],
    house_levels_mm: [numbers[2]],
    dams: [pond(numbers[3])],
    culverts: [Crossing { pond: pond(numbers[4]), blocked_percent: 0 }],
  }
}

test "each flow, level and pond has its own record, which a tie doesn't break" {
  records = Records.new([minute_of([9, -8, 7, 1, 2]), minute_of([3, -4, 5, 6, 0])])
  var highest = [9, -4, 7, 6, 2]
  expect not records.are_broken_by(minute_of(highest))

  highest[each(0..5)] += 1
  expect records.are_broken_by(minute_of(highest))
}
