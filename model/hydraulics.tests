// It's 2 m wide and 1 m deep, and falls 1 in 100.
const beck = Stream {
  tributary: 0,
  joins: none,
  length_m: 1000,
  top_mm: 10_000,
  foot_mm: 0,
  width_mm: 2000,
  bank_mm: 1000,
  floodplain_m: 18,
  roughness: 40,
  floodplain_roughness: 100,
}

fn is_near(actual: F64, expected: F64) -> Bool { (actual - expected).abs() < 0.001 }

test "water fills the channel, and then spreads over the floodplain" {
  reach = Reach.new(beck, 100)
  expect reach.depth(0) == 0.0
  expect is_near(reach.depth(100_000), 0.5)
  expect is_near(reach.depth(200_000), 1.0)
  expect is_near(reach.depth(1_200_000), 1.5)
  expect reach.depth_mm(100_199) == 500
}

test "flows agree with Manning's formula, worked by hand" {
  reach = Reach.new(beck, 100)
  expect reach.flow(0) == 0.0
  expect is_near(reach.flow(100_000), 1.202)            // 2.5 * 1 * (1 / 3)^(2/3)
  expect is_near(reach.flow(200_000), 3.150)            // 2.5 * 2 * (2 / 4)^(2/3)
  expect is_near(reach.flow(1_200_000), 6.191 + 5.670)  // The second is 1 * 9 * 0.5^(2/3).
}

test "more water never flows more slowly" (water: u32, extra: u16) {
  reach = Reach.new(beck, 100)
  expect reach.flow(water) <= reach.flow(Int(water) + extra)
}

test "a pool releases what its remaining water drives out" {
  // This outflow is 3 liters a minute for each liter that's held.
  expect released(1001, held => F64(held) / 20_000.0) == 750
  expect released(1001, _ => 0.0) == 0
  expect released(1001, _ => 5.0) == 1001
}

test "a very short reach settles without swinging" {
  reach = Reach.new(beck, 1)
  var water = 0, last = 0
  for _ in 0..10 {
    water += 60_000
    out = released(water, held => reach.flow(held))
    water -= out
    expect last <= out <= 60_000
    last = out
  }

  expect last == 60_000
}
