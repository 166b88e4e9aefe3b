import /test/support/samples { at, beck, beck_reach, log_dam, pipe }

fn is_near(actual: F64, expected: F64) -> Bool { (actual - expected).abs() < 0.001 }

test "water fills the channel, and then spreads over the floodplain" {
  reach = beck_reach()
  expect reach.depth(0) == 0.0
  expect is_near(reach.depth(100_000), 0.5)
  expect is_near(reach.depth(200_000), 1.0)
  expect is_near(reach.depth(1_200_000), 1.5)
  expect reach.depth_mm(100_199) == 500
}

test "flows agree with Manning's formula, worked by hand" {
  reach = beck_reach()
  expect reach.flow(0) == 0.0
  expect is_near(reach.flow(100_000), 1.202)            // 2.5 * 1 * (1 / 3)^(2/3)
  expect is_near(reach.flow(200_000), 3.150)            // 2.5 * 2 * (2 / 4)^(2/3)
  expect is_near(reach.flow(1_200_000), 6.191 + 5.670)  // The second is 1 * 9 * 0.5^(2/3).
}

// Returns the slope of the first of some streams, in millimeters to 100 m. Each is a length, a fall
// and the meters down the next at which it joins, with a drop.
fn slope_above(way: [(Int, Int, Int)]) -> F64 {
  streams = List.filled_by(way.size, i => {
    (length_m, fall_mm, meters) = way[i]
    joins = if i + 1 < way.size { at(i + 1, meters) } else { none }
    Stream { ..beck(0, length_m, -10_000 * i, joins), top_mm: fall_mm - 10_000 * i }
  })

  flowing_slope(streams, 0) * 100_000.0
}

test "a short stream flows at the mean slope of its way's first 100 m, without the drops" {
  expect is_near(slope_above([(10, 1, 0), (500, 5000, 0)]), 901.0)
  expect is_near(slope_above([(99, 1, 0), (500, 5000, 0)]), 11.0)

  // It has the last 20 m of the second, none of the third and 70 m of the fourth.
  way = [(10, 1, 480), (500, 5000, 7), (7, 700, 5), (100, 300, 0), (100, 9000, 0)]
  expect is_near(slope_above(way), 1.0 + 200.0 + 210.0)

  // The map has only 50 m of this way.
  expect is_near(slope_above([(10, 1, 0), (40, 400, 0)]), 802.0)
}

test "a stream keeps its own slope if it's 100 m long, or its way is no steeper" {
  expect is_near(slope_above([(100, 1, 0), (500, 5000, 0)]), 1.0)
  expect is_near(slope_above([(10, 200, 0), (500, 5000, 0)]), 2000.0)
  expect is_near(slope_above([(10, 1, 0)]), 10.0)
}

test "more water never flows more slowly" (water: u32, extra: u16) {
  reach = beck_reach()
  expect reach.flow(water) <= reach.flow(Int(water) + extra)
}

test "a reach holds just enough to carry a flow" {
  reach = beck_reach()
  expect reach.held_at(0) == 0
  expect is_near(reach.depth(reach.held_at(1202 * 60)), 0.5)
  expect is_near(reach.depth(reach.held_at((6191 + 5670) * 60)), 1.5)
}

test "a pool releases what its remaining water drives out" {
  // This outflow is 3 liters a minute for each liter that's held.
  expect released(1001, held => F64(held) / 20_000.0) == 750
  expect released(1001, _ => 0.0) == 0
  expect released(1001, _ => 5.0) == 1001
}

test "a very short reach settles without swinging" {
  reach = beck_reach(1)
  var water = 0, last = 0
  for _ in 0..10 {
    water += 60_000
    out = released(water, held => reach.flow(held))
    water -= out
    expect last <= out <= 60_000
    last = out
  }

  expect last == 60_000
}

test "water passes under a dam, then through it, and then over it" {
  pond = Pond.behind_dam(log_dam(at(0, 0)), beck_reach(), 7000)
  expect is_near(pond.flow(0), 0.304)  // 1.7 * 2 * 0.2^1.5
  expect pond.level_mm(0) is none

  // 1.7 * (2 * (0.6^1.5 - 0.4^1.5) + 0.25 * 0.4^1.5)
  expect is_near(pond.flow(1_600_000), 0.8276)
  expect pond.level_mm(1_602_000) == 7600

  // 1.7 * (2 * (1.2^1.5 - 1) + 0.25 * (1 - 0.2^1.5) + 5 * 0.2^1.5)
  expect is_near(pond.flow(4_000_000), 2.2167)
  expect pond.is_overtopped(3_200_001) and not pond.is_overtopped(3_199_999)
}

test "a dam lets by at least what its stream carries at the depth of the gap" {
  steep = Reach.new(beck(0, 1000, 0), 0.04, 100)
  pond = Pond.behind_dam(log_dam(at(0, 0)), steep, 0)
  expect is_near(pond.flow(0), 0.606)  // 5 * 0.4 * (0.4 / 2.4)^(2/3)
  expect pond.flow(400_000) == pond.flow(0)
  expect is_near(pond.flow(1_600_000), 0.8276)

  // This gap is half a meter above the banks, so the floodplain counts too.
  high = Dam { ..log_dam(at(0, 0)), gap_mm: 1500, crest_mm: 2000 }
  expect is_near(Pond.behind_dam(high, beck_reach(), 0).flow(0), 6.191 + 5.670)
}

test "a culvert passes less as it chokes, until the only way is over the road" {
  pond = Pond.behind_culvert(pipe(at(0, 0)), 0)
  expect is_near(pond.flow(1_000_000), 2.441)  // 1.7 * pi / 4 * (2^1.5 - 1)
  expect is_near(pond.choked(75).flow(1_000_000), 0.610)
  expect pond.choked(100).flow(1_000_000) == 0.0
  expect is_near(pond.choked(100).flow(1_125_000), 2.125)  // 1.7 * 10 * 0.25^1.5
}
