test "a period's minutes add up to its amount" (amount: u32, short: u8, periods_before: u8) {
  period = Int(short) + 1
  parts = List.filled_by(period, minute => spread(amount, period, periods_before * period + minute))
  expect parts.sum() == amount
  expect parts.all(part => amount / period <= part <= amount / period + 1)
}

test "a reading falls evenly over its interval, and then it's dry" {
  storm = Storm {
    gauges: [Gauge { readings_um: [0, 0] }, Gauge { readings_um: [1000, 200] }],
    minutes_per_reading: 3,
    minutes_after: 1,
    wet_percent: 0,
    evaporation_um_per_day: 1440,
  }

  expect List.filled_by(7, minute => storm.rain(1, 100, minute)) == [33, 33, 34, 6, 7, 7, 0]
  expect storm.rain(0, 100, 0) == 0
  expect storm.evaporation(5000, 17) == 5
}
