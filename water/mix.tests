fn mix_of(shares: [Liters]) -> Mix {
  var mix = Mix.empty(shares.size)
  for tributary, liters in shares { mix.add(tributary, liters) }
  mix
}

test "water is drawn from each tributary in proportion" {
  var mix = mix_of([600, 0, 300, 100])
  expect mix.draw(100).shares == [60, 0, 30, 10]
  expect mix.shares == [540, 0, 270, 90]
}

test "liters that don't divide evenly aren't lost" {
  var mix = mix_of([1, 1, 1])
  expect mix.draw(2).shares == [0, 1, 1]
  expect mix.draw(1).shares == [1, 0, 0]
  expect mix.draw(0).shares == [0, 0, 0]
}

test "a huge flood can be split" {
  var mix = mix_of([600_000_000_000_000, 400_000_000_000_000])
  expect mix.draw(500_000_000_000_000).shares == [300_000_000_000_000, 200_000_000_000_000]
}

test "pouring back what was drawn restores the mix" (shares: List<u32>, percent: u8) {
  whole = mix_of(shares.map(liters => Int(liters)))
  var mix = copy whole
  drawn = mix.draw(whole.total * percent / 255)
  mix.pour_in(drawn)
  expect mix == whole
}
