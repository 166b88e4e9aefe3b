// Each offer is the harm that it takes off, and then its cost.
fn winner(offers: [(Int, Int)], way: Way) -> Int? {
  listed = List.filled_by(offers.size, site => Offer {
    site,
    harm_off: offers[site].0,
    cost: offers[site].1,
  })

  best(listed, way).map(offer => Int(offer.site))
}

test "the first way takes off most for each pound, and the second takes off most" {
  offers = [(50, 10), (30, 5), (60, 20)]
  expect winner(offers, :most_for_each_pound) == 1 and winner(offers, :most_harm) == 2
  expect winner([], each(Way.all)) is none
}

test "ties go to the cheaper site, and then to the earlier" {
  expect winner([(60, 20), (30, 10), (30, 10)], :most_for_each_pound) == 1
  expect winner([(60, 20), (60, 10), (60, 10)], :most_harm) == 1
}

test "harm for each pound is compared exactly, however large the numbers" {
  expect winner([(10, 3), (17, 5)], :most_for_each_pound) == 1

  most = Int.max_value()
  expect winner([(most - 2, most - 1), (most - 1, most)], :most_for_each_pound) == 1
}
