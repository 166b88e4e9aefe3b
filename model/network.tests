import ./samples { at, beck, fork, one_beck }

// Returns the pools that water passes through, from a place to the edge of the map.
fn Network.way_down(self, place: Place) -> List<Size> {
  var way: List<Size> = [@reach_at(place)]
  while @pools[way[way.size - 1]].downstream is some(next) { way.push(next) }
  way
}

test "a stream is cut every 100 m, and at the village" {
  expect cuts_in(fork(), 1) == [0, 100, 200, 250, 300, 400, 500]
  short = Catchment { ..one_beck(), streams: [beck(0, 130, 0)], village: at(0, 0) }
  expect cuts_in(short, 0) == [0, 1, 100, 130]
}

test "a place at a cut is in the reach above it" {
  network = Network.new(fork())
  expect network.reach_at(at(1, 250)) == network.reach_at(at(1, 201))
  expect network.way_down(at(1, 250))[1] == network.reach_at(at(1, 251))
  expect network.reach_at(at(1, 0)) == network.reach_at(at(1, 100))
}

test "a tributary drains into the stream that it joins, and then off the map" {
  network = Network.new(fork())
  main = network.way_down(at(1, 0))
  expect main.size == 6
  expect network.way_down(at(0, 0))[6..] == main
  expect network.way_down(at(2, 0))[70..] == main
}

test "each pool comes after the one that it drains into" {
  for i, pool in Network.new(fork()).pools {
    if pool.downstream is some(next) { expect next < i }
  }
}
