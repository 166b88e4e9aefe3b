import /interface/catchment { Dam, House }
import /test/support/samples { at, bare_hill, beck, fork, log_dam, one_beck, pipe }

// Returns the pools that water passes through, from a place to the edge of the map.
fn way_down(catchment: Catchment, place: Place) -> List<Size> {
  network = Network.new(Catchment { ..catchment, hillsides: [bare_hill(place)] })
  var way = copy network.inlets
  while network.pools[way[way.size - 1]].downstream is some(next) { way.push(next) }
  way
}

test "a stream is cut every 100 m, and at the village" {
  expect cuts_in(fork(), 1) == [100, 200, 250, 300, 400, 500]
  short = Catchment { ..one_beck(), streams: [beck(0, 130, 0)], village: at(0, 0) }
  expect cuts_in(short, 0) == [1, 100, 130]
}

test "a stream is cut at its culverts, and not at its dams" {
  places = [at(1, 100), at(1, 12), at(0, 50)]
  expect cuts_in(Catchment { ..fork(), culverts: places.map(pipe) }, 1)
    == [12, 100, 200, 250, 300, 400, 500]
  expect cuts_in(Catchment { ..fork(), dams: places.map(log_dam) }, 1) == cuts_in(fork(), 1)
}

test "a stream is cut just above each place where water enters" {
  var catchment = Catchment { ..fork(), hillsides: [bare_hill(at(1, 1)), bare_hill(at(1, 250))] }
  catchment.streams[0].joins = at(1, 90)
  expect cuts_in(catchment, 1) == [0, 89, 100, 200, 249, 250, 300, 400, 500]
}

test "a place at a cut is in the reach above it" {
  houses = [0, 100, 201, 250, 251].map(meters => House { beside: at(1, meters), doorstep_mm: 9000 })
  network = Network.new(Catchment { ..fork(), houses })
  pools = network.houses.map(house => house.pool)
  expect pools[0] == pools[1] and pools[2] == pools[3]
  expect network.pools[pools[3]].downstream == pools[4]
}

test "a tributary drains into the stream that it joins, and then off the map" {
  main = way_down(fork(), at(1, 0))
  expect main.size == 6
  expect way_down(fork(), at(0, 0))[6..] == main
  expect way_down(fork(), at(2, 0))[70..] == main
}

test "each pool comes after the one that it drains into" {
  for i, pool in Network.new(fork()).pools {
    if pool.downstream is some(next) { expect next < i }
  }
}

test "a dam holds back what enters at or above it, and nothing from below" {
  low = Dam { ..log_dam(at(0, 735)), gap_mm: 100, crest_mm: 200 }
  dams = [log_dam(at(0, 730)), log_dam(at(0, 0)), log_dam(at(0, 1000)), low]
  for (meters, passed) in [
    (0, [1, 0, 3, 2][..]),
    (730, [0, 3, 2][..]),
    (731, [3, 2][..]),
    (736, [2][..]),
  ] {
    catchment = Catchment { ..one_beck(), dams, hillsides: [bare_hill(at(0, meters))] }
    ponds = Network.new(catchment).dams.map(dam => dam.barrier.pool)
    expect way_down(catchment, at(0, meters)).filter_map(pool => ponds.find(pool)) == passed
  }
}

test "courses of one dam have one pool, which is apart from that of a culvert at their place" {
  place = at(0, each(0, 730, 1000))
  low = Dam { ..log_dam(place), gap_mm: 100, crest_mm: 200 }
  whole = Catchment { ..one_beck(), dams: [Dam { ..low, crest_mm: 1000 }], culverts: [pipe(place)] }
  network = Network.new(Catchment { ..whole, dams: [log_dam(place), low] })
  expect network.pools == Network.new(whole).pools
  expect network.dams.all(dam => dam.barrier.pool == network.culverts[0].barrier.pool + 1)
}
