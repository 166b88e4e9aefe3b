import /test/support/samples { at, beck_reach, log_dam, pipe }
import ./hydraulics { Pond }

test "debris floats down a reach with its share of the water" {
  reach = Shape.reach(beck_reach())
  expect washed_on(reach, 900, 100, 3000, 1000) == 300
  expect washed_on(reach, 900, 0, 0, 0) == 0
}

test "a dam catches debris until it's overtopped, and an open culvert always does" {
  pond = Pond.behind_dam(log_dam(at(0, 0)), beck_reach(), 0)
  expect washed_on(:dam(pond), 900, 100, 4_000_000, 1_000_000) == 0
  expect washed_on(:dam(pond), 900, 100, 5_000_000, 1_000_000) == 180
  expect washed_on(:culvert(pond, pipe(at(0, 0))), 900, 100, 5_000_000, 1_000_000) == 0
}

test "what comes to an empty dam floats on, and what it caught earlier stays" {
  pond = Pond.behind_dam(log_dam(at(0, 0)), beck_reach(), 0)
  expect washed_on(:dam(pond), 900, 100, 5000, 5000) == 100
  expect washed_on(:dam(pond), 900, 100, 5001, 5000) == 0
  expect washed_on(:culvert(pond, pipe(at(0, 0))), 900, 100, 5000, 5000) == 0
}

test "debris that's coming may pass any dam, and what's caught only one that's overtopped" {
  pond = Pond.behind_dam(log_dam(at(0, 0)), beck_reach(), 0)
  expect may_pass(:dam(pond), 900, 100, each(0, 3_000_000), each(0, 5000)) == 100
  expect may_pass(:dam(pond), 900, 100, 4_000_000, 5000) == 1000
  expect may_pass(:culvert(pond, pipe(at(0, 0))), 900, 100, 4_000_000, 5000) == 0
}

test "debris floats over a culvert only if it was wholly blocked, and its pond is over the road" {
  culvert = pipe(at(0, 0))
  shape = Shape.culvert(Pond.behind_culvert(culvert, 0), culvert)
  (full, brim) = (100_000_000, 1_000_000)
  expect washed_on(shape, full + 900, 900, brim + 5001, 5000) == 900
  expect washed_on(shape, full + 950, 900, brim + 5001, 5000) == 900
  expect washed_on(shape, full + 899, 900, brim + 5001, 5000) == 0
  expect washed_on(shape, full + 900, 900, brim + 5000, 5000) == 0

  expect may_pass(shape, full, 900, brim + 1, 5000) == 900
  expect may_pass(shape, full - 1, 900, brim + 1, 5000) == 0
  expect may_pass(shape, full, 900, brim, 0) == 0
}

test "a culvert chokes in proportion to what it has caught, on top of what was there" {
  culvert = Culvert { ..pipe(at(0, 0)), blocked_percent: 30, chokes_at_kg: 200 }
  at_start = debris_at_start(culvert)
  expect blocked_percent(culvert, at_start) == 30
  expect blocked_percent(culvert, at_start + 100_000_000) == 80
  expect blocked_percent(culvert, at_start + 150_000_000) == 100
}
