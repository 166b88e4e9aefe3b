// How culverts choke and flood their roads, on one beck and in the valley of examples/wardens.c.

import /interface/catchment { Catchment, Culvert, House }
import /interface/plan { Site }
import /test/support/example {
  example, example_dam, long, moor_beck, short, short_threat, village_beck,
}
import /test/support/readings { blocked_at_the_end, depths, expect_depths_about, is_near }
import /test/support/samples { at, fork, lane, pipe, steady_rain, with_clearings }
import /valley { describe, describe_plan_problem, plan_dams, rehearse, try_dams }

test "a storm that a clear culvert can take floods the house once debris chokes it" {
  expect rehearse(lane(0), steady_rain(3600, 8)).floods == []

  // By minute 200 about 10,000 cubic meters have arrived, with half of the 100 kg that blocks it.
  report = rehearse(lane(5), steady_rain(3600, 8))
  expect is_near(report.minutes[200].culverts[0].blocked_percent, 50, 1)
  expect report.floods.map(flood => flood.house) == [0]

  // A cubic meter a second stands 151 mm deep on 10 m of road.
  choked = report.minutes[479].culverts[0]
  expect choked.blocked_percent == 100 and choked.pond.is_overtopped
  expect choked.pond.level_mm == 2000 + 2000 + 151
}

test "a blocked culvert floods a house up a side stream too" {
  var catchment = Catchment { ..fork(), culverts: [pipe(at(1, 10))] }
  catchment.houses.push(House { beside: at(0, 590), doorstep_mm: 6800 })
  expect rehearse(catchment, steady_rain(1800, 8)).floods == []
  catchment.culverts[0].blocked_percent = 100
  expect rehearse(catchment, steady_rain(1800, 8)).floods.size == 1
}

fn with_culvert(take culvert: Culvert) -> Catchment {
  var catchment = example()
  catchment.culverts.push(culvert)
  catchment
}

const ford = Culvert {
  place: at(moor_beck, 6000),
  diameter_mm: 300,
  road_mm: 300,
  spill_mm: 12_000,
  pond_m2: 1,
  blocked_percent: 100,
  chokes_at_kg: 1_000_000,
}

test "a ford keeps no debris from the village's culvert" {
  report = rehearse(with_culvert(ford), short)
  expect_depths_about(report, [308, 8, 0, 0, 0])
  expect blocked_at_the_end(report) == [38, 100]
}

const field_pipe = Culvert {
  ..ford,
  diameter_mm: 600,
  road_mm: 1000,
  pond_m2: 100,
  blocked_percent: 0,
  chokes_at_kg: 50,
}

test "a field pipe catches debris only until it's choked and the beck runs over it" {
  catchment = with_culvert(field_pipe)
  report = rehearse(catchment, short)
  expect_depths_about(report, [85, 0, 0, 0, 0])
  expect blocked_at_the_end(report) == [29, 100]
  expect_depths_about(rehearse(catchment, long), [238, 0, 0, 0, 0])
}

test "a choked field pipe catches debris again once it's cleared" {
  report = rehearse(with_culvert(field_pipe), with_clearings(short, [(1, 240)]))
  expect report.minutes[239].culverts[1].blocked_percent == 100
  expect report.minutes[240].culverts[1].blocked_percent == 0
  expect blocked_at_the_end(report) == [25, 46] and depths(report) == [84, 0, 0, 0, 0]
}

fn with_relief_pipe(meters: Int) -> Catchment {
  with_culvert(Culvert {
    ..example().culverts[0],
    place: at(village_beck, meters),
    diameter_mm: 600,
  })
}

test "two culverts at one place are refused, and in a plan that's no storm's or site's fault" {
  (catchment, dam) = (with_relief_pipe(500), example_dam(moor_beck, 3000))
  words = "culverts 0 and 1 are at the same place"
  expect rehearse(catchment, short) fails problem and describe(problem) == words
  expect try_dams(catchment, short, [dam]) fails problem and describe(problem) == words

  site = Site { dams: [dam], cost: 1000 }
  expect plan_dams(catchment, [short_threat], [site], 1000) fails problem
    and problem is :in_map(_)
    and describe_plan_problem(problem) == words
}

test "two culverts a meter apart are answered" {
  expect depths(rehearse(with_relief_pipe(501), short)) == [1025, 725, 325, 0, 0]
}

test "a road that lies in the next culvert's pond is overtopped, and no water moves for it" {
  var catchment = with_culvert(Culvert {
    ..example().culverts[0],
    place: at(village_beck, 470),
    road_mm: 2000,
    chokes_at_kg: 100_000,
  })

  catchment.culverts[0].blocked_percent = 80
  report = rehearse(catchment, short)
  expect depths(report) == [1004, 704, 304, 0, 0]
  for m, minute in report.minutes {
    expect minute.culverts[1].pond.is_overtopped == (48 <= m <= 293)
  }
}
