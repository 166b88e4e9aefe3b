// Clears the culvert in the valley of examples/wardens.c, with the wardens' own storms and answers.

import /interface/catchment { Catchment, Culvert }
import /interface/plan { Site, Stage, Threat }
import /interface/report { Report }
import /interface/storm { Storm }
import /test/support/example {
  big, example, example_dam, long, long_threat, moor_beck, short, short_threat, village_beck,
}
import /test/support/readings { depths }
import /test/support/samples { at, with_clearings }
import /valley { describe, plan_dams, rehearse, try_dams }

// The example's valley, with its culvert wholly blocked.
fn stopped_up() -> Catchment {
  var catchment = example()
  catchment.culverts[0].blocked_percent = 100
  catchment
}

// How blocked a culvert is in each of some minutes, and then at the end.
fn blockages(report: Report, culvert: Int, minutes: [Int]) -> List<Int> {
  (minutes + [report.minutes.size - 1]).map(
    m => Int(report.minutes[m].culverts[culvert].blocked_percent)
  )
}

test "a clearing at the right time saves the houses, and one that's too early doesn't" {
  left = rehearse(example(), short)
  expect depths(left) == [308, 8, 0, 0, 0] and blockages(left, 0, []) == [38]

  timely = rehearse(example(), with_clearings(short, [(0, 120)]))
  expect timely.floods == [] and blockages(timely, 0, [119, 120]) == [13, 0, 25]

  early = rehearse(example(), with_clearings(short, [(0, 60)]))
  expect depths(early) == [207, 0, 0, 0, 0] and blockages(early, 0, []) == [34]
}

test "clearings may be in any order, and one that's listed twice counts once" {
  report = rehearse(example(), with_clearings(short, [(0, 180), (0, 120), (0, 180)]))
  expect report == rehearse(example(), with_clearings(short, [(0, 120), (0, 180)]))
  expect report.floods == [] and blockages(report, 0, [179, 180]) == [8, 0, 16]
}

test "a clearing drains the pond past the house below it" {
  expect depths(rehearse(example(), big)) == [985, 685, 285, 0, 6]
  expect depths(rehearse(example(), with_clearings(big, [(0, 180)]))) == [929, 629, 229, 0, 12]
}

test "a clearing takes away what blocked the culvert on the map" {
  expect rehearse(stopped_up(), with_clearings(short, [(0, 0)])) == rehearse(example(), short)

  report = rehearse(stopped_up(), with_clearings(short, [(0, 120)]))
  expect blockages(report, 0, [119, 120]) == [100, 0, 25]
  expect depths(report) == [1070, 770, 370, 0, 0]
}

test "a clearing touches no other culvert, and what's taken out doesn't float on" {
  var catchment = example()
  catchment.culverts.push(Culvert {
    ..catchment.culverts[0],
    place: at(village_beck, 780),
    blocked_percent: 10,
  })

  upper = rehearse(catchment, with_clearings(short, [(0, 120)]))
  expect upper.minutes.all(minute => minute.culverts[1].blocked_percent == 10)
  expect depths(upper) == [0, 0, 0, 0, 28]

  lower = rehearse(catchment, with_clearings(short, [(1, 120)]))
  expect lower.minutes[120..].all(minute => minute.culverts[1].blocked_percent == 0)
  expect blockages(lower, 0, []) == [38]
}

test "a trial makes the clearings both without the dams and with them" {
  storm = with_clearings(short, [(0, 120)])
  trial = try_dams(example(), storm, [example_dam(village_beck, 710)])
  expect depths(trial.before) == [0, 0, 0, 0, 0] and depths(trial.after) == [0, 0, 0, 0, 379]
  expect trial.is_any_worse_off
}

test "a plan makes each storm's own clearings" {
  threats = [Threat { ..short_threat, storm: with_clearings(short, [(0, 120)]) }, long_threat]
  head = Site { dams: [example_dam(moor_beck, 1000)], cost: 1000 }
  plan = plan_dams(example(), threats, [head], 1000)
  expect plan.harm_today == 8120 and plan.effects[0].depths.all(house => house.before_mm == 0)
  expect plan.stages == [Stage { site: 0, spent: 1000, harm_left: 2435 }]
}

test "a clearing with no culvert is refused, and in a plan that's its storm's fault" {
  stray = with_clearings(short, [(0, 120), (1, 120), (2, 120)])
  expect rehearse(example(), stray) fails :clearing_has_no_culvert(1)
  expect try_dams(example(), stray, [example_dam(moor_beck, 1000)]) fails :clearing_has_no_culvert(
    1
  )

  threats = [long, stray].map(storm => Threat { storm, weight: 1 })
  expect plan_dams(example(), threats, [], 0) fails :in_storm(1, :clearing_has_no_culvert(1))
  expect describe(:clearing_has_no_culvert(1))
    == "clearing 1 names a culvert that the map doesn't have"
}

// The short storm's minutes are 0 to 1,499.
fn some_late_minute() -> Int { each(1500, 1501, 100_000, Int.max_value()) }

test "a clearing after the end changes nothing, if it would let out less than the storm did" {
  storm = with_clearings(short, [(0, some_late_minute())])
  expect rehearse(example(), storm) == rehearse(example(), short)
  expect rehearse(stopped_up(), storm) == rehearse(stopped_up(), short)
}

test "a rehearsal ends too soon if a clearing after it would let a pond go onto a house" {
  // The pond is bigger than the example's, and Weir House is lower.
  var catchment = stopped_up()
  catchment.culverts[0].pond_m2 = 3000
  catchment.houses[4].doorstep_mm -= 200
  left = rehearse(catchment, short)
  expect depths(left)[4] == 0 and not left.ended_too_soon

  followed = with_clearings(Storm { ..short, minutes_after: 1800 }, [(0, 1500)])
  whole = rehearse(catchment, followed)
  expect depths(whole)[4] > 0 and not whole.ended_too_soon

  storm = with_clearings(short, [(0, some_late_minute())])
  expect rehearse(catchment, storm) == Report { ..left, ended_too_soon: true }
  expect plan_dams(catchment, [Threat { storm, weight: 1 }], [], 0) fails :storm_ends_too_soon(0)
}

test "a plan can be made with a rota that goes on all year" {
  hourly = List.filled_by(365 * 24, hour => (0, hour * 60))
  head = Site { dams: [example_dam(moor_beck, 1000)], cost: 1000 }
  year = Threat { storm: with_clearings(big, hourly), weight: 1 }
  day = Threat { storm: with_clearings(big, hourly[..25]), weight: 1 }
  plan = plan_dams(example(), [year], [head], 1000)
  expect plan == plan_dams(example(), [day], [head], 1000) and plan.stages.size == 1
}
