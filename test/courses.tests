// Dams that are entered as courses, in the valley of examples/wardens.c and in made-up ones.

import random
import /interface/catchment { Catchment, Dam }
import /interface/plan { PassedOver, Plan, Site, Stage, Threat }
import /interface/report { Minute, Ponding, Report }
import /interface/storm { Storm }
import /test/support/example {
  big_threat, example, example_dam, long, long_threat, moor_beck, short, short_threat,
}
import /test/support/generators { Parts, Weather, any_storm, any_valley, some_storm, some_valley }
import /test/support/readings { depths }
import /valley { describe_plan_problem, plan_dams, rehearse, try_dams }

fn course(gap_mm: Int, crest_mm: Int) -> Dam {
  Dam { ..example_dam(moor_beck, 3000), gap_mm, crest_mm }
}

fn built(dams: [Dam]) -> Catchment { example().with_dams(dams) }

test "a dam floods the same houses in two courses, in either order, or in ten" {
  two: List<Dam> = [course(350, 900), course(900, 1500)]
  ten = List.filled_by(10, i => course(350 + 115 * i, 465 + 115 * i))
  catchment = built([two, two.reversed(), ten][each(0..3)])
  expect depths(rehearse(catchment, short)) == [201, 0, 0, 0, 0]
  expect depths(rehearse(catchment, long)) == [609, 309, 0, 0, 0]
}

test "a proposed course raises a built dam, and has its own part of the pond" {
  trial = try_dams(built([course(350, 1500)]), short, [course(1500, 2200)])
  expect depths(trial.before)[0] == 201 and depths(trial.after)[0] == 43

  // The bed is at 154,000, so the pond is 128 mm over the upper crest.
  expect trial.after.minutes[139].dams == [
    Ponding { held: 4_025_000, level_mm: 156_328, is_overtopped: true },
    Ponding { held: 2_898_436, level_mm: 156_328, is_overtopped: true },
  ]
}

test "a course that the pond hasn't reached holds nothing, and has no level" {
  expect rehearse(built([course(350, 1500), course(1500, 2200)]), short).minutes[80].dams == [
    Ponding { held: 2_998_902, level_mm: 155_206, is_overtopped: false },
    Ponding { held: 0, level_mm: none, is_overtopped: false },
  ]
}

// Each site costs 1,000 pounds.
fn plan_of(catchment: Catchment, threats: [Threat], dams: [Dam], budget: Int) -> Plan {
  plan_dams(catchment, threats, dams.map(dam => Site { dams: [dam], cost: 1000 }), budget)
}

test "a plan raises a built dam" {
  threats = [short_threat, big_threat, long_threat]
  plan = plan_of(built([course(350, 1500)]), threats, [course(1500, 2200)], 1000)
  expect plan.harm_today == 18_172
  expect plan.stages == [Stage { site: 0, spent: 1000, harm_left: 8876 }]
}

test "two more courses on a built dam have to be offered as one site" {
  catchment = built([course(350, 1500)])
  courses: List<Dam> = [course(1500, 1850), course(1850, 2200)]
  singly = courses.map(dam => Site { dams: [dam], cost: 500 })
  expect plan_dams(catchment, [short_threat], singly, 1000) fails problem
    and describe_plan_problem(problem)
      == "with site 1, dams 0 and 1 are so close that their ponds overlap"

  plan = plan_dams(catchment, [short_threat], [Site { dams: courses, cost: 1000 }], 1000)
  expect plan.harm_today == 5010
  expect plan.stages == [Stage { site: 0, spent: 1000, harm_left: 3430 }]
}

test "any other dam at the same place overlaps, even if the two share no height" {
  next = course(900, 1500)
  other = each(
    course(1000, 1500),
    course(800, 1500),
    Dam { ..next, span_mm: 9000 },
    Dam { ..next, leak_percent: 5 },
    Dam { ..next, pond_m2: 3501 },
  )

  expect try_dams(built([course(350, 900)]), short, [other]) fails :dams_overlap(0, 1)
}

test "a plan passes over timbers that would hang above a chosen dam" {
  plan = plan_of(example(), [short_threat], [course(350, 1500), course(1600, 2200)], 2000)
  expect plan.stages.map(stage => Int(stage.site)) == [0]
  expect plan.passed_over == [PassedOver { site: 1, reason: :overlaps(0) }]
}

test "a proposed course can't fill a gap in the map's own dam, which has no report without it" {
  gapped = built([course(350, 700), course(900, 1500)])
  expect try_dams(gapped, short, [course(700, 900)]) fails :dams_overlap(0, 1)
}

test "a plan builds a course once those between it and the first are chosen" {
  set_time_limit(120s)
  courses = [course(1500, 2200), course(1400, 1500), course(350, 1400)]
  plan = plan_of(example(), [short_threat], courses, 3000)
  expect plan.stages.map(stage => Int(stage.site)) == [2, 1, 0]
  expect plan.effects[0].depths[0].after_mm == 43
}

// Cuts each dam at up to four heights, and returns the courses in no order, each with the position
// of its dam.
fn divided(dams: [Dam], edit rng: random.Rng) -> List<(Int, Dam)> {
  var courses = List<(Int, Dam)>()
  for i, dam in dams {
    var heights = List.filled_by(4, _ => dam.gap_mm + rng.below(dam.crest_mm - dam.gap_mm))
    heights.extend([dam.gap_mm, dam.crest_mm])
    heights.sort()
    heights.dedup()
    for k in 1..heights.size {
      var course = Dam { ..dam, gap_mm: heights[k - 1], crest_mm: heights[k] }
      if dam.place.meters <= 1 { course.place.meters = rng.below(2) }
      courses.push((i, course))
    }
  }

  rng.shuffle(edit courses)
  courses
}

fn without_dams(report: Report) -> Report {
  Report { ..report, minutes: report.minutes.map(minute => Minute { ..minute, dams: [] }) }
}

// What a course reports of its dam's pond. A millimeter is a liter on each square meter.
fn plain_part(course: Dam, dam: Dam, pond: Ponding) -> Ponding {
  (floor, brim) =
    ((course.gap_mm - dam.gap_mm) * dam.pond_m2, (course.crest_mm - dam.gap_mm) * dam.pond_m2)

  is_top = course.crest_mm == dam.crest_mm
  held = pond.held.clamp(floor, if is_top { Int.max_value() } else { brim }) - floor
  Ponding {
    held,
    level_mm: if held > 0 { pond.level_mm } else { none },
    is_overtopped: if is_top { pond.is_overtopped } else { pond.held > brim },
  }
}

fn expect_the_same_in_courses(map: Catchment, storm: Storm, edit rng: random.Rng) {
  courses = divided(map.dams, edit rng)
  undammed = Catchment { ..map, dams: [] }
  whole = try_dams(undammed, storm, map.dams)
  trial = try_dams(undammed, storm, courses.map(((_, course)) => course))
  expect without_dams(trial.after) == without_dams(whole.after)
  expect trial.coincidences == whole.coincidences
  for m, minute in trial.after.minutes {
    ponds = whole.after.minutes[m].dams
    expect minute.dams == courses.map(((i, course)) => plain_part(course, map.dams[i], ponds[i]))
  }
}

test "however dams are divided, the valley has the same flood, and the courses share each pond" {
  var rng = random.new(each(0..60))
  (map, storm) = (some_valley(edit rng), some_storm(edit rng))
  expect_the_same_in_courses(map, storm, edit rng)
}

test "that's so of any valley" (parts: Parts, weather: Weather, seed: u32) {
  var rng = random.new(seed)
  expect_the_same_in_courses(any_valley(parts), any_storm(weather), edit rng)
}
