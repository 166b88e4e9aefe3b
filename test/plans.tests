// Plans for the valley of examples/wardens.c, with the wardens' own storms, sites and answers.

import /interface/catchment { Catchment, Dam }
import /interface/plan { Plan, Reason, Site, Threat, WorseOff }
import /interface/report { Depths }
import /test/support/example {
  big_threat, example, example_dam, long_threat, mill_sike, moor_beck, short_threat, village_beck,
  wardens_storm,
}
import /test/support/readings { reasons }
import /valley { plan_dams }

const mid_dam = example_dam(moor_beck, 3000)
const head = Site { dams: [example_dam(moor_beck, 1000)], cost: 1000 }
const mid = Site { dams: [mid_dam], cost: 1000 }

const tall = Site {
  dams: [Dam { ..mid_dam, crest_mm: 2200, span_mm: 15_000, pond_m2: 8000 }],
  cost: 5000,
}

const flight = Site {
  dams: [mid_dam, example_dam(moor_beck, 3200), example_dam(moor_beck, 3400)],
  cost: 2400,
}

const tight = Site {
  dams: [Dam { ..mid_dam, gap_mm: 0, crest_mm: 3000, leak_percent: 0, pond_m2: 20_000 }],
  cost: 1000,
}

const mill = Site { dams: [example_dam(mill_sike, 900)], cost: 300 }
const weir = Site { dams: [example_dam(village_beck, 710)], cost: 100 }

const high = Site {
  dams: [Dam { ..example_dam(village_beck, 300), gap_mm: 5000, crest_mm: 6000 }],
  cost: 1,
}

// Each is a site, the money spent so far and the harm that's left.
fn stages(plan: Plan) -> List<(Int, Int, Int)> {
  plan.stages.map(stage => (Int(stage.site), Int(stage.spent), Int(stage.harm_left)))
}

fn weir_house_worse(storm: Int, by_mm: Int) -> Reason {
  :leaves_worse_off(WorseOff { storm, house: 4, by_mm })
}

fn depths_after(plan: Plan) -> List<List<Int>> {
  plan.effects.map(effect => effect.depths.map(house => Int(house.after_mm)))
}

test "a site that's passed over at first is chosen once it's safe, and a tie keeps the first way" {
  set_time_limit(120s)
  plan = plan_dams(
    example(),
    [short_threat, big_threat, long_threat],
    [mid, mill, weir, head, tall],
    2300,
  )
  expect plan.harm_today == 23_602
  expect stages(plan) == [(3, 1000, 12_075), (1, 1300, 8892), (0, 2300, 5350)]
  expect reasons(plan.passed_over) == [(2, weir_house_worse(0, 223)), (4, :overlaps(0))]
  expect plan.effects.map(effect => effect.depths.map(house => Int(house.before_mm)))
    == [[308, 8, 0, 0, 0], [985, 685, 285, 0, 6], [662, 362, 0, 0, 0]]
  expect depths_after(plan) == [[0, 0, 0, 0, 0], [925, 625, 225, 0, 0], [0, 0, 0, 0, 0]]
  expect plan.effects.map(effect => effect.peak_change) == [-43_213, -54_417, -2043]
  expect plan.effects.all(effect => effect.coincidences == [])
}

test "with a pound less, the second way leaves less harm and is kept" {
  set_time_limit(120s)
  plan = plan_dams(
    example(),
    [short_threat, big_threat, long_threat],
    [mid, mill, weir, head, tall],
    2299,
  )
  expect stages(plan) == [(3, 1000, 12_075), (0, 2000, 8752)]
  expect reasons(plan.passed_over)
    == [(1, :costs_too_much(3402)), (2, weir_house_worse(0, 217)), (4, :overlaps(0))]
}

test "a site that raises the village's peak is chosen if it helps the houses" {
  plan = plan_dams(example(), [short_threat, long_threat], [mill], 300)
  expect plan.harm_today == 17_280 and stages(plan) == [(0, 300, 7335)]
  expect plan.effects[0].peak_change == 9885
  [pair] = plan.effects[0].coincidences else panic("there's one coincidence")
  expect (pair.slowed, pair.other, pair.minute) == (mill_sike, moor_beck, 95)
  expect (pair.liters_before, pair.liters_after) == (88_121, 157_921)
}

test "a site that lowers the harm isn't chosen if one house is 3 mm worse off in one storm" {
  plan = plan_dams(example(), [short_threat, big_threat, long_threat], [mill], 300)
  expect stages(plan) == [] and reasons(plan.passed_over) == [(0, weir_house_worse(1, 3))]
}

test "rival designs for a chosen site are passed over" {
  set_time_limit(120s)
  enough = plan_dams(example(), [short_threat], [mid, flight, mid, high], 2400)
  expect enough.harm_today == 9160 and stages(enough) == [(1, 2400, 0)]
  expect reasons(enough.passed_over) == [(0, :overlaps(1)), (2, :overlaps(1)), (3, :lowers_no_harm)]

  less = plan_dams(example(), [short_threat], [mid, flight, mid, high], 2399)
  expect stages(less) == [(0, 1000, 5010)]
  expect reasons(less.passed_over) == [(1, :overlaps(0)), (2, :overlaps(0)), (3, :lowers_no_harm)]
}

test "of two sites that would leave no harm, the cheaper is chosen" {
  expect stages(plan_dams(example(), [short_threat], [tall, flight], 9000)) == [(1, 2400, 0)]
}

test "a dam whose pond is still filling is only chosen if the storm is followed for longer" {
  set_time_limit(120s)
  plan = plan_dams(example(), [short_threat], [tight], 1000)
  expect stages(plan) == [] and reasons(plan.passed_over) == [(0, :ends_too_soon(0))]

  followed = Threat { ..short_threat, storm: wardens_storm([22], minutes_after: 14_400) }
  expect stages(plan_dams(example(), [followed], [tight], 1000)) == [(0, 1000, 0)]
}

test "nothing is chosen if there's no harm, no money or no site" {
  light =
    plan_dams(example(), [Threat { storm: wardens_storm([12]), weight: 1 }], [head, mill], 9000)
  expect light.harm_today == 0 and stages(light) == []
  expect reasons(light.passed_over) == [(0, :lowers_no_harm), (1, :lowers_no_harm)]

  poor = plan_dams(example(), [short_threat], [head], 0)
  expect stages(poor) == [] and reasons(poor.passed_over) == [(0, :costs_too_much(5080))]

  bare = plan_dams(example(), [short_threat], [], 9000)
  expect bare.harm_today == 9160 and stages(bare) == [] and reasons(bare.passed_over) == []
  expect bare.effects[0].depths
    == [308, 8, 0, 0, 0].map(mm => Depths { before_mm: mm, after_mm: mm })
  expect bare.effects[0].peak_change == 0
}

test "a plan is refused for a storm or a site, even with no money" {
  cut_short = Threat { ..short_threat, storm: wardens_storm([22], minutes_after: 60) }
  expect plan_dams(example(), [big_threat, cut_short], [], 0) fails :storm_ends_too_soon(1)
  expect plan_dams(
    example(),
    [short_threat, Threat { storm: wardens_storm([]), weight: 1 }],
    [],
    0,
  ) fails :in_storm(1, :no_readings)
  expect plan_dams(example(), [], [head], 0) fails :no_storms
  expect plan_dams(
    example(),
    [short_threat],
    [head, Site { dams: [], cost: 1 }],
    0,
  ) fails :site_has_no_dams(1)

  beyond = Site { dams: [example_dam(moor_beck, 7001)], cost: 1 }
  expect plan_dams(example(), [short_threat], [head, beyond], 0) fails :in_site(1, :dam_off_map(0))

  dammed = Catchment { ..example(), dams: [example_dam(moor_beck, 3001)] }
  expect plan_dams(dammed, [short_threat], [head, mid], 0) fails :in_site(1, :dams_overlap(0, 1))
}
