// Short streams that are nearly level.

import /model/catchment { Catchment, Stream }
import /model/plan { PassedOver, Site, Threat, WorseOff }
import /model/samples { at }
import /valley { plan_dams, rehearse }
import ./example { big, example, example_dam, expect_depths_about, short, village_beck }

// The example's valley, where Village Beck falls just a millimeter in some meters from 720 on.
fn with_level_stretch(length_m: Int) -> Catchment {
  var catchment = example()
  whole = catchment.streams.remove(village_beck)
  catchment.streams.extend([
    Stream { ..whole, length_m: 720, foot_mm: 100_600, joins: at(3, 0) },
    Stream { ..whole, length_m, top_mm: 100_600, foot_mm: 100_599, joins: at(4, 0) },
    Stream { ..whole, length_m: 80 - length_m, top_mm: 100_599 },
  ])

  catchment
}

test "a few level meters of beck don't flood the house above them" {
  catchment = with_level_stretch(each(10, 20))
  expect_depths_about(rehearse(catchment, short), [308, 8, 0, 0, 0])
  expect_depths_about(rehearse(catchment, big), [985, 685, 285, 0, 6])
}

test "nor do they hide that a dam would flood it" {
  site = Site { dams: [example_dam(village_beck, 710)], cost: 1000 }
  plan = plan_dams(with_level_stretch(10), [Threat { storm: short, weight: 10 }], [site], 1000)
  expect plan.stages == []
  expect plan.passed_over
      is [PassedOver { site: 0, reason: :leaves_worse_off(WorseOff { storm: 0, house: 4, by_mm }) }]
    and 369 <= by_mm <= 373
}
