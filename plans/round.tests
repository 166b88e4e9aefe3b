import /interface/catchment { House }
import /interface/plan { Threat, WorseOff }
import /test/support/readings { reasons }
import /test/support/samples { at, log_dam, one_beck, shower }

// Twenty minutes of rain flood the house at the foot of the beck. The other is beside a place for a
// pond, and stays dry without one.
fn brief_of(sites: [Site], budget: Int) -> Brief {
  catchment = Catchment {
    ..one_beck(),
    houses: [
      House { beside: at(0, 1000), doorstep_mm: 100 },
      House { beside: at(0, 800), doorstep_mm: 2550 },
    ],
  }

  storm = shower(2000, minutes: 20, minutes_after: 120)
  Brief.new(catchment, [Threat { storm, weight: 1 }], sites, budget)
}

fn site_at(meters: [Int], cost: Int = 10) -> Site {
  Site { dams: meters.map(m => Dam { ..log_dam(at(0, m)), pond_m2: 1000 }), cost }
}

test "a site is offered if it helps and can be paid for, and otherwise has a reason" {
  beside_house = Dam { ..log_dam(at(0, 800)), gap_mm: 50, pond_m2: 500 }
  tight = Dam { ..log_dam(at(0, 300)), gap_mm: 0, leak_percent: 0, pond_m2: 20_000 }
  high = Dam { ..log_dam(at(0, 300)), gap_mm: 5000, crest_mm: 6000 }
  sites = [
    site_at([100]),
    Site { dams: [beside_house], cost: 99 },
    Site { dams: [tight], cost: 99 },
    Site { dams: [high], cost: 99 },
    site_at([100], 11),
  ]
  round = Round.new(brief_of(sites, budget: 10), [])
  expect round.offers.map(offer => Int(offer.site)) == [0]
  expect reasons(round.passed_over)[0]
    is (1, :leaves_worse_off(WorseOff { storm: 0, house: 1, .. }))
  expect reasons(round.passed_over)[1..] == [
    (2, :ends_too_soon(0)),
    (3, :lowers_no_harm),
    (4, :costs_too_much(round.offers[0].harm_off)),
  ]
}

test "choosing a site spends its cost and takes off its harm, and it isn't tried again" {
  brief = brief_of([site_at([100]), site_at([300], 7)], budget: 17)
  first = Round.new(brief, [])
  second = first.choose(brief, first.offers[1])
  left = brief.harm_today - first.offers[1].harm_off
  expect second.stages == [Stage { site: 1, spent: 7, harm_left: left }]
  expect second.offers.map(offer => Int(offer.site)) == [0] and second.passed_over == []

  last = second.choose(brief, second.offers[0])
  expect last.stages[1] == Stage { site: 0, spent: 17, harm_left: left - second.offers[0].harm_off }
  expect last.offers == [] and last.passed_over == []
}

test "a site that overlaps two names the one that was chosen first, and not the first listed" {
  brief = brief_of([site_at([100]), site_at([300]), site_at([101, 301])], budget: 20)
  first = Round.new(brief, [])
  second = first.choose(brief, first.offers[1])
  expect reasons(second.choose(brief, second.offers[0]).passed_over) == [(2, :overlaps(1))]
}
