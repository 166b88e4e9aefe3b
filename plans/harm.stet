// What a plan's storms do to the houses, and how much harm that comes to.

import /claims/promises { are_outcomes, harm_in, is_first_worse_off, is_none_worse_off }
import /interface/catchment { Catchment }
import /interface/plan { Threat, WorseOff }
import /interface/units { Depth, Harm, Weight }
import /water/floods { greatest_depths }
import /water/rehearsal { run_rehearsal }

// All that a plan keeps of one storm's rehearsal.
pub data Outcome { weight: Weight, depths_mm: List<Depth>, ended_too_soon: Bool }

// Rehearses each storm, or returns none if a rehearsal is refused.
pub fn rehearse_all(catchment: Catchment, threats: [Threat]) -> List<Outcome>? {
  claim if result is some(all) { are_outcomes(all, catchment, threats) }

  var outcomes = List<Outcome>()
  for threat in threats {
    report = run_rehearsal(catchment, threat.storm) catch _ { return none }
    outcomes.push(Outcome {
      weight: threat.weight,
      depths_mm: greatest_depths(catchment.houses.size, report.floods),
      ended_too_soon: report.ended_too_soon,
    })
  }

  outcomes
}

// The first inch does much of the damage, so a flooded house counts for this much more than its
// depth.
const first_inch_mm = 300

// Returns the harm of some storms, or none if it's too great to count.
pub fn harm_of(outcomes: [Outcome]) -> Harm? {
  claim if result is some(total) {
    total == harm_in(outcomes)
  } else {
    harm_in(outcomes) > Int.max_value()
  }

  var harm = i128(0)
  for outcome in outcomes {
    for depth in outcome.depths_mm {
      if depth > 0 { harm += (i128(depth) + first_inch_mm) * outcome.weight }
    }
  }

  Harm.of(harm)
}

// Returns the first storm in which a house is deeper than it is today, with its first such house.
pub fn first_worse_off(today: [Outcome], dammed: [Outcome]) -> WorseOff? {
  claim if result is some(worse) {
    is_first_worse_off(worse, today, dammed)
  } else {
    is_none_worse_off(today, dammed)
  }

  for storm, outcome in dammed {
    for house, depth in outcome.depths_mm {
      by_mm = depth - today[storm].depths_mm[house]
      if by_mm > 0 { return WorseOff { storm, house, by_mm } }
    }
  }

  none
}
