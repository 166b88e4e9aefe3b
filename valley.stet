// Routes rain through soil, streams and leaky timber dams to a village.

import ./checks/checks { Problem, check_catchment, check_storm }
import ./claims/apart { no_two_overlap }
import ./claims/meetings { is_held_back, meeting, piles_onto }
import ./claims/promises {
  accounts_for_sites, are_sound, can_be_planned, chosen_dams, is_plan_problem,
  is_safe_at_every_stage, sound_stages_are_safe, total_cost,
}
import ./claims/replay { agree_until, replays_alike }
import ./claims/reports { keeps_the_rules }
import ./claims/sense { is_fair_refusal, makes_sense, map_makes_sense }
import ./claims/trials {
  admits_a_newly_flooded_house, admits_a_worse_flood, blames_no_old_meeting, blames_only_real_rises,
  compares_the_houses, explains_a_worse_flood, lists_the_coincidences,
}
import ./interface/catchment { Catchment, Dam }
import ./interface/plan { Effect, Plan, Site, Threat }
import ./interface/report { Report, Trial }
import ./interface/storm { Storm }
import ./interface/units { Pounds }
import ./plans/brief { Brief, PlanProblem }
import ./plans/choosing { choose_sites }
import ./plans/round { dams_of }
import ./water/coincidences { find_coincidences, slowed_tributaries }
import ./water/floods { compare_depths }
import ./water/network { Network }
import ./water/rehearsal { report_on, run_rehearsal }

// Runs a storm over the map, a minute at a time.
export fn rehearse(catchment: Catchment, storm: Storm) -> Report fails Problem {
  claim if succeeds { keeps_the_rules(result, catchment, storm) }
  claim if succeeds { makes_sense(catchment, storm) }
  claim if fails problem { is_fair_refusal(problem, catchment, storm) }

  // What a plan promises of `run_rehearsal` is therefore true of this too.
  claim if run_rehearsal(catchment, storm) returns report { succeeds and result == report }

  run_rehearsal(catchment, storm)
}

// A clearing changes nothing in any earlier minute. Nor do the clearings' order and repeats change
// any minute, since two such storms agree until the end.
pub proof fn clearings_change_no_earlier_minute(catchment: Catchment, a: Storm, b: Storm, m: Size) {
  require agree_until(a, b, m + 1)
  claim if rehearse(catchment, a) returns one and rehearse(catchment, b) returns other {
    one.minutes.get(m) == other.minutes.get(m)
  }

  if map_makes_sense(catchment) {
    if Network.new(catchment) returns network { replays_alike(catchment, network, a, b, m) }
  }
}

// Runs a storm over the map as it is, and again with the proposed dams, and compares the two. The
// proposed dams are numbered after the map's own, in the second report and in a Problem.
export fn try_dams(catchment: Catchment, storm: Storm, proposed: [Dam]) -> Trial fails Problem {
  claim if succeeds {
    keeps_the_rules(result.before, catchment, storm)
      and keeps_the_rules(result.after, catchment.with_dams(proposed), storm)
      and result.peak_change == result.after.peak.flow.liters - result.before.peak.flow.liters
  }

  claim if succeeds {
    lists_the_coincidences(result, catchment.with_dams(proposed), catchment.dams.size)
  }

  claim if succeeds {
    admits_a_worse_flood(result) and blames_only_real_rises(result)
  }

  claim if succeeds { blames_no_old_meeting(result) }
  claim if succeeds { compares_the_houses(result, catchment.houses) }
  claim if succeeds { admits_a_newly_flooded_house(result, catchment.houses) }

  claim if succeeds {
    explains_a_worse_flood(result, catchment.with_dams(proposed), catchment.dams.size)
  }

  claim if succeeds { makes_sense(catchment.with_dams(proposed), storm) }

  // The map has to make sense without the proposed dams too, so they can't fill a gap in its own.
  claim if fails problem {
    is_fair_refusal(problem, catchment.with_dams(proposed), storm)
      or (problem is :dams_overlap(_, _) and is_fair_refusal(problem, catchment, storm))
  }

  // What's proposed makes no difference to the report without it.
  claim if succeeds { result.before == rehearse(catchment, storm) }

  dammed = catchment.with_dams(proposed)
  check_catchment(dammed)
  check_storm(storm, dammed)

  before = rehearse(catchment, storm)
  network = Network.new(dammed)
  after = report_on(dammed, network, storm)
  is_slowed = slowed_tributaries(dammed, network, after, first_new_dam: catchment.dams.size)
  depths = compare_depths(catchment.houses.size, before.floods, after.floods)
  trial = Trial {
    peak_change: after.peak.flow.liters - before.peak.flow.liters,
    coincidences: find_coincidences(before, after, is_slowed),
    is_any_worse_off: depths.any(house => house.after_mm > house.before_mm),
    depths,
    before,
    after,
  }

  // Without these steps, the claims about houses and coincidences take a long search.
  prove compares_the_houses(trial, catchment.houses)
  prove every pair in trial.coincidences {
    is_held_back(dammed, trial.after, catchment.dams.size, pair.slowed)
  }

  prove lists_the_coincidences(trial, dammed, catchment.dams.size)

  // The rule for coincidences takes in every pair that piles up at a raised peak.
  prove every slowed in 0..trial.after.tributary_peaks.size {
    every other in 0..trial.after.tributary_peaks.size {
      if trial.peak_change > 0 and piles_onto(trial.before, trial.after, slowed, other) {
        meeting(trial.before, trial.after, slowed, other) is not none
      }
    }
  }

  trial
}

// Chooses which sites to build with a budget, and in what order, so that no house is ever worse off
// on the way. It rehearses every storm for every site in each round, so it can take minutes. Some
// other mix of sites may do better.
export fn plan_dams(catchment: Catchment, threats: [Threat], sites: [Site], budget: Pounds) -> Plan
    fails PlanProblem {
  claim if succeeds {
    Brief.new(catchment, threats, sites, budget) returns asked
      and result.harm_today == asked.harm_today
      and are_sound(result.stages, asked)
      and accounts_for_sites(result.stages, result.passed_over, asked)
  }

  claim if succeeds {
    is_safe_at_every_stage(result.stages, catchment, threats, sites)
  }

  claim if succeeds {
    dams = catchment.dams + chosen_dams(sites, result.stages)
    no_two_overlap(catchment.streams, dams, built: dams)
  }

  claim if succeeds {
    result.effects.size == threats.size and every i, effect in result.effects {
      is_from_trial(effect, catchment, threats[i].storm, dams_of(sites, result.stages))
    }
  }

  claim if succeeds { total_cost(sites, result.stages) <= budget }
  claim if succeeds { can_be_planned(catchment, threats, sites) }
  claim if fails problem { is_plan_problem(problem, catchment, threats, sites) }

  brief = Brief.new(catchment, threats, sites, budget)
  last = choose_sites(brief)
  proof sound_stages_are_safe(last.stages, brief)
  dams = dams_of(sites, last.stages)
  Plan {
    harm_today: brief.harm_today,
    stages: last.stages,
    passed_over: last.passed_over,
    effects: threats.map(threat => effect_of(catchment, threat.storm, dams)),
  }
}

fn effect_of(catchment: Catchment, storm: Storm, chosen: [Dam]) -> Effect {
  claim is_from_trial(result, catchment, storm, chosen)
  claim no_two_overlap(catchment.streams, catchment.dams + chosen, built: catchment.dams + chosen)

  trial = try_dams(catchment, storm, chosen) catch _ { panic("these have been rehearsed already") }
  Effect { depths: trial.depths, peak_change: trial.peak_change, coincidences: trial.coincidences }
}

// Says what's wrong, in a sentence for the person who entered the map.
export fn describe(problem: Problem) -> Text { "{problem}" }

// The same, for a plan that was refused.
export fn describe_plan_problem(problem: PlanProblem) -> Text { "{problem}" }

spec fn is_from_trial(effect: Effect, catchment: Catchment, storm: Storm, dams: [Dam]) -> Bool {
  try_dams(catchment, storm, dams) returns trial
    and effect.depths == trial.depths
    and effect.peak_change == trial.peak_change
    and effect.coincidences == trial.coincidences
}
