// What it means for a plan to keep its promises, and for its reasons and refusals to be true.

import /interface/catchment { Catchment, Dam, Stream }
import /interface/plan { PassedOver, Reason, Site, Stage, Threat, WorseOff }
import /interface/storm { Storm }
import /interface/units { Index }
import /plans/brief { Brief, PlanProblem }
import /plans/harm { Outcome, rehearse_all }
import /plans/round { rehearse_with }
import /water/rehearsal { run_rehearsal }
import ./apart { ponds_overlap }
import ./doorsteps { depth_at, is_greatest_depth }
import ./sense {
  dams_make_sense, is_map_problem, is_storm_problem, map_makes_sense, storm_makes_sense,
}

// Whether an outcome is what a rehearsal of that storm on that map gives.
spec fn is_outcome(outcome: Outcome, map: Catchment, threat: Threat) -> Bool {
  run_rehearsal(map, threat.storm) returns report
    and outcome.weight == threat.weight
    and outcome.ended_too_soon == report.ended_too_soon
    and outcome.depths_mm.size == map.houses.size
    and every house, depth in outcome.depths_mm {
      is_greatest_depth(depth, map.houses, house, report.minutes)
    }
}

pub spec fn are_outcomes(outcomes: [Outcome], map: Catchment, threats: [Threat]) -> Bool {
  outcomes.size == threats.size
    and every i, outcome in outcomes { is_outcome(outcome, map, threats[i]) }
}

pub spec fn harm_in(outcomes: [Outcome]) -> Int {
  outcomes.sum(outcome => outcome.depths_mm.sum(depth => harm_to_house(depth, outcome.weight)))
}

spec fn harm_to_house(depth: Int, weight: Int) -> Int {
  if depth > 0 { (depth + 300) * weight } else { 0 }
}

spec fn depth_in(outcomes: [Outcome], storm: Int, house: Int) -> Int {
  outcome = outcomes.get(storm) else return 0
  outcome.depths_mm.get(house) else 0
}

pub spec fn is_none_worse_off(today: [Outcome], dammed: [Outcome]) -> Bool {
  every storm, outcome in dammed {
    every house, depth in outcome.depths_mm { depth <= depth_in(today, storm, house) }
  }
}

pub spec fn is_first_worse_off(worse: WorseOff, today: [Outcome], dammed: [Outcome]) -> Bool {
  (storm, house) = (worse.storm, worse.house)
  worse.by_mm > 0
    and worse.by_mm == depth_in(dammed, storm, house) - depth_in(today, storm, house)
    and storm < dammed.size
    and is_none_worse_off(today, dammed[..storm])
    and every earlier in 0..house {
      depth_in(dammed, storm, earlier) <= depth_in(today, storm, earlier)
    }
}

// Whether a dam of one site overlaps a dam of another.
spec fn clash(streams: [Stream], built: [Dam], a: Site, b: Site) -> Bool {
  a.dams.any(one => b.dams.any(other => ponds_overlap(streams, built, one, other)))
}

// Whether a site overlaps that of one of some stages, once it and all of them are built.
pub spec fn clashes_with(brief: Brief, stages: [Stage], stage: Stage, site: Int) -> Bool {
  built = brief.catchment.dams + chosen_dams(brief.sites, stages) + dams_at(brief.sites, site)
  brief.sites.get(stage.site) is some(chosen)
    and brief.sites.get(site) is some(other)
    and clash(brief.catchment.streams, built, chosen, other)
}

pub spec fn cost_of(sites: [Site], site: Int) -> Int { sites.get(site)?.cost else 0 }

pub spec fn total_cost(sites: [Site], stages: [Stage]) -> Int {
  stages.sum(stage => cost_of(sites, stage.site))
}

// In a sound plan, each stage's harm is that of its own rehearsals.
pub spec fn harm_after(brief: Brief, stages: [Stage]) -> Int {
  if stages.is_empty() { harm_in(brief.today) } else { stages[stages.size - 1].harm_left }
}

// Whether a site gets past the first four reasons, and leaves this much harm.
pub spec fn helps(brief: Brief, stages: [Stage], site: Index, harm: Int) -> Bool {
  not stages.any(stage => clashes_with(brief, stages, stage, site))
    and rehearse_with(brief, stages, site) is some(dammed)
    and is_none_worse_off(brief.today, dammed)
    and not dammed.any(outcome => outcome.ended_too_soon)
    and harm == harm_in(dammed)
    and harm < harm_after(brief, stages)
}

// Whether a reason is true of a site, together with some stages, and no earlier reason is.
pub spec fn is_true_reason(reason: Reason, brief: Brief, stages: [Stage], site: Index) -> Bool {
  if stages.first_where(stage => clashes_with(brief, stages, stage, site)) is some(stage) {
    return reason is :overlaps(other) and other == stage.site
  }

  dammed = rehearse_with(brief, stages, site) else return false
  is_safe = is_none_worse_off(brief.today, dammed)
  too_soon = dammed.find_where(outcome => outcome.ended_too_soon)
  match reason {
    :overlaps(_) => false
    :leaves_worse_off(worse) => is_first_worse_off(worse, brief.today, dammed)
    :ends_too_soon(storm) => is_safe and too_soon is some(first) and storm == first
    :lowers_no_harm => is_safe and too_soon is none and harm_in(dammed) >= harm_after(brief, stages)
    :costs_too_much(harm_off) => helps(brief, stages, site, harm_after(brief, stages) - harm_off)
      and total_cost(brief.sites, stages) + cost_of(brief.sites, site) > brief.budget
  }
}

// Whether a stage can follow some others, and has the true figures.
spec fn can_follow(stage: Stage, brief: Brief, earlier: [Stage]) -> Bool {
  stage.site < brief.sites.size
    and not earlier.any(other => other.site == stage.site)
    and helps(brief, earlier, stage.site, stage.harm_left)
    and stage.spent == total_cost(brief.sites, earlier) + cost_of(brief.sites, stage.site)
    and stage.spent <= brief.budget
}

pub spec fn are_sound(stages: [Stage], brief: Brief) -> Bool {
  every k, stage in stages { can_follow(stage, brief, stages[..k]) }
}

// Whether each site is either chosen once, or passed over once for a true reason.
pub spec fn accounts_for_sites(stages: [Stage], passed_over: [PassedOver], brief: Brief) -> Bool {
  passed_over.all(
    passed => passed.site < brief.sites.size
      and is_true_reason(passed.reason, brief, stages, passed.site)
  )
    and every site in 0..brief.sites.size {
      stages.count(stage => stage.site == site) + passed_over.count(passed => passed.site == site)
        == 1
    }
}

// Whether each storm could be rehearsed, and each site tried.
pub spec fn can_be_planned(map: Catchment, threats: [Threat], sites: [Site]) -> Bool {
  map_makes_sense(map)
    and threats.size > 0
    and threats.all(threat => storm_makes_sense(threat.storm, map))
    and sites.all(site => site.dams.size > 0 and dams_make_sense(map.streams, map.dams + site.dams))
}

// Whether the thing that a PlanProblem names has the fault that it says.
pub spec fn is_plan_problem(
  problem: PlanProblem,
  map: Catchment,
  threats: [Threat],
  sites: [Site],
) -> Bool {
  match problem {
    :in_map(fault) => is_map_problem(fault, map)
    :in_storm(i, fault) =>
      threats.get(i) is some(threat) and is_storm_problem(fault, threat.storm, map)
    :in_site(i, fault) => map_makes_sense(map)
      and sites.get(i) is some(site)
      and is_map_problem(fault, map.with_dams(site.dams))
    :no_storms => threats.is_empty()
    :site_has_no_dams(i) => sites.get(i) is some(site) and site.dams.is_empty()
    :storm_ends_too_soon(i) => threats.get(i) is some(threat)
      and run_rehearsal(map, threat.storm) returns report
      and report.ended_too_soon
    :too_much_harm => rehearse_all(map, threats) is some(today) and harm_in(today) > Int.max_value()
  }
}

// The chosen sites' dams, in the order that they were chosen.
pub spec fn chosen_dams(sites: [Site], stages: [Stage]) -> [Dam] {
  stages.flat_map(stage => dams_at(sites, stage.site))
}

pub spec fn dams_at(sites: [Site], site: Int) -> [Dam] {
  if 0 <= site < sites.size { sites[site].dams } else { [] }
}

// Whether a map is today's, with some more dams.
pub spec fn is_built(map: Catchment, today: Catchment, dams: [Dam]) -> Bool {
  map.dams == today.dams + dams and map == Catchment { ..today, dams: map.dams }
}

// Whether a storm can be followed to its worst on both maps, and whenever it's over a doorstep on
// the second, it's at least as high there at some time on the first.
spec fn spares_every_house(today: Catchment, map: Catchment, storm: Storm) -> Bool {
  run_rehearsal(today, storm) returns before
    and run_rehearsal(map, storm) returns after
    and not (before.ended_too_soon or after.ended_too_soon)
    and every house in 0..today.houses.size {
      every minute in after.minutes {
        if depth_at(today.houses, house, minute) > 0 {
          before.minutes.any(
            other => depth_at(today.houses, house, other) >= depth_at(today.houses, house, minute)
          )
        }
      }
    }
}

// Whether the wardens could stop after any stage, and leave no house worse off in any storm.
pub spec fn is_safe_at_every_stage(
  stages: [Stage],
  today: Catchment,
  threats: [Threat],
  sites: [Site],
) -> Bool {
  every k in 0..stages.size {
    every map: Catchment {
      if is_built(map, today, chosen_dams(sites, stages[..=k])) {
        threats.all(threat => spares_every_house(today, map, threat.storm))
      }
    }
  }
}

pub proof fn sound_stages_are_safe(stages: [Stage], brief: Brief) {
  require are_sound(stages, brief)
  claim is_safe_at_every_stage(stages, brief.catchment, brief.threats, brief.sites)

  prove every k in 0..stages.size {
    every map: Catchment {
      if is_built(map, brief.catchment, chosen_dams(brief.sites, stages[..=k])) {
        brief.threats.all(threat => spares_every_house(brief.catchment, map, threat.storm))
      }
    }
  } by {
    if rehearse_with(brief, stages[..k], stages[k].site) is some(dammed) {
      no_deeper_is_spared(brief, map, dammed)
    }
  }
}

proof fn no_deeper_is_spared(brief: Brief, map: Catchment, dammed: [Outcome]) {
  require map.houses == brief.catchment.houses and are_outcomes(dammed, map, brief.threats)
  require is_none_worse_off(brief.today, dammed)
    and not dammed.any(outcome => outcome.ended_too_soon)
  claim brief.threats.all(threat => spares_every_house(brief.catchment, map, threat.storm))
}
