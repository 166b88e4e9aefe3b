// What a plan is asked to work with, once it has been checked.

import /checks/checks { Problem, check_catchment, check_storm }
import /claims/promises { are_outcomes, can_be_planned, harm_in, is_plan_problem }
import /interface/catchment { Catchment }
import /interface/plan { Site, Threat }
import /interface/units { Harm, Index, Pounds }
import ./harm { Outcome, harm_of, rehearse_all }

// Why a plan was refused. An Index is the position of the storm or the site that's at fault, and a
// Problem is what a rehearsal of that storm, or a trial of that site, gives. So a site's dams are
// numbered after the map's own. C programs know the cases by number, so a new one goes last.
pub type PlanProblem =
  | in_map(Problem)
  | in_storm(Index, Problem)
  | in_site(Index, Problem)
  | no_storms
  | site_has_no_dams(Index)
  | storm_ends_too_soon(Index)
  | too_much_harm

PlanProblem is Shown {
  fn text(self) -> Text {
    match self {
      :in_map(problem) => "{problem}"
      :in_storm(i, problem) => "in storm {i}, {problem}"
      :in_site(i, problem) => "with site {i}, {problem}"
      :no_storms => "there are no storms to plan for"
      :site_has_no_dams(i) => "site {i} has no dams"
      :storm_ends_too_soon(i) => "storm {i} ends too soon on the map as it is"
      :too_much_harm => "the storms do more harm than can be counted"
    }
  }
}

pub type Brief {
  pub readonly catchment: Catchment,
  pub readonly threats: List<Threat>,
  pub readonly sites: List<Site>,
  pub readonly budget: Pounds,
  // What the storms do on the map as it is.
  pub readonly today: List<Outcome>,
  pub readonly harm_today: Harm,
}
  claim can_be_planned(@catchment, @threats, @sites)
  claim are_outcomes(@today, @catchment, @threats) and @harm_today == harm_in(@today)
  claim not @today.any(outcome => outcome.ended_too_soon)

// Whatever can be refused without a rehearsal is looked for first, since those take time.
pub fn Brief.new(catchment: Catchment, threats: [Threat], sites: [Site], budget: Pounds) -> Brief
    fails PlanProblem {
  claim if succeeds {
    result.catchment == catchment
      and result.threats == threats
      and result.sites == sites
      and result.budget == budget
  }

  claim if fails problem { is_plan_problem(problem, catchment, threats, sites) }

  check_catchment(catchment) catch problem { fail :in_map(problem) }
  if threats.is_empty() { fail :no_storms }
  for i, threat in threats {
    check_storm(threat.storm, catchment) catch problem { fail :in_storm(i, problem) }
  }

  for i, site in sites {
    if site.dams.is_empty() { fail :site_has_no_dams(i) }
    check_catchment(catchment.with_dams(site.dams)) catch problem { fail :in_site(i, problem) }
  }

  today = rehearse_all(catchment, threats) else panic("the map and the storms have been checked")
  if today.find_where(outcome => outcome.ended_too_soon) is some(i) { fail :storm_ends_too_soon(i) }
  harm_today = harm_of(today) else fail :too_much_harm
  Brief { catchment, threats, sites, budget, today, harm_today }
}
