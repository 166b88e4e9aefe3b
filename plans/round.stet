// One round of a plan, which tries each site that's left together with those that are chosen.

import /checks/overlaps { find_overlap }
import /claims/apart { stay_apart }
import /claims/promises {
  are_outcomes, are_sound, chosen_dams, clashes_with, cost_of, dams_at, harm_after, helps, is_built,
  is_true_reason, total_cost,
}
import /interface/catchment { Catchment, Dam }
import /interface/plan { PassedOver, Reason, Site, Stage }
import /interface/units { Cost, Harm, Index, Pounds }
import ./brief { Brief }
import ./harm { Outcome, first_worse_off, harm_of, rehearse_all }

// Each site is in one of the three lists.
pub data Round { stages: List<Stage>, offers: List<Offer>, passed_over: List<PassedOver> }

// A site that could be chosen next, and the harm that it would take off.
pub data Offer { site: Index, cost: Cost, harm_off: Harm }

pub spec fn Round.is_sound(self, brief: Brief) -> Bool {
  are_sound(@stages, brief)
    and @offers.all(
      offer => offer.is_open(brief, @stages) and not @stages.any(stage => stage.site == offer.site)
    )
    and @passed_over.all(
      passed => passed.site < brief.sites.size
        and is_true_reason(passed.reason, brief, @stages, passed.site)
    )
    and every site in 0..brief.sites.size {
      @stages.count(stage => stage.site == site)
          + @offers.count(offer => offer.site == site)
          + @passed_over.count(passed => passed.site == site)
        == 1
    }
}

// Whether none of the reasons applies to an offer's site, and its figures are true.
pub spec fn Offer.is_open(self, brief: Brief, stages: [Stage]) -> Bool {
  @site < brief.sites.size
    and helps(brief, stages, @site, harm_after(brief, stages) - @harm_off)
    and @cost == cost_of(brief.sites, @site)
    and total_cost(brief.sites, stages) + @cost <= brief.budget
}

// Holds the round that comes after some stages.
pub fn Round.new(brief: Brief, take stages: List<Stage>) -> Round {
  proved require are_sound(stages, brief)
  claim result.is_sound(brief)

  var offers = List<Offer>(), passed_over = List<PassedOver>()
  for site in 0..brief.sites.size {
    invariant every other in 0..brief.sites.size {
      offers.count(offer => offer.site == other) + passed_over.count(passed => passed.site == other)
        == if other < site and not stages.any(stage => stage.site == other) { 1 } else { 0 }
    }

    if stages.any(stage => stage.site == site) { continue }
    offer = try_site(brief, stages, site) catch reason {
      passed_over.push(PassedOver { site, reason })
      continue
    }

    offers.push(offer)
  }

  prove every site in 0..brief.sites.size { stages.count(stage => stage.site == site) <= 1 }
  Round { stages, offers, passed_over }
}

// Takes up one of this round's offers, and holds the next round.
pub fn Round.choose(take self, brief: Brief, offer: Offer) -> Round {
  proved require @is_sound(brief) and @offers.has(offer)
  claim result.is_sound(brief)

  stage = Stage {
    site: offer.site,
    spent: spent(@stages) + offer.cost,
    harm_left: harm_left(brief, @stages) - offer.harm_off,
  }

  Round.new(brief, @stages + [stage])
}

pub fn spent(stages: [Stage]) -> Pounds { stages.last()?.spent else 0 }

pub fn harm_left(brief: Brief, stages: [Stage]) -> Harm {
  stages.last()?.harm_left else brief.harm_today
}

// Returns the chosen sites' dams, in the order that they were chosen.
pub fn dams_of(sites: [Site], stages: [Stage]) -> List<Dam> {
  claim result == chosen_dams(sites, stages)

  stages.flat_map(stage => sites[stage.site].dams)
}

fn try_site(brief: Brief, stages: [Stage], site: Index) -> Offer fails Reason {
  proved require are_sound(stages, brief) and site < brief.sites.size
  claim if succeeds { result.site == site and result.is_open(brief, stages) }
  claim if fails reason { is_true_reason(reason, brief, stages, site) }

  if stages.first_where(stage => sites_overlap(brief, stages, stage, site)) is some(stage) {
    fail :overlaps(stage.site)
  }

  dammed =
    rehearse_with(brief, stages, site) else panic("checked sites that don't overlap make sense")
  if first_worse_off(brief.today, dammed) is some(house) { fail :leaves_worse_off(house) }
  if dammed.find_where(outcome => outcome.ended_too_soon) is some(storm) {
    fail :ends_too_soon(storm)
  }

  harm = harm_of(dammed) else panic("no house is worse off, so it's no more than today's")
  harm_off = harm_left(brief, stages) - harm
  if harm_off <= 0 { fail :lowers_no_harm }

  cost = brief.sites[site].cost
  if cost > brief.budget - spent(stages) { fail :costs_too_much(harm_off) }
  Offer { site, cost, harm_off }
}

// Whether a site overlaps that of one of the stages. The map and the other stages matter too, since
// they may have courses between the two.
fn sites_overlap(brief: Brief, stages: [Stage], stage: Stage, site: Index) -> Bool {
  proved require stages.has(stage) and stage.site < brief.sites.size and site < brief.sites.size
  claim result == clashes_with(brief, stages, stage, site)

  (chosen, tried) = (brief.sites[stage.site].dams, brief.sites[site].dams)
  map = brief.catchment
  built = map.dams + dams_of(brief.sites, stages) + tried

  // A checked site's dams don't overlap each other, so any two that do are one from each.
  proof stay_apart(map.streams, map.dams, chosen, built)
  proof stay_apart(map.streams, map.dams, tried, built)
  find_overlap(map.streams, chosen + tried, built) is not none
}

// Rehearses each storm with the chosen sites' dams, and then one more site's.
pub fn rehearse_with(brief: Brief, stages: [Stage], site: Index) -> List<Outcome>? {
  claim if result is some(dammed) {
    every map: Catchment {
      if is_built(
        map,
        brief.catchment,
        chosen_dams(brief.sites, stages) + dams_at(brief.sites, site),
      ) {
        are_outcomes(dammed, map, brief.threats)
      }
    }
  }

  dams = dams_of(brief.sites, stages) + brief.sites[site].dams
  rehearse_all(brief.catchment.with_dams(dams), brief.threats)
}
