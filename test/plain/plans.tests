// Compares plans for small made-up valleys with those that a warden would make by hand, one trial
// at a time.

import random
import /interface/catchment { Catchment, Dam, Hillside, House }
import /interface/plan { Effect, PassedOver, Plan, Reason, Site, Stage, Threat, WorseOff }
import /interface/report { Report }
import /test/support/samples { at, bare_hill, beck, log_dam, one_beck, shower }
import /valley { plan_dams, rehearse, try_dams }
import ./overlaps { overlap }

data Job { catchment: Catchment, threats: List<Threat>, sites: List<Site>, budget: Int }

// Two becks meet above the village. There are few places for dams, so sites often overlap, and two
// dams at one place may be one above the other.
fn job_of(seed: Int) -> Job {
  var rng = random.new(seed)
  var catchment = Catchment {
    ..one_beck(),
    streams: [beck(0, 300, 1000, at(2, 0)), beck(1, 300, 1000, at(2, 0)), beck(2, 100, 0)],
    hillsides: [],
    village: at(2, 100),
  }

  for stream in 0..2 {
    catchment.hillsides.push(Hillside {
      ..bare_hill(at(stream, 0)),
      runoff_minutes: 2 + rng.below(5),
    })
  }

  for beside in [at(2, 100), at(2, 50), at(rng.below(2), 300)] {
    catchment.houses.push(House {
      beside,
      doorstep_mm: catchment.bed(beside) + 250 + rng.below(400),
    })
  }

  if rng.below(4) == 0 {
    catchment.dams.push(Dam { ..log_dam(at(0, 1)), pond_m2: 100 })
  }

  var sites = List<Site>()
  for _ in 0..5 {
    var dams = List<Dam>()
    for stream in [[0], [1], [0], [1], [0, 1]][rng.below(5)] {
      gap_mm = [0, 100, 200, 600][rng.below(4)]
      dams.push(Dam {
        ..log_dam(at(stream, 100 + rng.below(3) * 100)),
        gap_mm,
        crest_mm: gap_mm + 400,
        leak_percent: rng.below(3) * 5,
        pond_m2: 300 + rng.below(3) * 600,
      })
    }

    sites.push(Site { dams, cost: 1 + rng.below(4) })
  }

  var threats = List<Threat>()
  for _ in 0..2 {
    storm = shower(500 + rng.below(1000), minutes: 5, minutes_after: 25)
    threats.push(Threat { storm, weight: 1 + rng.below(1000) })
  }

  Job { catchment, threats, sites, budget: rng.below(9) }
}

fn plain_depth(report: Report, house: Int) -> Int {
  report.floods.first_where(flood => flood.house == house)?.deepest_mm else 0
}

fn plain_harm(job: Job, reports: [Report]) -> Int {
  var harm = 0
  for i, report in reports {
    harm += job.threats[i].weight * report.floods.sum(flood => flood.deepest_mm + 300)
  }

  harm
}

fn dams_at(job: Job, sites: [Int]) -> List<Dam> { sites.flat_map(site => job.sites[site].dams) }

fn reports_with(job: Job, sites: [Int]) -> List<Report> {
  job.threats.map(threat => try_dams(job.catchment, threat.storm, dams_at(job, sites)).after)
}

// Returns the first of the three reasons that are nothing to do with harm or money.
fn objection(job: Job, today: [Report], chosen: [Int], site: Int) -> Reason? {
  map = job.catchment.with_dams(dams_at(job, chosen + [site]))
  for other in chosen {
    for dam in job.sites[site].dams {
      if job.sites[other].dams.any(built => overlap(map, built, dam)) { return :overlaps(other) }
    }
  }

  reports = reports_with(job, chosen + [site])
  for storm, report in reports {
    for house in 0..job.catchment.houses.size {
      by_mm = plain_depth(report, house) - plain_depth(today[storm], house)
      if by_mm >= 1 { return :leaves_worse_off(WorseOff { storm, house, by_mm }) }
    }
  }

  :ends_too_soon(try reports.find_where(report => report.ended_too_soon))
}

fn plain_rounds(job: Job, is_per_pound: Bool) -> Plan {
  today = job.threats.map(threat => rehearse(job.catchment, threat.storm))
  var plan = Plan { harm_today: plain_harm(job, today), stages: [], passed_over: [], effects: [] }
  var chosen = List<Int>(), spent = 0, harm: Int = plan.harm_today
  loop {
    // Every cost divides 12, so each score is exact. The best has the lowest key.
    var keys = List<(Int, Int, Int, Int)>()
    plan.passed_over = []
    for site in 0..job.sites.size {
      if chosen.has(site) { continue }
      if objection(job, today, chosen, site) is some(reason) {
        plan.passed_over.push(PassedOver { site, reason })
        continue
      }

      cost = Int(job.sites[site].cost)
      off = harm - plain_harm(job, reports_with(job, chosen + [site]))
      if off < 1 {
        plan.passed_over.push(PassedOver { site, reason: :lowers_no_harm })
      } else if spent + cost > job.budget {
        plan.passed_over.push(PassedOver { site, reason: :costs_too_much(off) })
      } else {
        keys.push((if is_per_pound { -off * 12 / cost } else { -off }, cost, site, off))
      }
    }

    (_, cost, site, off) = keys.min() else break
    chosen.push(site)
    spent += cost
    harm -= off
    plan.stages.push(Stage { site, spent, harm_left: harm })
  }

  for threat in job.threats {
    trial = try_dams(job.catchment, threat.storm, dams_at(job, chosen))
    plan.effects.push(Effect {
      depths: trial.depths,
      peak_change: trial.peak_change,
      coincidences: trial.coincidences,
    })
  }

  plan
}

// Checks a plan, and returns the name of each thing that decided it.
fn check_plan(job: Job) -> List<Text> {
  (first, second) = (plain_rounds(job, true), plain_rounds(job, false))
  plan = plan_dams(job.catchment, job.threats, job.sites, job.budget)
  var seen = plan.passed_over.map(passed => Text("{passed.reason}".cut('(').0))
  if first == second {
    expect plan == first
    return seen
  }

  (a, b) = (first.stages[first.stages.size - 1], second.stages[second.stages.size - 1])
  if a.harm_left != b.harm_left {
    expect plan == if a.harm_left < b.harm_left { first } else { second }
    seen.push(if plan == first { "first by harm" } else { "second by harm" })
  } else if a.spent != b.spent {
    expect plan == if a.spent < b.spent { first } else { second }
    seen.push(if plan == first { "first by cost" } else { "second by cost" })
  } else {
    expect plan == first
    seen.push("tie")
  }

  seen
}

test "plans are those made by hand, for every reason to pass over a site or to keep the second" {
  set_time_limit(120s)

  // It's rare for the second way to leave the same harm for less money, as it does in the last two.
  seeds = List.filled_by(100, seed => seed) + [280, 341]
  expect Set.of(seeds.flat_map(seed => check_plan(job_of(seed)))) == Set.of(
    [
      "overlaps", "leaves_worse_off", "ends_too_soon", "lowers_no_harm", "costs_too_much",
      "first by harm", "second by harm", "second by cost", "tie",
    ].map(name => Text(name))
  )
}

test "a plan for any such valley is the one made by hand" (seed: u32) {
  _ = check_plan(job_of(seed))
}

// Every site is some timber at one place, so it may only fit once another has been chosen.
test "a plan whose sites are courses is the one made by hand" {
  seed = each(0..40)
  var job = Job { ..job_of(seed), budget: 20 }, rng = random.new(seed)
  for edit site in job.sites {
    gap_mm = 100 + rng.below(4) * 50
    crest_mm = gap_mm + 50 + rng.below(5) / 4 * 50
    site.dams = [Dam { ..log_dam(at(1, 200)), gap_mm, crest_mm, pond_m2: 900 }]
  }

  _ = check_plan(job)
}
