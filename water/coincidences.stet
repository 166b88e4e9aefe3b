// Finds the tributaries whose peaks would be brought together by new dams.

import /claims/flows { share_at }
import /claims/layout { drains_in_order, follows_the_map, is_a_stretch, is_inlet, spot_of }
import /claims/meetings {
  has_true_flows, holds_water, is_above_village, is_held_back, meeting, meets_a_pond, meets_in,
  times_listed,
}
import /claims/sense { streams_make_sense }
import /claims/ways { drains_down_the_way, drains_into, runs_to, way_is_drained }
import /interface/catchment { Catchment }
import /interface/report { Coincidence, Report }
import /interface/units { Index }
import ./network { Network }

// Returns, for each tributary, whether any of its hillsides drains through a new dam that held
// some water back from the village.
pub fn slowed_tributaries(
  catchment: Catchment,
  network: Network,
  report: Report,
  first_new_dam: Size,
) -> List<Bool> {
  proved require streams_make_sense(catchment.streams) and follows_the_map(network, catchment)
  claim result.size == catchment.tributary_count()
  claim every t, is_slowed in result {
    is_slowed == is_held_back(catchment, report, first_new_dam, t)
  }

  prove every dam, course in network.dams {
    is_or_feeds(network, course.barrier.pool, network.village_pool)
      == is_above_village(catchment, catchment.dams[dam].place)
  } by {
    feeds_the_village_below(catchment, network, dam)
  }

  is_held = held_pools(network, report, first_new_dam)
  var is_slowed = List.filled(catchment.tributary_count(), false)
  for i, hillside in catchment.hillsides {
    invariant every t, is_set in is_slowed {
      is_set == any done in catchment.hillsides[..i] {
        catchment.streams.get(done.drains_to.stream) is some(stream)
          and stream.tributary == t
          and meets_a_pond(catchment, report, first_new_dam, done.drains_to)
      }
    }

    prove every dam, course in network.dams {
      is_or_feeds(network, network.inlets[i], course.barrier.pool)
        == runs_to(catchment.streams, hillside.drains_to, spot_of(catchment.dams[dam].place))
    } by {
      feeds_the_dams_on_its_way(catchment, network, i, dam)
    }

    if is_held[network.inlets[i]] { is_slowed[catchment.tributary_of(hillside)] = true }
  }

  is_slowed
}

// Returns, for each pool, whether its water comes to a new dam that held some back from the
// village.
fn held_pools(network: Network, report: Report, first_new_dam: Size) -> List<Bool> {
  proved require drains_in_order(network.pools)
  claim result.size == network.pools.size
  claim every i, is_held in result { is_held == feeds_a_pond(network, report, first_new_dam, i) }

  var is_held = List.filled(network.pools.size, false)
  for dam in first_new_dam..network.dams.size {
    invariant every i, is_set in is_held {
      is_set == any done in first_new_dam..dam {
        holds_water(report, done)
          and is_or_feeds(network, network.dams[done].barrier.pool, network.village_pool)
          and network.dams[done].barrier.pool == i
      }
    }

    pool = network.dams[dam].barrier.pool
    has_held = report.minutes.any(minute => minute.dams[dam].held > 0)
    if has_held and passes_the_village(network, pool) { is_held[pool] = true }
  }

  spec is_pond = is_held
  for i, pool in network.pools {
    invariant is_held.size == is_pond.size and every k, is_set in is_held {
      is_set == if k < i { feeds_a_pond(network, report, first_new_dam, k) } else { is_pond[k] }
    }

    if pool.downstream is some(next) and is_held[next] { is_held[i] = true }
  }

  is_held
}

fn passes_the_village(network: Network, start: Size) -> Bool {
  proved require drains_in_order(network.pools)
  claim result == is_or_feeds(network, start, network.village_pool)

  var pool = start
  while pool != network.village_pool { pool = network.pools[pool].downstream else return false }

  true
}

spec fn feeds_a_pond(network: Network, report: Report, first_new_dam: Int, pool: Int) -> Bool {
  any i, dam in network.dams {
    i >= first_new_dam
      and holds_water(report, i)
      and is_or_feeds(network, dam.barrier.pool, network.village_pool)
      and is_or_feeds(network, pool, dam.barrier.pool)
  }
}

spec fn is_or_feeds(network: Network, from: Int, to: Int) -> Bool {
  from == to or drains_into(network.pools, from, to)
}

proof fn feeds_the_village_below(map: Catchment, network: Network, dam: Int) {
  require streams_make_sense(map.streams)
    and follows_the_map(network, map)
    and 0 <= dam < map.dams.size

  spec (pond, spot) = (network.dams[dam].barrier.pool, spot_of(map.dams[dam].place))
  spec (pool, village) = (network.village_pool, spot_of(map.village))
  claim is_or_feeds(network, pond, pool) == is_above_village(map, map.dams[dam].place)

  if spot == village {
    way_is_drained(map, network.pools, pool, village, pond, spot)
  } else if runs_to(map.streams, spot, village) {
    way_is_drained(map, network.pools, pond, spot, pool, village)
  } else if drains_into(network.pools, pond, pool) {
    drains_down_the_way(map, network.pools, pond, spot, pool, village)
  }
}

proof fn feeds_the_dams_on_its_way(map: Catchment, network: Network, hillside: Int, dam: Int) {
  require streams_make_sense(map.streams) and follows_the_map(network, map)
  require 0 <= hillside < map.hillsides.size and 0 <= dam < map.dams.size

  spec (inlet, from) = (network.inlets[hillside], map.hillsides[hillside].drains_to)
  spec (pond, spot) = (network.dams[dam].barrier.pool, spot_of(map.dams[dam].place))
  claim is_or_feeds(network, inlet, pond) == runs_to(map.streams, from, spot)

  prove is_inlet(map, from.stream, from.meters) and is_a_stretch(map, network.pools[pond], pond)
  if runs_to(map.streams, from, spot) {
    way_is_drained(map, network.pools, inlet, from, pond, spot)
  }

  if drains_into(network.pools, inlet, pond) {
    drains_down_the_way(map, network.pools, inlet, from, pond, spot)
  }
}

// `is_slowed` says for each tributary whether the dams held it back.
pub fn find_coincidences(before: Report, after: Report, is_slowed: [Bool]) -> List<Coincidence> {
  claim every pair in result {
    pair.slowed < is_slowed.size and is_slowed[pair.slowed] and has_true_flows(pair, before, after)
  }

  claim every slowed in 0..is_slowed.size {
    every other in 0..is_slowed.size {
      if is_slowed[slowed] and meeting(before, after, slowed, other) is not none {
        times_listed(result, slowed, other) == 1
      }
    }
  }

  var found = List<Coincidence>()
  for slowed in 0..is_slowed.size {
    if not is_slowed[slowed] { continue }
    for other in 0..is_slowed.size {
      invariant every pair in found { (pair.slowed, pair.other) < (slowed, other) }

      if coincidence(before, after, slowed, other) is some(pair) { found.push(pair) }
    }
  }

  found
}

// A flood that's pushed onto another's can lift the village most between the two peaks.
fn coincidence(before: Report, after: Report, slowed: Index, other: Index) -> Coincidence? {
  claim (result is none) == (meeting(before, after, slowed, other) is none)
  claim if result is some(pair) {
    pair.slowed == slowed and pair.other == other and has_true_flows(pair, before, after)
  }

  if slowed == other { return none }

  at_its_peak = coincidence_in(before, after, slowed, other, after.tributary_peaks[other].minute)
  if at_its_peak is not none or after.peak.flow.liters <= before.peak.flow.liters {
    return at_its_peak
  }

  coincidence_in(before, after, slowed, other, after.peak.minute)
}

// This looks at flows, and not at how close the two highest minutes are. A flood that has been
// through a pond has a long flat top, which can meet another peak well after its highest minute.
fn coincidence_in(
  before: Report,
  after: Report,
  slowed: Index,
  other: Index,
  minute: Index,
) -> Coincidence? {
  proved require slowed != other
  claim (result is not none) == meets_in(before, after, slowed, other, minute)
  claim if result is some(pair) {
    pair.slowed == slowed
      and pair.other == other
      and pair.minute == minute
      and pair.liters_before == share_at(before.minutes, minute, slowed)
      and pair.liters_after == share_at(after.minutes, minute, slowed)
  }

  if not is_in_flood(after, other, minute) { return none }

  liters_before = before.minutes[minute].village.shares[slowed]
  liters_after = after.minutes[minute].village.shares[slowed]
  is_worse = after.minutes[minute].village.liters > before.peak.flow.liters

  // The dams may have delayed the other too, and then the two may have met just as much before.
  at_old_peak = before.minutes[before.tributary_peaks[other].minute].village.shares[slowed]
  has_grown = liters_after * 10 > max(liters_before, at_old_peak) * 11
  if not (has_grown and (is_in_flood(after, slowed, minute) or is_worse)) { return none }

  Coincidence { slowed, other, minute, liters_before, liters_after }
}

fn is_in_flood(report: Report, tributary: Index, minute: Index) -> Bool {
  liters = report.minutes[minute].village.shares[tributary]
  liters > 0 and liters * 2 >= report.tributary_peaks[tributary].liters
}
