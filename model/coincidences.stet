// Finds the tributaries whose peaks would be brought together by new dams.

import ./catchment { Catchment }
import ./network { Network }
import ./report { Coincidence, Report }
import ./units { Index }

// Returns, for each tributary, whether any of its hillsides drains through a new dam that held
// some water back.
pub fn slowed_tributaries(
  catchment: Catchment,
  network: Network,
  report: Report,
  first_new_dam: Size,
) -> List<Bool> {
  var is_held = List.filled(network.pools.size, false)
  for dam in first_new_dam..network.dams.size {
    is_held[network.dams[dam].pool] = report.minutes.any(minute => minute.dams[dam].held > 0)
  }

  for i, pool in network.pools {
    if pool.downstream is some(next) and is_held[next] { is_held[i] = true }
  }

  var is_slowed = List.filled(catchment.tributary_count(), false)
  for i, hillside in catchment.hillsides {
    if is_held[network.inlets[i]] { is_slowed[catchment.tributary_of(hillside)] = true }
  }

  is_slowed
}

// `is_slowed` says for each tributary whether the dams held it back.
pub fn find_coincidences(before: Report, after: Report, is_slowed: [Bool]) -> List<Coincidence> {
  var found = List<Coincidence>()
  for slowed in 0..is_slowed.size {
    if not is_slowed[slowed] { continue }
    for other in 0..is_slowed.size {
      if coincidence(before, after, slowed, other) is some(pair) { found.push(pair) }
    }
  }

  found
}

// This looks at flows, and not at how close the two highest minutes are. A flood that has been
// through a pond has a long flat top, which can meet another peak well after its highest minute.
fn coincidence(before: Report, after: Report, slowed: Index, other: Index) -> Coincidence? {
  peak = after.tributary_peaks[other]
  if slowed == other or peak.liters == 0 { return none }

  liters_before = before.minutes[peak.minute].village.shares[slowed]
  liters_after = after.minutes[peak.minute].village.shares[slowed]
  is_in_flood = liters_after * 2 >= after.tributary_peaks[slowed].liters
  is_worse = after.minutes[peak.minute].village.liters > before.peak.flow.liters
  has_grown = liters_after * 10 > liters_before * 11
  if not (has_grown and (is_in_flood or is_worse)) { return none }

  Coincidence { slowed, other, minute: peak.minute, liters_before, liters_after }
}
