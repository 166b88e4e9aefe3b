// What it means for dams to slow a tributary, and for its flood to meet another's.

import /interface/catchment { Catchment, Place }
import /interface/report { Coincidence, Report }
import ./flows { share_at }
import ./layout { spot_of }
import ./ways { runs_to }

pub spec fn holds_water(report: Report, dam: Int) -> Bool {
  report.minutes.any(minute => minute.dams.get(dam) is some(pond) and pond.held > 0)
}

// Whether water from one of a tributary's hillsides runs to a new dam above the village that holds
// some water back.
pub spec fn is_held_back(
  map: Catchment,
  report: Report,
  first_new_dam: Int,
  tributary: Int,
) -> Bool {
  any hillside in map.hillsides {
    map.streams.get(hillside.drains_to.stream) is some(stream)
      and stream.tributary == tributary
      and meets_a_pond(map, report, first_new_dam, hillside.drains_to)
  }
}

pub spec fn meets_a_pond(map: Catchment, report: Report, first_new_dam: Int, place: Place) -> Bool {
  any i, dam in map.dams {
    i >= first_new_dam
      and holds_water(report, i)
      and is_above_village(map, dam.place)
      and runs_to(map.streams, place, spot_of(dam.place))
  }
}

// A village that's at the same place as a dam is just upstream of it.
pub spec fn is_above_village(map: Catchment, place: Place) -> Bool {
  runs_to(map.streams, spot_of(place), spot_of(map.village))
    and spot_of(place) != spot_of(map.village)
}

// The minute in which a slowed tributary meets another's flood, by the rule in NOTES.md.
pub spec fn meeting(before: Report, after: Report, slowed: Int, other: Int) -> Int? {
  peak = try after.tributary_peaks.get(other)
  if meets_in(before, after, slowed, other, peak.minute) { return peak.minute }

  is_raised = after.peak.flow.liters > before.peak.flow.liters
  if is_raised and meets_in(before, after, slowed, other, after.peak.minute) {
    return after.peak.minute
  }

  none
}

pub spec fn meets_in(before: Report, after: Report, slowed: Int, other: Int, m: Int) -> Bool {
  own = after.tributary_peaks.get(slowed) else return false
  peak = after.tributary_peaks.get(other) else return false
  old_peak = before.tributary_peaks.get(other) else return false
  minute = after.minutes.get(m) else return false
  (liters, others) = (share_at(after.minutes, m, slowed), share_at(after.minutes, m, other))
  slowed != other
    and others > 0
    and others >= peak.liters - others
    and is_a_tenth_over(liters, share_at(before.minutes, m, slowed))
    and is_a_tenth_over(liters, share_at(before.minutes, old_peak.minute, slowed))
    and (liters >= own.liters - liters or minute.village.liters > before.peak.flow.liters)
}

spec fn is_a_tenth_over(liters: Int, base: Int) -> Bool { 10 * (liters - base) > base }

// Whether, at the village's peak, two tributaries bring over a tenth more than they ever did
// together without the dams. The other is at half of its own peak or more, and hasn't grown so much
// itself.
pub spec fn piles_onto(before: Report, after: Report, slowed: Int, other: Int) -> Bool {
  peak = after.tributary_peaks.get(other) else return false
  others = share_at(after.minutes, after.peak.minute, other)
  together = share_at(after.minutes, after.peak.minute, slowed) + others
  slowed != other
    and 0 < peak.liters <= 2 * others
    and 10 * others <= 11 * share_at(before.minutes, after.peak.minute, other)
    and every m in 0..before.minutes.size {
      10 * together
        > 11 * (share_at(before.minutes, m, slowed) + share_at(before.minutes, m, other))
    }
}

// Whether a coincidence's minute and flows are those of the two reports.
pub spec fn has_true_flows(pair: Coincidence, before: Report, after: Report) -> Bool {
  meeting(before, after, pair.slowed, pair.other) is some(minute)
    and pair.minute == minute
    and pair.liters_before == share_at(before.minutes, pair.minute, pair.slowed)
    and pair.liters_after == share_at(after.minutes, pair.minute, pair.slowed)
}

pub spec fn times_listed(found: [Coincidence], slowed: Int, other: Int) -> Int {
  found.count(pair => pair.slowed == slowed and pair.other == other)
}
