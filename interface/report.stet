// What a rehearsal or a trial of dams returns.

import ./catchment { Catchment }
import ./units { Depth, Index, Liters, Percent }

pub data Report {
  // How things stand at the end of each minute, from the start of the storm.
  minutes: List<Minute>,
  // The houses that flood, in the order that they do.
  floods: List<Flood>,
  // The highest flow at the village, with each tributary's share of it.
  peak: Peak,
  // Each tributary's own highest flow at the village.
  tributary_peaks: List<TributaryPeak>,
  // Whether water was still rising somewhere at the end, a culvert was still choking, or a
  // later clearing could let out a flood. If so, there may be worse to come, so run the storm again
  // with more `minutes_after`.
  ended_too_soon: Bool,
}

// Levels are above the map's datum, and a dry stream's level is its bed.
pub data Minute {
  balance: Balance,
  village: Flow,
  village_level_mm: Int,
  // The level beside each of the map's houses.
  house_levels_mm: List<Int>,
  // The water behind each of the map's dams and culverts. A course of a dam has the liters from its
  // underside up to the next course, and the top one has the rest.
  dams: List<Ponding>,
  culverts: List<Crossing>,
  // Whether any reach or pond gained water in this minute.
  is_rising: Bool,
  // Whether enough debris is on its way to a culvert to choke it further. That includes
  // debris above a dam, whose pond may drain before it arrives.
  is_choking: Bool,
}

// Whether a minute has an entry for each tributary, house, dam and culvert of the map.
pub spec fn Minute.covers(self, catchment: Catchment) -> Bool {
  @village.shares.size == catchment.tributary_count()
    and @house_levels_mm.size == catchment.houses.size
    and @dams.size == catchment.dams.size
    and @culverts.size == catchment.culverts.size
}

// The level is none while the stream passes freely, and nothing is held.
pub data Ponding { held: Liters, level_mm: Int?, is_overtopped: Bool }

// If the pond is overtopped, the road is under water. That may be other water than the culvert's
// own, such as the next one's pond, so the pond's level may be below the road, or none.
pub data Crossing { pond: Ponding, blocked_percent: Percent }

// Where the rain that has fallen so far is now.
pub data Balance {
  rain: Liters,
  in_soil: Liters,
  // On its way over the ground to a stream.
  on_hillsides: Liters,
  // This includes the floodplains and the ponds.
  in_streams: Liters,
  evaporated: Liters,
  // Off the edge of the map.
  passed_downstream: Liters,
}

pub spec fn Balance.adds_up(self) -> Bool {
  @rain == @in_soil + @on_hillsides + @in_streams + @evaporated + @passed_downstream
}

// The liters that passed the village in one minute, and how many came from each tributary.
pub data Flow { liters: Liters, shares: List<Liters> }

pub spec fn Flow.adds_up(self) -> Bool { @liters == @shares.sum() }

// If several minutes tie for a peak, it's the first.
pub data Peak { minute: Index, flow: Flow }
pub data TributaryPeak { minute: Index, liters: Liters }

pub data Flood {
  house: Index,
  // The first minute in which the level beside the house exceeded its doorstep.
  minute: Index,
  // How far over the doorstep the water was then, and at its worst.
  first_depth_mm: Int,
  deepest_mm: Int,
}

// The same storm, without some proposed dams and with them.
pub data Trial {
  before: Report,
  after: Report,
  // In liters a minute. It's positive if the dams make the village's peak higher.
  peak_change: Int,
  coincidences: List<Coincidence>,
  // For each of the map's houses.
  depths: List<Depths>,
  // Whether any house is deeper with the dams, by even a millimeter. That can be so though the
  // village's peak is no higher.
  is_any_worse_off: Bool,
}

// A house's greatest depth over its doorstep, without the dams and with them. It's 0 if the house
// stays dry.
pub data Depths { before_mm: Depth, after_mm: Depth }

// The proposed dams have held one tributary's flood back until another is at half of its peak or
// more. It then runs over a tenth higher than it did without them, both in that minute and at the
// other's peak. Either it's at half of its own peak too, or the village has more water than at any
// time without them.
pub data Coincidence {
  slowed: Index,
  other: Index,
  // When the other's peak reaches the village. If the two don't meet then, it's the village's own
  // peak, which the dams have raised.
  minute: Index,
  // The slowed tributary's flow at the village in that minute, without the dams and with them.
  liters_before: Liters,
  liters_after: Liters,
}
