// What it means for a flow at the village to be its peak, or a tributary's own.

import /interface/report { Minute, Peak, TributaryPeak }

// Whether this is the flow of the minute that it names, no minute had more, and none before it as
// much.
pub spec fn is_highest(peak: Peak, minutes: [Minute]) -> Bool {
  peak.minute < minutes.size
    and peak.flow == minutes[peak.minute].village
    and every minute in minutes { minute.village.liters <= peak.flow.liters }
    and every m in 0..peak.minute { minutes[m].village.liters < peak.flow.liters }
}

// A tributary's flow at the village in one minute.
pub spec fn share_at(minutes: [Minute], m: Int, tributary: Int) -> Int {
  minute = minutes.get(m) else return 0
  minute.village.shares.get(tributary) else 0
}

pub spec fn is_tributary_peak(peak: TributaryPeak, minutes: [Minute], tributary: Int) -> Bool {
  peak.minute < minutes.size
    and peak.liters == share_at(minutes, peak.minute, tributary)
    and every m in 0..minutes.size { share_at(minutes, m, tributary) <= peak.liters }
    and every m in 0..peak.minute { share_at(minutes, m, tributary) < peak.liters }
}
