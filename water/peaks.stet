// Finds the peak at the village, and when each tributary's own peak arrives there.

import /interface/report { Minute, Peak, TributaryPeak }
import /interface/units { Index }

// Whether this is the flow of the minute that it names, no minute had more, and none before it as
// much.
pub spec fn is_highest(peak: Peak, minutes: [Minute]) -> Bool {
  peak.minute < minutes.size
    and peak.flow == minutes[peak.minute].village
    and every minute in minutes { minute.village.liters <= peak.flow.liters }
    and every m in 0..peak.minute { minutes[m].village.liters < peak.flow.liters }
}

// A tributary's flow at the village in one minute.
pub spec fn share_at(minutes: [Minute], m: Int, tributary: Int) -> Int {
  minute = minutes.get(m) else return 0
  minute.village.shares.get(tributary) else 0
}

pub spec fn is_tributary_peak(peak: TributaryPeak, minutes: [Minute], tributary: Int) -> Bool {
  peak.minute < minutes.size
    and peak.liters == share_at(minutes, peak.minute, tributary)
    and every m in 0..minutes.size { share_at(minutes, m, tributary) <= peak.liters }
    and every m in 0..peak.minute { share_at(minutes, m, tributary) < peak.liters }
}

pub fn find_peak(minutes: [Minute]) -> Peak {
  claim is_highest(result, minutes)

  minute = first_highest(minutes.map(each_minute => each_minute.village.liters))
  Peak { minute, flow: minutes[minute].village }
}

pub fn find_tributary_peak(minutes: [Minute], tributary: Index) -> TributaryPeak {
  claim is_tributary_peak(result, minutes, tributary)

  shares = minutes.map(minute => minute.village.shares[tributary])
  minute = first_highest(shares)
  TributaryPeak { minute, liters: shares[minute] }
}

fn first_highest(flows: [Int]) -> Size {
  require flows.size > 0
  claim result < flows.size and every flow in flows { flow <= flows[result] }
  claim every earlier in flows[..result] { earlier < flows[result] }

  var best = 0
  for i, flow in flows {
    if flow > flows[best] { best = i }
  }

  best
}
