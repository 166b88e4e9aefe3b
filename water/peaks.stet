// Finds the peak at the village, and when each tributary's own peak arrives there.

import /claims/flows { is_highest, is_tributary_peak }
import /interface/report { Minute, Peak, TributaryPeak }
import /interface/units { Index }

pub fn find_peak(minutes: [Minute]) -> Peak {
  claim is_highest(result, minutes)

  minute = first_highest(minutes.map(each_minute => each_minute.village.liters))
  Peak { minute, flow: minutes[minute].village }
}

pub fn find_tributary_peak(minutes: [Minute], tributary: Index) -> TributaryPeak {
  claim is_tributary_peak(result, minutes, tributary)

  shares = minutes.map(minute => minute.village.shares[tributary])
  minute = first_highest(shares)
  TributaryPeak { minute, liters: shares[minute] }
}

fn first_highest(flows: [Int]) -> Size {
  require flows.size > 0
  claim result < flows.size and every flow in flows { flow <= flows[result] }
  claim every earlier in flows[..result] { earlier < flows[result] }

  var best = 0
  for i, flow in flows {
    if flow > flows[best] { best = i }
  }

  best
}
