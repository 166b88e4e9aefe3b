// The worst that a rehearsal has shown: its highest flow at the village, its highest level there
// and at each house, and the most that each pond has held.

import /interface/report { Minute }

pub type Records { highest: List<Int> }

pub fn Records.new(minutes: [Minute]) -> Records {
  require minutes.size > 0

  var highest = readings(minutes[0])
  for minute in minutes {
    for i, reading in readings(minute) { highest[i] = max(highest[i], reading) }
  }

  Records { highest }
}

pub fn Records.are_broken_by(self, minute: Minute) -> Bool {
  for i, reading in readings(minute) {
    if reading > @highest[i] { return true }
  }

  false
}

fn readings(minute: Minute) -> List<Int> {
  ponds = minute.dams + minute.culverts.map(culvert => culvert.pond)
  minute.house_levels_mm
    + [minute.village_level_mm, minute.village.liters]
    + ponds.map(pond => Int(pond.held))
}
