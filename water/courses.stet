// Dams at one place that lie directly on one another, with the same span, openness and pond, are
// courses of one dam, and share one pond.

import /interface/catchment { Dam }
import /interface/report { Ponding }
import /interface/units { Liters }

// Returns the whole of the dam that one of a checked map's is a course of.
pub fn whole_dam(dams: [Dam], course: Dam) -> Dam {
  var whole = course
  for other in dams {
    if other.place.spot() != course.place.spot() { continue }
    whole.gap_mm = min(whole.gap_mm, other.gap_mm)
    whole.crest_mm = max(whole.crest_mm, other.crest_mm)
  }

  whole
}

// The part of a pond that's one course's: what's above the liters `below` its underside, until
// there's no more `room`. The top course has all of the rest.
pub type Layer { below: Liters, room: Liters? }

// A millimeter is a liter on each square meter.
pub fn Layer.new(course: Dam, whole: Dam) -> Layer {
  room = (course.crest_mm - course.gap_mm) * whole.pond_m2
  Layer {
    below: (course.gap_mm - whole.gap_mm) * whole.pond_m2,
    room: if course.crest_mm < whole.crest_mm { room } else { none },
  }
}

pub fn Layer.part_of(self, pond: Ponding) -> Ponding {
  held = pond.held - @below
  if held <= 0 {
    return Ponding { held: 0, level_mm: none, is_overtopped: false }
  }

  if @room is some(room) and held > room {
    return Ponding { ..pond, held: room, is_overtopped: true }
  }

  Ponding { ..pond, held }
}
