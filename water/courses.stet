// Dams at one place that lie directly on one another, with the same span, openness and pond, are
// courses of one dam, and share one pond.

import /claims/layout { spot_of }
import /interface/catchment { Dam }
import /interface/report { Ponding }
import /interface/units { Index, Liters }

// A dam as the water meets it, from its lowest underside to its highest crest and at its spot, with
// the positions of its courses in the map's list.
pub data WholeDam { dam: Dam, courses: List<Size> }

// Returns the whole dams on one of a checked map's streams, from the top down.
pub fn whole_dams_on(dams: [Dam], stream: Index) -> List<WholeDam> {
  claim result.all(whole => whole.is_on(dams, stream))

  var on_stream = List<Size>()
  for i, dam in dams {
    invariant on_stream.all(k => k < dams.size and dams[k].place.stream == stream)

    if dam.place.stream == stream { on_stream.push(i) }
  }

  on_stream
    .sorted_by(i => dams[i].place.meters)
    .chunks_by(i => dams[i].place.spot())
    .map(courses => WholeDam.new(dams, courses))
}

fn WholeDam.new(dams: [Dam], courses: [Size]) -> WholeDam {
  claim result.courses == courses and result.dam.place == spot_of(dams[courses[0]].place)

  first = dams[courses[0]]
  var dam = Dam { ..first, place: first.place.spot() }
  for i in courses {
    dam.gap_mm = min(dam.gap_mm, dams[i].gap_mm)
    dam.crest_mm = max(dam.crest_mm, dams[i].crest_mm)
  }

  WholeDam { dam, courses }
}

// Whether a whole dam is on a stream, at the spot of each of its courses.
pub spec fn WholeDam.is_on(self, dams: [Dam], stream: Int) -> Bool {
  @dam.place.stream == stream
    and @courses.all(i => i < dams.size and spot_of(dams[i].place) == @dam.place)
}

// The part of a pond that's one course's: what's above the liters `below` its underside, until
// there's no more `room`. The top course has all of the rest.
pub type Layer { below: Liters, room: Liters? }

// A millimeter is a liter on each square meter.
pub fn Layer.new(course: Dam, whole: Dam) -> Layer {
  room = (course.crest_mm - course.gap_mm) * whole.pond_m2
  Layer {
    below: (course.gap_mm - whole.gap_mm) * whole.pond_m2,
    room: if course.crest_mm < whole.crest_mm { room } else { none },
  }
}

pub fn Layer.part_of(self, pond: Ponding) -> Ponding {
  held = pond.held - @below
  if held <= 0 {
    return Ponding { held: 0, level_mm: none, is_overtopped: false }
  }

  if @room is some(room) and held > room {
    return Ponding { ..pond, held: room, is_overtopped: true }
  }

  Ponding { ..pond, held }
}
