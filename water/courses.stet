// Dams at one place that lie directly on one another, with the same span, openness and pond, are
// courses of one dam, and share one pond.

import /claims/sense { are_misfits, is_built_up_to }
import /interface/catchment { Dam }
import /interface/report { Ponding }
import /interface/units { Index, Liters }

// Returns the whole of the dam that one of a checked map's is a course of.
pub fn whole_dam(dams: [Dam], course: Dam) -> Dam {
  var whole = course
  for other in dams {
    if other.place.spot() != course.place.spot() { continue }
    whole.gap_mm = min(whole.gap_mm, other.gap_mm)
    whole.crest_mm = max(whole.crest_mm, other.crest_mm)
  }

  whole
}

// The part of a pond that's one course's: what's above the liters `below` its underside, until
// there's no more `room`. The top course has all of the rest.
pub type Layer { below: Liters, room: Liters? }

// A millimeter is a liter on each square meter.
pub fn Layer.new(course: Dam, whole: Dam) -> Layer {
  room = (course.crest_mm - course.gap_mm) * whole.pond_m2
  Layer {
    below: (course.gap_mm - whole.gap_mm) * whole.pond_m2,
    room: if course.crest_mm < whole.crest_mm { room } else { none },
  }
}

pub fn Layer.part_of(self, pond: Ponding) -> Ponding {
  held = pond.held - @below
  if held <= 0 {
    return Ponding { held: 0, level_mm: none, is_overtopped: false }
  }

  if @room is some(room) and held > room {
    return Ponding { ..pond, held: room, is_overtopped: true }
  }

  Ponding { ..pond, held }
}

// Returns the positions of two dams that are at one place and aren't courses of one dam, the lower
// number first, if any are. Any courses between them are in `among`.
pub fn find_misfits(among: [Dam], dams: [Dam]) -> (Index, Index)? {
  proved require among.all(dam => dam.gap_mm < dam.crest_mm)
  proved require dams.all(dam => dam.gap_mm < dam.crest_mm)
  claim if result is some((a, b)) { a < b < dams.size and are_misfits(among, dams[a], dams[b]) }
  claim if result is none {
    every j in 0..dams.size {
      every i in 0..j { not are_misfits(among, dams[i], dams[j]) }
    }
  }

  for i, lower in dams {
    invariant every done in 0..i {
      every k, upper in dams {
        k == done or upper.gap_mm < dams[done].gap_mm or not are_misfits(among, dams[done], upper)
      }
    }

    crests = crests_from(among, lower)
    for k, upper in dams {
      if k == i or upper.place.spot() != lower.place.spot() { continue }
      if upper.gap_mm < lower.gap_mm { continue }
      if not (is_like(lower, upper) and crests.has(upper.gap_mm)) { return (min(i, k), max(i, k)) }
    }
  }

  none
}

// Returns a dam's crest, and that of each course that lies on it or on one of those.
fn crests_from(among: [Dam], dam: Dam) -> Set<Int> {
  proved require among.all(other => other.gap_mm < other.crest_mm)
  claim every height: Int { result.has(height) == is_built_up_to(among, dam, height) }

  courses = among.filter(other => is_like(dam, other)).sorted_by(other => other.gap_mm)
  var crests = Set.of([Int(dam.crest_mm)])
  for i, course in courses {
    invariant every height: Int { not crests.has(height) or is_built_up_to(among, dam, height) }
    invariant crests.has(dam.crest_mm) and every done in courses[..i] {
      if is_built_up_to(among, dam, done.gap_mm) { crests.has(done.crest_mm) }
    }

    if crests.has(course.gap_mm) { crests.add(course.crest_mm) }
  }

  crests
}

fn is_like(a: Dam, b: Dam) -> Bool {
  a.place.spot() == b.place.spot()
    and (a.span_mm, a.leak_percent, a.pond_m2) == (b.span_mm, b.leak_percent, b.pond_m2)
}
