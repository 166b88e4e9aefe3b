// Finds dams at one place that aren't courses of one dam.

import /claims/apart { are_misfits, is_built_up_to }
import /interface/catchment { Dam }
import /interface/units { Index }

// Returns the positions of two of `dams` that are at one place and aren't courses of one dam, the
// lower number first, if any are. Any courses between them are among those that are `built`.
pub fn find_misfits(dams: [Dam], built: [Dam]) -> (Index, Index)? {
  proved require built.all(dam => dam.gap_mm < dam.crest_mm)
  proved require dams.all(dam => dam.gap_mm < dam.crest_mm)
  claim if result is some((a, b)) { a < b < dams.size and are_misfits(built, dams[a], dams[b]) }
  claim if result is none {
    every j in 0..dams.size {
      every i in 0..j { not are_misfits(built, dams[i], dams[j]) }
    }
  }

  for i, lower in dams {
    invariant every done in 0..i {
      every k, upper in dams {
        k == done or upper.gap_mm < dams[done].gap_mm or not are_misfits(built, dams[done], upper)
      }
    }

    crests = crests_from(built, lower)
    for k, upper in dams {
      if k == i or upper.place.spot() != lower.place.spot() { continue }
      if upper.gap_mm < lower.gap_mm { continue }
      if not (is_like(lower, upper) and crests.has(upper.gap_mm)) { return (min(i, k), max(i, k)) }
    }
  }

  none
}

// Returns a dam's crest, and that of each course that lies on it or on one of those.
fn crests_from(built: [Dam], dam: Dam) -> Set<Int> {
  proved require built.all(other => other.gap_mm < other.crest_mm)
  claim every height: Int { result.has(height) == is_built_up_to(built, dam, height) }

  courses = built.filter(other => is_like(dam, other)).sorted_by(other => other.gap_mm)
  var crests = Set.of([Int(dam.crest_mm)])
  for i, course in courses {
    invariant every height: Int { not crests.has(height) or is_built_up_to(built, dam, height) }
    invariant crests.has(dam.crest_mm) and every done in courses[..i] {
      if is_built_up_to(built, dam, done.gap_mm) { crests.has(done.crest_mm) }
    }

    if crests.has(course.gap_mm) { crests.add(course.crest_mm) }
  }

  crests
}

fn is_like(a: Dam, b: Dam) -> Bool {
  a.place.spot() == b.place.spot()
    and (a.span_mm, a.leak_percent, a.pond_m2) == (b.span_mm, b.leak_percent, b.pond_m2)
}
