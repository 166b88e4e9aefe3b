// What it means for two dams to overlap. That can depend on the other dams that are `built`, since
// those may be the courses that lie between the two.

import /interface/catchment { Dam, Stream }
import ./layout { spot_of }
import ./sense { bed_level, crosses_its_stream, dams_make_sense }
import ./ways { runs_to }

// Whether one dam is at the other's place or further down its way, and some height lies strictly
// between the underside and the crest of both.
pub spec fn hold_the_same_water(streams: [Stream], a: Dam, b: Dam) -> Bool {
  (at_a, at_b) = (spot_of(a.place), spot_of(b.place))
  bed_a = bed_level(streams, at_a.stream, at_a.meters)
  bed_b = bed_level(streams, at_b.stream, at_b.meters)
  (runs_to(streams, at_a, at_b) or runs_to(streams, at_b, at_a))
    and max(bed_a + a.gap_mm, bed_b + b.gap_mm) < min(bed_a + a.crest_mm, bed_b + b.crest_mm)
}

// Whether two dams are at one place, with the same span, openness and pond.
pub spec fn are_alike(a: Dam, b: Dam) -> Bool {
  spot_of(a.place) == spot_of(b.place)
    and a.span_mm == b.span_mm
    and a.leak_percent == b.leak_percent
    and a.pond_m2 == b.pond_m2
}

// Whether a height is a dam's crest, or that of some like it which lie directly on it and on one
// another.
pub spec fn is_built_up_to(dams: [Dam], dam: Dam, height: Int) -> Bool {
  claim if result { height >= dam.crest_mm }
  decreases height

  height == dam.crest_mm or any course in dams {
    course.gap_mm < height
      and course.crest_mm == height
      and are_alike(dam, course)
      and is_built_up_to(dams, dam, course.gap_mm)
  }
}

// Whether two dams are at one place, and aren't courses of one dam.
pub spec fn are_misfits(built: [Dam], a: Dam, b: Dam) -> Bool {
  spot_of(a.place) == spot_of(b.place)
    and not (are_alike(a, b)
      and (is_built_up_to(built, a, b.gap_mm) or is_built_up_to(built, b, a.gap_mm)))
}

pub spec fn ponds_overlap(streams: [Stream], built: [Dam], a: Dam, b: Dam) -> Bool {
  hold_the_same_water(streams, a, b) or are_misfits(built, a, b)
}

pub spec fn no_two_overlap(streams: [Stream], dams: [Dam], built: [Dam]) -> Bool {
  every j in 0..dams.size {
    every i in 0..j { not ponds_overlap(streams, built, dams[i], dams[j]) }
  }
}

// Dams that make sense with the map's `own` still don't overlap each other when more are built.
pub proof fn stay_apart(streams: [Stream], own: [Dam], added: [Dam], built: [Dam]) {
  require dams_make_sense(streams, own + added)
  require own.all(dam => built.has(dam)) and added.all(dam => built.has(dam))
  claim added.all(dam => crosses_its_stream(streams, dam) and dam.gap_mm < dam.crest_mm)
  claim no_two_overlap(streams, added, built)

  spec checked = own + added
  prove every dam in added {
    every other in added {
      if is_built_up_to(checked, dam, other.gap_mm) { is_built_up_to(built, dam, other.gap_mm) }
    }
  } by {
    stays_built_up(checked, built, dam, other.gap_mm)
  }
}

proof fn stays_built_up(dams: [Dam], more: [Dam], dam: Dam, height: Int) {
  require dams.all(course => more.has(course))
  claim if is_built_up_to(dams, dam, height) { is_built_up_to(more, dam, height) }
  decreases height

  prove every course in dams {
    if course.gap_mm < height and is_built_up_to(dams, dam, course.gap_mm) {
      is_built_up_to(more, dam, course.gap_mm)
    }
  } by {
    if course.gap_mm < height { stays_built_up(dams, more, dam, course.gap_mm) }
  }
}
