// A plain model of which dams overlap. It's written from NOTES.md, and shares no code with the
// library's checks or with the terms of its claims.

import /interface/catchment { Catchment, Dam, Place, Stream }
import /test/support/samples { at }

// Whether water runs from one place to the other, or they're the same.
pub fn runs_to(streams: [Stream], from: Place, to: Place) -> Bool {
  if from.stream == to.stream { return from.meters <= to.meters }
  streams[from.stream].joins is some(junction) and runs_to(streams, junction, to)
}

// Where a dam or a culvert really stands.
pub fn spot(place: Place) -> Place { at(place.stream, max(place.meters, 1)) }

// Whether one dam is a course that lies on the other, or on some of the map's that do.
fn lies_on(map: Catchment, upper: Dam, lower: Dam) -> Bool {
  next = Dam { ..lower, place: upper.place, gap_mm: lower.crest_mm, crest_mm: upper.crest_mm }
  spot(upper.place) == spot(lower.place)
    and (upper == next or map.dams.any(middle => {
      lower.crest_mm == middle.gap_mm
        and middle.crest_mm <= upper.gap_mm
        and lies_on(map, middle, lower)
        and lies_on(map, upper, middle)
    }))
}

// Two dams at one place overlap unless they're courses of one. Others do if one is on the other's
// way, and some height is within the timbers of both. If any is, so is the one that's half a
// millimeter above one of their undersides.
pub fn overlap(map: Catchment, a: Dam, b: Dam) -> Bool {
  spots = [a, b].map(dam => spot(dam.place))
  if spots[0] == spots[1] { return not (lies_on(map, a, b) or lies_on(map, b, a)) }

  beds = spots.map(spot => map.bed(spot))
  timbers = [(beds[0] + a.gap_mm, beds[0] + a.crest_mm), (beds[1] + b.gap_mm, beds[1] + b.crest_mm)]

  (runs_to(map.streams, spots[0], spots[1]) or runs_to(map.streams, spots[1], spots[0]))
    and timbers.any(((underside, _)) => {
      timbers.all(((low, high)) => 2 * low < 2 * underside + 1 < 2 * high)
    })
}

// Returns some proposed dams, less each that overlaps one of the map's or an earlier one.
pub fn kept_apart(map: Catchment, proposed: [Dam]) -> List<Dam> {
  var kept = List<Dam>()
  for dam in proposed {
    so_far = map.with_dams(kept)
    if not so_far.dams.any(other => overlap(so_far, dam, other)) { kept.push(dam) }
  }

  kept
}
