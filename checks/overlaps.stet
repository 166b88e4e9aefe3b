// Finds dams whose ponds overlap. A pond doesn't drown the dam above it, so each of those would be
// credited with the same water.

import /claims/apart { hold_the_same_water, no_two_overlap, ponds_overlap }
import /claims/sense { has_place, leaves_the_map, streams_make_sense }
import /claims/ways { runs_to, runs_within }
import /interface/catchment { Dam, Place, Stream }
import /interface/units { Index }
import ./misfits { find_misfits }

// Where a dam stands, and the levels between which it holds water.
data Timbers { spot: Place, underside_mm: Int, crest_mm: Int }

fn timbers_of(streams: [Stream], dam: Dam) -> Timbers {
  spot = dam.place.spot()
  bed = streams[spot.stream].bed(spot.meters)
  Timbers { spot, underside_mm: bed + dam.gap_mm, crest_mm: bed + dam.crest_mm }
}

fn share_a_height(a: Timbers, b: Timbers) -> Bool {
  a.underside_mm < b.crest_mm and b.underside_mm < a.crest_mm
}

// Returns the positions of two of `dams` that overlap, the lower number first, if any do. `built`
// is every dam that would be standing. Those aren't checked, and only matter as courses that may
// lie between two of `dams`.
pub fn find_overlap(streams: [Stream], dams: [Dam], built: [Dam]) -> (Index, Index)? {
  proved require streams_make_sense(streams)
  proved require dams.all(dam => has_place(streams, dam.place) and dam.gap_mm < dam.crest_mm)
  proved require built.all(dam => dam.gap_mm < dam.crest_mm)
  claim if result is none { no_two_overlap(streams, dams, built) }
  claim if result is some((a, b)) {
    a < b < dams.size and ponds_overlap(streams, built, dams[a], dams[b])
  }

  find_shared_water(streams, dams) else find_misfits(dams, built)
}

fn find_shared_water(streams: [Stream], dams: [Dam]) -> (Index, Index)? {
  proved require streams_make_sense(streams)
  proved require dams.all(dam => has_place(streams, dam.place) and dam.gap_mm < dam.crest_mm)
  claim if result is none {
    every j in 0..dams.size {
      every i in 0..j { not hold_the_same_water(streams, dams[i], dams[j]) }
    }
  }

  claim if result is some((a, b)) {
    a < b < dams.size and hold_the_same_water(streams, dams[a], dams[b])
  }

  timbers = dams.map(dam => timbers_of(streams, dam))
  on_stream = by_stream(timbers, streams.size)
  for upper in 0..timbers.size {
    invariant every i in 0..upper {
      every k in 0..timbers.size { not overlaps_below(streams, timbers, i, k) }
    }

    lower = find_below(streams, timbers, on_stream, upper) else continue
    return (min(upper, lower), max(upper, lower))
  }

  none
}

// Whether `lower` is another dam on the way down from `upper`, and overlaps it.
spec fn overlaps_below(streams: [Stream], timbers: [Timbers], upper: Int, lower: Int) -> Bool {
  upper != lower
    and timbers.get(upper) is some(above)
    and timbers.get(lower) is some(below)
    and runs_to(streams, above.spot, below.spot)
    and share_a_height(above, below)
}

// Follows the water down from one dam, and returns another that it overlaps.
fn find_below(
  streams: [Stream],
  timbers: [Timbers],
  on_stream: [List<Size>],
  upper: Size,
) -> Size? {
  proved require streams_make_sense(streams) and are_by_stream(on_stream, timbers)
  proved require upper < timbers.size and timbers[upper].spot.stream < streams.size
  claim if result is some(lower) { overlaps_below(streams, timbers, upper, lower) }
  claim if result is none {
    every lower in 0..timbers.size { not overlaps_below(streams, timbers, upper, lower) }
  }

  above = timbers[upper]
  way = way_down(streams, above.spot)
  for i, entry in way {
    invariant every k, other in timbers {
      k == upper or not (leads_to(way[..i], other.spot) and share_a_height(above, other))
    }

    for lower in on_stream[entry.stream] {
      below = timbers[lower]
      if lower != upper and entry.meters <= below.spot.meters and share_a_height(above, below) {
        return lower
      }
    }
  }

  none
}

// Returns a place, and then each junction that its water comes to.
fn way_down(streams: [Stream], from: Place) -> List<Place> {
  proved require streams_make_sense(streams) and from.stream < streams.size
  claim every to: Place { runs_to(streams, from, to) == leads_to(result, to) }

  var way = List<Place>(), place = from
  loop {
    invariant leaves_the_map(streams, place.stream, streams.size - way.size)
    invariant every to: Place {
      runs_to(streams, from, to)
        == (leads_to(way, to) or runs_within(streams, place, to, streams.size - way.size))
    }

    way.push(place)
    place = streams[place.stream].joins else return way
  }
}

spec fn leads_to(way: [Place], to: Place) -> Bool {
  way.any(entry => entry.stream == to.stream and entry.meters <= to.meters)
}

// Returns the positions of the dams on each stream.
fn by_stream(timbers: [Timbers], streams: Size) -> List<List<Size>> {
  claim are_by_stream(result, timbers)

  var on_stream = List.filled(streams, List<Size>())
  for i, dam in timbers { on_stream[dam.spot.stream].push(i) }

  on_stream
}

spec fn are_by_stream(on_stream: [List<Size>], timbers: [Timbers]) -> Bool {
  (every i, dam in timbers {
    dam.spot.stream < on_stream.size and on_stream[dam.spot.stream].has(i)
  })
    and every stream, dams in on_stream {
      every i in dams { i < timbers.size and timbers[i].spot.stream == stream }
    }
}
