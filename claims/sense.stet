// What it means for a map and a storm to make sense, and for a Problem to be true of them. These
// share no code with the checks.

import /checks/checks { Problem }
import /interface/catchment { Catchment, Culvert, Dam, Hillside, Place, Stream }
import /interface/storm { Storm }
import ./apart { no_two_overlap, ponds_overlap }
import ./layout { spot_of }

pub spec fn has_place(streams: [Stream], place: Place) -> Bool {
  place.stream < streams.size and place.meters <= streams[place.stream].length_m
}

// The level of the bed, which falls evenly along a stream and is rounded up.
pub spec fn bed_level(streams: [Stream], index: Int, meters: Int) -> Int {
  stream = streams.get(index) else return 0
  if stream.length_m == 0 { return stream.top_mm }
  stream.top_mm - (stream.top_mm - stream.foot_mm) * meters / stream.length_m
}

spec fn is_below_bed(streams: [Stream], level: Int, place: Place) -> Bool {
  level < bed_level(streams, place.stream, place.meters)
}

// Whether a stream's water leaves the map after passing at most `junctions` junctions.
pub spec fn leaves_the_map(streams: [Stream], index: Int, junctions: Int) -> Bool {
  decreases junctions

  stream = streams.get(index) else return false
  place = stream.joins else return true
  junctions > 0 and leaves_the_map(streams, place.stream, junctions - 1)
}

spec fn skips_tributary(streams: [Stream], stream: Stream) -> Bool {
  stream.tributary > 0 and every other in streams { other.tributary != stream.tributary - 1 }
}

pub spec fn streams_make_sense(streams: [Stream]) -> Bool {
  every i, stream in streams {
    stream.length_m > 0
      and stream.top_mm > stream.foot_mm
      and not skips_tributary(streams, stream)
      and leaves_the_map(streams, i, streams.size)
      and if stream.joins is some(place) {
        has_place(streams, place) and not is_below_bed(streams, stream.foot_mm, place)
      }
  }
}

// Whether a dam is on a stream, and its timbers reach from one bank to the other.
pub spec fn crosses_its_stream(streams: [Stream], dam: Dam) -> Bool {
  has_place(streams, dam.place) and dam.span_mm >= streams[dam.place.stream].width_mm
}

pub spec fn dams_make_sense(streams: [Stream], dams: [Dam]) -> Bool {
  dams.all(dam => crosses_its_stream(streams, dam) and dam.gap_mm < dam.crest_mm)
    and no_two_overlap(streams, dams, built: dams)
}

// Whether two culverts are at one place, and the lower number comes first.
pub spec fn are_at_one_place(culverts: [Culvert], a: Int, b: Int) -> Bool {
  0 <= a < b < culverts.size and spot_of(culverts[a].place) == spot_of(culverts[b].place)
}

pub spec fn culverts_are_apart(culverts: [Culvert]) -> Bool {
  every j in 0..culverts.size {
    every i in 0..j { not are_at_one_place(culverts, i, j) }
  }
}

pub spec fn map_makes_sense(map: Catchment) -> Bool {
  streams = map.streams
  streams_make_sense(streams)
    and map.hillsides.all(hillside => has_place(streams, hillside.drains_to))
    and dams_make_sense(streams, map.dams)
    and map.culverts.all(
      pipe => has_place(streams, pipe.place) and pipe.diameter_mm <= pipe.road_mm
    )
    and culverts_are_apart(map.culverts)
    and map.houses.all(house => has_place(streams, house.beside))
    and map.houses.all(house => not is_below_bed(streams, house.doorstep_mm, house.beside))
    and has_place(streams, map.village)
}

pub spec fn whole_rainfall(hillsides: [Hillside], storm: Storm) -> Int {
  hillsides.sum(hillside => rain_on_hillside(hillside, storm))
}

pub spec fn rain_on_hillside(hillside: Hillside, storm: Storm) -> Int {
  claim result >= 0

  gauge = storm.gauges.get(hillside.gauge) else return 0
  gauge.readings_um.sum(depth => hillside.area_m2 * depth / 1000)
}

pub spec fn storm_makes_sense(storm: Storm, map: Catchment) -> Bool {
  storm.gauges.first() is some(first)
    and first.readings_um.size > 0
    and storm.gauges.all(gauge => gauge.readings_um.size == first.readings_um.size)
    and map.hillsides.all(hillside => hillside.gauge < storm.gauges.size)
    and whole_rainfall(map.hillsides, storm) <= 1_000_000_000_000_000
    and storm.clearings.all(clearing => clearing.culvert < map.culverts.size)
}

// Whether the thing that a Problem names has the fault that it says. This takes the graph library's
// word for a circle.
pub spec fn is_map_problem(problem: Problem, map: Catchment) -> Bool {
  streams = map.streams
  match problem {
    :stream_has_no_length(i) => streams.get(i) is some(stream) and stream.length_m == 0
    :stream_does_not_fall(i) => streams.get(i) is some(stream) and stream.top_mm <= stream.foot_mm
    :stream_joins_off_map(i) => streams.get(i) is some(stream)
      and stream.joins is some(place)
      and not has_place(streams, place)
    :stream_joins_uphill(i) => streams.get(i) is some(stream)
      and stream.joins is some(place)
      and is_below_bed(streams, stream.foot_mm, place)
    :stream_flows_in_circle(_) => true
    :stream_skips_tributary(i) =>
      streams.get(i) is some(stream) and skips_tributary(streams, stream)
    :hillside_off_map(i) =>
      map.hillsides.get(i) is some(hillside) and not has_place(streams, hillside.drains_to)
    :dam_off_map(i) => map.dams.get(i) is some(dam) and not has_place(streams, dam.place)
    :dam_crest_too_low(i) => map.dams.get(i) is some(dam) and dam.crest_mm <= dam.gap_mm
    :dam_span_too_short(i) => map.dams.get(i) is some(dam)
      and has_place(streams, dam.place)
      and not crosses_its_stream(streams, dam)
    :culvert_off_map(i) => map.culverts.get(i) is some(pipe) and not has_place(streams, pipe.place)
    :culvert_road_too_low(i) =>
      map.culverts.get(i) is some(pipe) and pipe.road_mm < pipe.diameter_mm
    :house_off_map(i) => map.houses.get(i) is some(house) and not has_place(streams, house.beside)
    :house_below_bed(i) =>
      map.houses.get(i) is some(house) and is_below_bed(streams, house.doorstep_mm, house.beside)
    :village_off_map => not has_place(streams, map.village)
    :dams_overlap(a, b) =>
      a < b < map.dams.size and ponds_overlap(streams, map.dams, map.dams[a], map.dams[b])
    :culverts_at_one_place(a, b) => are_at_one_place(map.culverts, a, b)
    :hillside_has_no_gauge(_) | :no_readings | :gauge_is_uneven(_) | :too_much_rain => false
    :clearing_has_no_culvert(_) => false
  }
}

pub spec fn is_storm_problem(problem: Problem, storm: Storm, map: Catchment) -> Bool {
  hillsides = map.hillsides
  match problem {
    :no_readings => storm.gauges.all(gauge => gauge.readings_um.is_empty())
    :gauge_is_uneven(i) =>
      i < storm.gauges.size and storm.gauges[i].readings_um.size != storm.gauges[0].readings_um.size
    :hillside_has_no_gauge(i) => i < hillsides.size and hillsides[i].gauge >= storm.gauges.size
    :too_much_rain => whole_rainfall(hillsides, storm) > 1_000_000_000_000_000
    :clearing_has_no_culvert(i) => i < storm.clearings.size
      and storm.clearings[i].culvert >= map.culverts.size
      and storm.clearings[..i].all(earlier => earlier.culvert < map.culverts.size)
    else => false
  }
}

pub spec fn makes_sense(catchment: Catchment, storm: Storm) -> Bool {
  map_makes_sense(catchment) and storm_makes_sense(storm, catchment)
}

// Whether the Problem is true, and is a reason to refuse. That's only tested of a circle.
pub spec fn is_fair_refusal(problem: Problem, catchment: Catchment, storm: Storm) -> Bool {
  (is_map_problem(problem, catchment) or is_storm_problem(problem, storm, catchment))
    and (problem is :stream_flows_in_circle(_) or not makes_sense(catchment, storm))
}
