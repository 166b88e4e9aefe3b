// Refuses a map or a storm whose parts don't fit together. Each single number has already been
// tested against its type.

import graph { Graph }
import /claims/sense {
  are_at_one_place, culverts_are_apart, is_map_problem, is_storm_problem, leaves_the_map,
  map_makes_sense, storm_makes_sense, streams_make_sense, whole_rainfall,
}
import /interface/catchment { Catchment, Culvert, Place, Stream }
import /interface/storm { Storm, liters_on }
import /interface/units { Index }
import ./overlaps { find_overlap }

// Why a map or a storm was refused. Each case holds the position of what's wrong in its list.
// C programs know the cases by number, so a new one goes last.
pub type Problem =
  | stream_has_no_length(Index)
  | stream_does_not_fall(Index)
  | stream_joins_off_map(Index)
  | stream_joins_uphill(Index)
  | stream_flows_in_circle(Index)
  | stream_skips_tributary(Index)
  | hillside_off_map(Index)
  | hillside_has_no_gauge(Index)
  | dam_off_map(Index)
  | dam_crest_too_low(Index)
  | dam_span_too_short(Index)
  | culvert_off_map(Index)
  | culvert_road_too_low(Index)
  | house_off_map(Index)
  | house_below_bed(Index)
  | village_off_map
  | no_readings
  | gauge_is_uneven(Index)
  | too_much_rain
  | dams_overlap(Index, Index)
  | clearing_has_no_culvert(Index)
  | culverts_at_one_place(Index, Index)

Problem is Shown {
  fn text(self) -> Text {
    match self {
      :stream_has_no_length(i) => "stream {i} has no length"
      :stream_does_not_fall(i) => "stream {i} doesn't fall from its top to its foot"
      :stream_joins_off_map(i) => "stream {i} joins a place that isn't on any stream"
      :stream_joins_uphill(i) => "stream {i} ends below the bed that it joins"
      :stream_flows_in_circle(i) => "stream {i} flows back into itself"
      :stream_skips_tributary(i) => "stream {i} skips a number in naming its tributary"
      :hillside_off_map(i) => "hillside {i} drains to a place that isn't on any stream"
      :hillside_has_no_gauge(i) => "hillside {i} names a gauge that the storm doesn't have"
      :dam_off_map(i) => "dam {i} isn't on any stream"
      :dam_crest_too_low(i) => "dam {i} has a crest that's no higher than its gap"
      :dam_span_too_short(i) => "dam {i} is shorter than its stream is wide"
      :culvert_off_map(i) => "culvert {i} isn't on any stream"
      :culvert_road_too_low(i) => "culvert {i} has its road below the top of its pipe"
      :house_off_map(i) => "house {i} is beside a place that isn't on any stream"
      :house_below_bed(i) => "house {i} has its doorstep below the stream's bed"
      :village_off_map => "the village isn't on any stream"
      :no_readings => "the storm has no readings"
      :gauge_is_uneven(i) => "gauge {i} doesn't have as many readings as gauge 0"
      :too_much_rain => "the storm has more than {max_rain.with_commas()} liters of rain"
      :dams_overlap(a, b) => "dams {a} and {b} are so close that their ponds overlap"
      :clearing_has_no_culvert(i) => "clearing {i} names a culvert that the map doesn't have"
      :culverts_at_one_place(a, b) => "culverts {a} and {b} are at the same place"
    }
  }
}

// A thousand cubic kilometers, which is several years of England's rain. All water comes from the
// rain, so this keeps every count of liters, and of the debris in them, from overflowing.
const max_rain = 1_000_000_000_000_000

pub fn check_catchment(catchment: Catchment) fails Problem {
  claim if succeeds { map_makes_sense(catchment) }
  claim if fails problem { is_map_problem(problem, catchment) }
  claim if fails problem {
    problem is :stream_flows_in_circle(_) or not map_makes_sense(catchment)
  }

  check_streams(catchment)
  for i, hillside in catchment.hillsides {
    if not is_on_map(catchment, hillside.drains_to) { fail :hillside_off_map(i) }
  }

  for i, dam in catchment.dams {
    if not is_on_map(catchment, dam.place) { fail :dam_off_map(i) }
    if dam.crest_mm <= dam.gap_mm { fail :dam_crest_too_low(i) }
    if dam.span_mm < catchment.streams[dam.place.stream].width_mm { fail :dam_span_too_short(i) }
  }

  for i, culvert in catchment.culverts {
    if not is_on_map(catchment, culvert.place) { fail :culvert_off_map(i) }
    if culvert.road_mm < culvert.diameter_mm { fail :culvert_road_too_low(i) }
  }

  for i, house in catchment.houses {
    if not is_on_map(catchment, house.beside) { fail :house_off_map(i) }

    // A dry stream's level is its bed, so such a house would be flooded with no rain at all.
    if house.doorstep_mm < catchment.bed(house.beside) { fail :house_below_bed(i) }
  }

  if not is_on_map(catchment, catchment.village) { fail :village_off_map }
  if find_overlap(catchment.streams, catchment.dams, built: catchment.dams) is some((a, b)) {
    fail :dams_overlap(a, b)
  }

  check_culverts_apart(catchment.culverts)
}

// The map can't say which of two pipes under one road the debris would go to.
fn check_culverts_apart(culverts: [Culvert]) fails Problem {
  claim succeeds == culverts_are_apart(culverts)
  claim if fails problem {
    problem is :culverts_at_one_place(a, b) and are_at_one_place(culverts, a, b)
  }

  spots = culverts.map(culvert => culvert.place.spot())
  for i, spot in spots {
    if spots[..i].find(spot) is some(earlier) { fail :culverts_at_one_place(earlier, i) }
  }
}

fn check_streams(catchment: Catchment) fails Problem {
  claim if succeeds { streams_make_sense(catchment.streams) }
  claim if fails problem { is_map_problem(problem, catchment) }

  tributaries = Set.of(catchment.streams.map(stream => stream.tributary))
  for i, stream in catchment.streams {
    if stream.length_m == 0 { fail :stream_has_no_length(i) }
    if stream.top_mm <= stream.foot_mm { fail :stream_does_not_fall(i) }
    if stream.tributary > 0 and not tributaries.has(stream.tributary - 1) {
      fail :stream_skips_tributary(i)
    }
  }

  for i, stream in catchment.streams {
    place = stream.joins else continue
    if not is_on_map(catchment, place) { fail :stream_joins_off_map(i) }
    if stream.foot_mm < catchment.bed(place) { fail :stream_joins_uphill(i) }
  }

  _ = downstream_first(catchment)
}

// Returns the streams' positions, each after that of the stream that it joins.
pub fn downstream_first(catchment: Catchment) -> List<u32> fails Problem {
  spec streams = catchment.streams
  claim if succeeds {
    every i in 0..streams.size { leaves_the_map(streams, i, streams.size) }
  }

  claim if fails problem { problem is :stream_flows_in_circle(_) }

  var joins = List<(Int, Int)>()
  for i, stream in catchment.streams {
    invariant every k in 0..i {
      if streams[k].joins is some(place) { joins.has((k, place.stream)) }
    }

    if stream.joins is some(place) { joins.push((i, place.stream)) }
  }

  graph = Graph.from_edges(catchment.streams.size, joins) else panic("each joins one of the others")
  order = graph.reverse_toposort() catch circle { fail :stream_flows_in_circle(circle.nodes[0]) }

  prove every i in 0..order.size { leaves_the_map(streams, order[i], streams.size) } by {
    leaves_in_order(streams, order, i, streams.size)
  }

  order
}

proof fn leaves_in_order(streams: [Stream], order: [u32], at: Int, junctions: Int) {
  require 0 <= at < order.size and at <= junctions
  require every i in 0..order.size {
    order[i] < streams.size
      and if streams[order[i]].joins is some(place) {
        any k in 0..i { order[k] == place.stream }
      }
  }

  claim leaves_the_map(streams, order[at], junctions)
  decreases at

  place = streams[order[at]].joins else return
  prove every k in 0..at { leaves_the_map(streams, order[k], junctions - 1) } by {
    leaves_in_order(streams, order, k, junctions - 1)
  }
}

fn is_on_map(catchment: Catchment, place: Place) -> Bool {
  catchment.streams.get(place.stream) is some(stream) and place.meters <= stream.length_m
}

pub fn check_storm(storm: Storm, catchment: Catchment) fails Problem {
  claim succeeds == storm_makes_sense(storm, catchment)
  claim if fails problem { is_storm_problem(problem, storm, catchment) }

  first = storm.gauges.first() else fail :no_readings
  for i, gauge in storm.gauges {
    if gauge.readings_um.size != first.readings_um.size { fail :gauge_is_uneven(i) }
  }

  if first.readings_um.is_empty() { fail :no_readings }

  var rain = 0
  for i, hillside in catchment.hillsides {
    invariant rain == whole_rainfall(catchment.hillsides[..i], storm) and rain <= max_rain

    gauge = storm.gauges.get(hillside.gauge) else fail :hillside_has_no_gauge(i)
    for k, depth in gauge.readings_um {
      invariant rain <= max_rain
      invariant rain
        == whole_rainfall(catchment.hillsides[..i], storm)
          + gauge.readings_um[..k].sum(earlier => hillside.area_m2 * earlier / 1000)

      rain += liters_on(hillside.area_m2, depth)
      if rain > max_rain { fail :too_much_rain }
    }
  }

  for i, clearing in storm.clearings {
    if clearing.culvert >= catchment.culverts.size { fail :clearing_has_no_culvert(i) }
  }
}
