// The map, as the caller describes it.

import ./units {
  GramsPerCubicMeter, Index, Kilograms, Level, Meters, Micrometers, Millimeters, Minutes, Percent,
  Roughness, SquareMeters, WidthMillimeters,
}

pub data Catchment {
  streams: List<Stream>,
  hillsides: List<Hillside>,
  dams: List<Dam>,
  culverts: List<Culvert>,
  houses: List<House>,
  // Where the flow at the village is measured.
  village: Place,
}

// A point on a stream, by its distance from that stream's top.
pub data Place { stream: Index, meters: Meters }

// Returns the spot where a dam, a culvert or the village at this place really stands. What's at the
// very top of a stream is moved down a meter, so that there's a reach to feed it.
pub fn Place.spot(self) -> Place { Place { ..self, meters: max(@meters, 1) } }

// A stretch of water with one slope and one cross section: a rectangular channel, set in a flat
// floodplain. Where either changes, begin another stream. One under 100 m long flows at the mean
// slope of the first 100 m of its way, if that's steeper than its own.
pub data Stream {
  // The rain that enters this stream counts toward this tributary. They're numbered from 0, and
  // several streams can make up one.
  tributary: Index,
  // Where its foot meets another stream, or none if it leaves the map.
  joins: Place?,
  length_m: Meters,
  // The level of the bed at each end.
  top_mm: Level,
  foot_mm: Level,
  width_mm: WidthMillimeters,
  // The depth at which it spills onto the floodplain.
  bank_mm: Millimeters,
  // The floodplain's width on both sides together.
  floodplain_m: Meters,
  roughness: Roughness,
  floodplain_roughness: Roughness,
}

pub data Hillside {
  drains_to: Place,
  // Which of the storm's gauges measures the rain here.
  gauge: Index,
  area_m2: SquareMeters,
  // The depth of water that the soil holds when it's full. It's 0 for a yard or a roof.
  soil_mm: Millimeters,
  // The fastest that rain can soak in.
  soak_um_per_hour: Micrometers,
  // The average time that water takes to reach the stream over the ground.
  runoff_minutes: Minutes,
  // The average time that it takes through the soil.
  seep_minutes: Minutes,
  // The debris that water running over the ground sweeps into the stream.
  debris_g_per_m3: GramsPerCubicMeter,
}

// A leaky timber dam. Ordinary flows pass under it, and floods pond behind it. Dams at one place
// that lie directly on one another, with the same span, openness and pond, are courses of one dam.
// Any others at one place are refused, as are those whose ponds would overlap, so enter those as
// one.
pub data Dam {
  place: Place,
  // The heights of the underside and the top of the timbers, above the bed.
  gap_mm: Millimeters,
  crest_mm: Millimeters,
  // The length of the timbers, which have to reach across the stream. The gap under them is as wide
  // as the stream.
  span_mm: WidthMillimeters,
  // How much of their face is open.
  leak_percent: Percent,
  // The average area of the pond, as it fills from the gap to the crest.
  pond_m2: SquareMeters,
}

// A round pipe that carries a stream under a road. What it can't take ponds behind the road, and
// then spills over it. It catches all debris until it's wholly blocked with its pond over the road,
// so leave off the map a bridge that lets debris by. Two at one place are refused, so enter those
// as one pipe of the same total area.
pub data Culvert {
  place: Place,
  diameter_mm: WidthMillimeters,
  // The height of the road above the bed, and the length of it that water spills over.
  road_mm: Millimeters,
  spill_mm: WidthMillimeters,
  // The average area of the pond, as it fills from the bed to the road.
  pond_m2: SquareMeters,
  // How much of the pipe is blocked when the storm begins.
  blocked_percent: Percent,
  // The debris that would block the whole of a clear pipe.
  chokes_at_kg: Kilograms,
}

pub data House { beside: Place, doorstep_mm: Level }

pub fn Catchment.with_dams(self, proposed: [Dam]) -> Catchment {
  claim result.dams == @dams + proposed and result == Catchment { ..self, dams: result.dams }

  Catchment { ..self, dams: @dams + proposed }
}

// Returns the level of the bed at a place.
pub fn Catchment.bed(self, place: Place) -> Int { @streams[place.stream].bed(place.meters) }

pub fn Stream.bed(self, meters: Meters) -> Int {
  @top_mm - (@top_mm - @foot_mm) * meters / @length_m
}

pub fn Catchment.tributary_count(self) -> Size {
  claim every stream in @streams { stream.tributary < result }
  claim result == 0 or any stream in @streams { stream.tributary == result - 1 }

  var count = 0
  for stream in @streams { count = max(count, stream.tributary + 1) }
  count
}

pub fn Catchment.tributary_of(self, hillside: Hillside) -> Index {
  @streams[hillside.drains_to.stream].tributary
}
