// The map, as the caller describes it.

import ./units { Index, Micrometers, Millimeters, Minutes, SquareMeters }

// A point on a stream, by its distance from that stream's top.
pub data Place { stream: Index, meters: Index }

pub data Hillside {
  drains_to: Place,
  // Which of the storm's gauges measures the rain here.
  gauge: Index,
  area_m2: SquareMeters,
  // The depth of water that the soil holds when it's full. It's 0 for a yard or a roof.
  soil_mm: Millimeters,
  // The fastest that rain can soak in.
  soak_um_per_hour: Micrometers,
  // The average time that water takes to reach the stream over the ground.
  runoff_minutes: Minutes,
  // The average time that it takes through the soil.
  seep_minutes: Minutes,
}
