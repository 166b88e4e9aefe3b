// Compares a rehearsal with a plain model of the same physics, which shares none of its code. The
// model works in cubic meters, and steps forward a second at a time.

import /interface/catchment { Catchment, Dam, Hillside, Place }
import /test/support/generators { onto }
import /test/support/samples {
  at, bare_hill, beck, lined_with_houses, log_dam, one_beck, steady_rain,
}
import /valley { rehearse }
import ./overlaps { kept_apart, runs_to }

// The outflow of 100 m of the sample beck.
fn beck_flow(volume: F64) -> F64 {
  if volume <= 200.0 {
    depth = volume / 200.0
    return 2.0 * depth * (depth / (1.0 + depth)).pow(2.0 / 3.0) * 0.1 / 0.04
  }

  over = (volume - 200.0) / 2000.0
  channel = 2.0 * (1.0 + over) * ((1.0 + over) / 2.0).pow(2.0 / 3.0) * 0.1 / 0.04
  channel + 18.0 * over.pow(5.0 / 3.0) * 0.1 / 0.1
}

// The outflow of the sample dam, as the sum of the jets from each centimeter of its height. It's
// never less than the beck carries at the gap's depth of 200 mm.
fn dam_flow(volume: F64) -> F64 {
  depth = 0.2 + volume / 4000.0
  var flow = 0.0, centimeter = 0
  while F64(centimeter) / 100.0 < depth {
    bottom = F64(centimeter) / 100.0
    top = min(bottom + 0.01, depth)
    open_width = if centimeter < 20 { 2.0 } else if centimeter < 100 { 0.25 } else { 5.0 }
    speed = (2.0 * 9.81 * (depth - (bottom + top) / 2.0)).sqrt()
    flow += 0.576 * open_width * (top - bottom) * speed
    centimeter += 1
  }

  max(flow, beck_flow(40.0))
}

// Returns the cubic meters that pass the village in each minute of an hour's rain and three after.
fn modeled(mm_of_rain: Int, has_dam: Bool) -> List<F64> {
  var hill = 0.0, pond = 0.0, reaches = [0.0; 10], passed = List.filled(240, 0.0)
  for second in 0..240 * 60 {
    if second < 3600 { hill += F64(mm_of_rain) * 1000.0 / 3600.0 }
    var flow = hill / 1200.0
    hill -= flow
    for i in 0..10 {
      if has_dam and i == 5 {
        pond += flow
        flow = min(pond, dam_flow(pond))
        pond -= flow
      }

      reaches[i] += flow
      flow = beck_flow(reaches[i])
      reaches[i] -= flow
    }

    passed[second / 60] += flow
  }

  passed
}

test "floods in the channel, on the floodplain and over a dam match the plain model" {
  (mm_of_rain, has_dam) = (each(3, 10, 40), each(false, true))
  catchment = Catchment { ..one_beck(), dams: if has_dam { [log_dam(at(0, 500))] } else { [] } }
  report = rehearse(catchment, steady_rain(mm_of_rain * 1000, 1, minutes_after: 180))
  expected = modeled(mm_of_rain, has_dam)
  peak_minute = expected.find_max_by(flow => flow) else panic("the model has minutes")
  expect (report.peak.minute - peak_minute).abs() <= 2
  expect (F64(report.peak.flow.liters) / 1000.0 / expected[peak_minute] - 1.0).abs() < 0.02

  // Over the whole flood, under 3% of the water passes in a different minute.
  var misplaced = 0.0
  for i, minute in report.minutes {
    misplaced += (F64(minute.village.liters) / 1000.0 - expected[i]).abs() / 2.0
  }

  expect misplaced < 0.03 * F64(mm_of_rain) * 1000.0
}

type Length = Int where 1 <= it <= 130
type Tenths = Int where 1 <= it <= 10

// Sample becks with their drops in millimeters, and hillsides with their flows in tenths of a cubic
// meter a second.
data Layout { becks: [(Length, Place, u8); 3], hillsides: [(Place, Tenths); 3], dams: [Place; 2] }

fn valley_of(layout: Layout) -> Catchment {
  var catchment = Catchment { ..one_beck(), streams: [], hillsides: [], village: at(0, 1) }
  for i, (length, place, drop_mm) in layout.becks {
    joins = if i == 0 { none } else { onto(catchment.streams, place) }
    foot_mm = joins.map(junction => catchment.bed(junction) + drop_mm) else 0
    catchment.streams.push(beck(0, length, foot_mm, joins))
  }

  for (place, tenths) in layout.hillsides {
    hillside = bare_hill(onto(catchment.streams, place))
    catchment.hillsides.push(Hillside { ..hillside, area_m2: tenths * 100_000, runoff_minutes: 1 })
  }

  // The ponds are small, so that they soon fill.
  dams = layout.dams.map(place => Dam { ..log_dam(onto(catchment.streams, place)), pond_m2: 10 })

  // A low dam can stand close below another, or at its very place.
  low = Dam { ..dams[1], gap_mm: 100, crest_mm: 200 }
  catchment.dams = kept_apart(catchment, dams + [low])
  lined_with_houses(catchment)
}

// The depth of the sample beck at each flow in its channel, by tenths of a cubic meter a second.
fn steady_depths_mm() -> List<Int> {
  var depths = List<Int>(), depth_mm = 0
  for tenths in 0..=30 {
    while beck_flow(F64(depth_mm + 1) / 5.0) <= F64(tenths) / 10.0 { depth_mm += 1 }
    depths.push(depth_mm)
  }

  depths
}

test "a steady level is the stream's own, or the highest water's further down" (layout: Layout) {
  catchment = valley_of(layout)
  steady = rehearse(catchment, steady_rain(3600, 1, minutes_after: 1)).minutes[59]
  depths_mm = steady_depths_mm()

  var waters = List<(Place, Int)>()
  for house in catchment.houses {
    above = catchment.hillsides.filter(
      hillside => runs_to(catchment.streams, hillside.drains_to, house.beside)
    )
    tenths = above.sum(hillside => hillside.area_m2 / 100_000)
    waters.push((house.beside, catchment.bed(house.beside) + depths_mm[tenths]))
  }

  for i, dam in catchment.dams {
    level = steady.dams[i].level_mm else continue
    waters.push((at(dam.place.stream, max(dam.place.meters, 1)), level))
  }

  for i, house in catchment.houses {
    var expected = house.doorstep_mm
    for (place, level) in waters {
      if level > expected and runs_to(catchment.streams, house.beside, place) { expected = level }
    }

    // A reach holds whole liters, which is worth up to a millimeter in a short one.
    expect expected <= steady.house_levels_mm[i] <= expected + 1
  }
}
