// Makes up valleys and storms that make sense. `any_valley` and `any_storm` are made from a test's
// generated parameters, whose numbers go to the ends of their ranges. `some_valley` and
// `some_storm` are drawn from a seed, and are like real ones.

import random
import /interface/catchment { Catchment, Culvert, Dam, Hillside, House, Place, Stream }
import /interface/storm { Clearing, Gauge, Storm }
import /interface/units { Micrometers, Percent }
import /test/plain/overlaps { kept_apart, spot }
import ./samples { at, beck, one_beck }

// Moves a generated place onto one of the streams.
pub fn onto(streams: [Stream], place: Place) -> Place {
  stream = place.stream % streams.size
  Place { stream, meters: place.meters % (streams[stream].length_m + 1) }
}

// Each stream begins above the one before, and joins an earlier one. They're short, to save time.
fn stacked(drawn: [Stream]) -> List<Stream> {
  var streams = List<Stream>(), foot_mm = 0
  for i, stream in drawn {
    top_mm = foot_mm + 1 + stream.top_mm.abs() % 1_000_000
    streams.push(Stream {
      ..stream,
      tributary: i / 2,
      joins: if i == 0 { none } else { stream.joins.map(place => onto(streams, place)) },
      length_m: 1 + stream.length_m % 300,
      top_mm,
      foot_mm,
    })

    foot_mm = top_mm
  }

  streams
}

pub data Parts {
  streams: [Stream; 4],
  hillsides: [Hillside; 3],
  dams: [Dam; 2],
  culverts: [Culvert; 2],
  houses: [(Place, u8); 3],
  village: Place,
}

pub fn any_valley(parts: Parts) -> Catchment {
  streams = stacked(parts.streams)
  var catchment = Catchment {
    streams,
    hillsides: parts.hillsides.map(hillside => Hillside {
      ..hillside,
      drains_to: onto(streams, hillside.drains_to),
      gauge: hillside.gauge % 2,
    }),
    dams: parts.dams.filter(dam => dam.gap_mm != dam.crest_mm).map(dam => Dam {
      ..dam,
      place: onto(streams, dam.place),
      gap_mm: min(dam.gap_mm, dam.crest_mm),
      crest_mm: max(dam.gap_mm, dam.crest_mm),
      span_mm: max(dam.span_mm, streams[onto(streams, dam.place).stream].width_mm),
    }),
    culverts: parts.culverts.map(culvert => Culvert {
      ..culvert,
      place: onto(streams, culvert.place),
      diameter_mm: min(culvert.diameter_mm, max(culvert.road_mm, 100)),
      road_mm: max(culvert.road_mm, 100),
    }),
    houses: [],
    village: onto(streams, parts.village),
  }

  // Two culverts at one place are refused, so one goes to the next stream.
  first = catchment.culverts[0].place
  if spot(first) == spot(catchment.culverts[1].place) {
    catchment.culverts[1].place = onto(streams, Place { ..first, stream: first.stream + 1 })
  }

  catchment.dams = kept_apart(Catchment { ..catchment, dams: [] }, catchment.dams)
  for (place, above_mm) in parts.houses {
    beside = onto(streams, place)
    catchment.houses.push(House { beside, doorstep_mm: catchment.bed(beside) + above_mm })
  }

  catchment
}

pub type CulvertNumber = Int where 0 <= it <= 1

// A storm lasts 15 minutes, so some of these are after its end.
pub type RotaMinute = Int where 0 <= it <= 17

pub data Weather {
  readings: [[Micrometers; 3]; 2],
  wet_percent: Percent,
  evaporation: Micrometers,
  rota: List<(CulvertNumber, RotaMinute)> = [],
}

pub fn any_storm(weather: Weather) -> Storm {
  Storm {
    gauges: weather.readings.map(row => Gauge { readings_um: row.map(depth => depth) }),
    minutes_per_reading: 3,
    minutes_after: 6,
    wet_percent: weather.wet_percent,
    evaporation_um_per_day: weather.evaporation,
    clearings: weather.rota.map(((culvert, minute)) => Clearing { culvert, minute }),
  }
}

fn between(edit rng: random.Rng, low: Int, high: Int) -> Int { low + rng.below(high - low + 1) }

// Half of all places are in the last 40 m of a stream, so that things often share a reach.
fn some_place(edit rng: random.Rng, streams: [Stream]) -> Place {
  stream = rng.below(streams.size)
  length = streams[stream].length_m
  at(stream, if rng.below(2) == 0 { rng.below(length + 1) } else { length - 10 * rng.below(5) })
}

// Four streams in three tributaries, with a hillside on each, three dams and two culverts.
pub fn some_valley(edit rng: random.Rng) -> Catchment {
  var map = Catchment { ..one_beck(), streams: [], hillsides: [] }
  for i in 0..4 {
    joins = if i == 0 { none } else { some_place(edit rng, map.streams) }
    foot_mm = joins.map(junction => map.streams[junction.stream].top_mm) else 0
    map.streams.push(Stream {
      ..beck(i % 3, between(edit rng, 50, 250), foot_mm, joins),
      top_mm: foot_mm + between(edit rng, 300, 4000),
      width_mm: between(edit rng, 1000, 3000),
      bank_mm: between(edit rng, 300, 1000),
      roughness: between(edit rng, 30, 60),
    })

    map.hillsides.push(Hillside {
      drains_to: at(i, rng.below(3) * 20),
      gauge: i % 2,
      area_m2: between(edit rng, 200_000, 600_000),
      soil_mm: rng.below(5) * 10,
      soak_um_per_hour: between(edit rng, 5000, 40_000),
      runoff_minutes: between(edit rng, 10, 30),
      seep_minutes: between(edit rng, 100, 600),
      debris_g_per_m3: between(edit rng, 5, 40),
    })
  }

  map.village = at(0, map.streams[0].length_m - 10 * rng.below(2))
  while map.dams.size < 3 {
    dam = Dam {
      place: some_place(edit rng, map.streams),
      gap_mm: between(edit rng, 50, 300),
      crest_mm: between(edit rng, 600, 1500),
      span_mm: between(edit rng, 3000, 8000),
      leak_percent: rng.below(10),
      pond_m2: between(edit rng, 200, 2000),
    }

    // One that would overlap another is tried again as a low one, so that dams still share reaches.
    low = Dam { ..dam, gap_mm: dam.gap_mm / 4, crest_mm: dam.crest_mm / 4 }
    map.dams.extend(kept_apart(map, [dam, low]).first_items(1))
  }

  map.culverts = List.filled_by(2, _ => Culvert {
    place: some_place(edit rng, map.streams),
    diameter_mm: between(edit rng, 600, 1500),
    road_mm: between(edit rng, 1500, 2500),
    spill_mm: between(edit rng, 5000, 12_000),
    pond_m2: between(edit rng, 200, 1000),
    blocked_percent: rng.below(30),
    chokes_at_kg: between(edit rng, 30, 300),
  })

  while spot(map.culverts[0].place) == spot(map.culverts[1].place) {
    map.culverts[1].place = some_place(edit rng, map.streams)
  }

  map
}

// An hour of showers, which differ between the two gauges, and an hour after.
pub fn some_storm(edit rng: random.Rng) -> Storm {
  Storm {
    gauges: List.filled_by(2, _ => Gauge { readings_um: List.filled_by(4, _ => rng.below(8000)) }),
    minutes_per_reading: 15,
    minutes_after: 60,
    wet_percent: rng.below(80),
    evaporation_um_per_day: rng.below(5000),
  }
}

pub fn some_clearings(edit rng: random.Rng, count: Int) -> List<Clearing> {
  List.filled_by(count, _ => Clearing { culvert: rng.below(2), minute: rng.below(120) })
}
