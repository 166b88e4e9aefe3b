// Rehearses generated valleys, whose numbers go to the ends of their ranges.

import /interface/catchment { Catchment, Dam, Place, Stream }
import /interface/report { Minute }
import /interface/storm { Clearing }
import /interface/units { Millimeters }
import /test/plain/overlaps { kept_apart, spot }
import /test/support/generators {
  CulvertNumber, Parts, RotaMinute, Weather, any_storm, any_valley, onto,
}
import /test/support/samples { lined_with_houses, log_dam }
import /valley { rehearse, try_dams }

test "the rain that's accounted for is what the gauges measured" (parts: Parts, weather: Weather) {
  catchment = any_valley(parts)
  measured = catchment.hillsides.sum(hillside => {
    weather.readings[hillside.gauge].sum(depth => hillside.area_m2 * depth / 1000)
  })

  minutes = rehearse(catchment, any_storm(weather)).minutes
  expect minutes.size == 15 and minutes[14].balance.rain == measured
  expect minutes.sum(minute => minute.village.liters) <= measured
  for m, minute in minutes {
    // Each reading lasts three minutes, and a third of it falls in each.
    expect minute.balance.rain == catchment.hillsides.sum(hillside => {
      liters = weather.readings[hillside.gauge].map(depth => hillside.area_m2 * depth / 1000)
      [0, 1, 2].sum(i => liters[i] * (m + 1 - 3 * i).clamp(0, 3) / 3)
    })

    expect minute.house_levels_mm.size == catchment.houses.size
    expect minute.dams.sum(dam => dam.held) + minute.culverts.sum(culvert => culvert.pond.held)
      <= minute.balance.in_streams
  }
}

test "nobody is flooded without rain" (parts: Parts) {
  dry = Weather { readings: [[0; 3]; 2], wet_percent: 100, evaporation: 0 }
  report = rehearse(any_valley(parts), any_storm(dry))
  expect report.floods == [] and report.peak.flow.liters == 0 and not report.ended_too_soon
}

test "a tributary is never blamed for another's rain" (parts: Parts, weather: Weather) {
  var catchment = any_valley(parts)
  catchment.hillsides.retain(hillside => hillside.drains_to.stream >= 2)
  expect rehearse(catchment, any_storm(weather)).tributary_peaks[0].liters == 0
}

test "dams change where the rain is, and not how much" (parts: Parts, weather: Weather) {
  catchment = any_valley(parts)
  trial = try_dams(Catchment { ..catchment, dams: [] }, any_storm(weather), catchment.dams)
  expect trial.before == rehearse(Catchment { ..catchment, dams: [] }, any_storm(weather))
  expect trial.after == rehearse(catchment, any_storm(weather))
  for i, minute in trial.after.minutes {
    before = trial.before.minutes[i].balance
    expect minute.balance.in_streams + minute.balance.passed_downstream
      == before.in_streams + before.passed_downstream
  }
}

test "dams that never hold water change no level, flow or blockage" (
  parts: Parts,
  weather: Weather,
) {
  var catchment = lined_with_houses(any_valley(parts))
  for edit hillside in catchment.hillsides { hillside.area_m2 = 1 + hillside.area_m2 % 5000 }

  // These gaps pass all that such small hillsides can give, even in the narrowest stream.
  proposed = parts.houses.map(((place, _)) => Dam {
    ..log_dam(onto(catchment.streams, place)),
    gap_mm: 99_999,
    crest_mm: 100_000,
    span_mm: 1_000_000,
  })

  trial = try_dams(catchment, any_storm(weather), kept_apart(catchment, proposed))
  for i, minute in trial.after.minutes {
    expect Minute { ..minute, dams: minute.dams[..catchment.dams.size] } == trial.before.minutes[i]
  }
}

// Finds the house at a place, in a valley that's lined with them.
fn house_at(catchment: Catchment, place: Place) -> Int {
  catchment.streams[..place.stream].sum(stream => stream.length_m + 1) + place.meters
}

test "a dam that's just above the highest water holds none, and changes nothing" (
  parts: Parts,
  weather: Weather,
) {
  var catchment = lined_with_houses(any_valley(parts))
  for edit hillside in catchment.hillsides { hillside.area_m2 = 1 + hillside.area_m2 % 5000 }

  minutes = rehearse(catchment, any_storm(weather)).minutes
  var proposed = List<Dam>()
  inlets = catchment.hillsides.map(hillside => hillside.drains_to)
  for drawn in inlets + parts.houses.map(((place, _)) => onto(catchment.streams, place)) {
    place = Place { ..drawn, meters: max(drawn.meters, 1) }
    levels = minutes.map(minute => minute.house_levels_mm[house_at(catchment, place)])
    depth = (levels.max() else panic("a report has minutes")) - catchment.bed(place)
    crest_mm = Millimeters.of(depth + 2) else continue
    proposed.push(Dam { ..log_dam(place), gap_mm: depth + 1, crest_mm, span_mm: 1_000_000 })
  }

  own = catchment.dams.size
  trial = try_dams(catchment, any_storm(weather), kept_apart(catchment, proposed))
  for m, minute in trial.after.minutes {
    expect minute.dams[own..].all(dam => dam.held == 0)
    expect Minute { ..minute, dams: minute.dams[..own] } == minutes[m]
  }
}

// Returns the first place that water from both of two places runs through.
fn where_they_meet(streams: [Stream], a: Place, b: Place) -> Place? {
  if a.stream == b.stream { return Place { ..a, meters: max(a.meters, b.meters) } }

  (earlier, later) = if a.stream < b.stream { (a, b) } else { (b, a) }
  where_they_meet(streams, earlier, try streams[later.stream].joins)
}

test "water never lifts a place above it over its own level" (parts: Parts, weather: Weather) {
  // The first hillside has a gauge to itself, so that its rain can be turned off.
  var catchment = lined_with_houses(any_valley(parts))
  for i, edit hillside in catchment.hillsides { hillside.gauge = min(i, 1) }
  wet = rehearse(catchment, any_storm(weather))
  dry = rehearse(catchment, any_storm(Weather {
    ..weather,
    readings: [[0; 3], weather.readings[1]],
  }))

  for i, house in catchment.houses {
    meeting = where_they_meet(catchment.streams, house.beside, catchment.hillsides[0].drains_to)
    beside_water = meeting.map(place => house_at(catchment, place))
    for m, minute in wet.minutes {
      without = dry.minutes[m].house_levels_mm[i]
      water = beside_water.map(other => minute.house_levels_mm[other]) else without
      expect minute.house_levels_mm[i] <= max(without, water)
    }
  }
}

test "no water further down ever stands above the level at a house" (
  parts: Parts,
  weather: Weather,
) {
  catchment = lined_with_houses(any_valley(parts))
  minutes = rehearse(catchment, any_storm(weather)).minutes
  for i, house in catchment.houses {
    stream = catchment.streams[house.beside.stream]
    next = if house.beside.meters < stream.length_m {
      i + 1
    } else {
      house_at(catchment, stream.joins else continue)
    }

    for minute in minutes {
      expect minute.house_levels_mm[i] >= minute.house_levels_mm[next]
    }
  }

  barriers = catchment.dams.map(dam => dam.place) + catchment.culverts.map(culvert => culvert.place)
  for minute in minutes {
    expect minute.village_level_mm == minute.house_levels_mm[house_at(catchment, catchment.village)]
    for i, pond in minute.dams + minute.culverts.map(culvert => culvert.pond) {
      level = pond.level_mm else continue
      expect minute.house_levels_mm[house_at(catchment, barriers[i])] >= level
    }
  }
}

test "a road is overtopped just when its own pond, or the level beside it, is above it" (
  parts: Parts,
  weather: Weather,
) {
  catchment = lined_with_houses(any_valley(parts))
  minutes = rehearse(catchment, any_storm(weather)).minutes
  for i, culvert in catchment.culverts {
    house = house_at(catchment, spot(culvert.place))
    road = catchment.houses[house].doorstep_mm + culvert.road_mm
    brim = culvert.road_mm * culvert.pond_m2
    for minute in minutes {
      pond = minute.culverts[i].pond
      if minute.house_levels_mm[house] > road or pond.held > brim {
        expect pond.is_overtopped
      } else if pond.held < brim {
        expect not pond.is_overtopped
      }
    }
  }
}

test "a clearing changes nothing in any earlier minute" (
  parts: Parts,
  weather: Weather,
  culvert: CulvertNumber,
  minute: RotaMinute,
) {
  var cleared = any_storm(weather)
  cleared.clearings.push(Clearing { culvert, minute })
  expect rehearse(any_valley(parts), cleared).minutes.first_items(minute)
    == rehearse(any_valley(parts), any_storm(weather)).minutes.first_items(minute)
}

test "a clearing in minute 0 gives the report of a culvert that's clear on the map" (
  parts: Parts,
  weather: Weather,
  culvert: CulvertNumber,
) {
  var cleared = any_storm(weather), clear = any_valley(parts)
  cleared.clearings.push(Clearing { culvert, minute: 0 })
  clear.culverts[culvert].blocked_percent = 0
  expect rehearse(any_valley(parts), cleared) == rehearse(clear, any_storm(weather))
}

test "the order of the clearings doesn't matter, and nor does listing them twice" (
  parts: Parts,
  weather: Weather,
) {
  shuffled = Weather { ..weather, rota: weather.rota.reversed() + weather.rota.sorted() }
  expect rehearse(any_valley(parts), any_storm(shuffled))
    == rehearse(any_valley(parts), any_storm(weather))
}
