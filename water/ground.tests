import /interface/catchment { Place }
import /interface/storm { Gauge }

// A hectare, whose soil holds a million liters and hardly drains.
const field = Hillside {
  drains_to: Place { stream: 0, meters: 0 },
  gauge: 0,
  area_m2: 10_000,
  soil_mm: 100,
  soak_um_per_hour: 1_000_000,
  runoff_minutes: 1,
  seep_minutes: 525_600,
  debris_g_per_m3: 0,
}

fn hour_of_rain(mm: Int, wet_percent: Percent) -> Storm {
  Storm {
    gauges: [Gauge { readings_um: [mm * 1000] }],
    minutes_per_reading: 60,
    minutes_after: 1,
    wet_percent,
    evaporation_um_per_day: 0,
  }
}

fn percent_run_off(hillside: Hillside, storm: Storm) -> Int {
  var ground = Ground {}, rain = 0, runoff = 0
  for minute in 0..60 {
    exchange = ground.advance(hillside, storm, minute)
    rain += exchange.rain
    runoff += exchange.runoff
  }

  (runoff * 100 + rain / 2) / rain
}

// Soil with room r takes in r * (1 - exp(-rain / capacity)).
test "wetter ground sheds more of the rain" {
  expect percent_run_off(field, hour_of_rain(10, 0)) == 5
  expect percent_run_off(field, hour_of_rain(10, 50)) == 52
  expect percent_run_off(field, hour_of_rain(10, 100)) == 100
}

test "a yard sheds everything" {
  expect percent_run_off(Hillside { ..field, soil_mm: 0 }, hour_of_rain(10, 0)) == 100
}

test "a cloudburst runs off dry ground that can't take it fast enough" {
  expect percent_run_off(Hillside { ..field, soak_um_per_hour: 10_000 }, hour_of_rain(40, 0)) == 75
}

test "thin soil never holds more than it has room for" {
  thin = Hillside { ..field, soil_mm: 1 }
  var ground = Ground {}
  for minute in 0..60 {
    _ = ground.advance(thin, hour_of_rain(900, 40), minute)
    expect 5990 <= ground.soil <= 6000
  }
}

test "after the rain, a hillside dries, seeps and runs off until it's empty" {
  slope = Hillside { ..field, runoff_minutes: 10, seep_minutes: 100 }
  storm = Storm { ..hour_of_rain(0, 0), evaporation_um_per_day: 1440 }
  var ground = Ground { soil: 5010, surface: 700 }
  expect ground.advance(slope, storm, 0)
    == Exchange { rain: 0, runoff: 70, seepage: 50, evaporated: 10 }

  for minute in 1..300 { _ = ground.advance(slope, storm, minute) }
  expect ground == Ground {}
}
