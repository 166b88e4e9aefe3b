import ./model/catchment { House }
import ./model/samples { at, bare_hill, fork, one_beck, steady_rain }

fn is_near(actual: Int, expected: Int, within_by: Int) -> Bool {
  (actual - expected).abs() <= within_by
}

test "in steady rain, a bare valley passes on as much as falls" {
  report = rehearse(one_beck(), steady_rain(3600, 8))
  expect report.minutes.size == 8 * 60 + 600
  expect report.minutes[479].village.liters == 60_000
  expect report.minutes[479].balance.rain == 8 * 3_600_000

  // The stream is 0.44 m deep at that flow, and 2 m by 1,000 m.
  expect is_near(report.minutes[479].balance.in_streams, 882_000, 2000)
}

test "what passes a village at the map's edge is what has passed downstream" {
  var passed = 0
  for minute in rehearse(one_beck(), steady_rain(9000, 2)).minutes {
    passed += minute.village.liters
    expect passed == minute.balance.passed_downstream
  }

  expect passed > 17_990_000
}

test "rain on soil is stored, evaporates and drains" {
  var catchment = one_beck()
  catchment.hillsides[0].soil_mm = 100
  storm = Storm { ..steady_rain(10_000, 2), evaporation_um_per_day: 1440 }
  balance = rehearse(catchment, storm).minutes[719].balance
  expect balance.rain == 20_000_000 and balance.evaporated == 720_000
  expect balance.in_soil > balance.passed_downstream > 0
}

test "the near tributary arrives first, and in the end each gives its own rain" {
  var catchment = fork()
  catchment.hillsides[1].area_m2 = 2_000_000
  minutes = rehearse(catchment, steady_rain(3600, 12)).minutes
  expect minutes[40].village.shares[0] > 0 and minutes[40].village.shares[1] < 100
  expect minutes[719].village.liters == 180_000
  for t, liters in [60_000, 120_000, 0] {
    expect is_near(minutes[719].village.shares[t], liters, 1)
  }
}

test "water that enters below the village isn't counted there" {
  catchment = Catchment { ..one_beck(), hillsides: [bare_hill(at(0, 451))], village: at(0, 450) }
  expect rehearse(catchment, steady_rain(9000, 1)).minutes.all(minute => minute.village.liters == 0)
}

// A house on `one_beck`, whose doorstep is `above_mm` over the bed.
fn house_at(meters: Int, above_mm: Int) -> House {
  House { beside: at(0, meters), doorstep_mm: 10_000 - meters * 10 + above_mm }
}

test "doorsteps flood as the stream rises, and only those that it reaches" {
  houses = [house_at(950, 430), house_at(420, 450), house_at(950, 200)]
  report = rehearse(Catchment { ..one_beck(), houses }, steady_rain(3600, 8))
  expect report.minutes[479].house_levels_mm == [500 + 440, 5800 + 440, 500 + 440]
  expect report.minutes[479].village_level_mm == 440
  expect report.floods.map(flood => (flood.house, flood.deepest_mm)) == [(2, 240), (0, 10)]
}

test "with no rain, not even the lowest doorstep floods" {
  report = rehearse(Catchment { ..one_beck(), houses: [house_at(333, 0)] }, steady_rain(0, 1))
  expect report.floods == []
}

test "a map or a storm that makes no sense is refused" {
  expect rehearse(
    Catchment { ..fork(), village: at(9, 0) },
    steady_rain(1, 1),
  ) fails :village_off_map
  expect rehearse(fork(), steady_rain(1, 0)) fails :no_readings
  expect describe(:hillside_off_map(3)) == "hillside 3 drains to a place that isn't on any stream"
}
