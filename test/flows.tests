// Where the rain goes, and when each tributary's share of it comes to the village.

import /interface/catchment { Catchment }
import /interface/report { Flow, TributaryPeak }
import /interface/storm { Gauge, Storm }
import /test/support/example { example, mill_sike, short, three_dams_from }
import /test/support/readings { depths, is_near }
import /test/support/samples { at, bare_hill, fork, one_beck, steady_rain }
import /valley { rehearse, try_dams }

test "in steady rain, a bare valley passes on as much as falls" {
  report = rehearse(one_beck(), steady_rain(3600, 8))
  expect report.minutes.size == 8 * 60 + 600
  expect report.minutes[479].village.liters == 60_000
  expect report.minutes[479].balance.rain == 8 * 3_600_000

  // The stream is 0.44 m deep at that flow, and 2 m by 1,000 m.
  expect is_near(report.minutes[479].balance.in_streams, 882_000, 2000)
}

test "what passes a village at the map's edge is what has passed downstream" {
  var passed = 0
  for minute in rehearse(one_beck(), steady_rain(9000, 2)).minutes {
    passed += minute.village.liters
    expect passed == minute.balance.passed_downstream
  }

  expect passed > 17_990_000
}

test "rain on soil is stored, evaporates and drains" {
  var catchment = one_beck()
  catchment.hillsides[0].soil_mm = 100
  storm = Storm { ..steady_rain(10_000, 2), evaporation_um_per_day: 1440 }
  balance = rehearse(catchment, storm).minutes[719].balance
  expect balance.rain == 20_000_000 and balance.evaporated == 720_000
  expect balance.in_soil > balance.passed_downstream > 0
}

test "the near tributary arrives first, and in the end each gives its own rain" {
  var catchment = fork()
  catchment.hillsides[1].area_m2 = 2_000_000
  minutes = rehearse(catchment, steady_rain(3600, 12)).minutes
  expect minutes[40].village.shares[0] > 0 and minutes[40].village.shares[1] < 100
  expect minutes[719].village.liters == 180_000
  for t, liters in [60_000, 120_000, 0] {
    expect is_near(minutes[719].village.shares[t], liters, 1)
  }
}

test "water that enters below the village isn't counted there" {
  catchment = Catchment { ..one_beck(), hillsides: [bare_hill(at(0, 451))], village: at(0, 450) }
  expect rehearse(catchment, steady_rain(9000, 1)).minutes.all(minute => minute.village.liters == 0)
}

test "a village at 0 m counts the water that enters at 1 m, where it's put" {
  catchment = Catchment { ..one_beck(), hillsides: [bare_hill(at(0, 1))], village: at(0, 0) }
  expect rehearse(catchment, steady_rain(3600, 8)).minutes[479].village.liters == 60_000
}

test "a short storm's peaks reach the village one after the other" {
  report = rehearse(fork(), steady_rain(6000, 1))
  [near, far, idle] = report.tributary_peaks else panic("the fork has three tributaries")
  expect 60 <= near.minute < 70 and far.minute > near.minute + 45 and idle.liters == 0
  expect report.peak.flow == report.minutes[report.peak.minute].village
}

test "a storm that moves down the valley brings the two tributaries' floods together" {
  var catchment = example()
  for edit hillside in catchment.hillsides[2..] { hillside.gauge = 1 }
  gauges: List<Gauge> = [
    Gauge { readings_um: [22_000, 0, 0, 0] },
    Gauge { readings_um: [0, 0, 0, 22_000] },
  ]

  report = rehearse(catchment, Storm { ..short, gauges })
  expect report.peak.minute == 240
  expect report.peak.flow == Flow { liters: 572_453, shares: [299_434, 251_389, 21_630] }
  expect depths(report) == [974, 674, 274, 0, 34]
}

test "a stream that leaves the map has no share at the village, and nor do its dams any effect" {
  var catchment = example()
  catchment.streams[mill_sike].joins = none
  report = rehearse(catchment, short)
  expect report.peak.minute == 221
  expect report.peak.flow == Flow { liters: 315_563, shares: [315_563, 0, 0] }
  expect report.tributary_peaks[mill_sike] == TributaryPeak { minute: 0, liters: 0 }
  expect depths(report) == [81, 0, 0, 0, 0]

  trial = try_dams(catchment, short, three_dams_from(mill_sike, 500))
  expect trial.peak_change == 0 and trial.coincidences == [] and not trial.is_any_worse_off
}
