// What a trial says of proposed dams: whether tributaries now coincide, and who is worse off.

import /interface/catchment { Catchment, Dam, Hillside, Place }
import /interface/report { Trial }
import /interface/storm { Storm }
import /test/support/example {
  example, example_dam, house, mill_sike, moor_beck, short, short_for_six_hours, three_dams_from,
  village_beck,
}
import /test/support/samples {
  at, bare_hill, beck, fork, lane, log_dam, one_beck, shower, steady_rain,
}
import /valley { rehearse, try_dams }
import /water/coincidences { slowed_tributaries }
import /water/network { Network }

// A dam that's big enough to hold the whole top of a short flood.
fn big_dam(place: Place) -> Dam { Dam { ..log_dam(place), pond_m2: 9000, gap_mm: 300 } }

test "slowing the near tributary brings its peak onto the far one's, and makes the flood worse" {
  trial = try_dams(fork(), steady_rain(8000, 1), [big_dam(at(0, 450))])
  expect trial.peak_change > 0
  [coincidence] = trial.coincidences else panic("one pair coincides")
  expect (coincidence.slowed, coincidence.other) == (0, 1)
  expect coincidence.liters_after > 3 * coincidence.liters_before
  expect trial.after.tributary_peaks[0].minute > trial.before.tributary_peaks[0].minute + 10
}

test "two tributaries that meet in a worse flood between their own peaks coincide" {
  var catchment = fork()
  catchment.streams[2] = beck(1, 2300, 5000, at(1, 0))
  catchment.hillsides[1].area_m2 = 2_000_000
  for edit hillside in catchment.hillsides { hillside.runoff_minutes = 10 }
  storm = shower(4000, minutes: 15, minutes_after: 200)
  trial = try_dams(catchment, storm, [Dam { ..log_dam(at(0, 200)), gap_mm: 400, pond_m2: 2500 }])
  expect trial.peak_change * 6 > trial.before.peak.flow.liters

  // The near one is at over three quarters of its own peak, and the far one at over nine tenths.
  (peak, own) = (trial.after.peak, trial.after.tributary_peaks)
  expect own[0].minute < peak.minute < own[1].minute
  expect peak.flow.shares[0] * 4 > own[0].liters * 3
    and peak.flow.shares[1] * 10 > own[1].liters * 9
  expect trial.coincidences.map(pair => (pair.slowed, pair.other, pair.minute))
    == [(0, 1, peak.minute)]
}

test "the same dam on the far tributary helps" {
  trial = try_dams(fork(), steady_rain(8000, 1), [big_dam(at(2, 450))])
  expect trial.peak_change < 0 and trial.coincidences == []
}

test "a dam on peaks that were already together in long rain makes no coincidence" {
  expect try_dams(fork(), steady_rain(3600, 24), [log_dam(at(0, 450))]).coincidences == []
}

test "dams that delay two tributaries alike aren't blamed for bringing them together" {
  var catchment = Catchment { ..fork(), village: at(1, 500) }
  catchment.streams[2] = beck(1, 600, 5000, at(1, 0))
  below_both: List<Place> = [at(1, 100), at(1, 200), at(1, 300)]
  on_each: List<Place> = [at(0, 200), at(0, 400), at(2, 200), at(2, 400)]
  trial = try_dams(catchment, steady_rain(4000, 1), each(below_both, on_each).map(log_dam))

  // The two are twins, so they peaked together already, and the dams take over 40% off the peak.
  expect trial.before.tributary_peaks[0].minute == trial.before.tributary_peaks[1].minute
  expect trial.peak_change * 10 < -4 * trial.before.peak.flow.liters
  expect trial.coincidences == []
}

test "a dam that never holds water changes nothing, and nor does proposing none" {
  trial = try_dams(fork(), steady_rain(500, 1), [log_dam(at(0, 437))])
  expect trial.peak_change == 0 and trial.coincidences == []
  expect trial.after.minutes.map(minute => minute.village)
    == trial.before.minutes.map(minute => minute.village)

  expect try_dams(lane(5), steady_rain(8000, 1), []).after
    == rehearse(lane(5), steady_rain(8000, 1))
}

test "only new dams that hold water count as slowing a tributary" {
  idle = Dam { ..log_dam(at(0, 450)), gap_mm: 900 }
  dams = [log_dam(at(0, 300)), idle, log_dam(at(2, 6000))]
  catchment = Catchment { ..fork(), dams }
  report = rehearse(catchment, steady_rain(4000, 1))
  expect slowed_tributaries(catchment, Network.new(catchment), report, 0) == [true, true, false]
  expect slowed_tributaries(catchment, Network.new(catchment), report, 1) == [false, true, false]
}

test "a dam at the village or below it isn't blamed for what one further up has done" {
  // Holding back the first beck shifts the other two a little, but they peaked together already.
  catchment = Catchment {
    ..one_beck(),
    streams: [0, 1, 2].map(t => beck(t, 100, 2000, at(3, 0))) + [beck(3, 200, 0)],
    hillsides: [0, 1, 2].map(t => Hillside {
      ..bare_hill(at(t, 0)),
      area_m2: 300_000,
      runoff_minutes: 2,
    }),
    village: at(3, 100),
  }

  above = [10, 100].map(meters => Dam { ..log_dam(at(0, meters)), pond_m2: 300, gap_mm: 100 })
  below = Dam { ..log_dam(at(3, each(100, 150))), gap_mm: 10 }
  storm = shower(3000, minutes: 10, minutes_after: 80)
  expect try_dams(catchment, storm, above + [below]).coincidences == []
}

test "the example's dams raise the peak on Mill Sike, and lower it on Moor Beck" {
  near = try_dams(example(), short_for_six_hours, three_dams_from(mill_sike, 500))
  expect near.peak_change > 0
  expect near.coincidences.any(pair => pair.slowed == mill_sike and pair.other == moor_beck)

  far = try_dams(example(), short_for_six_hours, three_dams_from(moor_beck, 3000))
  expect far.peak_change < 0
}

test "in a cloudburst too, a trial agrees with a rehearsal about the valley as it is" {
  catchment = Catchment { ..example(), houses: [house(mill_sike, 102, 134_680)] }
  storm = Storm { ..shower(10_000, minutes: 5, minutes_after: 30), wet_percent: 55 }
  trial = try_dams(catchment, storm, [example_dam(mill_sike, 105)])
  expect trial.before == rehearse(catchment, storm)
}

fn depths_with(trial: Trial) -> List<Int> { trial.depths.map(house => Int(house.after_mm)) }

test "a dam that leaves the village's peak alone can still make a house worse off" {
  trial = try_dams(example(), short, [example_dam(village_beck, 710)])
  expect trial.depths.map(house => Int(house.before_mm)) == [308, 8, 0, 0, 0]
  expect depths_with(trial) == [308, 8, 0, 0, 371]
  expect trial.peak_change == 0 and trial.is_any_worse_off
}

test "no house is worse off for being shallower, or just as deep" {
  flight = try_dams(example(), short, three_dams_from(moor_beck, 3000))
  expect depths_with(flight) == [0, 0, 0, 0, 0] and not flight.is_any_worse_off

  high = Dam { ..example_dam(village_beck, 300), gap_mm: 5000, crest_mm: 6000 }
  idle = try_dams(example(), short, [high])
  expect depths_with(idle) == [308, 8, 0, 0, 0] and not idle.is_any_worse_off
}
