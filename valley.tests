import ./interface/catchment { Hillside, Place }
import ./test/support/samples {
  at, bare_hill, beck, fork, lane, log_dam, one_beck, shower, steady_rain,
}

// A dam that's big enough to hold the whole top of a short flood.
fn big_dam(place: Place) -> Dam { Dam { ..log_dam(place), pond_m2: 9000, gap_mm: 300 } }

test "slowing the near tributary brings its peak onto the far one's, and makes the flood worse" {
  trial = try_dams(fork(), steady_rain(8000, 1), [big_dam(at(0, 450))])
  expect trial.peak_change > 0
  [coincidence] = trial.coincidences else panic("one pair coincides")
  expect (coincidence.slowed, coincidence.other) == (0, 1)
  expect coincidence.liters_after > 3 * coincidence.liters_before
  expect trial.after.tributary_peaks[0].minute > trial.before.tributary_peaks[0].minute + 10
}

test "two tributaries that meet in a worse flood between their own peaks coincide" {
  var catchment = fork()
  catchment.streams[2] = beck(1, 2300, 5000, at(1, 0))
  catchment.hillsides[1].area_m2 = 2_000_000
  for edit hillside in catchment.hillsides { hillside.runoff_minutes = 10 }
  storm = shower(4000, minutes: 15, minutes_after: 200)
  trial = try_dams(catchment, storm, [Dam { ..log_dam(at(0, 200)), gap_mm: 400, pond_m2: 2500 }])
  expect trial.peak_change * 6 > trial.before.peak.flow.liters

  // The near one is at over three quarters of its own peak, and the far one at over nine tenths.
  (peak, own) = (trial.after.peak, trial.after.tributary_peaks)
  expect own[0].minute < peak.minute < own[1].minute
  expect peak.flow.shares[0] * 4 > own[0].liters * 3
    and peak.flow.shares[1] * 10 > own[1].liters * 9
  expect trial.coincidences.map(pair => (pair.slowed, pair.other, pair.minute))
    == [(0, 1, peak.minute)]
}

test "the same dam on the far tributary helps" {
  trial = try_dams(fork(), steady_rain(8000, 1), [big_dam(at(2, 450))])
  expect trial.peak_change < 0 and trial.coincidences == []
}

test "a dam on peaks that were already together in long rain makes no coincidence" {
  expect try_dams(fork(), steady_rain(3600, 24), [log_dam(at(0, 450))]).coincidences == []
}

test "dams that delay two tributaries alike aren't blamed for bringing them together" {
  var catchment = Catchment { ..fork(), village: at(1, 500) }
  catchment.streams[2] = beck(1, 600, 5000, at(1, 0))
  below_both: List<Place> = [at(1, 100), at(1, 200), at(1, 300)]
  on_each: List<Place> = [at(0, 200), at(0, 400), at(2, 200), at(2, 400)]
  trial = try_dams(catchment, steady_rain(4000, 1), each(below_both, on_each).map(log_dam))

  // The two are twins, so they peaked together already, and the dams take over 40% off the peak.
  expect trial.before.tributary_peaks[0].minute == trial.before.tributary_peaks[1].minute
  expect trial.peak_change * 10 < -4 * trial.before.peak.flow.liters
  expect trial.coincidences == []
}

test "a dam that never holds water changes nothing, and nor does proposing none" {
  trial = try_dams(fork(), steady_rain(500, 1), [log_dam(at(0, 437))])
  expect trial.peak_change == 0 and trial.coincidences == []
  expect trial.after.minutes.map(minute => minute.village)
    == trial.before.minutes.map(minute => minute.village)

  expect try_dams(lane(5), steady_rain(8000, 1), []).after
    == rehearse(lane(5), steady_rain(8000, 1))
}

test "only new dams that hold water count as slowing a tributary" {
  idle = Dam { ..log_dam(at(0, 450)), gap_mm: 900 }
  dams = [log_dam(at(0, 300)), idle, log_dam(at(2, 6000))]
  catchment = Catchment { ..fork(), dams }
  report = rehearse(catchment, steady_rain(4000, 1))
  expect slowed_tributaries(catchment, Network.new(catchment), report, 0) == [true, true, false]
  expect slowed_tributaries(catchment, Network.new(catchment), report, 1) == [false, true, false]
}

test "a dam at the village or below it isn't blamed for what one further up has done" {
  // Holding back the first beck shifts the other two a little, but they peaked together already.
  catchment = Catchment {
    ..one_beck(),
    streams: [0, 1, 2].map(t => beck(t, 100, 2000, at(3, 0))) + [beck(3, 200, 0)],
    hillsides: [0, 1, 2].map(t => Hillside {
      ..bare_hill(at(t, 0)),
      area_m2: 300_000,
      runoff_minutes: 2,
    }),
    village: at(3, 100),
  }

  above = [10, 100].map(meters => Dam { ..log_dam(at(0, meters)), pond_m2: 300, gap_mm: 100 })
  below = Dam { ..log_dam(at(3, each(100, 150))), gap_mm: 10 }
  storm = shower(3000, minutes: 10, minutes_after: 80)
  expect try_dams(catchment, storm, above + [below]).coincidences == []
}

test "a bad proposal is numbered after the map's own dams" {
  catchment = Catchment { ..fork(), dams: [log_dam(at(0, 5))] }
  expect try_dams(catchment, steady_rain(1, 1), [log_dam(at(7, 0))]) fails :dam_off_map(1)
}

test "a proposal that overlaps one of the map's dams names both, even two junctions apart" {
  catchment = Catchment {
    ..one_beck(),
    streams: [beck(0, 1000, 0), beck(0, 10, 10_000, at(0, 0)), beck(0, 10, 10_100, at(1, 0))],
    dams: [log_dam(at(0, 900)), log_dam(at(0, 5))],
  }

  proposed = [log_dam(at(0, 500)), log_dam(at(2, 5))]
  expect try_dams(catchment, steady_rain(1, 1), proposed) fails :dams_overlap(1, 3)
}

test "a dam whose timbers don't reach across its stream is refused" {
  short = Dam { ..log_dam(at(0, 500)), span_mm: each(400, 1999) }
  expect try_dams(one_beck(), steady_rain(10_000, 2), [short]) fails :dam_span_too_short(0)
  dammed = Catchment { ..one_beck(), dams: [short] }
  expect rehearse(dammed, steady_rain(10_000, 2)) fails :dam_span_too_short(0)
  expect try_dams(one_beck(), steady_rain(10_000, 2), [Dam { ..short, span_mm: 2000 }]) succeeds
}

test "a map or a storm that makes no sense is refused" {
  expect rehearse(
    Catchment { ..fork(), village: at(9, 0) },
    steady_rain(1, 1),
  ) fails :village_off_map
  expect rehearse(fork(), steady_rain(1, 0)) fails :no_readings
  expect describe(:hillside_off_map(3)) == "hillside 3 drains to a place that isn't on any stream"
}
