import ./interface/catchment { Hillside, House, Place }
import ./test/support/readings { is_near }
import ./test/support/samples {
  at, bare_hill, beck, beck_house, fork, log_dam, one_beck, pipe, shower, steady_rain,
}

test "a rehearsal has ended too soon if a flood is still on its way" {
  expect not rehearse(fork(), steady_rain(6000, 1)).ended_too_soon

  // The near tributary's peak has passed, and the far one hasn't reached the village at all.
  early = rehearse(fork(), steady_rain(6000, 1, minutes_after: 15))
  expect early.peak.minute < 70 and early.tributary_peaks[1].liters == 0
  expect early.ended_too_soon
}

test "a flow that fits under a dam isn't held at all" {
  dammed = rehearse(Catchment { ..one_beck(), dams: [log_dam(at(0, 500))] }, steady_rain(1000, 4))
  expect dammed.minutes.all(minute => minute.dams[0].held == 0)
  expect dammed.minutes.map(minute => minute.village)
    == rehearse(one_beck(), steady_rain(1000, 4)).minutes.map(minute => minute.village)
}

test "a dam takes the top off a short flood, and then empties" {
  storm = steady_rain(4000, 1)
  dammed = rehearse(Catchment { ..one_beck(), dams: [log_dam(at(0, 500))] }, storm)
  expect dammed.peak.flow.liters * 10 < rehearse(one_beck(), storm).peak.flow.liters * 7
  expect dammed.minutes.all(minute => not minute.dams[0].is_overtopped)
  expect dammed.minutes[659].dams[0].held == 0
}

test "a dam takes its water from the foot of its reach, which hardly changes the peak" {
  peaks = [500, 501, 600].map(meters => {
    catchment = Catchment { ..one_beck(), dams: [log_dam(at(0, meters))] }
    rehearse(catchment, steady_rain(10_000, 1)).peak.flow.liters
  })

  expect peaks[1] == peaks[2] and is_near(peaks[1], peaks[0], peaks[0] / 200)
}

test "a long flood fills a dam, and its pond backs up to a house above it but not one below" {
  houses = [beck_house(490, 1000), beck_house(501, 1000), beck_house(380, 1000)]
  catchment = Catchment { ..one_beck(), dams: [log_dam(at(0, 500))], houses }
  report = rehearse(catchment, steady_rain(7980, 12))

  // That's 2.2167 cubic meters a second, which takes a depth of 1.2 m.
  full = report.minutes[719]
  expect full.dams[0].is_overtopped and full.dams[0].level_mm == full.house_levels_mm[0]
  expect is_near(full.house_levels_mm[0], 5000 + 1200, 1)
  expect report.floods.map(flood => flood.house) == [0]
}

test "just below a dam, a house and the village have only what it lets by" {
  sealed = Dam { ..log_dam(at(0, 420)), gap_mm: 0, leak_percent: 0, pond_m2: 100_000 }
  catchment = Catchment {
    ..one_beck(),
    dams: [Dam { ..log_dam(at(0, 440)), gap_mm: 100, crest_mm: 200 }, sealed],
    houses: [beck_house(420, 0), beck_house(421, 0), beck_house(441, 0)],
    village: at(0, 450),
  }

  report = rehearse(catchment, steady_rain(3600, 8))
  expect report.floods.map(flood => (flood.house, flood.deepest_mm)) == [(0, 440)]
  expect report.peak.flow.liters == 0
}

// A lane crosses `one_beck`, with a house just above it that's lower than the road.
fn lane(debris_g_per_m3: Int) -> Catchment {
  var catchment = Catchment {
    ..one_beck(),
    culverts: [pipe(at(0, 800))],
    houses: [beck_house(790, 1500)],
  }

  catchment.hillsides[0].debris_g_per_m3 = debris_g_per_m3
  catchment
}

test "a storm that a clear culvert can take floods the house once debris chokes it" {
  expect rehearse(lane(0), steady_rain(3600, 8)).floods == []

  // By minute 200 about 10,000 cubic meters have arrived, with half of the 100 kg that blocks it.
  report = rehearse(lane(5), steady_rain(3600, 8))
  expect is_near(report.minutes[200].culverts[0].blocked_percent, 50, 1)
  expect report.floods.map(flood => flood.house) == [0]

  // A cubic meter a second stands 151 mm deep on 10 m of road.
  choked = report.minutes[479].culverts[0]
  expect choked.blocked_percent == 100 and choked.pond.is_overtopped
  expect choked.pond.level_mm == 2000 + 2000 + 151
}

test "a rehearsal has ended too soon if debris is still on its way to choke a culvert" {
  catchment = Catchment {
    ..one_beck(),
    streams: [beck(0, 4000, 0)],
    hillsides: [Hillside { ..bare_hill(at(0, 0)), runoff_minutes: 120, debris_g_per_m3: 12 }],
    culverts: [pipe(at(0, 3800))],
    houses: [House { beside: at(0, 3790), doorstep_mm: 3600 }],
    village: at(0, 4000),
  }

  whole = rehearse(catchment, steady_rain(9000, 1, minutes_after: 1200))
  expect whole.floods.map(flood => (flood.minute, flood.deepest_mm)) == [(496, 415)]
  expect not whole.ended_too_soon

  // Three hours after the rain, the water is falling everywhere.
  early = rehearse(catchment, steady_rain(9000, 1, minutes_after: 180))
  expect early.floods == [] and not early.minutes[239].is_rising
  expect early.ended_too_soon
}

test "a dam keeps debris out of the culvert below it" {
  report = rehearse(Catchment { ..lane(5), dams: [log_dam(at(0, 800))] }, steady_rain(3600, 8))
  expect report.floods == [] and report.minutes[1079].culverts[0].blocked_percent == 0

  // Debris counts as on its way until the dam has it.
  expect report.minutes[240].is_choking and not report.ended_too_soon
}

test "a dam catches no debris if it never holds water" {
  trial = try_dams(lane(5), steady_rain(3600, 8), [Dam { ..log_dam(at(0, 437)), gap_mm: 900 }])
  expect trial.after.minutes.all(minute => minute.dams[0].held == 0)
  expect trial.before.floods.size == 1 and trial.after.floods == trial.before.floods
}

test "a blocked culvert floods a house up a side stream too" {
  var catchment = Catchment { ..fork(), culverts: [pipe(at(1, 10))] }
  catchment.houses.push(House { beside: at(0, 590), doorstep_mm: 6800 })
  expect rehearse(catchment, steady_rain(1800, 8)).floods == []
  catchment.culverts[0].blocked_percent = 100
  expect rehearse(catchment, steady_rain(1800, 8)).floods.size == 1
}

// A dam that's big enough to hold the whole top of a short flood.
fn big_dam(place: Place) -> Dam { Dam { ..log_dam(place), pond_m2: 9000, gap_mm: 300 } }

test "slowing the near tributary brings its peak onto the far one's, and makes the flood worse" {
  trial = try_dams(fork(), steady_rain(8000, 1), [big_dam(at(0, 450))])
  expect trial.peak_change > 0
  [coincidence] = trial.coincidences else panic("one pair coincides")
  expect (coincidence.slowed, coincidence.other) == (0, 1)
  expect coincidence.liters_after > 3 * coincidence.liters_before
  expect trial.after.tributary_peaks[0].minute > trial.before.tributary_peaks[0].minute + 10
}

test "two tributaries that meet in a worse flood between their own peaks coincide" {
  var catchment = fork()
  catchment.streams[2] = beck(1, 2300, 5000, at(1, 0))
  catchment.hillsides[1].area_m2 = 2_000_000
  for edit hillside in catchment.hillsides { hillside.runoff_minutes = 10 }
  storm = shower(4000, minutes: 15, minutes_after: 200)
  trial = try_dams(catchment, storm, [Dam { ..log_dam(at(0, 200)), gap_mm: 400, pond_m2: 2500 }])
  expect trial.peak_change * 6 > trial.before.peak.flow.liters

  // The near one is at over three quarters of its own peak, and the far one at over nine tenths.
  (peak, own) = (trial.after.peak, trial.after.tributary_peaks)
  expect own[0].minute < peak.minute < own[1].minute
  expect peak.flow.shares[0] * 4 > own[0].liters * 3
    and peak.flow.shares[1] * 10 > own[1].liters * 9
  expect trial.coincidences.map(pair => (pair.slowed, pair.other, pair.minute))
    == [(0, 1, peak.minute)]
}

test "the same dam on the far tributary helps" {
  trial = try_dams(fork(), steady_rain(8000, 1), [big_dam(at(2, 450))])
  expect trial.peak_change < 0 and trial.coincidences == []
}

test "a dam on peaks that were already together in long rain makes no coincidence" {
  expect try_dams(fork(), steady_rain(3600, 24), [log_dam(at(0, 450))]).coincidences == []
}

test "dams that delay two tributaries alike aren't blamed for bringing them together" {
  var catchment = Catchment { ..fork(), village: at(1, 500) }
  catchment.streams[2] = beck(1, 600, 5000, at(1, 0))
  below_both: List<Place> = [at(1, 100), at(1, 200), at(1, 300)]
  on_each: List<Place> = [at(0, 200), at(0, 400), at(2, 200), at(2, 400)]
  trial = try_dams(catchment, steady_rain(4000, 1), each(below_both, on_each).map(log_dam))

  // The two are twins, so they peaked together already, and the dams take over 40% off the peak.
  expect trial.before.tributary_peaks[0].minute == trial.before.tributary_peaks[1].minute
  expect trial.peak_change * 10 < -4 * trial.before.peak.flow.liters
  expect trial.coincidences == []
}

test "a dam that never holds water changes nothing, and nor does proposing none" {
  trial = try_dams(fork(), steady_rain(500, 1), [log_dam(at(0, 437))])
  expect trial.peak_change == 0 and trial.coincidences == []
  expect trial.after.minutes.map(minute => minute.village)
    == trial.before.minutes.map(minute => minute.village)

  expect try_dams(lane(5), steady_rain(8000, 1), []).after
    == rehearse(lane(5), steady_rain(8000, 1))
}

test "only new dams that hold water count as slowing a tributary" {
  idle = Dam { ..log_dam(at(0, 450)), gap_mm: 900 }
  dams = [log_dam(at(0, 300)), idle, log_dam(at(2, 6000))]
  catchment = Catchment { ..fork(), dams }
  report = rehearse(catchment, steady_rain(4000, 1))
  expect slowed_tributaries(catchment, Network.new(catchment), report, 0) == [true, true, false]
  expect slowed_tributaries(catchment, Network.new(catchment), report, 1) == [false, true, false]
}

test "a dam at the village or below it isn't blamed for what one further up has done" {
  // Holding back the first beck shifts the other two a little, but they peaked together already.
  catchment = Catchment {
    ..one_beck(),
    streams: [0, 1, 2].map(t => beck(t, 100, 2000, at(3, 0))) + [beck(3, 200, 0)],
    hillsides: [0, 1, 2].map(t => Hillside {
      ..bare_hill(at(t, 0)),
      area_m2: 300_000,
      runoff_minutes: 2,
    }),
    village: at(3, 100),
  }

  above = [10, 100].map(meters => Dam { ..log_dam(at(0, meters)), pond_m2: 300, gap_mm: 100 })
  below = Dam { ..log_dam(at(3, each(100, 150))), gap_mm: 10 }
  storm = shower(3000, minutes: 10, minutes_after: 80)
  expect try_dams(catchment, storm, above + [below]).coincidences == []
}

test "a bad proposal is numbered after the map's own dams" {
  catchment = Catchment { ..fork(), dams: [log_dam(at(0, 5))] }
  expect try_dams(catchment, steady_rain(1, 1), [log_dam(at(7, 0))]) fails :dam_off_map(1)
}

test "a proposal that overlaps one of the map's dams names both, even two junctions apart" {
  catchment = Catchment {
    ..one_beck(),
    streams: [beck(0, 1000, 0), beck(0, 10, 10_000, at(0, 0)), beck(0, 10, 10_100, at(1, 0))],
    dams: [log_dam(at(0, 900)), log_dam(at(0, 5))],
  }

  proposed = [log_dam(at(0, 500)), log_dam(at(2, 5))]
  expect try_dams(catchment, steady_rain(1, 1), proposed) fails :dams_overlap(1, 3)
}

test "a dam whose timbers don't reach across its stream is refused" {
  short = Dam { ..log_dam(at(0, 500)), span_mm: each(400, 1999) }
  expect try_dams(one_beck(), steady_rain(10_000, 2), [short]) fails :dam_span_too_short(0)
  dammed = Catchment { ..one_beck(), dams: [short] }
  expect rehearse(dammed, steady_rain(10_000, 2)) fails :dam_span_too_short(0)
  expect try_dams(one_beck(), steady_rain(10_000, 2), [Dam { ..short, span_mm: 2000 }]) succeeds
}

test "a map or a storm that makes no sense is refused" {
  expect rehearse(
    Catchment { ..fork(), village: at(9, 0) },
    steady_rain(1, 1),
  ) fails :village_off_map
  expect rehearse(fork(), steady_rain(1, 0)) fails :no_readings
  expect describe(:hillside_off_map(3)) == "hillside 3 drains to a place that isn't on any stream"
}
