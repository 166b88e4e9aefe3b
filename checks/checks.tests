import /interface/catchment { Dam, House }
import /interface/storm { Gauge }
import /test/support/samples {
  at, beck, fork, log_dam, one_beck, pipe, steady_rain, with_clearings,
}

fn problem_after(change: fn(edit Catchment)) -> Problem? {
  var catchment = fork()
  change(edit catchment)
  check_catchment(catchment) catch problem { return problem }
  none
}

test "streams can be listed in any order" {
  check_catchment(fork())
  expect downstream_first(fork())[0] == 1
}

test "a stream has to run downhill to somewhere" {
  expect problem_after((edit c) => { c.streams[1].length_m = 0 }) == :stream_has_no_length(1)
  expect problem_after((edit c) => { c.streams[2].top_mm = 5000 }) == :stream_does_not_fall(2)
  expect problem_after((edit c) => { c.streams[2].foot_mm = 4999 }) == :stream_joins_uphill(2)
  expect problem_after((edit c) => { c.streams[0].joins = at(3, 0) }) == :stream_joins_off_map(0)
  expect problem_after((edit c) => { c.streams[0].joins = at(1, 501) }) == :stream_joins_off_map(0)
}

test "streams that join each other's feet are a circle" {
  expect problem_after((edit c) => { c.streams[1].joins = at(1, 500) })
    == :stream_flows_in_circle(1)

  circle = [beck(0, 10, 0, at(1, 10)), beck(0, 10, 0, at(0, 10))]
  expect check_catchment(Catchment { ..one_beck(), streams: circle }) fails :stream_flows_in_circle(
    _
  )
}

test "tributaries are numbered without gaps" {
  expect problem_after((edit c) => { c.streams[1].tributary = 3 }) == :stream_skips_tributary(1)
  expect problem_after((edit c) => { c.streams[1].tributary = 0 }) is none
}

test "everything has to be on a stream" {
  expect problem_after((edit c) => { c.hillsides[1].drains_to = at(0, 601) })
    == :hillside_off_map(1)
  expect problem_after((edit c) => { c.village = at(1, 500) }) is none
  expect problem_after((edit c) => { c.village = at(1, 501) }) == :village_off_map
  expect problem_after((edit c) => c.streams.clear()) == :hillside_off_map(0)
}

test "a dam has to be on a stream, and have some timber" {
  expect problem_after((edit c) => c.dams.push(log_dam(at(0, 601)))) == :dam_off_map(0)
  expect problem_after((edit c) => c.dams.push(Dam { ..log_dam(at(0, 9)), gap_mm: 1000 }))
    == :dam_crest_too_low(0)
}

test "a culvert has to be on a stream, and under its road" {
  expect problem_after((edit c) => c.culverts.push(pipe(at(0, 601)))) == :culvert_off_map(0)
  expect problem_after((edit c) => c.culverts.push(Culvert { ..pipe(at(0, 9)), road_mm: 999 }))
    == :culvert_road_too_low(0)
  expect problem_after((edit c) => c.culverts.push(Culvert { ..pipe(at(0, 9)), road_mm: 1000 }))
    is none
}

test "two culverts at one place are named, unless the map has another fault" {
  var piped = Catchment { ..fork(), culverts: [at(0, 1), at(1, 1), at(0, 2), at(1, 0)].map(pipe) }
  expect check_catchment(piped) fails :culverts_at_one_place(1, 3)

  piped.dams = [log_dam(at(0, 9)), log_dam(at(0, 10))]
  expect check_catchment(piped) fails :dams_overlap(0, 1)
}

test "a house has to be beside a stream, and above its bed" {
  expect problem_after((edit c) => c.houses.push(House { beside: at(3, 0), doorstep_mm: 0 }))
    == :house_off_map(0)
  expect problem_after((edit c) => c.houses.push(House { beside: at(1, 100), doorstep_mm: 3999 }))
    == :house_below_bed(0)
  expect problem_after((edit c) => c.houses.push(House { beside: at(1, 100), doorstep_mm: 4000 }))
    is none
}

test "every hillside needs a full set of readings" {
  var storm = steady_rain(1000, 2), catchment = fork()
  expect check_storm(Storm { ..storm, gauges: [] }, catchment) fails :no_readings
  expect check_storm(steady_rain(1000, 0), catchment) fails :no_readings

  catchment.hillsides[1].gauge = 1
  expect check_storm(storm, catchment) fails :hillside_has_no_gauge(1)
  storm.gauges.push(Gauge { readings_um: [5] })
  expect check_storm(storm, catchment) fails :gauge_is_uneven(1)
}

test "rain that's too much to count is refused" {
  var catchment = one_beck()
  catchment.hillsides[0].area_m2 = 1_000_000_000
  check_storm(steady_rain(1_000_000, 1000), catchment)
  expect check_storm(steady_rain(1_000_000, 1001), catchment) fails :too_much_rain
}

test "every clearing needs a culvert, whatever its minute, and the first without one is named" {
  (storm, minute) = (steady_rain(1000, 2), each(0, 120, Int.max_value()))
  piped = Catchment { ..fork(), culverts: [pipe(at(0, 9)), pipe(at(1, 9))] }
  check_storm(with_clearings(storm, [(1, minute), (0, minute)]), piped)

  stray = with_clearings(storm, [(1, 5), (1, 5), (2, minute), (3, 0)])
  expect check_storm(stray, piped) fails :clearing_has_no_culvert(2)
  expect check_storm(stray, fork()) fails :clearing_has_no_culvert(0)
  expect check_storm(Storm { ..stray, gauges: [] }, piped) fails :no_readings
}
