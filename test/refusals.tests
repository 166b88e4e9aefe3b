// Which maps and storms are refused, and in what words. That includes what the claims leave out:
// that a circle which is reported is real, and that whatever passes the checks gets an answer and
// not a panic.

import /checks/checks { Problem }
import /interface/catchment { Catchment, Culvert, Dam, Hillside, House, Place, Stream }
import /interface/storm { Gauge, Storm }
import /test/plain/overlaps { kept_apart, overlap, spot }
import /test/support/example {
  example, example_dam, house, mill_sike, moor_beck, short, short_for_six_hours, village_beck,
}
import /test/support/samples {
  at, bare_hill, beck, fork, log_dam, one_beck, pipe, shower, steady_rain,
}
import /valley { describe, rehearse, try_dams }

fn refusal(catchment: Catchment, storm: Storm) -> Problem? {
  _ = rehearse(catchment, storm) catch problem { return problem }
  none
}

test "a map or a storm that makes no sense is refused" {
  expect rehearse(
    Catchment { ..fork(), village: at(9, 0) },
    steady_rain(1, 1),
  ) fails :village_off_map
  expect rehearse(fork(), steady_rain(1, 0)) fails :no_readings
  expect describe(:hillside_off_map(3)) == "hillside 3 drains to a place that isn't on any stream"
}

fn words_after(slip: fn(edit Catchment, edit Storm)) -> Text? {
  var catchment = example(), storm = copy short
  slip(edit catchment, edit storm)
  refusal(catchment, storm).map(describe)
}

test "a slip in the example's map or storm is refused, in words that name it" {
  expect words_after((edit map, edit _) => { map.streams[moor_beck].foot_mm = 105_999 })
    == "stream 0 ends below the bed that it joins"
  expect words_after((edit map, edit _) => { map.culverts[0].road_mm = 1799 })
    == "culvert 0 has its road below the top of its pipe"
  expect words_after((edit map, edit _) => { map.houses[4].doorstep_mm = 100_749 })
    == "house 4 has its doorstep below the stream's bed"
  expect words_after((edit _, edit storm) => storm.gauges.push(Gauge { readings_um: [0, 0] }))
    == "gauge 1 doesn't have as many readings as gauge 0"
}

test "a bad proposal is numbered after the map's own dams" {
  catchment = Catchment { ..fork(), dams: [log_dam(at(0, 5))] }
  expect try_dams(catchment, steady_rain(1, 1), [log_dam(at(7, 0))]) fails :dam_off_map(1)
}

test "a dam whose timbers don't reach across its stream is refused" {
  stub = Dam { ..log_dam(at(0, 500)), span_mm: each(400, 1999) }
  expect try_dams(one_beck(), steady_rain(10_000, 2), [stub]) fails :dam_span_too_short(0)
  dammed = Catchment { ..one_beck(), dams: [stub] }
  expect rehearse(dammed, steady_rain(10_000, 2)) fails :dam_span_too_short(0)
  expect try_dams(one_beck(), steady_rain(10_000, 2), [Dam { ..stub, span_mm: 2000 }]) succeeds
}

test "a proposal that overlaps one of the map's dams names both, even two junctions apart" {
  catchment = Catchment {
    ..one_beck(),
    streams: [beck(0, 1000, 0), beck(0, 10, 10_000, at(0, 0)), beck(0, 10, 10_100, at(1, 0))],
    dams: [log_dam(at(0, 900)), log_dam(at(0, 5))],
  }

  proposed = [log_dam(at(0, 500)), log_dam(at(2, 5))]
  expect try_dams(catchment, steady_rain(1, 1), proposed) fails :dams_overlap(1, 3)
}

// Returns why two dams are refused, which mustn't depend on which of them are on the map already.
fn refusal_of_dams(first: Dam, second: Dam) -> Text? {
  storm = short_for_six_hours
  dams: List<Dam> = [first, second]
  own = each(0..=2)
  catchment = Catchment { ..example(), dams: dams[..own] }
  if own == 2 {
    _ = rehearse(catchment, storm) catch problem { return describe(problem) }
  } else {
    _ = try_dams(catchment, storm, dams[own..]) catch problem { return describe(problem) }
  }

  none
}

fn on_moor_beck(meters: Int, crest_mm: Int = 1500) -> Dam {
  Dam { ..example_dam(moor_beck, meters), crest_mm }
}

test "dams whose ponds overlap are refused, in either order" {
  (upper, lower) = each(
    (on_moor_beck(3000), on_moor_beck(3001)),
    (on_moor_beck(3000), on_moor_beck(3000)),
    (on_moor_beck(3000), on_moor_beck(3096, crest_mm: 1503)),
    (on_moor_beck(6990), example_dam(village_beck, 10)),
  )

  problem = if each(true, false) {
    refusal_of_dams(upper, lower)
  } else {
    refusal_of_dams(lower, upper)
  }

  expect problem == "dams 0 and 1 are so close that their ponds overlap"
}

test "a crest may be just level with the underside of the dam above" {
  expect refusal_of_dams(on_moor_beck(3000), on_moor_beck(3096, crest_mm: 1502)) is none
}

test "dams at one height don't overlap if neither is on the other's way" {
  expect refusal_of_dams(on_moor_beck(6990), example_dam(mill_sike, 1195)) is none
}

fn comes_back(streams: [Stream], start: Int) -> Bool {
  var stream = start
  for _ in streams {
    place = streams[stream].joins else return false
    stream = place.stream
    if stream == start { return true }
  }

  false
}

const drizzle = shower(1000, minutes: 2, minutes_after: 2)

test "of all the ways to join four streams, just those with a circle are refused" {
  var answered = 0
  for way in 0..625 {
    // The feet are all level, so no junction runs uphill. A 4 is the edge of the map.
    targets = [way % 5, way / 5 % 5, way / 25 % 5, way / 125]
    streams = targets.map(target => beck(0, 2, 0, if target == 4 { none } else { at(target, 2) }))
    match refusal(Catchment { ..one_beck(), streams, village: at(0, 2) }, drizzle) {
      some(:stream_flows_in_circle(stream)) => expect comes_back(streams, stream)
      other => {
        expect other is none and not [0, 1, 2, 3].any(stream => comes_back(streams, stream))
        answered += 1
      }
    }
  }

  // By Cayley's formula, that's the number of trees on the four streams and the edge.
  expect answered == 125
}

// The numbers are tiny, so that a slip often lands on the very edge of what's allowed.
type Tiny = Int where 0 <= it <= 3
data TinyPlace { stream: Tiny, meters: Tiny }

type Slip =
  | length(Tiny, Tiny)
  | top(Tiny, Tiny)
  | foot(Tiny, Tiny)
  | tributary(Tiny, Tiny)
  | junction(Tiny, TinyPlace?)
  | hillside(TinyPlace, Tiny)
  | dam(TinyPlace, Tiny)
  | span(TinyPlace, Tiny)
  | culvert(TinyPlace, Tiny)
  | house(TinyPlace, Tiny)
  | village(TinyPlace)
  | gauge(Tiny)

fn TinyPlace.place(self) -> Place { at(@stream, @meters) }

// Three streams of 2 m, of which two join the middle of the other.
fn tiny_valley() -> Catchment {
  main = Stream { ..beck(0, 2, 0), top_mm: 2 }
  side = Stream { ..beck(1, 2, 1, at(1, 1)), top_mm: 3 }
  Catchment { ..one_beck(), streams: [side, main, side], village: at(1, 2) }
}

fn make(slip: Slip, edit map: Catchment, edit storm: Storm) {
  match slip {
    :length(i, meters) => map.streams[i % 3].length_m = meters
    :top(i, level) => map.streams[i % 3].top_mm = level
    :foot(i, level) => map.streams[i % 3].foot_mm = level
    :tributary(i, tributary) => map.streams[i % 3].tributary = tributary
    :junction(i, tiny) => map.streams[i % 3].joins = tiny.map(joins => joins.place())
    :hillside(tiny, n) => map.hillsides.push(Hillside { ..bare_hill(tiny.place()), gauge: n / 3 })
    :dam(tiny, crest_mm) => map.dams.push(Dam { ..log_dam(tiny.place()), gap_mm: 0, crest_mm })
    :span(tiny, n) => map.dams.push(Dam { ..log_dam(tiny.place()), span_mm: 1999 + n })
    :culvert(tiny, n) => map.culverts.push(Culvert { ..pipe(tiny.place()), road_mm: 999 + n })
    :house(tiny, doorstep_mm) => map.houses.push(House { beside: tiny.place(), doorstep_mm })
    :village(tiny) => map.village = tiny.place()
    :gauge(n) => storm.gauges.push(Gauge { readings_um: List.filled(n, 500) })
  }
}

// Whether a place is on a stream, whose bed there is no higher than `level`.
fn is_over_bed(streams: [Stream], place: Place, level: Int) -> Bool {
  stream = streams.get(place.stream) else return false
  left = stream.length_m - place.meters
  left >= 0 and level * stream.length_m >= stream.top_mm * left + stream.foot_mm * place.meters
}

fn is_sensible(map: Catchment, storm: Storm) -> Bool {
  tributaries = Set.of(map.streams.map(stream => stream.tributary))
  places = [map.village]
    + map.hillsides.map(hillside => hillside.drains_to)
    + map.dams.map(dam => dam.place)
    + map.culverts.map(culvert => culvert.place)

  for stream in map.streams {
    if stream.length_m == 0 or stream.foot_mm >= stream.top_mm { return false }
    if stream.tributary >= tributaries.size { return false }
    place = stream.joins else continue
    if not is_over_bed(map.streams, place, stream.foot_mm) { return false }
  }

  not [0, 1, 2].any(stream => comes_back(map.streams, stream))
    and places.all(place => is_over_bed(map.streams, place, 3))
    and map.houses.all(house => is_over_bed(map.streams, house.beside, house.doorstep_mm))
    and map.dams.all(dam => dam.crest_mm > dam.gap_mm)
    and map.dams.all(dam => dam.span_mm >= map.streams[dam.place.stream].width_mm)
    and kept_apart(Catchment { ..map, dams: [] }, map.dams) == map.dams
    and map.culverts.all(culvert => culvert.road_mm >= culvert.diameter_mm)
    and Set.of(map.culverts.map(culvert => spot(culvert.place))).size == map.culverts.size
    and map.hillsides.all(hillside => hillside.gauge < storm.gauges.size)
    and storm.gauges.all(gauge => gauge.readings_um.size == 1)
}

test "a map with slips in it is answered if it still makes sense, and else refused" (
  slips: [Slip; 12],
) {
  // A slip that's refused is taken back, so that the later ones are tried on a sensible map.
  var map = tiny_valley(), storm = copy drizzle
  for slip in slips {
    var next_map = copy map, next_storm = copy storm
    make(slip, edit next_map, edit next_storm)
    problem = refusal(next_map, next_storm)
    expect (problem is none) == is_sensible(next_map, next_storm)

    undammed = Catchment { ..next_map, dams: [] }
    if problem is some(reason) {
      _ = try_dams(undammed, next_storm, next_map.dams) catch in_trial {
        expect in_trial == reason
        continue
      }

      panic("a trial answered what a rehearsal refused")
    }

    expect try_dams(undammed, next_storm, next_map.dams) succeeds
    map = next_map
    storm = next_storm
  }
}

test "of all the pairs of tiny dams, just those that overlap are refused" {
  valley = tiny_valley()
  dams = List.filled_by(3 * 3 * 3 * 2, n => {
    gap_mm = n / 9 % 3
    Dam { ..log_dam(at(n % 3, n / 3 % 3)), gap_mm, crest_mm: gap_mm + 1 + n / 27 }
  })

  for a in dams {
    for b in dams {
      problem = refusal(Catchment { ..valley, dams: [a, b] }, drizzle)
      expect if overlap(valley, a, b) { problem == :dams_overlap(0, 1) } else { problem is none }
    }
  }
}

test "dams at one place are answered only if they're courses of one" {
  dams = List.filled_by(4 * 2 * 2, n => Dam {
    ..log_dam(at(1, n % 2)),
    gap_mm: n % 4,
    crest_mm: n % 4 + 1 + n / 4 % 2,
    pond_m2: 1 + n / 8,
  })

  first_two = [dams[each(0..16)], dams[each(0..16)]].map(dam => dam)
  for last in dams {
    valley = tiny_valley().with_dams(first_two + [last])
    pairs =
      [(0, 1), (0, 2), (1, 2)].filter(((a, b)) => overlap(valley, valley.dams[a], valley.dams[b]))

    match refusal(valley, drizzle) {
      some(:dams_overlap(a, b)) => expect pairs.has((a, b))
      other => expect other is none and pairs == []
    }
  }
}
