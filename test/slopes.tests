// Short streams, above all those that are nearly level.

import /interface/catchment { Catchment, Hillside, Stream }
import /interface/plan { PassedOver, Site, WorseOff }
import /test/support/example {
  big, example, example_dam, moor_beck, short, short_threat, village_beck,
}
import /test/support/readings { depths, expect_depths_about }
import /test/support/samples { at, bare_hill, beck, lined_with_houses, one_beck, steady_rain }
import /valley { plan_dams, rehearse }

// The example's valley, where Village Beck falls just a millimeter in some meters from 720 on.
fn with_level_stretch(length_m: Int) -> Catchment {
  var catchment = example()
  whole = catchment.streams.remove(village_beck)
  catchment.streams.extend([
    Stream { ..whole, length_m: 720, foot_mm: 100_600, joins: at(3, 0) },
    Stream { ..whole, length_m, top_mm: 100_600, foot_mm: 100_599, joins: at(4, 0) },
    Stream { ..whole, length_m: 80 - length_m, top_mm: 100_599 },
  ])

  catchment
}

test "a few level meters of beck don't flood the house above them" {
  catchment = with_level_stretch(each(10, 20))
  expect_depths_about(rehearse(catchment, short), [308, 8, 0, 0, 0])
  expect_depths_about(rehearse(catchment, big), [985, 685, 285, 0, 6])
}

test "nor do they hide that a dam would flood it" {
  site = Site { dams: [example_dam(village_beck, 710)], cost: 1000 }
  plan = plan_dams(with_level_stretch(10), [short_threat], [site], 1000)
  expect plan.stages == []
  expect plan.passed_over
      is [PassedOver { site: 0, reason: :leaves_worse_off(WorseOff { storm: 0, house: 4, by_mm }) }]
    and 369 <= by_mm <= 373
}

// The example's valley, with Moor Beck entered as streams of one length. The first keeps its
// number.
fn with_moor_beck_in_pieces(length_m: Int) -> Catchment {
  var catchment = example(), last = moor_beck
  whole = example().streams[moor_beck]
  for meters in 0..whole.length_m by length_m {
    piece = Stream {
      ..whole,
      length_m,
      top_mm: whole.bed(meters),
      foot_mm: whole.bed(meters + length_m),
    }

    if meters == 0 {
      catchment.streams[moor_beck] = piece
      continue
    }

    catchment.streams[last].joins = at(catchment.streams.size, 0)
    last = catchment.streams.size
    catchment.streams.push(piece)
    if meters == 1500 { catchment.hillsides[1].drains_to = at(last, 0) }
  }

  catchment
}

test "the same beck in shorter pieces floods deeper, by as much as README.md warns" {
  (length_m, cottage_mm) = each((50, 368), (10, 413))
  expect depths(rehearse(with_moor_beck_in_pieces(length_m), short))[0] == cottage_mm
}

type Piece = Int where 1 <= it <= 10
type Grade = Int where 5 <= it <= 100

// Some nearly level streams, each of which may drop into the next, and then 100 m that fall by
// `grade` millimeters in each.
data Terrace { pieces: [(Piece, u8); 4], grade: Grade }

test "on up to 40 level meters, water stands little deeper than it does below" (terrace: Terrace) {
  var streams: List<Stream> = [Stream { ..beck(0, 100, 0), top_mm: 100 * terrace.grade }]
  for i, (length_m, drop_mm) in terrace.pieces {
    foot_mm = streams[i].top_mm + drop_mm
    streams.push(Stream { ..beck(0, length_m, foot_mm, at(i, 0)), top_mm: foot_mm + 1 })
  }

  hillside = Hillside { ..bare_hill(at(4, 0)), runoff_minutes: 1 }
  catchment = lined_with_houses(Catchment {
    ..one_beck(),
    streams,
    hillsides: [hillside],
    village: at(0, 100),
  })

  steady = rehearse(catchment, steady_rain(3600, 1, minutes_after: 1)).minutes[59]
  below = steady.village_level_mm
  for i, house in catchment.houses {
    depth = steady.house_levels_mm[i] - house.doorstep_mm
    expect below - 1 <= depth and depth * 4 <= below * 5
  }
}
