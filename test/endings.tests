// Cuts rehearsals short, and compares them with longer ones. A warden trusts one that hasn't ended
// too soon to have shown the worst.

import /interface/catchment { Catchment, Culvert, Dam, Hillside, House }
import /interface/report { Minute, Report }
import /interface/storm { Storm }
import /test/support/samples {
  at, bare_hill, beck, fork, log_dam, one_beck, pipe, shower, steady_rain, with_clearings,
}
import /valley { rehearse }

test "a rehearsal has ended too soon if a flood is still on its way" {
  expect not rehearse(fork(), steady_rain(6000, 1)).ended_too_soon

  // The near tributary's peak has passed, and the far one hasn't reached the village at all.
  early = rehearse(fork(), steady_rain(6000, 1, minutes_after: 15))
  expect early.peak.minute < 70 and early.tributary_peaks[1].liters == 0
  expect early.ended_too_soon
}

test "a rehearsal has ended too soon if debris is still on its way to choke a culvert" {
  catchment = Catchment {
    ..one_beck(),
    streams: [beck(0, 4000, 0)],
    hillsides: [Hillside { ..bare_hill(at(0, 0)), runoff_minutes: 120, debris_g_per_m3: 12 }],
    culverts: [pipe(at(0, 3800))],
    houses: [House { beside: at(0, 3790), doorstep_mm: 3600 }],
    village: at(0, 4000),
  }

  whole = rehearse(catchment, steady_rain(9000, 1, minutes_after: 1200))
  expect whole.floods.map(flood => (flood.minute, flood.deepest_mm)) == [(496, 415)]
  expect not whole.ended_too_soon

  // Three hours after the rain, the water is falling everywhere.
  early = rehearse(catchment, steady_rain(9000, 1, minutes_after: 180))
  expect early.floods == [] and not early.minutes[239].is_rising
  expect early.ended_too_soon
}

type Digit = Int where 0 <= it <= 9

data Slope { soil: Digit, lag: Digit, debris: Digit }
data Lane { blocked: Digit, pond: Digit }
data Scene { slopes: [Slope; 2], lanes: [Lane; 2], crest: Digit?, rain: Digit }

// A side stream joins a beck between two lanes, and may have a dam. There's a house above each.
fn valley_of(scene: Scene) -> Catchment {
  var catchment = Catchment {
    ..one_beck(),
    streams: [beck(0, 1000, 0), beck(1, 500, 3000, at(0, 700))],
    hillsides: [],
  }

  for i, slope in scene.slopes {
    catchment.hillsides.push(Hillside {
      ..bare_hill(at(i, 0)),
      soil_mm: slope.soil * 2,
      runoff_minutes: 10 + slope.lag * 10,
      seep_minutes: 200,
      debris_g_per_m3: 3 + slope.debris * 3,
    })
  }

  for i, lane in scene.lanes {
    catchment.culverts.push(Culvert {
      ..pipe(at(0, 600 + i * 300)),
      blocked_percent: lane.blocked * 5,
      pond_m2: 50 + lane.pond * 50,
    })
  }

  if scene.crest is some(crest) {
    catchment.dams.push(Dam {
      ..log_dam(at(1, 250)),
      gap_mm: 50,
      crest_mm: 100 + crest * 50,
      pond_m2: 500,
    })
  }

  for beside in [at(0, 590), at(0, 890), at(1, 240)] {
    catchment.houses.push(House { beside, doorstep_mm: catchment.bed(beside) + 1000 })
  }

  catchment
}

const rain_minutes = 20

// A shower whose rehearsal has this many `minutes` in all.
fn shower_until(um: Int, minutes: Int) -> Storm { shower(um, rain_minutes, minutes - rain_minutes) }

fn storm_of(scene: Scene, minutes: Int) -> Storm { shower_until(5000 + scene.rain * 1000, minutes) }

fn rehearsed(scene: Scene, minutes: Int) -> Report {
  rehearse(valley_of(scene), storm_of(scene, minutes))
}

// Returns the last minute in which the village or a house has more water than ever before.
fn last_record(minutes: [Minute]) -> Int {
  var highest = List.filled(minutes[0].house_levels_mm.size + 1, 0), last = 0
  for m, minute in minutes {
    for i, reading in minute.house_levels_mm + [minute.village.liters] {
      if reading <= highest[i] { continue }
      highest[i] = reading
      last = m
    }
  }

  last
}

test "a rehearsal that stops before the worst says that it ended too soon" (scene: Scene) {
  minutes = rehearsed(scene, 300).minutes
  worst = last_record(minutes)

  // The hard places to stop are those where the water is falling everywhere.
  lulls = List.filled_by(worst, m => m).filter(m => not minutes[m].is_rising)
  stops = lulls.first_items(1).map(m => m) + lulls.last_items(1) + [worst - 1]
  for m in stops {
    if m >= rain_minutes { expect rehearsed(scene, m + 1).ended_too_soon }
  }
}

test "a rehearsal that's long enough doesn't say that it ended too soon" (scene: Scene) {
  var quick = scene
  for edit slope in quick.slopes {
    slope.soil = 0
    slope.lag %= 2
  }

  // A last trickle can still bring a culvert its next percent, until the streams have stopped.
  expect not rehearsed(quick, 1500).ended_too_soon

  var sturdy = valley_of(quick)
  for edit culvert in sturdy.culverts { culvert.chokes_at_kg = 1_000_000 }
  expect not rehearse(sturdy, storm_of(quick, 400)).ended_too_soon
}

// A dam on a long beck holds the top of the flood, and drains while debris is still coming down.
data Tail { gap: Digit, lag: Digit, debris: Digit }

fn rehearsed_tail(tail: Tail, minutes: Int) -> Report {
  hillside = Hillside {
    ..bare_hill(at(0, 0)),
    runoff_minutes: 40 + tail.lag * 4,
    debris_g_per_m3: 40 + tail.debris * 10,
  }

  catchment = Catchment {
    ..one_beck(),
    hillsides: [hillside],
    dams: [
      Dam { ..log_dam(at(0, 800)), gap_mm: 200 + tail.gap * 10, crest_mm: 3000, pond_m2: 300 },
    ],
    culverts: [pipe(at(0, 900))],
    houses: [House { beside: at(0, 890), doorstep_mm: 2500 }],
  }

  rehearse(catchment, shower_until(4000, minutes))
}

test "a rehearsal that stops before a pond drains and lets debris by says so" (tail: Tail) {
  minutes = rehearsed_tail(tail, 400).minutes
  worst = last_record(minutes)
  drained = minutes.find_last_where(minute => minute.dams[0].held > 0) else panic("it's a flood")
  expect minutes[399].culverts[0].blocked_percent > minutes[drained].culverts[0].blocked_percent
  for m in rain_minutes..worst { expect minutes[m].is_rising or minutes[m].is_choking }
  expect rehearsed_tail(tail, drained).ended_too_soon
}

// Debris is still coming off a slow hillside when a quick one's flood has passed, and has a ford to
// cross.
fn rehearsed_ford(tail: Tail, minutes: Int) -> Report {
  hillside = Hillside {
    ..bare_hill(at(0, 0)),
    runoff_minutes: 40 + tail.lag * 4,
    debris_g_per_m3: 28 + tail.debris,
  }

  ford = Culvert { ..pipe(at(0, 899)), diameter_mm: 100, road_mm: 100 + tail.gap * 10, pond_m2: 1 }
  catchment = Catchment {
    ..one_beck(),
    hillsides: [hillside, Hillside { ..bare_hill(at(0, 0)), area_m2: 500_000, runoff_minutes: 5 }],
    culverts: [
      Culvert { ..ford, blocked_percent: 100 },
      Culvert { ..pipe(at(0, 900)), diameter_mm: 1500, road_mm: 4000, pond_m2: 20 },
    ],
    houses: [House { beside: at(0, 890), doorstep_mm: 2500 }],
  }

  rehearse(catchment, shower_until(4000, minutes))
}

test "a rehearsal that stops while debris has yet to cross a ford says so" (tail: Tail) {
  minutes = rehearsed_ford(tail, 400).minutes
  blocked = minutes.map(minute => minute.culverts[1].blocked_percent)
  expect blocked[399] == 100
  for m in rain_minutes..400 {
    if blocked[m] < 100 { expect minutes[m].is_rising or minutes[m].is_choking }
  }

  lull = minutes.find_where(minute => not minute.is_rising) else panic("the flood passes")
  expect lull < last_record(minutes) and rehearsed_ford(tail, lull + 1).ended_too_soon
}

// Culverts that are badly blocked, and are cleared during a flood or well after it.
data Visit { is_lower: Bool, hour: Digit, minute: Digit }
data Chore { scene: Scene, open: [Digit; 2], sturdy: Bool, visits: [Visit; 3] }

fn rehearsed_chore(chore: Chore, minutes: Int) -> Report {
  var catchment = valley_of(chore.scene)
  for i, edit culvert in catchment.culverts {
    culvert.blocked_percent = min(120 - chore.open[i] * 10, 100)
    culvert.pond_m2 *= 4
    if chore.sturdy { culvert.chokes_at_kg = 1_000_000 }
  }

  rota = chore.visits.map(
    visit => (if visit.is_lower { 1 } else { 0 }, visit.hour * 60 + visit.minute * 2)
  )

  rehearse(catchment, with_clearings(storm_of(chore.scene, minutes), rota))
}

test "a rehearsal that stops before a clearing brings the worst says so" (chore: Chore) {
  minutes = rehearsed_chore(chore, 700).minutes
  worst = last_record(minutes)

  // The hard places to stop are the two ends of each spell in which nothing is rising or choking.
  is_calm = minutes.map(minute => not (minute.is_rising or minute.is_choking))
  for m in rain_minutes..worst {
    if is_calm[m] and not (is_calm[m - 1] and is_calm[m + 1]) {
      expect rehearsed_chore(chore, m + 1).ended_too_soon
    }
  }
}

// A beck with a house at its foot, below some culverts that are wholly blocked. A shower leaves
// water standing behind them.
fn rehearsed_ponds(culverts: [Culvert], rota: [(Int, Int)], minutes: Int) -> Report {
  catchment = Catchment {
    ..one_beck(),
    hillsides: [Hillside { ..bare_hill(at(0, 0)), runoff_minutes: 60, debris_g_per_m3: 100 }],
    culverts: culverts.map(culvert => Culvert { ..culvert, blocked_percent: 100 }),
    houses: [House { beside: at(0, 1000), doorstep_mm: 1000 }],
  }

  rehearse(catchment, with_clearings(shower_until(5000, minutes), rota))
}

test "a late clearing isn't taken for harmless because debris would choke the pipe again now" {
  frail = [Culvert { ..pipe(at(0, 900)), chokes_at_kg: 1 }]
  expect last_record(rehearsed_ponds(frail, [(0, 1500)], 1600).minutes) >= 1500
  expect not rehearsed_ponds(frail, [], 120).ended_too_soon
  expect rehearsed_ponds(frail, [(0, 1500)], 120).ended_too_soon
}

test "two late clearings bring the worst only if the second lets go the top of the first's flood" {
  pipes =
    [700, 900].map(meters => Culvert { ..pipe(at(0, meters)), diameter_mm: 500, spill_mm: 3000 })

  in_turn = [(0, 2000), (1, 2006)]
  expect last_record(rehearsed_ponds(pipes, in_turn, 2200).minutes) >= 2000
  expect rehearsed_ponds(pipes, in_turn, 1500).ended_too_soon

  harmless = [in_turn[..1], in_turn[1..], [(0, 2000), (1, 2000)]][each(0..3)]
  expect last_record(rehearsed_ponds(pipes, harmless, 2200).minutes) < 1500
  expect not rehearsed_ponds(pipes, harmless, 1500).ended_too_soon
}

test "a rehearsal ends too soon if a later clearing would wash a dam's debris down to a culvert" {
  catchment = Catchment {
    ..one_beck(),
    hillsides: [bare_hill(at(0, 0)), Hillside { ..bare_hill(at(0, 400)), debris_g_per_m3: 100 }],
    dams: [Dam { ..log_dam(at(0, 600)), crest_mm: 400, pond_m2: 1000 }],
    culverts: [
      Culvert { ..pipe(at(0, 300)), blocked_percent: 100 },
      Culvert { ..pipe(at(0, 900)), diameter_mm: 2000 },
    ],
  }

  rain = shower_until(4000, 600)
  expect not rehearse(catchment, with_clearings(rain, [(1, 500)])).ended_too_soon

  storm = with_clearings(rain, [(1, 500), (0, 700)])
  minutes = rehearse(catchment, Storm { ..storm, minutes_after: 880 }).minutes
  expect minutes[899].culverts[1].blocked_percent > minutes[699].culverts[1].blocked_percent
  expect rehearse(catchment, storm).ended_too_soon
}
