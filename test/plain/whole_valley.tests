// Compares rehearsals of whole valleys with a plain model that has soil, junctions, dams, culverts,
// debris and each tributary's share. It's written from README.md and NOTES.md, shares no code with
// the library, and works in fractions of cubic meters, with steps of any length.

import math { pi }
import random
import /interface/catchment { Catchment, Culvert, Dam, Hillside, Place, Stream }
import /interface/report { Report }
import /interface/storm { Clearing, Storm }
import /test/support/generators { some_clearings, some_storm, some_valley }
import /test/support/samples { at, lined_with_houses }
import /valley { rehearse }

const tributaries = 3

// Each tributary's cubic meters, and the kilograms of debris in them.
data Load { water: [F64; 3] = [0.0; 3], debris: F64 = 0.0 }

fn Load.volume(self) -> F64 { @water[0] + @water[1] + @water[2] }

fn Load.add(edit self, other: Load) {
  for t in 0..tributaries { @water[t] += other.water[t] }
  @debris += other.debris
}

type Kind = reach(Int, Int) | dam(Int) | culvert(Int) | village

// `flow` is the cubic meters a second that left it in the latest step.
data Cell {
  stream: Int,
  kind: Kind,
  slope: F64 = 0.0,
  load: Load = Load {},
  flow: F64 = 0.0,
  blocked_percent: Int = 0,
  began_wholly_blocked: Bool = false,
  has_been_cleared: Bool = false,
}

fn meters(millimeters: Int) -> F64 { F64(millimeters) / 1000.0 }

fn is_at(place: Place, stream: Int, m: Int) -> Bool {
  place.stream == stream and max(place.meters, 1) == m
}

fn own_slope(stream: Stream) -> F64 {
  meters(stream.top_mm - stream.foot_mm) / F64(stream.length_m)
}

// Walks up to 100 m down from a stream's top, a meter at a time.
fn flowing_slope(map: Catchment, stream: Int) -> F64 {
  var place = at(stream, 0), falls = List<F64>()
  while falls.size < 100 {
    here = map.streams[place.stream]
    if place.meters == here.length_m {
      place = here.joins else break
    } else {
      falls.push(own_slope(here))
      place.meters += 1
    }
  }

  max(own_slope(map.streams[stream]), total(falls) / F64(falls.size))
}

// Returns what a stream's water passes, from the top down.
fn cells_of(map: Catchment, stream: Int) -> List<Cell> {
  length = map.streams[stream].length_m
  var cells = List<Cell>(), along = List<Cell>(), top = 0
  for m in 0..=length {
    if is_at(map.village, stream, m) { along.push(Cell { stream, kind: :village }) }
    for i, dam in map.dams {
      if is_at(dam.place, stream, m) { along.push(Cell { stream, kind: :dam(i) }) }
    }

    for i, culvert in map.culverts {
      if is_at(culvert.place, stream, m) {
        along.push(Cell { stream, kind: :culvert(i), blocked_percent: culvert.blocked_percent })
      }
    }

    is_foot = m == length
      or (m > 0 and m % 100 == 0)
      or along.any(cell => cell.kind is not :dam(_))
      or map.hillsides.any(hillside => hillside.drains_to == at(stream, m + 1))
      or map.streams.any(other => other.joins == at(stream, m + 1))
    if is_foot {
      cells.push(Cell { stream, kind: :reach(top, m) })
      cells.append(replace(edit along, []))
      top = m + 1
    }
  }

  slope = flowing_slope(map, stream)
  cells.map(cell => Cell { ..cell, slope })
}

// Returns how deep a cross section of water stands within a stream's banks, and above them.
fn depths(stream: Stream, section: F64) -> (F64, F64) {
  width = meters(stream.width_mm)
  in_banks = min(section / width, meters(stream.bank_mm))
  (in_banks, max(section - in_banks * width, 0.0) / (width + F64(stream.floodplain_m)))
}

fn reach_flow(stream: Stream, slope: F64, length: F64, volume: F64) -> F64 {
  (width, plain) = (meters(stream.width_mm), F64(stream.floodplain_m))
  (in_banks, over) = depths(stream, volume / length)
  area = width * (in_banks + over)
  channel = area * (area / (width + 2.0 * in_banks)).pow(2.0 / 3.0) / meters(stream.roughness)
  fields = plain * over.pow(5.0 / 3.0) / meters(stream.floodplain_roughness)
  (channel + fields) * slope.sqrt()
}

// The flow through a slot between two heights, with water standing `depth` deep behind it.
fn slot(width: F64, bottom: F64, top: F64, depth: F64) -> F64 {
  1.7 * width * (max(depth - bottom, 0.0).pow(1.5) - max(depth - top, 0.0).pow(1.5))
}

fn dam_depth(dam: Dam, volume: F64) -> F64 { meters(dam.gap_mm) + volume / F64(dam.pond_m2) }

fn choked_percent(culvert: Culvert, cell: Cell) -> F64 {
  from_before = if cell.has_been_cleared { 0.0 } else { F64(culvert.blocked_percent) }
  min(from_before + 100.0 * cell.load.debris / F64(culvert.chokes_at_kg), 100.0)
}

// The cubic meters a second that would leave a cell, if it held `volume`.
fn flow_from(map: Catchment, stream: Stream, cell: Cell, volume: F64) -> F64 {
  match cell.kind {
    :reach(top, foot) => reach_flow(stream, cell.slope, F64(max(foot - max(top - 1, 0), 1)), volume)
    :dam(i) => {
      dam = map.dams[i]
      (gap, crest, span) = (meters(dam.gap_mm), meters(dam.crest_mm), meters(dam.span_mm))
      depth = dam_depth(dam, volume)
      ponded = slot(meters(stream.width_mm), 0.0, gap, depth)
        + slot(span * F64(dam.leak_percent) / 100.0, gap, crest, depth)
        + slot(span, crest, depth, depth)
      over_banks = max(gap - meters(stream.bank_mm), 0.0)
      section = meters(stream.width_mm) * gap + F64(stream.floodplain_m) * over_banks
      max(ponded, reach_flow(stream, cell.slope, 1.0, section))
    }
    :culvert(i) => {
      culvert = map.culverts[i]
      (diameter, depth) = (meters(culvert.diameter_mm), volume / F64(culvert.pond_m2))
      open = 1.0 - F64(cell.blocked_percent) / 100.0
      slot(open * pi * diameter / 4.0, 0.0, diameter, depth)
        + slot(meters(culvert.spill_mm), meters(culvert.road_mm), depth, depth)
    }
    :village => F64.infinity()
  }
}

// Lets out what flows in a step at the rate that the cell has at the step's end. `arrived` is the
// debris that came from the cell above in this step.
fn drain(map: Catchment, stream: Stream, edit cell: Cell, arrived: F64, seconds: F64) -> Load {
  volume = cell.load.volume()
  var part = 0.0, step = 0.5
  for _ in 0..26 {
    tried = part + step
    if tried * volume <= flow_from(map, stream, cell, (1.0 - tried) * volume) * seconds {
      part = tried
    }

    step /= 2.0
  }

  is_caught = match cell.kind {
    :dam(i) => dam_depth(map.dams[i], (1.0 - part) * volume) <= meters(map.dams[i].crest_mm)
    :culvert(_) => true
    :reach(_, _) | :village => false
  }

  var leaving = Load { debris: if is_caught { 0.0 } else { cell.load.debris * part } }
  is_empty = (1.0 - part) * volume < 0.001
  if cell.kind is :dam(_) and is_empty { leaving.debris = arrived }
  if cell.kind is :culvert(i) and cell.began_wholly_blocked {
    depth = (1.0 - part) * volume / F64(map.culverts[i].pond_m2)
    if depth > meters(map.culverts[i].road_mm) { leaving.debris = arrived }
  }

  cell.load.debris -= leaving.debris
  for t in 0..tributaries {
    leaving.water[t] = cell.load.water[t] * part
    cell.load.water[t] -= leaving.water[t]
  }

  cell.flow = leaving.volume() / seconds
  leaving
}

data Slope { soil: F64 = 0.0, surface: F64 = 0.0, evaporated: F64 = 0.0 }

// Returns the water and the debris that a hillside sheds in a step.
fn shed(
  hillside: Hillside,
  storm: Storm,
  edit slope: Slope,
  minute: Int,
  minutes: F64,
) -> (F64, F64) {
  per_um = F64(hillside.area_m2) / 1e6
  reading = storm.gauges[hillside.gauge].readings_um.get(minute / storm.minutes_per_reading) else 0
  rain = F64(reading) * per_um * minutes / F64(storm.minutes_per_reading)
  capacity = F64(hillside.soil_mm) * 1000.0 * per_um
  room = capacity * F64(100 - storm.wet_percent) / 100.0 - slope.soil
  fastest = F64(hillside.soak_um_per_hour) * per_um * minutes / 60.0
  soaked = if room > 0.0 { min(rain * room / capacity, min(room, fastest)) } else { 0.0 }
  dried = min(slope.soil + soaked, F64(storm.evaporation_um_per_day) * per_um * minutes / 1440.0)
  slope.soil += soaked - dried
  slope.surface += rain - soaked
  slope.evaporated += dried

  seepage = slope.soil * minutes / F64(hillside.seep_minutes)
  runoff = slope.surface * minutes / F64(hillside.runoff_minutes)
  slope.soil -= seepage
  slope.surface -= runoff
  (seepage + runoff, runoff * F64(hillside.debris_g_per_m3) / 1000.0)
}

// What passed the village in a minute, and how things stood at its end.
data State { village: Load, slopes: List<Slope>, cells: List<Cell> }

// Each stream has to join an earlier one.
//
// A culvert chokes in whole percents, so a little rounding can move a step by a minute. The model
// therefore takes those percents from the report, and a test checks them against the model's
// debris.
fn modeled(map: Catchment, storm: Storm, report: Report, steps_a_minute: Int) -> List<State> {
  var slopes = List.filled(map.hillsides.size, Slope {}), states = List<State>()
  var streams = List.filled_by(map.streams.size, i => cells_of(map, i))
  for minute, reported in report.minutes {
    for edit cells in streams {
      for edit cell in cells {
        if cell.kind is :culvert(culvert) and storm.clearings.has(Clearing { culvert, minute }) {
          cell.load.debris = 0.0
          cell.blocked_percent = 0
          cell.has_been_cleared = true
        }

        cell.began_wholly_blocked = cell.blocked_percent == 100
      }
    }

    var village = Load {}
    for _ in 0..steps_a_minute {
      var entering = List<(Place, Load)>()
      for i, hillside in map.hillsides {
        (water, debris) = shed(hillside, storm, edit slopes[i], minute, 1.0 / F64(steps_a_minute))
        var load = Load { debris }
        load.water[map.streams[hillside.drains_to.stream].tributary] = water
        entering.push((hillside.drains_to, load))
      }

      for i, stream in reverse map.streams {
        var carried = Load {}
        for edit cell in streams[i] {
          cell.load.add(carried)
          for (place, load) in entering {
            if cell.kind is :reach(top, _) and place == at(i, top) { cell.load.add(load) }
          }

          if cell.kind is :culvert(k) {
            cell.blocked_percent = reported.culverts[k].blocked_percent
          }

          carried = drain(map, stream, edit cell, carried.debris, 60.0 / F64(steps_a_minute))
          if cell.kind is :village { village.add(carried) }
        }

        if stream.joins is some(junction) { entering.push((junction, carried)) }
      }
    }

    states.push(State { village, slopes, cells: streams.flat_map(cells => cells) })
  }

  states
}

fn cell_in(state: State, kind: Kind) -> Cell {
  state.cells.first_where(cell => cell.kind == kind) else panic("each is on a stream")
}

fn off_by(liters: Int, cubic_meters: F64) -> F64 { (F64(liters) - cubic_meters * 1000.0).abs() }

fn bed_mm(stream: Stream, m: Int) -> F64 {
  along = F64(m) / F64(stream.length_m)
  F64(stream.top_mm) * (1.0 - along) + F64(stream.foot_mm) * along
}

fn spot_mm(map: Catchment, place: Place) -> F64 {
  bed_mm(map.streams[place.stream], max(place.meters, 1))
}

// The library rounds a bed up to the millimeter, and a depth down.
fn is_about(level_mm: Int, exact_mm: F64) -> Bool { (F64(level_mm) - exact_mm).abs() < 1.5 }

fn total(volumes: [F64]) -> F64 {
  var sum = 0.0
  for volume in volumes { sum += volume }
  sum
}

// The seeds are fixed. In a rare valley, a liter of rounding would decide the minute in which a dam
// is overtopped and lets its debris go, and the two would then rightly differ.
test "in the same steps, each share, store and pond is the plain model's but for rounding" {
  var rng = random.new(each(0..60))
  (map, showers) = (some_valley(edit rng), some_storm(edit rng))
  storm = Storm { ..showers, clearings: some_clearings(edit rng, each(0, 3)) }
  report = rehearse(map, storm)
  for m, state in modeled(map, storm, report, steps_a_minute: 1) {
    minute = report.minutes[m]
    for t in 0..tributaries {
      expect off_by(minute.village.shares[t], state.village.water[t]) < 20.0
    }

    // Each of the four hillsides rounds by up to a liter a minute.
    (balance, slopes, drift) = (minute.balance, state.slopes, 4.0 * 120.0)
    expect off_by(balance.in_soil, total(slopes.map(slope => slope.soil))) < drift
    expect off_by(balance.on_hillsides, total(slopes.map(slope => slope.surface))) < drift
    expect off_by(balance.evaporated, total(slopes.map(slope => slope.evaporated))) < drift
    expect off_by(balance.in_streams, total(state.cells.map(cell => cell.load.volume()))) < drift
    for i, dam in map.dams {
      volume = cell_in(state, :dam(i)).load.volume()
      expect off_by(minute.dams[i].held, volume) < drift
      level = minute.dams[i].level_mm else continue
      expect is_about(level, spot_mm(map, dam.place) + 1000.0 * dam_depth(dam, volume))
    }

    for i, culvert in map.culverts {
      (cell, crossing) = (cell_in(state, :culvert(i)), minute.culverts[i])
      expect off_by(crossing.pond.held, cell.load.volume()) < drift
      expect -0.1 < choked_percent(culvert, cell) - F64(crossing.blocked_percent) < 1.1
      level = crossing.pond.level_mm else continue
      depth = cell.load.volume() / F64(culvert.pond_m2)
      expect is_about(level, spot_mm(map, culvert.place) + 1000.0 * depth)
    }
  }
}

// The depth at which a stream carries a flow.
fn depth_mm(stream: Stream, slope: F64, flow: F64) -> F64 {
  var section = 0.0, step = 64.0
  for _ in 0..26 {
    if reach_flow(stream, slope, 1.0, section + step) <= flow { section += step }
    step /= 2.0
  }

  (in_banks, over) = depths(stream, section)
  1000.0 * (in_banks + over)
}

// Returns the level at every meter of each stream. Each has the depth of the flow that passes it,
// unless a pond there or the next meter down is higher.
fn levels_mm(map: Catchment, state: State) -> List<List<F64>> {
  var levels = List<List<F64>>()
  for i, stream in map.streams {
    var own = List.filled(stream.length_m + 1, 0.0), ponds = List<(Place, F64)>(), foot = 0
    for cell in state.cells.filter(cell => cell.stream == i) {
      var first = foot + 1
      match cell.kind {
        :reach(top, bottom) => {
          first = top
          foot = bottom
        }
        :dam(k) => {
          dam = map.dams[k]
          first = max(dam.place.meters, 1) + 1
          if cell.load.volume() > 0.001 {
            ponds.push((dam.place, dam_depth(dam, cell.load.volume())))
          }
        }
        :culvert(k) => {
          ponds.push((map.culverts[k].place, cell.load.volume() / F64(map.culverts[k].pond_m2)))
        }
        :village => {}
      }

      depth = depth_mm(stream, cell.slope, cell.flow)
      for m in first..=foot { own[m] = bed_mm(stream, m) + depth }
    }

    var below = stream.joins.map(place => levels[place.stream][place.meters]) else 0.0
    for m, edit level in reverse own {
      for (place, depth) in ponds {
        if is_at(place, i, m) { below = max(below, bed_mm(stream, m) + 1000.0 * depth) }
      }

      level = max(level, below)
      below = level
    }

    levels.push(own)
  }

  levels
}

test "as a flood rises and falls, the level at every meter is the plain model's" {
  var rng = random.new(each(0..30))
  (map, storm) = (lined_with_houses(some_valley(edit rng)), some_storm(edit rng))
  report = rehearse(map, storm)
  states = modeled(map, storm, report, steps_a_minute: 1)
  for m in 9..120 by 10 {
    for house, level in levels_mm(map, states[m]).flat_map(levels => levels) {
      // A liter is another millimeter in the shortest reach.
      expect (F64(report.minutes[m].house_levels_mm[house]) - level).abs() < 2.5
    }
  }
}

test "steps of a minute give nearly the peak and the shares that steps of five seconds do" {
  var rng = random.new(each(0..15))
  (map, storm) = (some_valley(edit rng), some_storm(edit rng))
  report = rehearse(map, storm)
  flows = modeled(map, storm, report, steps_a_minute: 12).map(state => state.village)
  peak = flows.map(flow => flow.volume()).max() else panic("the model has minutes")
  expect off_by(report.peak.flow.liters, peak) < 0.02 * peak * 1000.0

  // Under 3% of any tributary's water passes in a different minute.
  for t in 0..tributaries {
    gaps = List.filled_by(120, m => off_by(report.minutes[m].village.shares[t], flows[m].water[t]))
    expect total(gaps) / 2.0 <= 0.03 * 1000.0 * total(flows.map(flow => flow.water[t]))
  }
}

test "those valleys often overtop dams, choke culverts and mix tributaries in a pond" {
  var overtopped = 0, choked = 0, mixed = 0
  for seed in 0..15 {
    var rng = random.new(seed)
    (map, storm) = (some_valley(edit rng), some_storm(edit rng))
    report = rehearse(map, storm)
    at_peak = modeled(map, storm, report, steps_a_minute: 1)[report.peak.minute]
    ponds = at_peak.cells.filter(cell => cell.kind is :dam(_) | :culvert(_))
    if report.minutes[report.peak.minute].dams.any(dam => dam.is_overtopped) { overtopped += 1 }
    if report.minutes[119].culverts.any(culvert => culvert.blocked_percent == 100) { choked += 1 }
    if ponds.any(pond => pond.load.water.count(volume => volume > 10.0) > 1) { mixed += 1 }
  }

  expect overtopped >= 5 and choked >= 5 and mixed >= 5
}

test "some of those valleys have two dams in one reach" {
  shared = List.filled_by(30, seed => seed).count(seed => {
    var rng = random.new(seed)
    map = some_valley(edit rng)
    List.filled_by(4, stream => cells_of(map, stream)).any(cells => {
      cells
        .split_where(cell => cell.kind is :reach(_, _))
        .any(along => along.count(cell => cell.kind is :dam(_)) > 1)
    })
  })

  expect shared >= 5
}
