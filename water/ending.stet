// Judges whether a rehearsal has ended too soon. After the rain, water that's falling everywhere
// can only rise again behind a choking culvert, or below one that's cleared.

import /interface/catchment { Catchment }
import /interface/report { Minute }
import /interface/storm { Storm }
import /interface/units { Liters, Milligrams }
import ./clearings { clear }
import ./debris { blocked_percent, may_pass, swept_off }
import ./network { Network }
import ./routing { advance }
import ./water { Water }

// Whether there may be worse to come after a rehearsal's minutes. `water` is as they left it.
pub fn may_get_worse(
  take water: Water,
  catchment: Catchment,
  network: Network,
  storm: Storm,
  minutes: [Minute],
) -> Bool {
  proved require water.fits(catchment, network)

  last = minutes[minutes.size - 1]
  last.is_rising
    or last.is_choking
    or may_be_worse_once_cleared(water, catchment, network, storm, minutes)
}

// Whether any pool holds more after a minute than it did before.
pub fn is_rising(before: [Liters], after: [Liters]) -> Bool {
  for pool, liters in after {
    if liters > before[pool] { return true }
  }

  false
}

// Whether a culvert would be more choked if it had all of the debris that's on its way to it, in
// the streams or in the water that's still running over the ground.
pub fn is_choking(water: Water, catchment: Catchment, network: Network) -> Bool {
  var coming: List<Milligrams> = List.filled(water.debris.size, 0)
  for i, hillside in catchment.hillsides {
    coming[network.inlets[i]] += swept_off(hillside, water.grounds[i].surface)
  }

  for i, pool in reverse network.pools {
    debris = water.debris[i]
    if pool.shape is :culvert(_, culvert)
        and blocked_percent(culvert, debris + coming[i]) > blocked_percent(culvert, debris) {
      return true
    }

    next = pool.downstream else continue
    coming[next] += may_pass(pool.shape, debris, coming[i], water.pools[i].total, water.outflows[i])
  }

  false
}

// Whether the clearings that are due after some minutes could bring worse than any of those had.
// In the last of them, nothing was rising or choking.
//
// A clearing may be years away, so there's no waiting while nothing rises. That errs toward a
// warning, since there's no less water now than there would be then.
fn may_be_worse_once_cleared(
  take water: Water,
  catchment: Catchment,
  network: Network,
  storm: Storm,
  minutes: [Minute],
) -> Bool {
  proved require water.fits(catchment, network)

  late = storm.clearings.filter(due => due.minute >= minutes.size).sorted_by(due => due.minute)
  if late.is_empty() { return false }

  records = Records.new(minutes)
  var minute = minutes.size, may_rise = false
  for i, clearing in late {
    if water.blockage(catchment, network, clearing.culvert) > 0 { may_rise = true }
    clear(edit water, network, clearing.culvert)

    // Debris could hold back a flood here that would really come after the debris had gone.
    if is_choking(water, catchment, network) { return true }

    wait = late.get(i + 1).map(next => next.minute - clearing.minute) else Int.max_value()
    for _ in 0..wait {
      if not may_rise { break }
      state = advance(edit water, catchment, network, storm, minute)
      if state.is_choking or records.are_broken_by(state) { return true }
      may_rise = state.is_rising
      minute += 1
    }
  }

  false
}

// The worst that a rehearsal has shown: its highest flow at the village, its highest level there
// and at each house, and the most that each pond has held.
type Records { highest: List<Int> }

fn Records.new(minutes: [Minute]) -> Records {
  require minutes.size > 0

  var highest = readings(minutes[0])
  for minute in minutes {
    for i, reading in readings(minute) { highest[i] = max(highest[i], reading) }
  }

  Records { highest }
}

fn Records.are_broken_by(self, minute: Minute) -> Bool {
  for i, reading in readings(minute) {
    if reading > @highest[i] { return true }
  }

  false
}

fn readings(minute: Minute) -> List<Int> {
  ponds = minute.dams + minute.culverts.map(culvert => culvert.pond)
  minute.house_levels_mm
    + [minute.village_level_mm, minute.village.liters]
    + ponds.map(pond => Int(pond.held))
}
