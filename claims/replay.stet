// Each minute of a rehearsal follows from the weather and the clearings so far, and from nothing
// else in the storm.

import /interface/catchment { Catchment }
import /interface/report { Minute }
import /interface/storm { Storm }
import /water/clearings { clear_each }
import /water/network { Network }
import /water/routing { advance }
import /water/water { Water }

// Whether two storms have the same weather, and the same clearings before a minute.
pub spec fn agree_until(a: Storm, b: Storm, minute: Int) -> Bool {
  a == Storm { ..b, clearings: a.clearings }
    and a.clearings.all(clearing => clearing.minute >= minute or b.clearings.has(clearing))
    and b.clearings.all(clearing => clearing.minute >= minute or a.clearings.has(clearing))
}

// Whether this is what minute `m` of a storm gives.
pub spec fn is_replayed(
  minute: Minute,
  catchment: Catchment,
  network: Network,
  storm: Storm,
  m: Size,
) -> Bool {
  replay(catchment, network, storm, m) is some((_, state)) and state == minute
}

pub spec fn water_after(
  catchment: Catchment,
  network: Network,
  storm: Storm,
  elapsed: Size,
) -> Water? {
  decreases 2 * elapsed

  if elapsed == 0 { return dry(catchment, network) }
  (try replay(catchment, network, storm, elapsed - 1)).0
}

spec fn replay(catchment: Catchment, network: Network, storm: Storm, m: Size) -> (Water, Minute)? {
  decreases 2 * m + 1

  water = try water_after(catchment, network, storm, m)
  if not water.fits(catchment, network) { return none }
  are_due = storm.due_in(m, catchment.culverts.size)
  step(water, catchment, network, storm.without_clearings(), are_due, m)
}

// These two are optional so that a proof can read a call that panics as none.
fn dry(catchment: Catchment, network: Network) -> Water? { Water.dry(catchment, network) }

fn step(
  take water: Water,
  catchment: Catchment,
  network: Network,
  weather: Storm,
  are_due: [Bool],
  m: Size,
) -> (Water, Minute)? {
  proved require water.fits(catchment, network)

  clear_each(edit water, network, are_due)
  minute = advance(edit water, catchment, network, weather, m)
  (water, minute)
}

pub proof fn replays_alike(catchment: Catchment, network: Network, a: Storm, b: Storm, m: Size) {
  require agree_until(a, b, m + 1)
  claim identical(replay(catchment, network, a, m), replay(catchment, network, b, m))
  decreases m

  if m > 0 { replays_alike(catchment, network, a, b, m - 1) }
  prove a.due_in(m, catchment.culverts.size) == b.due_in(m, catchment.culverts.size)
}
