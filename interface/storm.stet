// The weather that's rehearsed, and how it's counted in whole liters.

import ./units { Index, Liters, Micrometers, Minutes, Percent, SquareMeters }

// The rain that fell at one gauge, in each interval from the start of the storm.
pub data Gauge { readings_um: List<Micrometers> }

// Someone makes a culvert wholly clear at the start of a minute, before any water moves. All that
// blocked it is carted off, and debris that arrives from then on chokes it afresh.
pub data Clearing {
  // Its position in the map's list.
  culvert: Index,
  // Counted from 0, as in a report. It may be after the rehearsal's last.
  minute: Index,
}

pub data Storm {
  // Every gauge has the same number of readings. To move a storm across the valley, give the
  // hillsides different gauges.
  gauges: List<Gauge>,
  minutes_per_reading: Minutes,
  // How long to follow the water after the last reading.
  minutes_after: Minutes,
  // How full the soil is when the storm begins.
  wet_percent: Percent,
  evaporation_um_per_day: Micrometers,
  // These may be in any order, and one that's listed twice counts once.
  clearings: List<Clearing> = [],
}

const minutes_per_day = 24 * 60

// Returns how many minutes the rehearsal lasts.
pub fn Storm.duration(self) -> Size {
  @gauges[0].readings_um.size * @minutes_per_reading + @minutes_after
}

pub fn Storm.without_clearings(self) -> Storm { Storm { ..self, clearings: [] } }

// Whether each of the map's culverts is cleared in a minute.
pub spec fn Storm.due_in(self, minute: Int, culverts: Int) -> [Bool] {
  range_list(0, culverts).map(
    culvert => @clearings.any(clearing => clearing.culvert == culvert and clearing.minute == minute)
  )
}

pub fn Storm.clearings_in(self, minute: Index, culverts: Size) -> List<Bool> {
  claim result == @due_in(minute, culverts)

  due = @clearings.filter(clearing => clearing.minute == minute)
  List.filled_by(culverts, culvert => due.has(Clearing { culvert, minute }))
}

// The liters that a gauge has measured on an area after some minutes: all of each reading that's
// over, and the part of the present one that's in proportion to the time.
pub spec fn Storm.measured(self, gauge: Int, area: Int, elapsed: Int) -> Int {
  if not (0 <= gauge < @gauges.size and elapsed >= 0) { return 0 }

  readings = @gauges[gauge].readings_um
  finished = elapsed / @minutes_per_reading
  if finished >= readings.size { return readings.sum(depth => area * depth / 1000) }

  present = area * readings[finished] / 1000
  readings[..finished].sum(depth => area * depth / 1000)
    + present * (elapsed % @minutes_per_reading) / @minutes_per_reading
}

// Returns the rain that falls in one minute on an area that `gauge` stands for.
pub fn Storm.rain(self, gauge: Index, area: SquareMeters, minute: Size) -> Liters {
  claim result == @measured(gauge, area, minute + 1) - @measured(gauge, area, minute)

  // It's dry after the last reading.
  depth = @gauges[gauge].readings_um.get(minute / @minutes_per_reading) else return 0
  spread(liters_on(area, depth), @minutes_per_reading, minute)
}

// Returns the most that the air can take from an area in one minute.
pub fn Storm.evaporation(self, area: SquareMeters, minute: Size) -> Liters {
  spread(liters_on(area, @evaporation_um_per_day), minutes_per_day, minute)
}

pub fn liters_on(area: SquareMeters, depth: Micrometers) -> Liters { area * depth / 1000 }

// Returns one minute's part of an amount that comes in every `period`. The parts differ by a liter
// at most, and those of one period add up to the amount.
pub fn spread(amount: Liters, period: Minutes, minute: Size) -> Liters {
  elapsed = minute % period
  amount * (elapsed + 1) / period - amount * elapsed / period
}
