// The rules that every report keeps, whether it comes from a rehearsal or a trial.

import /interface/catchment { Catchment, Hillside, House }
import /interface/report { Report }
import /interface/storm { Storm }
import ./doorsteps { has_true_depths, is_in_order, is_real, leaves_none_out }
import ./flows { is_highest, is_tributary_peak }
import ./levels { climbs_no_higher, has_water_above, lies_level, warns_of_every_road }

pub spec fn keeps_the_rules(report: Report, catchment: Catchment, storm: Storm) -> Bool {
  is_complete(report, catchment, storm)
    and accounts_for_the_rain(report, catchment, storm)
    and lists_the_floods(report, catchment.houses)
    and report.minutes.all(minute => lies_level(minute, catchment))
    and report.minutes.all(minute => climbs_no_higher(minute, catchment))
    and warns_every_house(report, catchment)
    and report.minutes.all(minute => warns_of_every_road(minute, catchment))
    and shares_out_the_flow(report)
}

// The other rules would all hold of a report that had no minutes, or no levels in them.
pub spec fn is_complete(report: Report, catchment: Catchment, storm: Storm) -> Bool {
  storm.gauges.first() is some(gauge)
    and report.minutes.size
      == gauge.readings_um.size * storm.minutes_per_reading + storm.minutes_after
    and report.minutes.all(minute => minute.covers(catchment))
    and report.tributary_peaks.size == catchment.tributary_count()
}

pub spec fn accounts_for_the_rain(report: Report, catchment: Catchment, storm: Storm) -> Bool {
  every m, minute in report.minutes {
    minute.balance.rain == rainfall(catchment.hillsides, storm, m + 1) and minute.balance.adds_up()
  }
}

// The liters that the gauges have measured on some hillsides, after some minutes.
pub spec fn rainfall(hillsides: [Hillside], storm: Storm, elapsed: Int) -> Int {
  hillsides.sum(hillside => storm.measured(hillside.gauge, hillside.area_m2, elapsed))
}

spec fn lists_the_floods(report: Report, houses: [House]) -> Bool {
  report.floods.all(flood => is_real(flood, houses, report.minutes))
    and report.floods.all(flood => has_true_depths(flood, houses, report.minutes))
    and leaves_none_out(report.floods, houses, report.minutes)
    and is_in_order(report.floods)
}

// Whenever water further down a house's way stands above its doorstep, it's been reported flooded.
pub spec fn warns_every_house(report: Report, catchment: Catchment) -> Bool {
  every i, house in catchment.houses {
    every m, minute in report.minutes {
      if has_water_above(minute, catchment, house.beside, house.doorstep_mm) {
        report.floods.any(flood => flood.house == i and flood.minute <= m)
      }
    }
  }
}

spec fn shares_out_the_flow(report: Report) -> Bool {
  report.minutes.all(minute => minute.village.adds_up())
    and is_highest(report.peak, report.minutes)
    and report.peak.flow.adds_up()
    and every t, peak in report.tributary_peaks { is_tributary_peak(peak, report.minutes, t) }
}
