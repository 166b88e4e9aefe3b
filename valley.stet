// Routes rain through soil, streams and leaky timber dams to a village.

import ./model/catchment { Catchment }
import ./model/checks { Problem, check_catchment, check_storm }
import ./model/floods { find_floods, is_in_order, is_real, leaves_none_out }
import ./model/network { Network }
import ./model/peaks { find_peak, find_tributary_peak, is_highest }
import ./model/report { Report }
import ./model/routing { route }
import ./model/storm { Storm }

// Runs a storm over the map, a minute at a time.
export fn rehearse(catchment: Catchment, storm: Storm) -> Report fails Problem {
  claim if succeeds {
    every minute in result.minutes { minute.balance.adds_up() and minute.village.adds_up() }
  }

  claim if succeeds {
    result.floods.all(flood => is_real(flood, catchment.houses, result.minutes))
      and leaves_none_out(result.floods, catchment.houses, result.minutes)
      and is_in_order(result.floods)
  }

  claim if succeeds {
    is_highest(result.peak, result.minutes) and result.peak.flow.adds_up()
  }

  check_catchment(catchment)
  check_storm(storm, catchment)
  minutes = route(catchment, Network.new(catchment), storm)
  tributary_peaks =
    List.filled_by(catchment.tributary_count(), t => find_tributary_peak(minutes, t))
  Report {
    floods: find_floods(catchment.houses, minutes),
    peak: find_peak(minutes),
    ended_too_soon: minutes[minutes.size - 1].is_rising,
    tributary_peaks,
    minutes,
  }
}

// Says what's wrong, in a sentence for the person who entered the map.
export fn describe(problem: Problem) -> Text { "{problem}" }
