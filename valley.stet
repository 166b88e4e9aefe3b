// Routes rain through soil, streams and leaky timber dams to a village.

import ./model/catchment { Catchment }
import ./model/checks { Problem, check_catchment, check_storm }
import ./model/network { Network }
import ./model/report { Report }
import ./model/routing { route }
import ./model/storm { Storm }

// Runs a storm over the map, a minute at a time.
export fn rehearse(catchment: Catchment, storm: Storm) -> Report fails Problem {
  claim if succeeds {
    every minute in result.minutes { minute.balance.adds_up() and minute.village.adds_up() }
  }

  check_catchment(catchment)
  check_storm(storm, catchment)
  Report { minutes: route(catchment, Network.new(catchment), storm) }
}

// Says what's wrong, in a sentence for the person who entered the map.
export fn describe(problem: Problem) -> Text { "{problem}" }
