// One rehearsal, from checking the map to the finished report. Trials and plans are made of these.

import /checks/checks { Problem, check_catchment, check_storm }
import /claims/layout { follows_the_map }
import /claims/replay { is_replayed }
import /claims/reports { accounts_for_the_rain, is_complete, keeps_the_rules, warns_every_house }
import /claims/sense { is_fair_refusal, makes_sense }
import /interface/catchment { Catchment }
import /interface/report { Report }
import /interface/storm { Storm }
import ./floods { find_floods }
import ./network { Network }
import ./peaks { find_peak, find_tributary_peak }
import ./routing { Run, route }

pub fn run_rehearsal(catchment: Catchment, storm: Storm) -> Report fails Problem {
  claim if succeeds { keeps_the_rules(result, catchment, storm) }
  claim if succeeds { makes_sense(catchment, storm) }
  claim if fails problem { is_fair_refusal(problem, catchment, storm) }
  claim if succeeds {
    Network.new(catchment) returns network
      and every m, minute in result.minutes { is_replayed(minute, catchment, network, storm, m) }
  }

  check_catchment(catchment)
  check_storm(storm, catchment)
  report_on(catchment, Network.new(catchment), storm)
}

pub fn report_on(catchment: Catchment, network: Network, storm: Storm) -> Report {
  proved require makes_sense(catchment, storm) and follows_the_map(network, catchment)
  claim keeps_the_rules(result, catchment, storm)
  claim every m, minute in result.minutes { is_replayed(minute, catchment, network, storm, m) }

  Run { minutes, ended_too_soon } = route(catchment, network, storm)
  tributaries = catchment.tributary_count()
  report = Report {
    floods: find_floods(catchment.houses, minutes),
    peak: find_peak(minutes),
    tributary_peaks: List.filled_by(
      tributaries,
      tributary => find_tributary_peak(minutes, tributary),
    ),
    ended_too_soon,
    minutes,
  }

  // Together, these take a long search.
  prove is_complete(report, catchment, storm) and accounts_for_the_rain(report, catchment, storm)
  prove warns_every_house(report, catchment)
  report
}
