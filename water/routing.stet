// Takes a storm through its minutes. Each makes its clearings, moves the water and is then read.

import /claims/layout { follows_the_map }
import /claims/levels { climbs_no_higher, lies_level, warns_of_every_road }
import /claims/replay { is_replayed, water_after }
import /claims/reports { rainfall }
import /claims/sense { map_makes_sense }
import /interface/catchment { Catchment }
import /interface/report { Minute }
import /interface/storm { Storm }
import ./clearings { clear_each }
import ./ending { is_rising, may_get_worse }
import ./minute { read_minute }
import ./network { Network }
import ./surface { Surface }
import ./water { Water }

pub data Run { minutes: List<Minute>, ended_too_soon: Bool }

// Runs a storm from a dry start. The map and the storm have to have been checked.
pub fn route(catchment: Catchment, network: Network, storm: Storm) -> Run {
  proved require map_makes_sense(catchment) and follows_the_map(network, catchment)
  claim result.minutes.size == storm.duration()
  claim every minute in result.minutes { minute.covers(catchment) }
  claim every minute in result.minutes { minute.balance.adds_up() and minute.village.adds_up() }
  claim every minute in result.minutes {
    lies_level(minute, catchment) and climbs_no_higher(minute, catchment)
  }

  claim every minute in result.minutes { warns_of_every_road(minute, catchment) }
  claim every m, minute in result.minutes {
    minute.balance.rain == rainfall(catchment.hillsides, storm, m + 1)
  }

  claim every m, minute in result.minutes { is_replayed(minute, catchment, network, storm, m) }

  // The water only ever learns of the present minute's clearings.
  weather = storm.without_clearings()
  var water = Water.dry(catchment, network), minutes = List<Minute>()
  for minute in 0..storm.duration() {
    invariant minutes.size == minute
      and water.rain == rainfall(catchment.hillsides, weather, minute)
    invariant water.fits(catchment, network) and water.has_shares_for(catchment.tributary_count())
    invariant water_after(catchment, network, storm, minute) is some(same)
      and identical(same, water)
    invariant every m, done in minutes { is_replayed(done, catchment, network, storm, m) }

    clear_each(edit water, network, storm.clearings_in(minute, catchment.culverts.size))
    minutes.push(advance(edit water, catchment, network, weather, minute))
  }

  ended_too_soon = may_get_worse(water, catchment, network, storm, minutes)
  Run { minutes, ended_too_soon }
}

// Moves the water for one minute, and returns how things then stand.
pub fn advance(
  edit water: Water,
  catchment: Catchment,
  network: Network,
  storm: Storm,
  minute: Size,
) -> Minute {
  proved require water.fits(catchment, network)
  claim water.fits(catchment, network)
  claim if (old water).has_shares_for(catchment.tributary_count()) {
    water.has_shares_for(catchment.tributary_count()) and result.covers(catchment)
  }

  claim result.balance.adds_up() and result.village.adds_up()
  claim lies_level(result, catchment) and climbs_no_higher(result, catchment)
  claim warns_of_every_road(result, catchment)
  claim result.balance.rain == water.rain
  claim water.rain - old water.rain
    == rainfall(catchment.hillsides, storm, minute + 1)
      - rainfall(catchment.hillsides, storm, minute)

  before = water.held()
  water.rain_on(catchment, network, storm, minute)
  village = water.flow_down(network)
  surface = Surface.new(network, water)
  read_minute(water, catchment, network, surface, village, is_rising(before, surface.held))
}
