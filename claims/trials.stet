// What a trial has to own up to, and what it may blame the proposed dams for.

import /interface/catchment { Catchment, House }
import /interface/report { Trial }
import ./doorsteps { is_greatest_depth, is_over_doorstep }
import ./flows { share_at }
import ./meetings { has_true_flows, is_held_back, meeting, piles_onto, times_listed }

// Whether a trial lists each pair of tributaries that the new dams make coincide, once, and no
// other.
pub spec fn lists_the_coincidences(trial: Trial, dammed: Catchment, first_new_dam: Int) -> Bool {
  (before, after) = (trial.before, trial.after)
  (every pair in trial.coincidences {
    is_held_back(dammed, after, first_new_dam, pair.slowed) and has_true_flows(pair, before, after)
  })
    and every slowed in 0..after.tributary_peaks.size {
      every other in 0..after.tributary_peaks.size {
        if is_held_back(dammed, after, first_new_dam, slowed)
            and meeting(before, after, slowed, other) is not none {
          times_listed(trial.coincidences, slowed, other) == 1
        }
      }
    }
}

// Whether a trial owns up to it if the dams give the village more water, in any minute, than it
// ever had without them.
pub spec fn admits_a_worse_flood(trial: Trial) -> Bool {
  (trial.peak_change > 0) == any worse in trial.after.minutes {
    every minute in trial.before.minutes { worse.village.liters > minute.village.liters }
  }
}

// Whether a trial that raises the village's peak names each tributary that the new dams have piled
// onto another's flood there.
pub spec fn explains_a_worse_flood(trial: Trial, dammed: Catchment, first_new_dam: Int) -> Bool {
  trial.peak_change <= 0 or every slowed in 0..trial.after.tributary_peaks.size {
    every other in 0..trial.after.tributary_peaks.size {
      if is_held_back(dammed, trial.after, first_new_dam, slowed)
          and piles_onto(trial.before, trial.after, slowed, other) {
        times_listed(trial.coincidences, slowed, other) == 1
      }
    }
  }
}

// Whether the village really has more of each tributary that's blamed, in the minute that's named.
pub spec fn blames_only_real_rises(trial: Trial) -> Bool {
  every pair in trial.coincidences {
    share_at(trial.after.minutes, pair.minute, pair.slowed)
        > share_at(trial.before.minutes, pair.minute, pair.slowed)
      and share_at(trial.after.minutes, pair.minute, pair.other) > 0
  }
}

// Whether each tributary that's blamed really has more water to add to the other's flood than it
// added to that one's peak without the dams, whenever that came.
pub spec fn blames_no_old_meeting(trial: Trial) -> Bool {
  every pair in trial.coincidences {
    trial.before.tributary_peaks.get(pair.other) is some(peak)
      and pair.liters_after > share_at(trial.before.minutes, peak.minute, pair.slowed)
  }
}

// Whether a trial gives each house's two depths, and says whether any is deeper with the dams.
pub spec fn compares_the_houses(trial: Trial, houses: [House]) -> Bool {
  trial.depths.size == houses.size
    and trial.is_any_worse_off == trial.depths.any(house => house.after_mm > house.before_mm)
    and every i, house in trial.depths {
      is_greatest_depth(house.before_mm, houses, i, trial.before.minutes)
        and is_greatest_depth(house.after_mm, houses, i, trial.after.minutes)
    }
}

// Whether a trial owns up to it if the dams bring water into a house that stayed dry without them.
pub spec fn admits_a_newly_flooded_house(trial: Trial, houses: [House]) -> Bool {
  trial.is_any_worse_off or every i in 0..houses.size {
    if trial.after.minutes.any(minute => is_over_doorstep(houses, i, minute)) {
      trial.before.minutes.any(minute => is_over_doorstep(houses, i, minute))
    }
  }
}
