// Tries dams on generated forks, in storms that make real floods, and judges each trial as a warden
// would, from the flows at the village.

import /interface/catchment { Catchment, Dam, Hillside }
import /interface/report { Report, Trial }
import /interface/storm { Storm }
import /test/support/samples { at, bare_hill, beck, log_dam, one_beck, shower }
import /valley { try_dams }

type Digit = Int where 0 <= it <= 9
type Branch = Int where 0 <= it <= 2

data Slope { length: Digit, area: Digit, lag: Digit }
data Proposal { branch: Branch, pond: Digit, gap: Digit }
data Fork { slopes: [Slope; 3], proposals: [Proposal; 2], rain: Digit }

// Three tributaries meet 100 m above the village, on a stream that's numbered after them.
fn valley_of(fork: Fork) -> Catchment {
  var catchment = Catchment { ..one_beck(), streams: [], hillsides: [], village: at(3, 100) }
  for i, slope in fork.slopes {
    catchment.streams.push(beck(i, 100 + slope.length * 100, 2000, at(3, 0)))
    catchment.hillsides.push(Hillside {
      ..bare_hill(at(i, 0)),
      area_m2: 300_000 + slope.area * 100_000,
      runoff_minutes: 2 + slope.lag * 3,
    })
  }

  catchment.streams.push(beck(3, 200, 0))
  catchment
}

// Two on one branch are in the same reach, and just far enough apart.
fn dams_of(fork: Fork) -> List<Dam> {
  List.filled_by(2, i => Dam {
    ..log_dam(at(fork.proposals[i].branch, 10 + i * 90)),
    pond_m2: 300 + fork.proposals[i].pond * 300,
    gap_mm: 100 + fork.proposals[i].gap * 50,
  })
}

// Ten minutes of rain, whose floods have all peaked within the hour and a half.
fn storm_of(fork: Fork) -> Storm {
  shower(2000 + fork.rain * 500, minutes: 10, minutes_after: 80)
}

fn flows(report: Report, tributary: Int) -> List<Int> {
  report.minutes.map(minute => Int(minute.village.shares[tributary]))
}

fn highest(liters: [Int]) -> Int { liters.max() else panic("a report has minutes") }

fn when_highest(liters: [Int]) -> Int {
  liters.find(highest(liters)) else panic("the highest is among them")
}

// Returns the pairs that NOTES.md says coincide. Each dam here has one tributary to itself.
fn plain_pairs(fork: Fork, trial: Trial) -> List<(Int, Int)> {
  worst_before = highest(trial.before.minutes.map(minute => minute.village.liters))
  village = trial.after.minutes.map(minute => Int(minute.village.liters))
  var pairs = List<(Int, Int)>()
  for slowed in 0..3 {
    is_slowed = [0, 1].any(dam => {
      fork.proposals[dam].branch == slowed
        and trial.after.minutes.any(minute => minute.dams[dam].level_mm is not none)
    })

    (was, now) = (flows(trial.before, slowed), flows(trial.after, slowed))
    for other in 0..3 {
      if not is_slowed or other == slowed { continue }
      others = flows(trial.after, other)
      var minutes: List<Int> = [when_highest(others)]
      if highest(village) > worst_before { minutes.push(when_highest(village)) }
      old_peak = when_highest(flows(trial.before, other))
      is_met = minutes.any(m => {
        others[m] >= highest(others).ceil_div(2)
          and [was[m], was[old_peak]].all(liters => now[m] > liters + liters / 10)
          and (now[m] >= highest(now).ceil_div(2) or village[m] > worst_before)
      })

      if is_met { pairs.push((slowed, other)) }
    }
  }

  pairs
}

fn pairs_in(trial: Trial) -> List<(Int, Int)> {
  trial.coincidences.map(pair => (Int(pair.slowed), Int(pair.other)))
}

test "a trial's coincidences are those that a plain reading of the flows gives" (fork: Fork) {
  trial = try_dams(valley_of(fork), storm_of(fork), dams_of(fork))
  expect pairs_in(trial) == plain_pairs(fork, trial)
}

test "a worse flood that comes between two peaks is reported, with the pairs that make it" {
  fork = Fork {
    slopes: [
      Slope { length: 0, area: 0, lag: 0 },
      Slope { length: 6, area: 1, lag: 1 },
      Slope { length: 2, area: 0, lag: 3 },
    ],
    proposals: [Proposal { branch: 0, pond: 0, gap: 3 }, Proposal { branch: 2, pond: 0, gap: 0 }],
    rain: 0,
  }

  trial = try_dams(valley_of(fork), storm_of(fork), dams_of(fork))
  peaks = trial.after.tributary_peaks
  expect peaks[0].minute < trial.after.peak.minute < peaks[1].minute
  expect trial.peak_change * 20 > trial.before.peak.flow.liters
  expect [1, 2].all(other => trial.after.peak.flow.shares[other] * 2 > peaks[other].liters)
  expect pairs_in(trial) == [(0, 1), (0, 2)] and pairs_in(trial) == plain_pairs(fork, trial)
}

test "the order in which dams are proposed makes no difference" (fork: Fork) {
  dams = dams_of(fork)
  trial = try_dams(valley_of(fork), storm_of(fork), dams)
  other_way = try_dams(valley_of(fork), storm_of(fork), dams.reversed())
  expect (trial.peak_change, trial.coincidences) == (other_way.peak_change, other_way.coincidences)
}

test "a dam below the village changes nothing that's said about the village" (fork: Fork) {
  below = Dam { ..log_dam(at(3, 150)), gap_mm: 10, pond_m2: 100_000 }
  trial = try_dams(valley_of(fork), storm_of(fork), dams_of(fork))
  with_it = try_dams(valley_of(fork), storm_of(fork), dams_of(fork) + [below])
  expect (trial.peak_change, trial.coincidences) == (with_it.peak_change, with_it.coincidences)
}
