// Cuts the map's streams into a tree of pools, each of which drains into the next.

import ./catchment { Catchment, Place }
import ./checks { downstream_first }
import ./hydraulics { Reach }
import ./units { Meters }

// Water is mixed evenly within a reach, so longer ones would smear a flood's peak.
const longest_reach_m = 100

// `downstream` is none if the water leaves the map from here.
pub data Pool { reach: Reach, downstream: Size? }

// A place where the level is read.
pub data Mark { pool: Size, bed_mm: Int }

// Where on its stream a reach ends, and which pool it is.
data Foot { meters: Meters, pool: Size }

pub type Network {
  // Each pool comes after the one that it drains into.
  pub readonly pools: List<Pool>,
  // For each stream, its reaches from the bottom up.
  feet: List<List<Foot>>,
}

// The catchment has to have been checked.
pub fn Network.new(catchment: Catchment) -> Network {
  var network = Network { pools: [], feet: catchment.streams.map(_ => List<Foot>()) }
  for index in downstream_first(catchment) { network.add_stream(catchment, index) }
  network
}

fn Network.add_stream(edit self, catchment: Catchment, index: Size) {
  stream = catchment.streams[index]
  cuts = cuts_in(catchment, index)
  var downstream = stream.joins.map(place => @reach_at(place))
  for i in reverse 1..cuts.size {
    @feet[index].push(Foot { meters: cuts[i], pool: @pools.size })
    @pools.push(Pool { reach: Reach.new(stream, cuts[i] - cuts[i - 1]), downstream })
    downstream = @pools.size - 1
  }
}

// Returns the ends of a stream's reaches, from the top down. One ends at the village, so that no
// water from further down is counted there.
fn cuts_in(catchment: Catchment, index: Size) -> List<Meters> {
  length = catchment.streams[index].length_m
  var cuts: List<Meters> = [length]
  for meters in 0..length by longest_reach_m { cuts.push(meters) }
  if catchment.village.stream == index { cuts.push(cut_for(catchment.village)) }
  cuts.sort()
  cuts.dedup()
  cuts
}

// What's at the very top of a stream is moved down a meter, so that there's a reach to feed it.
fn cut_for(place: Place) -> Meters { max(place.meters, 1) }

// Returns the pool of the reach that a place is in. At a cut, that's the one upstream.
pub fn Network.reach_at(self, place: Place) -> Size {
  foot = @feet[place.stream].last_where(foot => foot.meters >= place.meters)
    else panic("a checked place is on its stream")

  foot.pool
}

pub fn Network.mark_at(self, catchment: Catchment, place: Place) -> Mark {
  Mark { pool: @reach_at(place), bed_mm: catchment.bed(place) }
}
