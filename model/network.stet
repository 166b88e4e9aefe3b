// Cuts the map's streams into a tree of pools, each of which drains into the next.

import ./catchment { Catchment, Culvert, Place }
import ./checks { downstream_first }
import ./hydraulics { Pond, Reach }
import ./units { Meters }

// Water is mixed evenly within a reach, so longer ones would smear a flood's peak.
const longest_reach_m = 100

pub type Shape = reach(Reach) | dam(Pond) | culvert(Pond, Culvert)

pub data Pool {
  shape: Shape,
  // This is none if the water leaves the map from here.
  downstream: Size?,
  // The highest of the places that take their depth from this pool, if any do.
  top: Mark? = none,
}

// A place where the level is read.
pub data Mark { pool: Size, reach: Reach, bed_mm: Int }

pub data Barrier { pool: Size, pond: Pond }

// The lists after `pools` are in the order of the map's own.
pub data Network {
  // Each pool comes after the one that it drains into, and a pond just before the one that feeds
  // it.
  pools: List<Pool>,
  // The pool that each hillside drains to.
  inlets: List<Size>,
  dams: List<Barrier>,
  culverts: List<Barrier>,
  houses: List<Mark>,
  village: Mark,
  // The pool whose outflow is the flow at the village.
  village_pool: Size,
}

// Whether the network has each of the map's houses, dams and culverts.
pub spec fn Network.fits(self, catchment: Catchment) -> Bool {
  @houses.size == catchment.houses.size
    and @dams.size == catchment.dams.size
    and @culverts.size == catchment.culverts.size
}

// The catchment has to have been checked.
pub fn Network.new(catchment: Catchment) -> Network {
  claim if succeeds { result.fits(catchment) }

  var builder = Builder {
    feet: catchment.streams.map(_ => List<Foot>()),
    dams: List.filled(catchment.dams.size, none),
    culverts: List.filled(catchment.culverts.size, none),
  }

  for index in downstream_first(catchment) { builder.add_stream(catchment, index) }

  Network {
    pools: builder.pools,
    inlets: catchment.hillsides.map(hillside => builder.pool_at(hillside.drains_to)),
    dams: builder.dams.map(dam => dam else panic("a checked dam is on its stream")),
    culverts: builder.culverts.map(pipe => pipe else panic("a checked culvert is on its stream")),
    houses: catchment.houses.map(house => builder.mark_at(catchment, house.beside)),
    village: builder.mark_at(catchment, catchment.village),
    village_pool: builder.pool_at(cut_for(catchment.village)),
  }
}

// The last of a run of places that take their depth from one pool. A run is a whole reach, unless
// dams divide it.
data Foot { meters: Meters, pool: Size, reach: Reach }

type Builder {
  pools: List<Pool> = [],
  // For each stream, its runs from the bottom up.
  feet: List<List<Foot>>,
  // These are in the map's order, and each is none until its stream has been added.
  dams: List<Barrier?>,
  culverts: List<Barrier?>,
}

fn Builder.add_stream(edit self, catchment: Catchment, index: Size) {
  stream = catchment.streams[index]
  cuts = cuts_in(catchment, index)
  dams = dams_on(catchment, index)
  var downstream = stream.joins.map(place => @pool_at(place))
  for i in reverse 0..cuts.size {
    top = if i == 0 { 0 } else { cuts[i - 1] + 1 }
    var foot = Place { stream: index, meters: cuts[i] }

    // A reach that ends at the stream's very top still needs some length to hold water.
    reach = Reach.new(stream, if i == 0 { max(cuts[i], 1) } else { cuts[i] - cuts[i - 1] })

    // This builds from the bottom up, so a dam at the same place as a culvert shields it.
    for number, culvert in reverse catchment.culverts {
      if cut_for(culvert.place) != foot { continue }
      pond = Pond.behind_culvert(culvert, catchment.bed(foot))
      pool = @add_above(edit downstream, :culvert(pond, culvert))
      @culverts[number] = Barrier { pool, pond }
    }

    // The reach drains through each dam along it, and the places below one have what it lets by.
    for (number, place) in reverse dams {
      if not (top <= place.meters <= foot.meters) { continue }
      pond = Pond.behind_dam(catchment.dams[number], stream, catchment.bed(place))
      pool = @add_above(edit downstream, :dam(pond))
      @dams[number] = Barrier { pool, pond }
      if place != foot { @add_run(catchment, pool, reach, place.meters + 1, foot) }
      foot = place
    }

    pool = @add_above(edit downstream, :reach(reach))
    @add_run(catchment, pool, reach, top, foot)
  }
}

// Has the places from `top` down to `foot` take their depth from a pool.
fn Builder.add_run(
  edit self,
  catchment: Catchment,
  pool: Size,
  reach: Reach,
  top: Meters,
  foot: Place,
) {
  @pools[pool].top = Mark { pool, reach, bed_mm: catchment.bed(Place { ..foot, meters: top }) }
  @feet[foot.stream].push(Foot { meters: foot.meters, pool, reach })
}

// Adds a pool that drains into `top`, makes it the new top, and returns its position.
fn Builder.add_above(edit self, edit top: Size?, shape: Shape) -> Size {
  pool = @pools.size
  @pools.push(Pool { shape, downstream: top })
  top = pool
  pool
}

// Returns where a stream's dams stand, from the top down, each with its position in the map's list.
fn dams_on(catchment: Catchment, index: Size) -> List<(Size, Place)> {
  var dams = List<(Size, Place)>()
  for number, dam in catchment.dams {
    if dam.place.stream == index { dams.push((number, cut_for(dam.place))) }
  }

  dams.sorted_by(((_, place)) => place.meters)
}

// Returns the feet of a stream's reaches, from the top down. One ends at each culvert, and one at
// the village, so that no water from further down is counted there.
//
// Dams make no cuts. Each cut sharpens a flood a little, and a trial would blame that on the dam.
fn cuts_in(catchment: Catchment, index: Size) -> List<Meters> {
  length = catchment.streams[index].length_m
  var cuts: List<Meters> = [length]
  for meters in longest_reach_m..length by longest_reach_m { cuts.push(meters) }
  for place in catchment.culverts.map(culvert => culvert.place) + [catchment.village] {
    if place.stream == index { cuts.push(cut_for(place).meters) }
  }

  // Water deepens the whole of the reach that it enters, so the places above need another.
  junctions = catchment.streams.filter_map(stream => stream.joins)
  for place in junctions + catchment.hillsides.map(hillside => hillside.drains_to) {
    if place.stream == index and place.meters > 0 { cuts.push(place.meters - 1) }
  }

  cuts.sort()
  cuts.dedup()
  cuts
}

// What's at the very top of a stream is moved down a meter, so that there's a reach to feed it.
fn cut_for(place: Place) -> Place { Place { ..place, meters: max(place.meters, 1) } }

// Finds the run that a place is in. At a cut, that's the one upstream.
fn Builder.foot_below(self, place: Place) -> Foot {
  @feet[place.stream].last_where(foot => foot.meters >= place.meters)
    else panic("a checked place is on its stream")
}

fn Builder.pool_at(self, place: Place) -> Size { @foot_below(place).pool }

fn Builder.mark_at(self, catchment: Catchment, place: Place) -> Mark {
  foot = @foot_below(place)
  Mark { pool: foot.pool, reach: foot.reach, bed_mm: catchment.bed(place) }
}
