// Cuts the map's streams into a tree of pools, each of which drains into the next.

import /checks/checks { downstream_first }
import /claims/layout {
  ends_in_a_reach, follows_the_map, has_no_inlet, is_a_culvert, is_at, is_inlet, is_laid_out,
  is_linked, stands_at,
}
import /claims/sense { has_place, map_makes_sense }
import /interface/catchment { Catchment, Culvert, Place }
import /interface/units { Meters }
import ./courses { Layer, WholeDam, whole_dams_on }
import ./hydraulics { Pond, Reach, flowing_slope }

// Water is mixed evenly within a reach, so longer ones would smear a flood's peak.
const longest_reach_m = 100

pub type Shape = reach(Reach) | dam(Pond) | culvert(Pond, Culvert)

pub data Pool {
  shape: Shape,
  // This is none if the water leaves the map from here.
  downstream: Size?,
  // Where a reach begins, or where a pond's dam or culvert stands.
  place: Place,
  // The places from `top_m` down to this take their depth from this pool. Those are a whole reach,
  // unless dams divide it.
  foot_m: Meters,
  // The highest of those places, if there are any.
  top: Mark? = none,
}

pub fn Pool.top_m(self) -> Int {
  if @shape is :reach(_) { @place.meters } else { @place.meters + 1 }
}

pub fn Pool.has(self, place: Place) -> Bool {
  place.stream == @place.stream and @top_m() <= place.meters <= @foot_m
}

// A place where the level is read.
pub data Mark { pool: Size, reach: Reach, bed_mm: Int }

pub data Barrier { pool: Size, pond: Pond }

// One of the map's dams. Courses of one dam have the same barrier, and each has its own layer of
// the pond.
pub data Course { barrier: Barrier, layer: Layer }

// One of the map's culverts, and where the level is read beside its road.
pub data Road { barrier: Barrier, beside: Mark }

// The lists after `pools` are in the order of the map's own.
pub data Network {
  // Each pool comes after the one that it drains into, and a pond just before the one that feeds
  // it.
  pools: List<Pool>,
  // The pool that each hillside drains to.
  inlets: List<Size>,
  dams: List<Course>,
  culverts: List<Road>,
  houses: List<Mark>,
  village: Mark,
  // The pool whose outflow is the flow at the village.
  village_pool: Size,
}

// The catchment has to have been checked.
pub fn Network.new(catchment: Catchment) -> Network {
  proved require map_makes_sense(catchment)
  claim if succeeds { follows_the_map(result, catchment) }

  var builder = Builder {
    firsts: List.filled(catchment.streams.size, none),
    dams: List.filled(catchment.dams.size, none),
    culverts: List.filled(catchment.culverts.size, none),
  }

  for index in downstream_first(catchment) {
    invariant builder.is_sound(catchment) and ends_in_a_reach(builder.pools)

    builder.add_stream(catchment, index)
  }

  prove every i in 1..builder.pools.size { is_linked(catchment, builder.pools, i) }
  Network {
    pools: builder.pools,
    inlets: catchment.hillsides.map(hillside => builder.pool_at(hillside.drains_to)),
    dams: builder.dams.map(dam => dam else panic("a checked dam is on its stream")),
    culverts: List.filled_by(catchment.culverts.size, i => Road {
      barrier: builder.culverts[i] else panic("a checked culvert is on its stream"),
      beside: builder.mark_at(catchment, catchment.culverts[i].place.spot()),
    }),
    houses: catchment.houses.map(house => builder.mark_at(catchment, house.beside)),
    village: builder.mark_at(catchment, catchment.village),
    village_pool: builder.pool_at(catchment.village.spot()),
  }
}

type Builder {
  pools: List<Pool> = [],
  // These are in the map's order, and each is none until its stream has been added. `firsts` has
  // the position of each stream's lowest pool.
  firsts: List<Size?>,
  dams: List<Course?>,
  culverts: List<Barrier?>,
}

spec fn Builder.is_sound(self, map: Catchment) -> Bool {
  is_laid_out(map, @pools)
    and @pools.all(
      pool => pool.place.stream < @firsts.size and @firsts[pool.place.stream] is not none
    )
    and @dams.size == map.dams.size
    and @culverts.size == map.culverts.size
    and every i, dam in @dams {
      if dam is some(course) { stands_at(@pools, course.barrier, map.dams[i].place) }
    }
    and every i, culvert in @culverts {
      if culvert is some(barrier) {
        stands_at(@pools, barrier, map.culverts[i].place) and is_a_culvert(@pools, barrier)
      }
    }
}

// Whether a stream has been built from its foot up to just below `meters`, and no further.
spec fn Builder.is_up_to(self, map: Catchment, index: Int, meters: Int) -> Bool {
  0 <= index < map.streams.size
    and index < @firsts.size
    and @firsts[index] is not none
    and if @pools.last() is some(last) and last.place.stream == index {
      last.top_m() == meters + 1
    } else {
      meters == map.streams[index].length_m
        and @pools.all(pool => pool.place.stream != index)
        and ends_in_a_reach(@pools)
    }
}

fn Builder.add_stream(edit self, catchment: Catchment, index: Size) {
  require @firsts[index] is none
  proved require map_makes_sense(catchment) and @is_sound(catchment) and ends_in_a_reach(@pools)
  claim @is_sound(catchment) and ends_in_a_reach(@pools)

  stream = catchment.streams[index]
  slope = flowing_slope(catchment.streams, index)
  cuts = cuts_in(catchment, index)
  dams = whole_dams_on(catchment.dams, index)
  @firsts[index] = @pools.size
  for i in reverse 0..cuts.size {
    // The stream has been built up to the foot of the next reach.
    invariant @is_sound(catchment) and (i == 0 or @is_up_to(catchment, index, cuts[i - 1]))

    top = Place { stream: index, meters: if i == 0 { 0 } else { cuts[i - 1] + 1 } }

    // A reach that ends at the stream's very top still needs some length to hold water.
    reach = Reach.new(stream, slope, if i == 0 { max(cuts[i], 1) } else { cuts[i] - cuts[i - 1] })

    // This builds from the bottom up, so a dam at the same place as a culvert shields it.
    @add_culverts(catchment, reach, Place { stream: index, meters: cuts[i] })
    @add_reach(catchment, reach, dams, top, cuts[i])
  }
}

fn Builder.add_culverts(edit self, catchment: Catchment, reach: Reach, foot: Place) {
  proved require @is_sound(catchment) and @is_up_to(catchment, foot.stream, foot.meters)
  proved require has_place(catchment.streams, foot)
  claim @is_sound(catchment) and @is_up_to(catchment, foot.stream, foot.meters)

  for number, culvert in reverse catchment.culverts {
    if culvert.place.spot() != foot { continue }
    pond = Pond.behind_culvert(culvert, catchment.bed(foot))
    pool = @add_pool(catchment, :culvert(pond, culvert), reach, foot, foot.meters)
    @culverts[number] = Barrier { pool, pond }
  }
}

// The reach drains through each dam along it, and the places below one have what it lets by.
fn Builder.add_reach(
  edit self,
  catchment: Catchment,
  reach: Reach,
  dams: [WholeDam],
  top: Place,
  foot_m: Meters,
) {
  proved require @is_sound(catchment) and @is_up_to(catchment, top.stream, foot_m)
  proved require top.meters <= foot_m <= catchment.streams[top.stream].length_m
  proved require has_no_inlet(catchment, top.stream, top.meters, foot_m)
  proved require dams.all(whole => whole.is_on(catchment.dams, top.stream))
  claim @is_sound(catchment) and @is_up_to(catchment, top.stream, top.meters - 1)
  claim ends_in_a_reach(@pools)

  var left_m = foot_m
  for whole in reverse dams {
    invariant @is_sound(catchment) and @is_up_to(catchment, top.stream, left_m)
    invariant top.meters <= left_m <= foot_m

    spot = whole.dam.place
    if not (top.meters <= spot.meters <= left_m) { continue }
    pond = Pond.behind_dam(whole.dam, reach, catchment.bed(spot))
    barrier = Barrier { pool: @add_pool(catchment, :dam(pond), reach, spot, left_m), pond }
    for number in whole.courses {
      @dams[number] = Course { barrier, layer: Layer.new(catchment.dams[number], whole.dam) }
    }

    left_m = spot.meters
  }

  _ = @add_pool(catchment, :reach(reach), reach, top, left_m)
}

// Adds a pool above those that its stream has so far, and returns its position.
fn Builder.add_pool(
  edit self,
  catchment: Catchment,
  shape: Shape,
  reach: Reach,
  place: Place,
  foot_m: Meters,
) -> Size {
  proved require @is_sound(catchment) and @is_up_to(catchment, place.stream, foot_m)
  proved require place.meters <= foot_m <= catchment.streams[place.stream].length_m
  proved require has_no_inlet(catchment, place.stream, place.meters, foot_m)
  claim @is_sound(catchment) and result == @pools.size - 1
  claim @pools[result].place == place and identical(@pools[result].shape, shape)
  claim @firsts == old @firsts

  index = @pools.size
  downstream: Size? = if @pools.last() is some(below) and below.place.stream == place.stream {
    index - 1
  } else {
    catchment.streams[place.stream].joins.map(junction => @pool_at(junction))
  }

  var pool = Pool { shape, downstream, place, foot_m }
  if pool.top_m() <= foot_m {
    top = Place { ..place, meters: pool.top_m() }
    pool.top = Mark { pool: index, reach, bed_mm: catchment.bed(top) }
  }

  @pools.push(pool)
  index
}

// Returns the feet of a stream's reaches, from the top down. One ends at each culvert, and one at
// the village, so that no water from further down is counted there.
//
// Dams make no cuts. Each cut sharpens a flood a little, and a trial would blame that on the dam.
fn cuts_in(catchment: Catchment, index: Size) -> List<Meters> {
  proved require map_makes_sense(catchment)
  claim result.last() == catchment.streams[index].length_m
  claim every j in 0..result.size {
    every i in 0..j { result[i] < result[j] }
  }

  claim every meters in 1..=catchment.streams[index].length_m {
    if is_inlet(catchment, index, meters) { result.has(meters - 1) }
  }

  length = catchment.streams[index].length_m
  var cuts: List<Meters> = [length]
  for meters in longest_reach_m..length by longest_reach_m { cuts.push(meters) }

  for place in catchment.culverts.map(culvert => culvert.place) + [catchment.village] {
    if place.stream == index { cuts.push(place.spot().meters) }
  }

  // Water deepens the whole of the reach that it enters, so the places above need another.
  junctions = catchment.streams.filter_map(stream => stream.joins)
  inlets = junctions + catchment.hillsides.map(hillside => hillside.drains_to)
  for i, place in inlets {
    invariant cuts.has(length) and cuts.all(cut => cut <= length)
    invariant every done in inlets[..i] {
      if done.stream == index and done.meters > 0 { cuts.has(done.meters - 1) }
    }

    if place.stream == index and place.meters > 0 { cuts.push(place.meters - 1) }
  }

  prove every meters in 1..=length {
    if is_inlet(catchment, index, meters) { cuts.has(meters - 1) }
  }

  cuts.sort()
  cuts.dedup()
  cuts
}

// Finds the pool that a place takes its depth from. At a cut, that's the one upstream.
fn Builder.pool_at(self, place: Place) -> Size {
  claim result < @pools.size and @pools[result].has(place)

  first = @firsts[place.stream] else panic("a stream is added after the one that it joins")
  first
    + (@pools[first..].find_where(pool => pool.has(place))
      else panic("a checked place is on its stream"))
}

fn Builder.mark_at(self, catchment: Catchment, place: Place) -> Mark {
  claim is_at(catchment, @pools, result, place)

  pool = @pool_at(place)
  top = @pools[pool].top else panic("a pool that has a place has a highest one")
  Mark { pool, reach: top.reach, bed_mm: catchment.bed(place) }
}
