# Notes

## Rules that must always hold
1. A report has every minute of the storm, and each minute has a level for every house.
2. Every liter that the gauges measured is stored, has evaporated or has passed downstream, at every
   minute.
3. The tributaries' shares add up to the flow at the village, and none is negative.
4. A house is reported flooded exactly when the level beside it exceeds its doorstep, and houses are
   listed in the order they flood. None is reported dry while water further down its stream's way
   stands above its doorstep.
5. Water that enters below a house never lifts the level there above the level of that water itself.
6. No road is under water without being reported as overtopped.
7. A rehearsal that stops before the worst says that it ended too soon.
8. A map or a storm that makes no sense is refused, and never given a plausible answer. That
   includes a map with two culverts at one place, or with two dams that overlap. No other map is
   refused for overlapping.
9. A dam whose timbers the stream never reaches holds no water. A dam that never holds water changes
   no flow, no level and no culvert's blockage, even with debris in the stream.
10. A dam gives the valley the same flows, levels and blockages however it's divided into courses.
11. A clearing changes no level, flow or blockage in any earlier minute.
12. Clearing a culvert in minute 0 gives the same report as having it clear on the map.
13. Where a dam is proposed makes no difference to the levels reported without it.
14. We're told when dams would bring one tributary's peak onto another's, or raise the village's.
    They aren't blamed for two that met just as much without them.
15. At no stage of a plan is any house worse off, in any of its storms, than on the map as it is.
16. A plan never spends more than the budget, or has two dams that overlap.
17. In a plan, every site is either chosen once, or given a reason that's true.

## Other rules

### Rain and streams
- Each minute of a report gives the state at its end.
- Streams start dry, with no base flow, and wet ground is ground with less room in it.
- Each reading is rounded down to whole liters on each hillside, and falls evenly over its interval.
  Seepage and runoff are rounded up to whole liters each minute.
- Only the soil evaporates, and only the storm's own water in it.
- Water from a joining stream or a hillside deepens the stream from the place where it enters,
  downward. A house at that very place has it, and so does the village.
- The mean slope that a short stream may flow at is taken from its top, over as much of the 100 m as
  the map has, without the drops at junctions. It holds under the stream's dams too, and moves no
  bed.
- Several streams may leave the map. Water that doesn't pass the village has no share there.

### Levels
- Levels are rounded down to the millimeter. Water that's level with a doorstep doesn't flood it.
- A house or the village has the depth of its whole reach. Nothing such as a wall stands between it
  and the stream.
- Higher water further down, in a pond or a stream and even past a junction, raises levels only, and
  may overtop a road. It moves no liters or debris, slows no flow and drowns no outlet. The level
  and the liters that are reported for a dam or a culvert are its own pond's.
- A culvert is overtopped if its own pond is over its road, or a house at its place would have a
  level above the road.

### Dams and culverts
- Whatever is at the same place as a dam or a culvert is just upstream of it, and a dam is upstream
  of a culvert. A dam, a culvert or the village at 0 m counts as at 1 m, in every rule.
- A pond has upright sides and the area that the caller gives, however deep it gets.
- A dam never breaks or clogs. It lets by the greater of two flows: what its pond drives under,
  through and over it, and what its stream carries when it runs as deep as the gap, counting the
  floodplain if that's above the banks.
- A dam takes its water from the foot of the reach that it stands in, so a flood comes to it up to
  100 m late. Just below a dam, the stream has the depth of what the dam lets by.
- Each course of a dam, whether built or proposed, reports the liters from its underside up to the
  next course, and the top one has the rest. One that holds water reports the pond's level, and is
  overtopped if that's above its own crest, by even less than a millimeter.
- Two dams at one place overlap unless they're courses of one dam. Two at different places overlap
  if one is further down the other's way, even past a junction, and some height lies strictly
  between the underside and the crest of both. Those are measured from the bed, rounded up to the
  millimeter. In a plan, two courses don't overlap once those between them are built, chosen or in
  the site that's being tried. But a trial's map has to make sense by itself, so a proposed course
  can't fill a gap in a built dam.

### Debris and clearings
- Debris that comes to a dam in a minute that ends with its pond empty floats on under it in that
  minute. Otherwise the dam catches it, and keeps it until it's overtopped, even after the pond has
  drained.
- If a culvert begins a minute wholly blocked, and ends it with its own pond over the road, the
  debris that came in that minute floats on. Otherwise it catches all debris. It keeps what it has
  caught until it's cleared.
- A clearing is made before any water moves in its minute. It carts off both what blocked that pipe
  on the map and what it has caught.

### Ending too soon
- A rehearsal has ended too soon if any water is still rising, or if the debris that's on its way to
  a culvert would choke it by another whole percent. All that no dam has caught yet counts, since a
  pond may drain before it arrives, and so does what an overtopped dam has. None counts past a reach
  that isn't flowing, or past a culvert unless it's wholly blocked with its own pond over the road.
- It has also ended too soon if the clearings that are still to come could bring worse: more flow at
  the village, a higher level there or at a house, or a fuller pond than in any of its minutes.
  Debris that would be on its way to choke a culvert after one of them counts too. They're judged in
  their order and at their intervals, but with no wait while no water is rising. So a distant one is
  judged by the water that's there at the end, and a longer rehearsal may show that it does no harm.

### Trials
- A trial compares the houses' depths in the minutes that it ran, even if it ended too soon. A
  millimeter more over a doorstep is worse off, and water that rises and stays off it isn't.
- A tributary is slowed if one of its hillsides drains through a proposed dam that holds some water
  and is above the village.
- A slowed tributary coincides with another in the minute of the other's peak, or failing that of
  the village's, if the dams have raised it. The change in the peak is reported whether or not any
  do, and a small rise needn't name a pair. In that minute:
  - The other is at half of its own peak or more.
  - The slowed one runs over a tenth higher than it did without the dams, both then and at the
    other's peak.
  - It's at half of its own peak too, or the village has more water than it ever did without them.

### Plans
- A round tries each site that's not yet chosen, with its dams after those of the chosen ones. It
  passes a site over for the first of these that applies:
  1. It overlaps a chosen site, and the earliest chosen of those is named.
  2. It leaves a house worse off than on the map as it is. The first such storm is named, with its
     first such house. A house may lose some of what an earlier stage gained for it.
  3. With it, a storm ends too soon, and the first such storm is named.
  4. It doesn't lower the harm any further.
  5. It costs more than is left, and the harm that it would take off is given.
- Of the rest, a round chooses the best, then the cheaper, then the earlier in the list. Harm for
  each pound is compared exactly, and the rounds end when there's none to choose. Of the two plans,
  the one that leaves less harm is kept, or else the cheaper, or else the one by harm for each
  pound.
- A plan names sites, storms and houses by their positions in the caller's lists, and lists the
  sites that it passed over in that order.

### Refusals
- A doorstep below its stream's bed is refused, as are a dam that's shorter than its stream is wide,
  a storm of more than 10^15 liters, and a plan whose harm is too great for a 64-bit number.
- Dams that overlap are reported after a map's other faults, and two culverts at one place even
  after those. If there are several such pairs, any one is named. A clearing with no culvert is
  refused whatever its minute, and is reported after a storm's other faults.
- A plan is refused with the same `Problem` as a rehearsal of one of its storms or a trial of one of
  its sites would be. As in a trial, a site's dams are numbered after the map's own. A fault of the
  map itself names no storm or site.
- A `Problem` keeps its number in C when others are added.
