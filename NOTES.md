# Notes

## Open question
- Is a dam's top course overtopped when its pond is above its crest? The ticket's rule says so, but
  its case 2 says that the upper course isn't, at a level of 156,328. That course's crest is at
  156,200, and the same timber as one dam is overtopped then, so the library follows the rule.

## Rules that must always hold
1. Every liter that the gauges measured is stored, has evaporated or has passed downstream, at every
   minute.
2. A house is reported flooded only when the level beside it exceeds its doorstep.
3. No house whose doorstep is exceeded is left out, and houses are listed in the order they flood.
4. The tributaries' shares add up to the flow at the village, and none is negative.
5. We're told when dams would bring one tributary's peak onto another's, or raise the village's.
   They aren't blamed for two that met just as much without them.
6. A map or a storm that makes no sense is refused, and never given a plausible answer.
7. Water that enters below a house never lifts the level there above the level of that water itself.
8. No house is reported dry while water further down its stream's way stands above its doorstep.
9. Where a dam is proposed makes no difference to the levels reported without it.
10. A report has every minute of the storm, and each minute has a level for every house.
11. A rehearsal that stops before the worst says that it ended too soon.
12. A dam whose timbers the stream never reaches holds no water.
13. A dam that never holds water changes no flow, no level and no culvert's blockage, even with
    debris in the stream.
14. No map with two dams that overlap is answered, and no other is refused for overlapping.
15. At no stage of a plan is any house worse off, in any of its storms, than on the map as it is.
16. A plan never spends more than the budget, or has two dams that overlap.
17. In a plan, every site is either chosen once, or given a reason that's true.
18. A clearing changes no level, flow or blockage in any earlier minute.
19. Clearing a culvert in minute 0 gives the same report as having it clear on the map.
20. A dam gives the valley the same flows, levels and blockages however it's divided into courses.
21. No map with two culverts at one place is answered.
22. No road is under water without being reported as overtopped.

## Other rules
- Minutes count from 0, and each gives the state at its end.
- Streams start dry, with no base flow, and wet ground is ground with less room in it.
- Each reading is rounded down to whole liters on each hillside, and falls evenly over its interval.
- Seepage and runoff are rounded up to whole liters each minute.
- Only the soil evaporates, and only the storm's own water in it.
- Levels are rounded down to the millimeter. Water that's level with a doorstep doesn't flood it.
- Houses that flood in the same minute are listed deepest first, and then in the caller's order.
- A house or the village has the depth of its whole reach, or the level of the highest water further
  down its stream's way if that's higher, even past a junction. Nothing such as a wall stands
  between it and the stream.
- Water further down, in a pond or a stream, raises levels only. It moves no liters, slows no flow
  and drowns no outlet. The level that's reported for a dam or a culvert is its own pond's.
- A culvert is overtopped if its own pond is over its road, or a house at its place would have a
  level above the road. The second moves no water or debris, and changes nothing else in its entry.
- A stream under 100 m long flows at the mean slope of the 100 m of its way that begin at its top,
  if that's steeper than its own. That's as much of the way as the map has, without the drops at
  junctions. It holds under the stream's dams too, and moves no bed.
- A pond has upright sides and the area that the caller gives, however deep it gets.
- Whatever is at the same place as a dam or a culvert is just upstream of it, and a dam is upstream
  of a culvert. A dam, a culvert or the village at 0 m is put at 1 m.
- Water from a joining stream or a hillside deepens the stream from the place where it enters,
  downward. A house at that very place has it, and so does the village.
- A dam lets by the greater of two flows: what its pond drives under, through and over it, and what
  its stream carries when it runs as deep as the gap, counting the floodplain if that's above the
  banks.
- Dams never break or clog. Debris that comes to one in a minute that ends with its pond empty
  floats on under it in that minute. Otherwise the dam catches it, and keeps it until it's
  overtopped, even after the pond has drained.
- If a culvert begins a minute wholly blocked, and ends it with its own pond over the road, the
  debris that came in that minute floats on. Otherwise it catches all debris. It keeps what it has
  caught until it's cleared.
- A clearing makes a pipe wholly clear at the start of its minute, before any water moves. What
  blocked it on the map and what it has caught are carted off. Debris that arrives from that minute
  on chokes it afresh. Other culverts, and the debris that dams hold, aren't touched.
- A clearing may be in any minute from 0 on. The list's order doesn't matter, and one that's listed
  twice counts once. Every rehearsal of a storm makes its clearings, in a trial or a plan too.
- A storm that clears a culvert which the map doesn't have is refused, whatever the minute. The
  problem names the first such clearing, and a storm's other faults are reported first.
- A rehearsal has ended too soon if any water is still rising, or if the debris that's on its way to
  a culvert would choke it by another whole percent. All that no dam has caught yet counts, since a
  pond may drain before it arrives, and so does what an overtopped dam has. None counts past a reach
  that isn't flowing, or past a culvert unless it's wholly blocked with its own pond over the road.
- It has also ended too soon if the clearings that are still to come could bring worse: more flow at
  the village, a higher level there or at a house, or a fuller pond than in any of its minutes.
  Debris that would be on its way to choke a culvert after one of them counts too. They're judged in
  their order and at their intervals, but with no wait while no water is rising. So a distant one is
  judged by the water that's there at the end, and a longer rehearsal may show that it does no harm.
  Any other clearing after the last minute changes nothing.
- Several streams may leave the map. Water that doesn't pass the village has no share there.
- A dam takes its water from the foot of the reach that it stands in, so a flood comes to it up to
  100 m late. Just below a dam, the stream has the depth of what the dam lets by.
- A tributary is slowed if one of its hillsides drains through a proposed dam that holds some water
  and is above the village.
- A slowed tributary coincides with another in the minute of the other's peak, or failing that of
  the village's, if the dams have raised it. The change in the peak is reported whether or not any
  do, and a small rise needn't name a pair. In that minute:
  - The other is at half of its own peak or more.
  - The slowed one runs over a tenth higher than it did without the dams, both then and at the
    other's peak.
  - It's at half of its own peak too, or the village has more water than it ever did without them.
- A doorstep below its stream's bed is refused, as are a dam that's shorter than its stream is wide
  and a storm of more than 10^15 liters.
- Dams at one place that lie directly on one another, with the same span, openness and pond, are
  courses of one dam, whether built or proposed. Each reports the liters from its underside up to
  the next course, and the top one has the rest. One that holds water reports the pond's level, and
  is overtopped if that's above its own crest, by even less than a millimeter.
- Any other two dams at one place overlap. So do two if one is further down the other's way, even
  past a junction, and some height lies strictly between the underside and the crest of both. Those
  are measured from the bed, rounded up to the millimeter, and a dam at 0 m counts as at 1 m.
- A trial's map has to make sense by itself, so a proposed course can't fill a gap in a built dam.
- The problem names the two dams, the lower number first. If several pairs overlap, it's any one of
  them, and a map's other faults are reported first. A dam in a culvert's pond is accepted.
- The problem for two culverts at one place names them in the same way, and one at 0 m counts as at
  1 m. All of a map's other faults are reported first, even dams that overlap.
- A `Problem` keeps its number in C when others are added.
- A house is worse off if its greatest depth over its doorstep is greater, by even a millimeter.
  Water that rises and stays off the doorstep doesn't count. A trial gives the depths of the minutes
  that it ran, even if it ended too soon.
- A plan's round tries each site that's not yet chosen, with its dams after those of the chosen
  ones. It passes a site over for the first of these that applies:
  1. It overlaps a chosen site, and the earliest chosen of those is named. Two courses don't overlap
     once those between them are built, chosen or in the site itself.
  2. It leaves a house worse off than on the map as it is. The first such storm is named, with its
     first such house. A house may lose some of what an earlier stage gained for it.
  3. With it, a storm ends too soon, and the first such storm is named.
  4. It doesn't lower the harm any further.
  5. It costs more than is left, and the harm that it would take off is given.
- Of the rest, a round chooses the best, then the cheaper, then the earlier in the list. The rounds
  end when there's none to choose. They're held once by harm taken off for each pound, compared
  exactly, and once by harm taken off. The plan that leaves less harm is kept, or else the cheaper,
  or else the first.
- A plan names sites, storms and houses by their positions in the caller's lists, and lists the
  sites that it passed over in that order.
- A plan is refused for whatever a rehearsal of one of its storms or a trial of one of its sites
  would be, with the same `Problem`. As in a trial, a site's dams are numbered after the map's own.
  A fault of the map itself names no storm or site.
- It's also refused if it has no storms, a site has no dams, or a storm ends too soon on the map as
  it is. A weight, a cost or a budget that's out of range stops the call, as any other number does.
- A plan whose harm is too great for a 64-bit number is refused. That takes floods kilometers deep.
