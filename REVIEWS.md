# Reviews

## 2027-01-08, of feab52d

The examples use the valley of examples/wardens.c, and the ticket's storms Short, Big and Long.
Depths are the greatest over the doorsteps of Bridge Cottage, The Forge, The Black Bull, The School
and Weir House, in millimeters.

### Bug: a second pipe under the same road makes the flood worse

**Input.** Give the example's road a relief pipe: add culvert 1, which is a copy of culvert 0 at the
same place (500 m on Village Beck), but with `diameter_mm` 600. Rehearse Short.

**Right answer.** No house above the road is deeper than with culvert 0 alone, since the water has
one more way under it. A culvert is one round pipe, so this is the natural way to enter a crossing
with two. If the library can't model that, it should refuse the map (rule 6), as it does two dams
that overlap. README.md, NOTES.md and the header say nothing of two culverts at one place.

**What it did.** It answered with no problem and no warning, and flooded a house that was dry.

| Pipes at 500 m, in the list's order | Depths in Short |
|-|-|
| 1,800 mm, as in the example | 308, 8, 0, 0, 0 |
| 1,800 mm and 600 mm | **1,032, 732, 332**, 0, 0 |
| 600 mm and 1,800 mm | **1,062, 762, 362**, 0, 0, just as with the small pipe alone |
| 1,800 mm, and another that's 100% blocked | **1,096, 796, 396**, 0, 0 |
| Two of 1,800 mm | **308, 8**, 0, 0, 0, just as with one |

With two of 1,800 mm, the second catches no debris, so clearing it in minute 120 does nothing, while
clearing the first keeps every house dry. In Big, those two leave Weir House dry below the road,
though it has 6 mm with one pipe.

### For the owner to decide

These follow the rules in README.md or NOTES.md, but could mislead a warden.

1. **Should a clearing that's days after a storm stop its plan?** This is the open question in
   NOTES.md. Make the culvert 40% blocked, and clear it in minute 10,080, a week after Long. The
   rehearsal then ends too soon, and a plan is refused. Followed for eight days, it has the same
   depths and the same peak as with no clearing. Two days are enough to lift the warning there. With
   the culvert 80% blocked and 12 mm in an hour, four days aren't, though again no doorstep or peak
   is worse after eight: the beck just rises higher beside Weir House, which stays dry. The ticket
   asks for one rota for all storms, and the refusal doesn't say that a clearing is the reason.
2. **Should water go round a low dam?** It all has to pass within the timbers' span, however far
   over the crest it stands. A log on the bed at 3,000 m on Moor Beck (gap 0, crest 100, span 2,500,
   0% open, pond 3,500) holds 4,538 cubic meters in Short, which is 13 times what fits below its
   crest. It takes Bridge Cottage from 308 to 251, where the example's 1,500 mm dam gives 201. And
   give Village Beck 500 mm banks, a 200 m floodplain and no culvert. In Big, such a log at 710 m
   (span 3,500, pond 100) lifts the water at Weir House from 606 to 1,269 mm deep, and floods it.
3. **Should a dam in a culvert's pond be refused?** Its pond is counted twice, and a plan will buy
   it. The example's dam at 495 m on Village Beck, 5 m above the road, takes Bridge Cottage from 308
   to 44 in Short, and is chosen. It isn't just the debris that it catches: with no debris and the
   pipe 38% blocked, it takes 650 to 501.
4. **Is a tributary's own peak part of "the worst" in rule 11?** It isn't today. Move the culvert to
   1,100 m on Mill Sike (diameter 600, road 3,000, spill 5,000, pond 8,000, 100% blocked), make that
   hillside 300,000 square meters with no soil, and clear it in minute 2,000 of Short. The report
   doesn't end too soon, and gives Mill Sike a peak of 0. A day more gives 28,656 liters a minute.
   It can happen with no clearings too, if a rehearsal is cut short. Coincidences use these peaks.
5. **Should a dam on a flat stream hold more?** With no culvert, and Village Beck falling only
   200 mm, timbers from 1,200 to 1,500 mm at 300 m hold nothing in Short, though the beck runs
   nearly 1,800 mm deep. A plan can't see any good in such a site.
6. **Should tiny hillsides be refused?** In 2 mm of rain, 20 hectares of the example's moor give a
   peak of 2,087 liters a minute as one hillside, and 3,000 as 1,000 plots, with no warning.

### What else was tried, with nothing found

All of it was from C, against a release.

- 12,690 random valleys with dams, badly blocked culverts and up to five clearings. Reports were the
  same, `ended_too_soon` included, with the clearings reversed and repeated, with the streams and
  hillsides renumbered, with a clearing in minute 0 in place of a clear pipe, and with the dams
  proposed in a trial in place of being on the map.
- Those rehearsals, cut short where nothing was rising or choking. All 2,995 stops that came before
  the worst for a house or the village said so. So did 4.5% of the other 59,045.
- 138,000 valleys with numbers at the ends of their ranges, and clearings as late as the largest
  64-bit number. No call stopped, and none took over half a second.
- A day on test/large.c's catchment takes 3 seconds, and 5 to 7 with 365 or 438,000 clearings.
- Four threads that rehearse at once get the same report.

## 2027-01-08, a second review, of 4bf2ce3

The valley, storms and depths are as above. The code hasn't changed, so that review's bug stands.
"The example's dam" is gap 350, crest 1,500, span 8,000, 4% open and pond 3,500.

### Bug 1: timbers laid on top of a dam act as a second dam, with a pond of their own

**Input.** At 3,000 m on Moor Beck, enter the example's dam as two courses: one with gap 350 and
crest 900, and one with gap 900 and crest 1,500. Either may be on the map or proposed. This is the
only way to ask a trial or a plan about raising a dam that's already built, since proposing the
taller dam is refused for overlapping it.

**Right answer.** That of one dam from 350 to 1,500, since it's the same timber in the same place,
with one pond. The two share no height, so rule 14 doesn't let them be refused for overlapping.

**What it did.** It answered with no warning, and erred both ways.

| Timbers at 3,000 m on Moor Beck | Bridge Cottage in Short | In Long |
|-|-|-|
| 350 to 1,500, as one dam | 201 | 609 |
| 350 to 900, and 900 to 1,500 | **0** | **471** |
| 350 to 2,200, as one dam | 43 | 0 |
| 350 to 1,500, and 1,500 to 2,200 | **201** | **609** |

- A house that floods is called safe. Plan for Short at weight 10 with 1,000 pounds, and offer the
  first two rows as sites at 1,000 each. It chooses the two courses, and says that no harm is left.
- A good site is called useless. Put the example's dam on the map, and offer the course from 1,500
  to 2,200. It never holds a liter, though in Short the pond at that very place is reported 1,774 mm
  above the bed. A plan for Short, Big and Long at weights 10, 2 and 5 gives `lowers_no_harm`. With
  the dam from 350 to 2,200 on the map instead, the harm falls from 18,172 to 8,876.
- The pond is counted again for each course. As ten equal courses, the example's dam holds 8,362
  cubic meters in Short, where 2,912 fit below the highest level that's reported for any of them.

### Bug 2: ten level meters of stream flood a house that stays dry

**Input.** Give Village Beck a level stretch from 720 to 730 m. The header says to begin another
stream where the slope changes, and a fall of 0 is refused, so enter three with its cross section:
720 m from 106,000 to 100,600, then 10 m down to 100,599, then 70 m down to 100,000. Rehearse Short.

**Right answer.** Weir House stays dry. The bed is nowhere more than 74 mm higher than in the
example, where the water stays 299 mm below that doorstep. Water crosses so short a stretch on the
slope of its own surface, and can't stand much higher there than it does just below.

**What it did.** It flooded Weir House **860 mm** deep, with no warning. The water's highest level
is 102,759 at the foot of the level stretch, and 101,411 at the top of the next stream. Those are
the same spot, with nothing across the beck, so the water ends in a wall 1.3 m high.

| The stretch at 720 m | Weir House in Short | In Big |
|-|-|-|
| 10 m that fall 75 mm, as in the example | 0 | 6 |
| 1 m that falls 1 mm | **69** | **396** |
| 10 m that fall 1 mm | **860** | **1,468** |
| 20 m that fall 1 mm | **1,212** | **1,953** |

The false flood also hides a real one. Plan for Short at weight 10, and offer the example's dam at
710 m on Village Beck. Without the level stretch, it's passed over for flooding Weir House by
371 mm. With it, **the plan buys that dam**, as taking Weir House from 860 to 822.

### More for the owner to decide

These follow the rules in README.md or NOTES.md, but could mislead a warden.

1. **Should a finer map of the same beck give another flood?** Enter Moor Beck as 50 m pieces, with
   nothing else changed. In Short, Bridge Cottage goes from 308 to 368, and with 20 m pieces to 403,
   as the peak rises by 7%. Seventy ditches that carry no water, one every 100 m, give 368 too. That
   changes the README's advice: with 50 m pieces, the cottage still has 37 mm after a clearing in
   minute 120, and 22 mm with the three dams on Moor Beck. So the coarser map calls a house dry
   that the finer one floods, and README.md's limits don't mention it.
2. **Should every culvert catch all debris?** Add a 6,000 mm one that's never a quarter full, at
   6,000 m on Moor Beck (road 6,000, pond 1, chokes at 1,000,000 kg). No house then floods in Short
   or Long. Nor does one if it's a ford instead (diameter and road 300, 100% blocked), with the
   whole beck running over it. So entering one more crossing can clear the village.
3. **Should a road that's under another pond be reported as overtopped?** Make the example's culvert
   80% blocked, and add a clear one at 470 m, with its road at 2,000 and choking at 100,000 kg. In
   Short, the level at that place is 679 mm over the road, but `is_overtopped` is false in every
   minute. A warden could take the road to be passable.

### What else was tried, with nothing found

All of it was from C, against a release.

- 4,527 random trials with two to four tributaries, moving storms and up to three bursts of rain.
  Of the 518 that raised the peak, 77 named no pair, and the largest of those rises was 3.5%.
- A rehearsal, trials, a plan and refusals under valgrind, with the map, the storm and the sites in
  read-only memory, and rubbish in an unused `joins`. There was no error or leak.
- A plan under 78 heap limits, which gave either `valley_OUT_OF_MEMORY` or the same harm and stages.
  A caller that rounds floats upward and traps on them got the same depths and peak.
- A day on 100 km of streams takes 2 seconds as 1,000 streams, 14 if each is its own tributary, and
  16 as 10,000 streams. A year of 15-minute readings in the example's valley takes 53 seconds.
- The example's program, with rain from 0 to 1,000 mm, two bursts, and an argument that's no number.
