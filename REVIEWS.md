# Reviews

## 2027-01-08, of feab52d

The examples use the valley of examples/wardens.c, and the ticket's storms Short, Big and Long.
Depths are the greatest over the doorsteps of Bridge Cottage, The Forge, The Black Bull, The School
and Weir House, in millimeters.

### Bug: a second pipe under the same road makes the flood worse

**Input.** Give the example's road a relief pipe: add culvert 1, which is a copy of culvert 0 at the
same place (500 m on Village Beck), but with `diameter_mm` 600. Rehearse Short.

**Right answer.** No house above the road is deeper than with culvert 0 alone, since the water has
one more way under it. A culvert is one round pipe, so this is the natural way to enter a crossing
with two. If the library can't model that, it should refuse the map (rule 6), as it does two dams
that overlap. README.md, NOTES.md and the header say nothing of two culverts at one place.

**What it did.** It answered with no problem and no warning, and flooded a house that was dry.

| Pipes at 500 m, in the list's order | Depths in Short |
|-|-|
| 1,800 mm, as in the example | 308, 8, 0, 0, 0 |
| 1,800 mm and 600 mm | **1,032, 732, 332**, 0, 0 |
| 600 mm and 1,800 mm | **1,062, 762, 362**, 0, 0, just as with the small pipe alone |
| 1,800 mm, and another that's 100% blocked | **1,096, 796, 396**, 0, 0 |
| Two of 1,800 mm | **308, 8**, 0, 0, 0, just as with one |

With two of 1,800 mm, the second catches no debris, so clearing it in minute 120 does nothing, while
clearing the first keeps every house dry. In Big, those two leave Weir House dry below the road,
though it has 6 mm with one pipe.

### For the owner to decide

These follow the rules in README.md or NOTES.md, but could mislead a warden.

1. **Should a clearing that's days after a storm stop its plan?** This is the open question in
   NOTES.md. Make the culvert 40% blocked, and clear it in minute 10,080, a week after Long. The
   rehearsal then ends too soon, and a plan is refused. Followed for eight days, it has the same
   depths and the same peak as with no clearing. Two days are enough to lift the warning there. With
   the culvert 80% blocked and 12 mm in an hour, four days aren't, though again no doorstep or peak
   is worse after eight: the beck just rises higher beside Weir House, which stays dry. The ticket
   asks for one rota for all storms, and the refusal doesn't say that a clearing is the reason.
2. **Should water go round a low dam?** It all has to pass within the timbers' span, however far
   over the crest it stands. A log on the bed at 3,000 m on Moor Beck (gap 0, crest 100, span 2,500,
   0% open, pond 3,500) holds 4,538 cubic meters in Short, which is 13 times what fits below its
   crest. It takes Bridge Cottage from 308 to 251, where the example's 1,500 mm dam gives 201. And
   give Village Beck 500 mm banks, a 200 m floodplain and no culvert. In Big, such a log at 710 m
   (span 3,500, pond 100) lifts the water at Weir House from 606 to 1,269 mm deep, and floods it.
3. **Should a dam in a culvert's pond be refused?** Its pond is counted twice, and a plan will buy
   it. The example's dam at 495 m on Village Beck, 5 m above the road, takes Bridge Cottage from 308
   to 44 in Short, and is chosen. It isn't just the debris that it catches: with no debris and the
   pipe 38% blocked, it takes 650 to 501.
4. **Is a tributary's own peak part of "the worst" in rule 11?** It isn't today. Move the culvert to
   1,100 m on Mill Sike (diameter 600, road 3,000, spill 5,000, pond 8,000, 100% blocked), make that
   hillside 300,000 square meters with no soil, and clear it in minute 2,000 of Short. The report
   doesn't end too soon, and gives Mill Sike a peak of 0. A day more gives 28,656 liters a minute.
   It can happen with no clearings too, if a rehearsal is cut short. Coincidences use these peaks.
5. **Should a dam on a flat stream hold more?** With no culvert, and Village Beck falling only
   200 mm, timbers from 1,200 to 1,500 mm at 300 m hold nothing in Short, though the beck runs
   nearly 1,800 mm deep. A plan can't see any good in such a site.
6. **Should tiny hillsides be refused?** In 2 mm of rain, 20 hectares of the example's moor give a
   peak of 2,087 liters a minute as one hillside, and 3,000 as 1,000 plots, with no warning.

### What else was tried, with nothing found

All of it was from C, against a release.

- 12,690 random valleys with dams, badly blocked culverts and up to five clearings. Reports were the
  same, `ended_too_soon` included, with the clearings reversed and repeated, with the streams and
  hillsides renumbered, with a clearing in minute 0 in place of a clear pipe, and with the dams
  proposed in a trial in place of being on the map.
- Those rehearsals, cut short where nothing was rising or choking. All 2,995 stops that came before
  the worst for a house or the village said so. So did 4.5% of the other 59,045.
- 138,000 valleys with numbers at the ends of their ranges, and clearings as late as the largest
  64-bit number. No call stopped, and none took over half a second.
- A day on test/large.c's catchment takes 3 seconds, and 5 to 7 with 365 or 438,000 clearings.
- Four threads that rehearse at once get the same report.
