# Rain Down the Valley

This is a library for C programs, written in Stet, that helps a village's flood wardens to decide
where leaky timber dams would help. Your program keeps the map and the rainfall. The library routes
the rain through soil, streams, dams and culverts, and says how high the water comes, which
doorsteps flood in what order, and how much of the peak each tributary brings.

Its main job is to *rehearse* a storm on a map. It can also hold a *trial* of some proposed dams,
which shows when slowing one tributary would bring its peak onto another's. And it can *plan* which
dams to build with the money that the wardens have.

It hasn't been calibrated against a real flood, so use it to compare choices and not as a forecast.
Please read [its limits](#limits) before you enter a map.

## Rehearse a storm

You need `stet` and a C compiler. From this folder, these commands build the library and the example
in examples/wardens.c, and rehearse three hours with 2, 20 and 2 mm of rain in a made-up village:

    stet release valley.stet --lib c -o out
    cc -O2 -iquote out examples/wardens.c out/valley_rt.c out/valley_try.c out/libvalley.a -pthread -o out/wardens
    out/wardens 2 20 2

The program draws the flood, and then says what happens in the valley as it is today:

    The peak is 5.72 m3/s at  2:25.
      # Moor Beck    gives  47% of it, and has its own peak at  4:44.
      o Mill Sike    gives  52% of it, and has its own peak at  2:08.
      . Village Beck gives   1% of it, and has its own peak at  1:39.
    The culvert ends 41% blocked.
    Bridge Cottage floods at  4:33, up to 409 mm deep.
    The Forge floods at  4:47, up to 109 mm deep.
    114240000 liters of rain = 31746498 stored + 5287500 evaporated + 77206002 passed downstream.

It goes on to try three dams on each of two tributaries. If you run `out/wardens` with no arguments,
the storm is one hour of 22 mm, and those trials include these lines:

    With three dams on Mill Sike, the peak changes by +0.68 m3/s
      Bridge Cottage floods at  3:27, up to 312 mm deep.
      Warning: Bridge Cottage is 4 mm worse off.
      Warning: Mill Sike now meets the peak of Moor Beck, with 0.72 m3/s in place of 0.04.

    With three dams on Moor Beck, the peak changes by -0.69 m3/s
      No house floods.

With no arguments, it also plans how to spend 2,300 pounds on five sites against three storms.
test/c/plan.txt has all that it prints for the parish council, and this is the heart of it:

    Build in this order. No house is worse off than today at any stage.
      1. With the dam at the head of Moor Beck, 1000 pounds are spent and the harm is 12075.
      2. With the dam on Mill Sike, 1300 pounds are spent and the harm is 8892.
      3. With the middle dam on Moor Beck, 2300 pounds are spent and the harm is 5350.

    Left out
      Not the dam by Weir House, since Weir House would be 223 mm worse off in the short storm.
      Not the tall dam on Moor Beck, since it overlaps the middle dam on Moor Beck.

## Call it from your own program

Start from examples/wardens.c. The build writes out/valley.h, which explains each field and gives
its range. All numbers are whole, flows are in liters a minute, and minutes count from 0.

| Function | What it returns |
|-|-|
| `valley_rehearse(catchment, storm)` | For each minute: the levels at the village, houses, dams and culverts, how choked each culvert is, each tributary's flow at the village, and where all of the rain is. Also the order in which doorsteps flood, and each tributary's share of the peak. |
| `valley_try_dams(catchment, storm, proposed)` | Such a report without the proposed dams and one with them, the change in the peak, and the tributaries that the dams make coincide. Also each house's greatest depth both ways, and whether any is worse off. |
| `valley_plan_dams(catchment, threats, sites, budget)` | The harm today, the sites to build in order, why each other site was passed over, and what the chosen dams do in each storm. |
| `valley_describe(problem)` | Why a map or a storm was refused, in words. |
| `valley_describe_plan_problem(problem)` | The same for a plan, with the storm or the site that's at fault. |

A catchment is lists of streams, hillsides, dams, culverts and houses. Each stands at a *place*: a
stream's position in its list, and the meters from that stream's top. The library keeps nothing
between calls.

A map whose parts don't fit, such as a stream that runs uphill, gives a `Problem`, and a plan gives
a `PlanProblem` that holds it. A number outside its range, or a lack of memory, **aborts the
process** in a plain call. To get a status instead, use the guarded forms `valley_try_rehearse`,
`valley_try_try_dams` and `valley_try_plan_dams`, as the example does. Free a plain call's result
with `valley_drop_Report`, `valley_drop_Trial` or `valley_drop_Plan`, and a guarded one's with
`valley_free_heap`.

Time and memory grow with the map and the storm. Three days on 100 km of streams with 1,000 houses
take about 10 seconds and 80 MB, and the example's village takes a fifth of a second for a day.

## Clearing a culvert

A storm can list *clearings*, to try sending someone down with a rake. Each names a culvert by its
position in the map's list, and a minute, counted from 0 as in a report. This clears the example's
culvert two hours into the storm, and again an hour later:

    valley_Clearing rota[] = {{.culvert = 0, .minute = 120}, {.culvert = 0, .minute = 180}};
    storm.clearings = (valley_ClearingList){.data = rota, .size = 2, .capacity = 0};

For no clearings, leave that field zeroed. The pipe is wholly clear at the start of the minute, and
debris that arrives from then on chokes it afresh. In the example's storm, going in minute 120 keeps
every house dry. Minute 60 is too early, and Bridge Cottage still has 207 mm. Look below the culvert
too, since that's where its pond goes.

The list can be in any order, and a clearing that's listed twice counts once. A trial makes the
clearings both without the dams and with them, and a plan makes each storm's own. A clearing for a
culvert that the map doesn't have is refused.

One rota can serve for every storm, since a clearing may be after a rehearsal's last minute. That
changes nothing, **unless it could let out a worse flood than the rehearsal has shown.** The report
then has `ended_too_soon`, and a plan treats it as any storm that ends too soon. Follow the storm
for longer, or leave that clearing out.

## Plans

A *threat* is a storm with a weight from 1 to 1,000 for how likely it is. A *site* is one or more
dams that are built together, with a cost in whole pounds. A flooded house counts for its greatest
depth in millimeters plus 300, and *harm* is the sum of that over all houses and storms, each times
its storm's weight.

Sites are chosen one in each round, from those that lower the harm, can be paid for and leave no
house worse off than today. That's done once by the harm taken off for each pound and once by the
harm taken off, and the better plan is kept. NOTES.md has the exact rules.

**Some other mix may do better.** A plan doesn't try every mix, and never takes a site back. Two
sites that only help together, or are only safe together, are never chosen, so enter such a pair as
one site too. And a plan only protects the houses on the map, in the storms that it was given. It
may raise the village's peak if no house is the worse for it.

**A plan takes as long as many rehearsals,** on one core. Each round rehearses every storm for every
site that's left, and there's one more round than there are sites chosen. So allow storms × sites ×
rounds rehearsals, and up to twice that if the two ways choose differently. Memory is about that of
one trial.

| Map | Storms, of about a day | Sites | Chosen | Time |
|-|-|-|-|-|
| The example's village | 3 | 5 | 3 | 14 seconds |
| The example's village | 1 | 50 | 5 | a minute |
| 100 km of streams with 1,000 houses | 1 | 5 | 0 | 24 seconds |

## How the water moves

- **Soil** takes in rain in proportion to the room that it has left. The rest runs off, and both
  reach the stream after a lag.
- **Streams** are cut into reaches of up to 100 m, which flow by Manning's formula and spill onto
  a floodplain. A new reach begins wherever another stream or a hillside enters. A stream under
  100 m long flows at the mean slope of the first 100 m of its way, if that's steeper than its own.
- **Dams and culverts** hold level ponds, which leave under, through and over them.
- **The level** at a house or the village is its own stream's, or that of the highest water further
  down if that's higher.
- **Debris** is swept off by runoff and floats down. Dams catch it while they hold water, and it
  chokes culverts until they're cleared. It floats over one that's wholly blocked, once its pond
  is over the road.

NOTES.md has the exact rules and the simplifications.

## Limits

The model gets some maps wrong, and doesn't warn you of it:

- The same beck in shorter pieces floods deeper, so a house that's barely dry may not be. In the
  example's hour of 22 mm, Bridge Cottage has 308 mm. That becomes 368 with Moor Beck in 50 m
  pieces, and 413 with 10 m pieces.
- On a level stretch of about 100 m or more, the water stands too deep, and may flood a house that
  would stay dry. That's so however many streams it's entered as.
- Hillsides much under a hectare drain too fast in light rain, so don't enter gardens one by one.
- No water goes round a low dam, so a log on the bed is credited with too much.
- A dam on a flat stream may be credited with less than it does, since its timbers can stand in the
  water and hold none.
- Dams a meter or two apart, at different heights, have their pond counted twice. Enter them as
  courses at one place.
- A dam may stand in a culvert's pond, but the pond that they share is counted twice.
- Even the widest culvert catches all debris until it's choked, so leave off the map a bridge that
  lets debris by. Enter a ford as a culvert that's 100% blocked, with a low road and a tiny pond.
- `ended_too_soon` doesn't warn that a tributary's own peak is still to come, if nothing else would
  be worse.

Two things are refused, and have to be entered in another way:

- Dams that overlap are to be entered as one. Two at one place overlap unless they're *courses* of
  one dam, which lie directly on one another and have the same span, openness and pond. To try
  raising a built dam, propose a course on top of it. Each of a plan's sites has to fit the map by
  itself, so offer two more courses as one site.
- Two culverts at one place are to be entered as one pipe of the same total area, since the map
  can't say which the debris would go to. That's rough, since two pipes don't fill or choke as one
  does.

## What's proved, and what's only tested

In short, the bookkeeping is proved and the physics is only tested. What's proved holds for every
map and storm, in every call that returns, and covers just the minutes that were rehearsed. It says
that the answers follow from the model's own flows and levels, and not that those are right. The
claims are on the exports in valley.stet, and a few about each minute's work are beside the code in
water/. To check it all, run `stet prove --thorough` and then `stet test --thorough --scripts`.

### Where the rain goes

**It's proved** that no liter is made or lost. At every minute, the rain so far is what the gauges
have measured on the hillsides, and it equals the water stored, evaporated or passed downstream. A
reach or a pond gains water only from its own hillsides and from what drains into it, and no liter
reaches a place above where it came in. The tributaries' shares add up to the flow at the village,
in every minute and at the peak, and none is negative. The village's peak, and each tributary's own,
is the first minute with the highest flow. A report has every minute of the storm, with an entry for
every house, dam, culvert and tributary.

**It's only tested** how much soaks in, how much leaves each reach or pond, how deep the water
stands, how debris moves, and which tributary each liter is credited to. Those are compared with
sums worked by hand, and with two plain models. One has soil, junctions, dams, culverts and debris.
On 60 made-up valleys each share agrees with it to 20 liters a minute, and on 30 the level at every
meter agrees to 2.5 mm every ten minutes. The slope that a short stream flows at is only tested too:
on up to 40 nearly level meters, water stands at most a quarter deeper than it does below them.

### Which houses and roads flood

**It's proved** that a house is listed as flooded exactly when the level beside it exceeds its
doorstep. It's listed once, with the first minute that this happens, and with its depth then and at
its worst. The list is in order of that minute, then deepest first, and then in the caller's order.

The level at a house or the village is proved to be that of the highest water, in a stream or a
pond, at any meter from there down its way. So a house is listed as soon as any such water is above
its doorstep, and a culvert is reported as overtopped whenever any is above its road. Water that
backs up a dry stream stays level: if no hillside feeds the stretch from a house down to another
house or the village, the upper house has its bed's level, or at most the lower one's.

**It's only tested** that water which enters below a house never lifts the level there above its own
when the house's stream has water in it too. So is whether a pond is overtopped, and that a road
which isn't under water isn't reported so.

### Dams, debris and clearings

**It's proved** that a dam whose pond ends a minute empty has just the debris that it had before. So
has a culvert that began the minute wholly blocked, and ends it with its own pond over the road.
Clearing leaves no debris in a pipe that's due, moves no water, changes no debris in a reach or
behind a dam, and adds none to any culvert. A clearing changes no level, flow or blockage in any
earlier minute, and the list's order and repeats change none in any minute.

**It's only tested,** on generated valleys, that a dam whose timbers the stream never reaches holds
no water, and that one which never holds water changes no flow, level or blockage. So is that a dam
acts the same however it's divided into courses, and what each course reports. For clearings, it's
only tested that each is made in its own minute and leaves other culverts alone, and that one in
minute 0 gives the report of a culvert that's clear on the map.

### Ending too soon

**It's only tested** that a rehearsal which stops before the worst has `ended_too_soon`, and that
the clearings' order and repeats don't change that. The tests cut generated rehearsals short,
including some with clearings still to come.

### Trials

**It's proved** that the report without the proposed dams is exactly what a rehearsal gives, and
that the report with them keeps the rules above for rain, houses and roads. The change in the peak
is the difference between the two reports' peaks, so it's positive exactly when some minute with the
dams has more water at the village than any minute without them. Each house's two depths are the
furthest that the two reports' levels stand over its doorstep, or 0, and a trial says that a house
is worse off exactly when one is deeper with the dams.

The coincidences are proved to be exactly the pairs that the rules in NOTES.md pick out, each listed
once with the reports' own minute and flows. The dams aren't blamed for an old meeting, since in
each pair the slowed tributary brings more than it did at the other's peak without them. And if the
dams raise the village's peak by piling a slowed tributary onto another, the pair is listed. Piling
means that at the new peak the two bring over a tenth more than they ever did together, while the
other is at half of its own peak or more and has grown by a tenth at most.

**It's only tested** that the report with the dams is what a rehearsal with them gives, with the
storm's clearings made, and that a dam below the village changes no peak and no coincidence.

### Plans

**It's proved** that the wardens can stop after any stage. A rehearsal of any of the plan's storms
then floods no house deeper than on the map as it is, and neither rehearsal has `ended_too_soon`.
The chosen sites cost no more than the budget, and no two dams overlap, counting the map's own. The
harm today, and each stage's money and harm, are the true sums, and each stage lowers the harm.
Every site is either chosen once or passed over once. Its reason is the first that applies to it
together with all the chosen sites, and names the right site, storm, house and amount. Each storm's
depths, change in the peak and coincidences are exactly those of a trial of the chosen dams, in
order.

**It's only tested** that each round chooses the best site, ties included, and that the better of
the two plans is kept. Plans for 300 made-up valleys are compared with those made by hand from
trials.

### Refusals

**It's proved** that a map or a storm with any of the faults that a `Problem` can name is never
answered. That includes two culverts at one place, and two dams that overlap, whether they're the
map's own or proposed. No plan is made with such a fault in its map, a storm or a site. Nor is one
made with no storms, with a site that has no dams, or with a storm that has `ended_too_soon` on the
map as it is.

Except for a stream that flows in a circle, what a `Problem` or a `PlanProblem` says is proved to be
true of the thing that it names, so nothing is refused without cause. A pair of dams or culverts is
named with the lower number first, and of several clearings that have no culvert, the first is
named.

**It's only tested** that a circle which is reported is real, on every way to join four streams. So
are the words that describe some of the problems, and that the C interface passes all of this on.

### What's checked on every call

Each number's range is checked. So is that each stream is laid out only once, and that
each house, dam, culvert, hillside and junction found its place on one, and that none of a plan's
own rehearsals is refused. Indexes and overflow are checked where they aren't proved safe. If one of
these checks fails, the call stops, so it isn't proved that a sensible map always gets an answer.
Generated valleys, with extreme numbers and with tiny ones, test that a rehearsal does, and the
made-up valleys that a plan does.
