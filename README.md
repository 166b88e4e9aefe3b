# Rain Down the Valley

A library for C that routes rain through soil, streams and leaky timber dams to a village. Flood
wardens can rehearse a storm with it, see when slowing one tributary would bring its peak onto
another's, and plan which dams to build with the money that they have.

## Try it

    stet release valley.stet --lib c -o out
    cc -O2 -iquote out examples/wardens.c out/valley_rt.c out/valley_try.c out/libvalley.a -pthread -o out/wardens
    out/wardens
    out/wardens 2 20 2

The arguments are millimeters of rain in each hour, and the default is one hour of 22. The program
draws the flood in a made-up village, and tries three dams on each of two tributaries. It prints,
among other things:

    With three dams on Mill Sike, the peak changes by +0.68 m3/s
      Bridge Cottage floods at  3:27, up to 312 mm deep.
      Warning: Bridge Cottage is 4 mm worse off.
      Warning: Mill Sike now meets the peak of Moor Beck, with 0.72 m3/s in place of 0.04.

    With three dams on Moor Beck, the peak changes by -0.69 m3/s
      No house floods.

With no arguments, it then plans how to spend 2,300 pounds on five sites against three storms.
test/c/plan.txt has all that it prints for the parish council, including:

    Build in this order. No house is worse off than today at any stage.
      1. With the dam at the head of Moor Beck, 1000 pounds are spent and the harm is 12075.
      2. With the dam on Mill Sike, 1300 pounds are spent and the harm is 8892.
      3. With the middle dam on Moor Beck, 2300 pounds are spent and the harm is 5350.

    Left out
      Not the dam by Weir House, since Weir House would be 223 mm worse off in the short storm.
      Not the tall dam on Moor Beck, since it overlaps the middle dam on Moor Beck.

## Call it

Start from examples/wardens.c. The build writes out/valley.h, which explains each field and gives
its range. All numbers are whole, and flows are in liters a minute.

| Function | What it returns |
|-|-|
| `valley_rehearse(catchment, storm)` | For each minute: the levels at the village, houses, dams and culverts, how choked each culvert is, each tributary's flow at the village, and where all of the rain is. Also the order in which doorsteps flood, and each tributary's share of the peak. |
| `valley_try_dams(catchment, storm, proposed)` | Such a report without the proposed dams and one with them, the change in the peak, and the tributaries that the dams make coincide. Also each house's greatest depth both ways, and whether any is worse off. |
| `valley_plan_dams(catchment, threats, sites, budget)` | The harm today, the sites to build in order, why each other site was passed over, and what the chosen dams do in each storm. |
| `valley_describe(problem)` | Why a map or a storm was refused, in words. |
| `valley_describe_plan_problem(problem)` | The same for a plan, with the storm or the site that's at fault. |

A catchment is lists of streams, hillsides, dams, culverts and houses. Each stands at a *place*: a
stream's position in its list, and the meters from that stream's top. The library keeps nothing
between calls.

A map whose parts don't fit, such as a stream that runs uphill, gives a `Problem`, and a plan gives
a `PlanProblem` that holds it. A number outside its range, or a lack of memory, **aborts the
process** in a plain call. To get a status instead, use the guarded forms `valley_try_rehearse`,
`valley_try_try_dams` and `valley_try_plan_dams`, as the example does. Free a plain call's result
with `valley_drop_Report`, `valley_drop_Trial` or `valley_drop_Plan`, and a guarded one's with
`valley_free_heap`.

Time and memory grow with the map and the storm. Three days on 100 km of streams with 1,000 houses
take about 10 seconds and 80 MB, and the example's village takes a fifth of a second for a day.

## Clearing a culvert

A storm can list *clearings*, to try sending someone down with a rake. Each names a culvert by its
position in the map's list, and a minute, counted from 0 as in a report. This clears the example's
culvert two hours into the storm, and again an hour later:

    valley_Clearing rota[] = {{.culvert = 0, .minute = 120}, {.culvert = 0, .minute = 180}};
    storm.clearings = (valley_ClearingList){.data = rota, .size = 2, .capacity = 0};

For no clearings, leave that field zeroed. The pipe is wholly clear at the start of the minute, and
debris that arrives from then on chokes it afresh. In the example's storm, going in minute 120 keeps
every house dry. Minute 60 is too early, and Bridge Cottage still has 207 mm. Look below the culvert
too, since that's where its pond goes.

The list can be in any order. A trial makes the clearings both without the dams and with them, and a
plan makes each storm's own. A clearing for a culvert that the map doesn't have is refused.

One rota can serve for every storm, since a clearing may be after a rehearsal's last minute. That
changes nothing, **unless it could let out a worse flood than the rehearsal has shown.** The report
then has `ended_too_soon`, and a plan treats it as any storm that ends too soon. Follow the storm
for longer, or leave that clearing out.

## Plans

A *threat* is a storm with a weight from 1 to 1,000 for how likely it is. A *site* is one or more
dams that are built together, with a cost in whole pounds. A flooded house counts for its greatest
depth in millimeters plus 300, and *harm* is the sum of that over all houses and storms, each times
its storm's weight.

Sites are chosen one in each round, from those that lower the harm, can be paid for and leave no
house worse off than today. That's done once by the harm taken off for each pound and once by the
harm taken off, and the better plan is kept. NOTES.md has the exact rules.

**Some other mix may do better.** A plan doesn't try every mix, and never takes a site back. Two
sites that only help together, or are only safe together, are never chosen, so enter such a pair as
one site too. And a plan only protects the houses on the map, in the storms that it was given. It
may raise the village's peak if no house is the worse for it.

**A plan takes as long as many rehearsals,** on one core. Each round rehearses every storm for every
site that's left, and there's one more round than there are sites chosen. So allow storms × sites ×
rounds rehearsals, and up to twice that if the two ways choose differently. Memory is about that of
one trial.

| Map | Storms, of about a day | Sites | Chosen | Time |
|-|-|-|-|-|
| The example's village | 3 | 5 | 3 | 14 seconds |
| The example's village | 1 | 50 | 5 | a minute |
| 100 km of streams with 1,000 houses | 1 | 5 | 0 | 24 seconds |

## The model

- **Soil** takes in rain in proportion to the room that it has left. The rest runs off, and both
  reach the stream after a lag.
- **Streams** are cut into reaches of up to 100 m, which flow by Manning's formula and spill onto
  a floodplain. A new reach begins wherever another stream or a hillside enters. A stream under
  100 m long flows at the mean slope of the first 100 m of its way, if that's steeper than its own.
- **Dams and culverts** hold level ponds, which leave under, through and over them.
- **The level** at a house or the village is its own stream's, or that of the highest water further
  down if that's higher.
- **Debris** is swept off by runoff and floats down. Dams catch it while they hold water, and it
  chokes culverts until they're cleared. It floats over one that's wholly blocked, once its pond
  is over the road.

It hasn't been calibrated against a real flood, so use it to compare choices and not as a forecast.
NOTES.md has its simplifications, and these are the limits to know when you enter a map:

- Hillsides much under a hectare drain too fast in light rain, so don't enter gardens one by one.
- On a level stretch of about 100 m or more, the water still stands too deep, and may flood a house
  that would stay dry. That's so however many streams it's entered as.
- Dams that overlap are refused, and are to be entered as one. So are two at one place, unless
  they're *courses* of one dam: they lie directly on one another, and have the same span, openness
  and pond. To try raising a built dam, propose a course on top of it. Each of a plan's sites has to
  fit the map by itself, so offer two more courses as one site.
- Even the widest culvert catches all debris until it's choked, so leave off the map a bridge that
  lets debris by. Enter a ford as a culvert that's 100% blocked, with a low road and a tiny pond.
- Two culverts at one place are refused, since the map can't say which the debris would go to. Enter
  such a crossing as one pipe of the same total area. That's rough, since two pipes don't fill or
  choke as one does.
- A dam's pond that lies in a culvert's is counted twice.
- A dam on a flat stream may be credited with less than it does, since its timbers can stand in the
  water and hold none.

## What's proved

These hold of every call that returns. valley.stet has the claims. They say that the answers follow
from the model's own flows and levels, and not that those are right. They also cover just the
minutes that were rehearsed. That `ended_too_soon` warns of any worse to come is only tested.

**Rain and shares**
- A report has every minute of the storm, and each minute has an entry for every house, dam, culvert
  and tributary.
- At every minute, the rain so far is what the gauges have measured on the hillsides. It equals the
  water stored, evaporated or passed downstream, to the liter.
- The tributaries' shares add up to the reported flow at the village, in every minute and at the
  peak, and none is negative. The village's peak, and each tributary's own, is the first minute with
  the highest flow.

**Houses**
- A house is reported flooded only if the reported level beside it exceeds its doorstep, and at the
  first minute that it does. Every such house is listed, once.
- The list is in order of that minute, then deepest first, and then in the caller's order. Its two
  depths are how far the level is over the doorstep in that minute, and at its worst.
- The level at a house or the village is never below a level that's reported downstream of it. So a
  house is listed as soon as any of those is above its doorstep.
- Water that backs up a dry stream stays level. If no hillside feeds the stretch from a house down
  to another house or the village, the upper house has its bed's level, or at most the lower one's.

**Roads**
- A culvert is reported as overtopped in every minute in which a level that's reported at its place,
  or downstream of it, is above its road. That includes a house's, the village's and any pond's.

**Clearings**
- In a rehearsal, a clearing changes no level, flow or blockage in any earlier minute.
- The list's order and repeats change none of those in any minute. That they don't change
  `ended_too_soon` is only tested.

**Trials**
- The report without the proposed dams is exactly what a rehearsal gives, wherever they are.
- The report with them keeps the rules above for rain, shares, houses and roads. That it's what a
  rehearsal with those dams gives, with the storm's clearings made, is only tested.
- The change in the peak is the difference between the two reports' peaks. It's positive exactly
  when some minute with the dams has more water at the village than any minute without them.
- The coincidences are exactly the pairs that the rules in NOTES.md pick out from the map and the
  two reports. Each is listed once, with the reports' own minute and flows.
- If the dams raise the village's peak by piling a slowed tributary onto another, the pair is
  listed. That means that at the new peak, the two bring over a tenth more than they ever did
  together, while the other is at half of its own peak or more and has grown by a tenth at most.
- The dams aren't blamed for an old meeting. In each pair, the slowed tributary brings more than it
  did at the other's peak without them.
- Each house's two depths are the furthest that the two reports' levels stand over its doorstep, or
  0. A trial says that a house is worse off exactly when one is deeper with the dams.

**Plans**
- After each stage, a rehearsal of any of the plan's storms floods no house deeper than on the map
  as it is. Neither of those rehearsals has `ended_too_soon`.
- The chosen sites cost no more than the budget, and no two dams overlap, counting the map's own.
- The harm today, and each stage's money and harm, are the true sums. Each stage lowers the harm.
- Every site is either chosen once or passed over once. Its reason is the first that applies to it
  together with all the chosen sites, and names the right site, storm, house and amount.
- Each storm's depths, change in the peak and coincidences are exactly those of a trial of the
  chosen dams, in order.

**Refusals**
- A map or a storm with any of the faults that a `Problem` can name is never answered. That includes
  two dams that overlap, whether they're the map's own or proposed, and so any two at one place that
  aren't courses of one dam. It also includes two culverts at one place. A map with none of those
  faults may still be one that the model gets wrong.
- No plan is made with such a fault in its map, a storm or a site. Nor is one made with no storms,
  with a site that has no dams, or with a storm that has `ended_too_soon` on the map as it is.
- What a `Problem` or a `PlanProblem` says is true of the thing that it names, so nothing is refused
  without cause. The exception is a report that a stream flows in a circle, which is only tested.
- Two dams that overlap, or two culverts at one place, are named with the lower number first. Of
  several clearings that have no culvert, the first is named.

Four more are proved of each minute's work inside the library, in water/:
- The level that's reported for a house or the village is exactly that of the highest water, in a
  stream or a pond, at any meter from there down its way. And a culvert is overtopped if any such
  water is above its road, whether or not there's a house to show it.
- A reach or a pond gains water only from its own hillsides and from what drains into it. Hillsides
  and other streams enter a reach only at its very top, so no liter reaches a place above where it
  came in.
- A dam whose pond ends a minute empty has just the debris that it had before that minute. So has a
  culvert that began it wholly blocked, and ends it with its own pond over the road.
- Clearing leaves no debris in a pipe that's due, and moves no water. It changes no debris in a
  reach or behind a dam, and adds none to any culvert.

## What's only tested

The proofs stop at the physics. They take as given how much soaks in, how much leaves each reach or
pond in a minute, and how deep its water stands.

- Those amounts and depths, debris, and which tributary each liter is credited to. They're compared
  with sums worked by hand, and with two plain models. One has soil, junctions, dams, culverts and
  debris, and on 60 made-up valleys each share agrees with it to 20 liters a minute. On 30 of them,
  the level at every meter is compared every ten minutes, and agrees to 2.5 mm.
- The slope that a short stream flows at. On up to 40 generated meters that are nearly level, water
  stands at most a quarter deeper than it does below them.
- That water which enters below a house never lifts the level there above its own, when the house's
  stream has water in it too. It's tried at every meter of generated valleys.
- That a dam whose timbers the stream never reaches holds no water, and that one which never holds
  water changes no flow, level or blockage. It's tried a millimeter above generated floods.
- That a dam gives the valley the same flows, levels and blockages however it's divided into
  courses, and what each course reports. It's tried by cutting generated valleys' dams at random.
- That clearing a culvert in minute 0 gives the report of one that's clear on the map. It's tried on
  generated valleys.
- That a clearing is made in its own minute, and leaves other culverts alone. The wardens' cases are
  tests, and the plain model's 60 valleys are compared with clearings as well as without.
- That a proposed dam below the village changes no peak and no coincidence.
- That a circle which is reported is real. It's tried on every way to join four streams.
- Whether a pond is overtopped, and that a road which isn't under water isn't reported so.
- That a rehearsal which stops before the worst says that it ended too soon. It's tried by cutting
  generated rehearsals short, including some with clearings still to come.
- That each round chooses the best site, ties included, and that the better of the two plans is
  kept. Plans for 300 made-up valleys are compared with those made by hand from trials, and the
  wardens' own cases are tests.
- The words that describe a problem, for a few of them, and that the C interface passes all this on.

## What's checked at run time

Each number's range is checked on every call. So is that each stream is laid out only once, and that
each house, dam, culvert, hillside and junction found its place on one, and that none of a plan's
own rehearsals is refused. Indexes and overflow are checked where they aren't proved safe. If one of
these checks fails, the call stops, so it isn't proved that a sensible map always gets an answer.
Generated valleys, with extreme numbers and with tiny ones, test that a rehearsal does, and the
made-up valleys that a plan does.
