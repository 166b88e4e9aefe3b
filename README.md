# Rain Down the Valley

A library for C that routes rain through soil, streams and leaky timber dams to a village. Flood
wardens can rehearse a storm with it, and see when slowing one tributary would bring its peak onto
another's.

## Try it

    stet release valley.stet --lib c -o out
    cc -O2 -iquote out examples/wardens.c out/valley_rt.c out/valley_try.c out/libvalley.a -pthread -o out/wardens
    out/wardens
    out/wardens 2 20 2

The arguments are millimeters of rain in each hour, and the default is one hour of 22. The program
draws the flood in a made-up village, and tries three dams on each of two tributaries. It prints,
among other things:

    With three dams on Mill Sike, the peak changes by +0.68 m3/s
      Bridge Cottage floods at  3:27, up to 312 mm deep.
      Warning: Mill Sike now meets the peak of Moor Beck, with 0.72 m3/s in place of 0.04.

    With three dams on Moor Beck, the peak changes by -0.69 m3/s
      No house floods.

## Call it

Start from examples/wardens.c. The build writes out/valley.h, which explains each field and gives
its range. All numbers are whole, and flows are in liters a minute.

| Function | What it returns |
|-|-|
| `valley_rehearse(catchment, storm)` | For each minute: the levels at the village, houses, dams and culverts, how choked each culvert is, each tributary's flow at the village, and where all of the rain is. Also the order in which doorsteps flood, and each tributary's share of the peak. |
| `valley_try_dams(catchment, storm, proposed)` | Such a report without the proposed dams and one with them, the change in the peak, and the tributaries that the dams make coincide. |
| `valley_describe(problem)` | Why a map or a storm was refused, in words. |

A catchment is lists of streams, hillsides, dams, culverts and houses. Each stands at a *place*: a
stream's position in its list, and the meters from that stream's top. The library keeps nothing
between calls.

A map whose parts don't fit, such as a stream that runs uphill, gives a `Problem`. A number outside
its range, or a lack of memory, **aborts the process** in a plain call. To get a status instead, use
the guarded forms `valley_try_rehearse` and `valley_try_try_dams`, as the example does. Free a plain
call's result with `valley_drop_Report` or `valley_drop_Trial`, and a guarded one's with
`valley_free_heap`.

Time and memory grow with the map and the storm. Three days on 100 km of streams with 1,000 houses
take about 10 seconds and 80 MB, and the example's village takes a fifth of a second for a day.

## The model

- **Soil** takes in rain in proportion to the room that it has left. The rest runs off, and both
  reach the stream after a lag.
- **Streams** are cut into reaches of up to 100 m, which flow by Manning's formula and spill onto
  a floodplain. A new reach begins wherever another stream or a hillside enters.
- **Dams and culverts** hold level ponds, which leave under, through and over them.
- **The level** at a house or the village is its own stream's, or that of the highest water further
  down if that's higher.
- **Debris** is swept off by runoff and floats down. Dams catch it while they hold water, and it
  chokes culverts.

It hasn't been calibrated against a real flood, so use it to compare choices and not as a forecast.
NOTES.md has its simplifications, and these are the limits to know when you enter a map:

- Hillsides much under a hectare drain too fast in light rain, so don't enter gardens one by one.
- Dams that overlap are refused, and are to be entered as one.
- A dam's pond that lies in a culvert's is counted twice.
- A dam on a flat stream may be credited with less than it does, since its timbers can stand in the
  water and hold none.

## What's proved

These hold of every call that returns. valley.stet has the claims.

**Rain and shares**
- A report has every minute of the storm, and each minute has an entry for every house, dam, culvert
  and tributary.
- At every minute, the rain so far is what the gauges have measured on the hillsides. It equals the
  water stored, evaporated or passed downstream, to the liter.
- The tributaries' shares add up to the reported flow at the village, in every minute and at the
  peak, and none is negative. The village's peak, and each tributary's own, is the first minute with
  the highest flow.

**Houses**
- A house is reported flooded only if the reported level beside it exceeds its doorstep, and at the
  first minute that it does. Every such house is listed, once.
- The list is in order of that minute, then deepest first, and then in the caller's order. Its two
  depths are how far the level is over the doorstep in that minute, and at its worst.
- No house, and nor the village, has a level below one that's reported further down its stream's
  way, for a house, the village, a dam or a culvert. So a house is listed by the minute in which any
  of those stands above its doorstep.
- If no hillside's water runs past any place from a house down to just above another house or the
  village, the first house's level is no higher than its own bed or the other's level.

**Trials**
- The report without the proposed dams is exactly what a rehearsal gives, wherever they are.
- The change in the peak is the difference between the two reports' peaks. It's positive exactly
  when some minute with the dams has more water at the village than any minute without them.
- The coincidences are exactly the pairs that the rules in NOTES.md pick out from the map and the
  two reports. Each is listed once, with the reports' own minute and flows.
- If the dams raise the village's peak, and a slowed tributary and another bring over a tenth more
  to it than they ever did together, the pair is listed. The other has to be at half of its own peak
  or more, and not to have grown by over a tenth itself.
- In each pair, the slowed tributary adds more to the other's flood than it added to that one's peak
  without the dams.

**Refusals**
- A map or a storm with any of the faults that a `Problem` can name is never answered.
- What a `Problem` says is true of the thing that it names, so a sensible map and storm aren't
  refused. The exception is a report of a circle, whose truth is only tested.
- So no map with two dams that overlap is answered, whether they're its own or proposed. One that's
  refused for that has the two dams that are named, the lower number first, and they do overlap.

Three more are proved of each minute's work inside the library, in model/routing.stet:
- The level that's reported for a house or the village is exactly that of the highest water, in a
  stream or a pond, at any meter from there down its way.
- A reach or a pond gains water only from its own hillsides and from what drains into it. Hillsides
  and other streams enter a reach only at its very top, so no liter reaches a place above where it
  came in.
- A dam whose pond ends a minute empty has just the debris that it had before that minute.

## What's only tested

The proofs stop at the physics. They take as given how much soaks in, how much leaves each reach or
pond in a minute, and how deep its water stands.

- Those amounts and depths, debris, and which tributary each liter is credited to. They're compared
  with sums worked by hand, and with two plain models. One has soil, junctions, dams, culverts and
  debris, and on 60 made-up valleys each share agrees with it to 20 liters a minute. On 30 of them,
  the level at every meter is compared every ten minutes, and agrees to 2.5 mm.
- That water which enters below a house never lifts the level there above its own, when the house's
  stream has water in it too. It's tried at every meter of generated valleys.
- That a dam whose timbers the stream never reaches holds no water, and that one which never holds
  water changes no flow, level or blockage. It's tried a millimeter above generated floods.
- That a proposed dam below the village changes no peak and no coincidence.
- That a circle which is reported is real. It's tried on every way to join four streams.
- Whether a pond is overtopped.
- That a rehearsal which stops before the worst says that it ended too soon. It's tried by cutting
  generated rehearsals short.
- The words of `valley_describe`, for a few problems, and that the C interface passes all this on.

## What's checked at run time

Each number's range is checked on every call. So is that each stream is laid out only once, and that
each house, dam, culvert, hillside and junction found its place on one. Indexes and overflow are
checked where they aren't proved safe. If one of these checks fails, the call stops, so it isn't
proved that a sensible map always gets an answer. Generated valleys, with extreme numbers and with
tiny ones, test that it does.
