# Rain Down the Valley

A library for C that routes rain through soil, streams and leaky timber dams to a village. Flood
wardens can rehearse a storm with it, and see when slowing one tributary would bring its peak onto
another's.

## Try it

    stet release valley.stet --lib c -o out
    cc -O2 -iquote out examples/wardens.c out/valley_rt.c out/valley_try.c out/libvalley.a -pthread -o out/wardens
    out/wardens
    out/wardens 2 20 2

The arguments are millimeters of rain in each hour, and the default is one hour of 22. The program
draws the flood in a made-up village, and tries three dams on each of two tributaries. It prints,
among other things:

    With three dams on Mill Sike, the peak changes by +0.68 m3/s
      Bridge Cottage floods at  3:27, up to 305 mm deep.
      Warning: Mill Sike now meets the peak of Moor Beck, with 0.70 m3/s in place of 0.04.

    With three dams on Moor Beck, the peak changes by -0.69 m3/s
      No house floods.

## Call it

Start from examples/wardens.c. The build writes out/valley.h, which explains each field and gives
its range. All numbers are whole, and flows are in liters a minute.

| Function | What it returns |
|-|-|
| `valley_rehearse(catchment, storm)` | For each minute: the levels at the village, houses, dams and culverts, how choked each culvert is, each tributary's flow at the village, and where all of the rain is. Also the order in which doorsteps flood, and each tributary's share of the peak. |
| `valley_try_dams(catchment, storm, proposed)` | Such a report without the proposed dams and one with them, the change in the peak, and the tributaries that the dams make coincide. |
| `valley_describe(problem)` | Why a map or a storm was refused, in words. |

A catchment is lists of streams, hillsides, dams, culverts and houses. Each stands at a *place*: a
stream's position in its list, and the meters from that stream's top. The library keeps nothing
between calls.

A map whose parts don't fit, such as a stream that runs uphill, gives a `Problem`. A number outside
its range, or a lack of memory, **aborts the process** in a plain call. To get a status instead, use
the guarded forms `valley_try_rehearse` and `valley_try_try_dams`, as the example does. Free a plain
call's result with `valley_drop_Report` or `valley_drop_Trial`, and a guarded one's with
`valley_free_heap`.

Time and memory grow with the map and the storm. Three days on 100 km of streams with 1,000 houses
take about 10 seconds and 80 MB, and the example's village takes a fifth of a second for a day.

## The model

- **Soil** takes in rain in proportion to the room that it has left. The rest runs off, and both
  reach the stream after a lag.
- **Streams** are cut into reaches of up to 100 m, which flow by Manning's formula and spill onto
  a floodplain. A new reach begins wherever another stream or a hillside enters.
- **Dams and culverts** hold level ponds, which leave under, through and over them.
- **The level** at a house or the village is its own stream's, or that of the highest water further
  down if that's higher.
- **Debris** is swept off by runoff and floats down. Dams catch it, and it chokes culverts.

It hasn't been calibrated against a real flood, so use it to compare choices and not as a forecast.
NOTES.md has its simplifications.

## What's proved

These hold of every report that either call returns:
- At every minute, the rain so far equals the water stored, evaporated or passed downstream, to
  the liter.
- A house is reported flooded only if the reported level beside it exceeds its doorstep, and at the
  first minute that it does. Every such house is listed, once, in order of that minute.
- The tributaries' shares add up to the reported flow at the village, in every minute and at the
  peak, and none is negative. No minute's flow is higher than the peak.
- A trial's change in the peak is the difference between its two reports' peaks.
- A trial's report without the proposed dams is exactly what a rehearsal gives, wherever they are.

## What's only tested

- That the rain which is counted is what the gauges measured, and goes to the right tributary.
- The levels and flows themselves, which are compared with sums worked by hand and with a plain
  model. Also debris, how deep a house floods, and the order of those that flood in the same minute.
- That no house is reported dry while water further down stands above its doorstep, and that water
  which enters below a house never lifts the level there above its own. Both are tried at every
  meter of generated valleys.
- That a proposed dam which never holds water changes nothing, but for the debris that it catches.
- Finding each tributary's own peak, the coincidences, and whether a rehearsal ended too soon.
- That bad maps are refused and good ones aren't, and that the C interface passes all this on.

Each number's range is checked on every call. Indexes and overflow are checked at run time where
they aren't proved safe, and generated valleys with extreme numbers test that those checks hold.
