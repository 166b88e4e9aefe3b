// Rehearses a storm on a catchment far bigger than a village's, and checks the rules on what C
// receives. It has 100 km of streams, 20 tributaries, 200 dams, 50 culverts and 1,000 houses.
// It then plans for that storm, with all of the dams as one site. Last, it rehearses the storm with
// a year's rota, in which each culvert is cleared once a day.
//
//     large DAYS
#include <stdlib.h>

#include "expect.h"
#include "valley.h"

enum { STREAMS = 100, TRIBUTARIES = 20, DAMS = 200, CULVERTS = 50, HOUSES = 1000, HOURS = 12 };

static valley_Stream streams[STREAMS];
static valley_Hillside hillsides[STREAMS];
static valley_Dam dams[DAMS];
static valley_Culvert culverts[CULVERTS];
static valley_House houses[HOUSES];

// Each stream is a kilometer long, and has two more flowing into its top.
static valley_Catchment branching_catchment(void) {
  for (int i = 0; i < STREAMS; i++) {
    int below = (i - 1) / 2;
    int64_t foot = i == 0 ? 0 : streams[below].top_mm;
    streams[i] = (valley_Stream){
      .tributary = i % TRIBUTARIES, .joins = {i > 0, {i > 0 ? below : 0, 0}}, .length_m = 1000,
      .top_mm = foot + 8000, .foot_mm = foot, .width_mm = 1000 + 12000 / (i + 1), .bank_mm = 900,
      .floodplain_m = 30, .roughness = 40, .floodplain_roughness = 90};
    hillsides[i] = (valley_Hillside){
      .drains_to = {i, 0}, .area_m2 = 700000 + i, .soil_mm = 150, .soak_um_per_hour = 20000,
      .runoff_minutes = 20 + i, .seep_minutes = 4000, .debris_g_per_m3 = 5};
  }
  for (int i = 0; i < DAMS; i++) {
    dams[i] = (valley_Dam){.place = {STREAMS - 1 - i / 4, 150 + 200 * (i % 4)}, .gap_mm = 250,
                           .crest_mm = 1200, .span_mm = 6000, .leak_percent = 5, .pond_m2 = 900};
  }
  for (int i = 0; i < CULVERTS; i++) {
    culverts[i] = (valley_Culvert){.place = {i, 850}, .diameter_mm = 1500, .road_mm = 2200,
                                   .spill_mm = 20000, .pond_m2 = 2000, .chokes_at_kg = 500};
  }
  for (int i = 0; i < HOUSES; i++) {
    int stream = i % STREAMS, meters = i / STREAMS * 100 + 40;
    houses[i] = (valley_House){{stream, meters}, streams[stream].top_mm - meters * 8 + 700 + i};
  }
  return (valley_Catchment){.streams = {streams, STREAMS, 0}, .hillsides = {hillsides, STREAMS, 0},
                            .dams = {dams, DAMS, 0}, .culverts = {culverts, CULVERTS, 0},
                            .houses = {houses, HOUSES, 0}, .village = {0, 500}};
}

static void check(const valley_Report *report) {
  bool is_wet[HOUSES] = {false};
  size_t wet = 0;
  for (size_t i = 0; i < report->minutes.size; i++) {
    const valley_Minute *minute = &report->minutes.data[i];
    valley_Balance b = minute->balance;
    EXPECT(b.rain == b.in_soil + b.on_hillsides + b.in_streams + b.evaporated + b.passed_downstream);

    int64_t shared = 0;
    for (size_t t = 0; t < TRIBUTARIES; t++) shared += minute->village.shares.data[t];
    EXPECT(shared == minute->village.liters && shared <= report->peak.flow.liters);

    for (size_t house = 0; house < HOUSES; house++) {
      if (is_wet[house] || minute->house_levels_mm.data[house] <= houses[house].doorstep_mm) continue;
      is_wet[house] = true;
      EXPECT(wet < report->floods.size && report->floods.data[wet++].minute == (int64_t)i);
    }
  }
  EXPECT(wet == report->floods.size && 0 < wet && wet < HOUSES);
  for (size_t i = 0; i < wet; i++) EXPECT(is_wet[report->floods.data[i].house]);
}

// The site leaves some house worse off, and the rehearsal with its dams says which and by how much.
static void check_plan(valley_Catchment catchment, valley_Storm storm, const valley_Report *dammed) {
  valley_Site site = {.dams = catchment.dams, .cost = 1};
  valley_Threat threat = {.storm = storm, .weight = 1000};
  catchment.dams.size = 0;
  valley_PlanOrPlanProblem result =
    valley_plan_dams(&catchment, (valley_ThreatSlice){&threat, 1}, (valley_SiteSlice){&site, 1}, 1);
  EXPECT(result.kind == valley_PlanOrPlanProblem_ok && result.ok.passed_over.size == 1);

  int64_t deeper[HOUSES] = {0}, harm = 0;
  for (size_t i = 0; i < dammed->floods.size; i++) {
    deeper[dammed->floods.data[i].house] = dammed->floods.data[i].deepest_mm;
  }
  for (size_t house = 0; house < HOUSES; house++) {
    int64_t today = result.ok.effects.data[0].depths.data[house].before_mm;
    deeper[house] -= today;
    if (today > 0) harm += (today + 300) * 1000;
  }
  EXPECT(result.ok.harm_today == harm);

  valley_Reason reason = result.ok.passed_over.data[0].reason;
  EXPECT(reason.kind == valley_Reason_leaves_worse_off);
  valley_WorseOff worse = reason.leaves_worse_off;
  EXPECT(worse.by_mm > 0 && worse.by_mm == deeper[worse.house]);
  for (int64_t house = 0; house < worse.house; house++) EXPECT(deeper[house] <= 0);
  valley_drop_Plan(&result.ok);
}

// The first clearing is in the seventh hour, and they follow each other every 20 minutes.
static void check_rota(valley_Catchment catchment, valley_Storm storm, const valley_Report *left) {
  enum { VISITS = 365 * CULVERTS, FIRST = 6 * 60 };
  static valley_Clearing rota[VISITS];
  for (int i = 0; i < VISITS; i++) {
    int culvert = i % CULVERTS, day = i / CULVERTS;
    rota[i] = (valley_Clearing){.culvert = culvert, .minute = FIRST + day * 24 * 60 + culvert * 20};
  }
  storm.clearings = (valley_ClearingList){rota, VISITS, 0};
  valley_ReportOrProblem result = valley_rehearse(&catchment, &storm);
  EXPECT(result.kind == valley_ReportOrProblem_ok);
  check(&result.ok);

  const valley_Minute *minutes = result.ok.minutes.data;
  for (int i = 0; i < FIRST; i++) {
    EXPECT(minutes[i].village.liters == left->minutes.data[i].village.liters);
  }
  valley_Clearing last = rota[CULVERTS - 1];
  EXPECT(minutes[last.minute - 1].culverts.data[last.culvert].blocked_percent > 0);
  EXPECT(minutes[last.minute].culverts.data[last.culvert].blocked_percent == 0);
  valley_drop_Report(&result.ok);
}

int main(int argc, char **argv) {
  EXPECT(argc == 2);
  int64_t readings[HOURS] = {1000, 2000, 4000, 6000, 9000, 14000, 9000, 6000, 4000, 2000, 1000, 0};
  valley_Gauge gauge = {{readings, HOURS, 0}};
  valley_Storm storm = {.gauges = {&gauge, 1, 0}, .minutes_per_reading = 60,
                        .minutes_after = (atoi(argv[1]) * 24 - HOURS) * 60, .wet_percent = 50,
                        .evaporation_um_per_day = 1500};
  valley_Catchment catchment = branching_catchment();
  valley_ReportOrProblem result = valley_rehearse(&catchment, &storm);
  EXPECT(result.kind == valley_ReportOrProblem_ok);
  check(&result.ok);
  check_plan(catchment, storm, &result.ok);
  check_rota(catchment, storm, &result.ok);
  valley_drop_Report(&result.ok);
}
