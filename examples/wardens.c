// A flood warden's program. It keeps the map of a made-up village, takes a storm as millimeters
// of rain in each hour, and asks the library where dams would help. If it's given no storm, it goes
// on to plan how the parish should spend its grant.
//
//     wardens [MM ...]
#include <inttypes.h>
#include <stdio.h>
#include <stdlib.h>

#include "valley.h"

#define COUNT(array) (sizeof(array) / sizeof *(array))

// The library reads these lists where they lie, since their capacity is 0.
#define LIST(array) {.data = (array), .size = COUNT(array), .capacity = 0}

enum { MOOR_BECK, MILL_SIKE, VILLAGE_BECK };  // Each is a stream, and also a tributary.

static const char *const tributary_names[] = {"Moor Beck", "Mill Sike", "Village Beck"};
static const char tributary_marks[] = "#o.";

static valley_Stream streams[] = {
  {.tributary = MOOR_BECK, .joins = {true, {VILLAGE_BECK, 0}}, .length_m = 7000,
   .top_mm = 190000, .foot_mm = 106000, .width_mm = 2500, .bank_mm = 900, .floodplain_m = 20,
   .roughness = 50, .floodplain_roughness = 100},
  {.tributary = MILL_SIKE, .joins = {true, {VILLAGE_BECK, 0}}, .length_m = 1200,
   .top_mm = 136000, .foot_mm = 106000, .width_mm = 1500, .bank_mm = 700, .floodplain_m = 8,
   .roughness = 45, .floodplain_roughness = 100},
  {.tributary = VILLAGE_BECK, .joins = {false}, .length_m = 800,
   .top_mm = 106000, .foot_mm = 100000, .width_mm = 3500, .bank_mm = 1000, .floodplain_m = 15,
   .roughness = 35, .floodplain_roughness = 80},
};

static valley_Hillside hillsides[] = {
  {.drains_to = {MOOR_BECK, 0}, .area_m2 = 2600000, .soil_mm = 120, .soak_um_per_hour = 25000,
   .runoff_minutes = 70, .seep_minutes = 6000, .debris_g_per_m3 = 2},
  {.drains_to = {MOOR_BECK, 1500}, .area_m2 = 900000, .soil_mm = 180, .soak_um_per_hour = 40000,
   .runoff_minutes = 60, .seep_minutes = 6000, .debris_g_per_m3 = 10},
  {.drains_to = {MILL_SIKE, 100}, .area_m2 = 1200000, .soil_mm = 90, .soak_um_per_hour = 15000,
   .runoff_minutes = 15, .seep_minutes = 4000, .debris_g_per_m3 = 3},
  {.drains_to = {VILLAGE_BECK, 150}, .area_m2 = 60000, .soil_mm = 0,
   .runoff_minutes = 8, .seep_minutes = 1},
};

static valley_Culvert culverts[] = {
  {.place = {VILLAGE_BECK, 500}, .diameter_mm = 1800, .road_mm = 2600, .spill_mm = 12000,
   .pond_m2 = 1200, .blocked_percent = 0, .chokes_at_kg = 600},
};

static const char *const house_names[] = {"Bridge Cottage", "The Forge", "The Black Bull",
                                          "The School", "Weir House"};

static valley_House houses[] = {
  {.beside = {VILLAGE_BECK, 490}, .doorstep_mm = 104150},
  {.beside = {VILLAGE_BECK, 450}, .doorstep_mm = 104450},
  {.beside = {VILLAGE_BECK, 420}, .doorstep_mm = 104850},
  {.beside = {VILLAGE_BECK, 200}, .doorstep_mm = 106500},
  {.beside = {VILLAGE_BECK, 700}, .doorstep_mm = 101900},
};

static const valley_Catchment catchment = {
  .streams = LIST(streams), .hillsides = LIST(hillsides), .culverts = LIST(culverts),
  .houses = LIST(houses), .village = {VILLAGE_BECK, 400},
};

// The parish's usual design.
static valley_Dam dam_at(int64_t stream, int64_t meters) {
  return (valley_Dam){.place = {stream, meters}, .gap_mm = 350, .crest_mm = 1500, .span_mm = 8000,
                      .leak_percent = 4, .pond_m2 = 3500};
}

// The gauge has a reading for each hour, and the water is followed for a day after the last.
static valley_Storm storm_at(valley_Gauge *gauge) {
  return (valley_Storm){.gauges = {gauge, 1, 0}, .minutes_per_reading = 60,
                        .minutes_after = 24 * 60, .wet_percent = 55, .evaporation_um_per_day = 1000};
}

static double cubic_meters_a_second(int64_t liters_a_minute) { return liters_a_minute / 60000.0; }

static void print_time(int64_t minute) {
  printf("%2" PRId64 ":%02" PRId64, minute / 60, minute % 60);
}

// Draws the flow at the village every 20 minutes, while it's over a fifth of the peak.
static void print_chart(const valley_Report *report) {
  const int64_t peak = report->peak.flow.liters, columns = 60;
  for (size_t minute = 0; minute < report->minutes.size; minute += 20) {
    const valley_Flow *flow = &report->minutes.data[minute].village;
    if (flow->liters * 5 <= peak) continue;

    printf("  ");
    print_time(minute);
    printf(" |");
    int64_t drawn = 0, liters = 0;
    for (size_t t = 0; t < flow->shares.size; t++) {
      liters += flow->shares.data[t];
      for (; drawn < liters * columns / peak; drawn++) putchar(tributary_marks[t]);
    }
    putchar('\n');
  }
}

static void print_peak(const valley_Report *report) {
  const valley_Flow *flow = &report->peak.flow;
  if (flow->liters == 0) {
    puts("  No water reaches the village.");
    return;
  }

  printf("  The peak is %.2f m3/s at ", cubic_meters_a_second(flow->liters));
  print_time(report->peak.minute);
  puts(".");
  for (size_t t = 0; t < flow->shares.size; t++) {
    printf("    %c %-12s gives %3.0f%% of it, and has its own peak at ", tributary_marks[t],
           tributary_names[t], 100.0 * flow->shares.data[t] / flow->liters);
    print_time(report->tributary_peaks.data[t].minute);
    puts(".");
  }
}

static void print_report(const valley_Report *report) {
  print_chart(report);
  print_peak(report);

  const valley_Minute *last = &report->minutes.data[report->minutes.size - 1];
  printf("  The culvert ends %" PRId64 "%% blocked.\n", last->culverts.data[0].blocked_percent);
  if (report->floods.size == 0) puts("  No house floods.");
  for (size_t i = 0; i < report->floods.size; i++) {
    const valley_Flood *flood = &report->floods.data[i];
    printf("  %s floods at ", house_names[flood->house]);
    print_time(flood->minute);
    printf(", up to %" PRId64 " mm deep.\n", flood->deepest_mm);
  }
  if (report->ended_too_soon) puts("  The rehearsal ended too soon, so worse may follow.");
}

static void print_balance(const valley_Balance *b) {
  printf("  %" PRId64 " liters of rain = %" PRId64 " stored + %" PRId64 " evaporated + %" PRId64
         " passed downstream.\n",
         b->rain, b->in_soil + b->on_hillsides + b->in_streams, b->evaporated, b->passed_downstream);
}

static void print_coincidences(valley_CoincidenceList coincidences) {
  for (size_t i = 0; i < coincidences.size; i++) {
    const valley_Coincidence *c = &coincidences.data[i];
    printf("  Warning: %s now meets the peak of %s, with %.2f m3/s in place of %.2f.\n",
           tributary_names[c->slowed], tributary_names[c->other],
           cubic_meters_a_second(c->liters_after), cubic_meters_a_second(c->liters_before));
  }
}

// Exits if the call stopped, as it does for a number that's out of range.
static void require_returned(valley_TryStatus status) {
  if (status == valley_RETURNED) return;
  fprintf(stderr, "wardens: %s\n", valley_stopped());
  exit(1);
}

static void refuse(valley_Text why) {
  fprintf(stderr, "wardens: %.*s\n", (int)why.size, why.data);
  valley_drop_Text(&why);
  exit(1);
}

static void rehearse(const valley_Storm *storm) {
  valley_Heap heap = {0};
  valley_ReportOrProblem result;
  require_returned(valley_try_rehearse(&heap, &catchment, storm, &result));
  if (result.kind == valley_ReportOrProblem_failed) refuse(valley_describe(&result.failed));

  puts("As the valley is today");
  print_report(&result.ok);
  print_balance(&result.ok.minutes.data[result.ok.minutes.size - 1].balance);
  valley_free_heap(&heap);  // This frees the report too.
}

// Tries three dams, 200 m apart, of which the first is at `top`.
static void try_dams_below(valley_Place top, const valley_Storm *storm) {
  valley_Dam dams[3];
  for (size_t i = 0; i < COUNT(dams); i++) dams[i] = dam_at(top.stream, top.meters + 200 * i);

  valley_Heap heap = {0};
  valley_TrialOrProblem result;
  valley_DamSlice proposed = {dams, COUNT(dams)};
  require_returned(valley_try_try_dams(&heap, &catchment, storm, proposed, &result));
  if (result.kind == valley_TrialOrProblem_failed) refuse(valley_describe(&result.failed));

  const valley_Trial *trial = &result.ok;
  printf("\nWith three dams on %s, the peak changes by %+.2f m3/s\n", tributary_names[top.stream],
         cubic_meters_a_second(trial->peak_change));
  print_report(&trial->after);
  for (size_t i = 0; i < trial->depths.size; i++) {
    int64_t deeper = trial->depths.data[i].after_mm - trial->depths.data[i].before_mm;
    if (deeper > 0) printf("  Warning: %s is %" PRId64 " mm worse off.\n", house_names[i], deeper);
  }
  print_coincidences(trial->coincidences);
  valley_free_heap(&heap);
}

// These are in the order of the lists in plan_for_the_grant.
static const char *const storm_names[] = {"short", "big", "long"};
static const char *const storm_rains[] = {"22 mm in an hour", "35 mm in an hour",
                                          "6 mm in each of six hours"};
static const char *const site_names[] = {
  "the middle dam on Moor Beck", "the dam on Mill Sike", "the dam by Weir House",
  "the dam at the head of Moor Beck", "the tall dam on Moor Beck"};

static void print_reason(const valley_Reason *reason) {
  switch (reason->kind) {
  case valley_Reason_overlaps:
    printf("it overlaps %s.\n", site_names[reason->overlaps]);
    break;
  case valley_Reason_leaves_worse_off:
    printf("%s would be %" PRId64 " mm worse off in the %s storm.\n",
           house_names[reason->leaves_worse_off.house], reason->leaves_worse_off.by_mm,
           storm_names[reason->leaves_worse_off.storm]);
    break;
  case valley_Reason_ends_too_soon:
    printf("we'd have to follow the %s storm for longer to judge it.\n",
           storm_names[reason->ends_too_soon]);
    break;
  case valley_Reason_lowers_no_harm:
    puts("it wouldn't lower the harm any further.");
    break;
  case valley_Reason_costs_too_much:
    printf("it costs more than is left, but would take %" PRId64 " more off the harm.\n",
           reason->costs_too_much);
    break;
  }
}

static void print_effect(const valley_Effect *effect) {
  bool is_any_wet = false;
  for (size_t i = 0; i < effect->depths.size; i++) {
    valley_Depths depths = effect->depths.data[i];
    if (depths.before_mm == 0) continue;  // A plan never floods a house that's dry today.

    is_any_wet = true;
    printf("  %s has %" PRId64 " mm over its doorstep today, and ", house_names[i], depths.before_mm);
    if (depths.after_mm == 0) puts("would stay dry.");
    else printf("would have %" PRId64 " mm.\n", depths.after_mm);
  }
  if (!is_any_wet) puts("  Every house stays dry, as it does today.");
  printf("  The peak at the village changes by %+.2f m3/s.\n",
         cubic_meters_a_second(effect->peak_change));
  print_coincidences(effect->coincidences);
}

static void print_plan(const valley_Plan *plan) {
  printf("  The storms' harm scores %" PRId64 " today. It's higher for each house that floods,\n"
         "  for deeper water and for likelier storms.\n", plan->harm_today);

  puts(plan->stages.size > 0 ? "\nBuild in this order. No house is worse off than today at any stage."
                             : "\nBuild nothing.");
  for (size_t i = 0; i < plan->stages.size; i++) {
    const valley_Stage *stage = &plan->stages.data[i];
    printf("  %zu. With %s, %" PRId64 " pounds are spent and the harm is %" PRId64 ".\n", i + 1,
           site_names[stage->site], stage->spent, stage->harm_left);
  }

  if (plan->passed_over.size > 0) puts("\nLeft out");
  for (size_t i = 0; i < plan->passed_over.size; i++) {
    printf("  Not %s, since ", site_names[plan->passed_over.data[i].site]);
    print_reason(&plan->passed_over.data[i].reason);
  }

  for (size_t i = 0; i < plan->effects.size; i++) {
    printf("\nOnce it's all built, in the %s storm (%s)\n", storm_names[i], storm_rains[i]);
    print_effect(&plan->effects.data[i]);
  }
  puts("\nNot every mix of sites was tried, so some other may do better.");
}

static void plan_for_the_grant(int64_t pounds) {
  int64_t short_rain[] = {22000}, big_rain[] = {35000};
  int64_t long_rain[] = {6000, 6000, 6000, 6000, 6000, 6000};
  valley_Gauge gauges[] = {{LIST(short_rain)}, {LIST(big_rain)}, {LIST(long_rain)}};
  valley_Threat threats[] = {{.storm = storm_at(&gauges[0]), .weight = 10},
                             {.storm = storm_at(&gauges[1]), .weight = 2},
                             {.storm = storm_at(&gauges[2]), .weight = 5}};

  valley_Dam middle[] = {dam_at(MOOR_BECK, 3000)}, mill[] = {dam_at(MILL_SIKE, 900)};
  valley_Dam weir[] = {dam_at(VILLAGE_BECK, 710)}, head[] = {dam_at(MOOR_BECK, 1000)};
  valley_Dam tall[] = {{.place = {MOOR_BECK, 3000}, .gap_mm = 350, .crest_mm = 2200,
                        .span_mm = 15000, .leak_percent = 4, .pond_m2 = 8000}};
  valley_Site sites[] = {{.dams = LIST(middle), .cost = 1000}, {.dams = LIST(mill), .cost = 300},
                         {.dams = LIST(weir), .cost = 100}, {.dams = LIST(head), .cost = 1000},
                         {.dams = LIST(tall), .cost = 5000}};

  printf("\nA plan for a grant of %" PRId64 " pounds\n", pounds);
  fflush(stdout);  // It takes some seconds.

  valley_Heap heap = {0};
  valley_PlanOrPlanProblem result;
  require_returned(valley_try_plan_dams(&heap, &catchment,
                                        (valley_ThreatSlice){threats, COUNT(threats)},
                                        (valley_SiteSlice){sites, COUNT(sites)}, pounds, &result));
  if (result.kind == valley_PlanOrPlanProblem_failed) {
    refuse(valley_describe_plan_problem(&result.failed));
  }

  print_plan(&result.ok);
  valley_free_heap(&heap);
}

static int64_t micrometers_in(const char *millimeters) {
  char *end;
  double depth = strtod(millimeters, &end);
  if (end == millimeters || *end != '\0' || !(depth >= 0 && depth <= 1000)) {
    fprintf(stderr, "wardens: \"%s\" isn't a depth of rain from 0 to 1000 mm\n", millimeters);
    exit(2);
  }
  return (int64_t)(depth * 1000 + 0.5);
}

int main(int argc, char **argv) {
  size_t hours = argc > 1 ? (size_t)argc - 1 : 1;
  int64_t readings[hours];
  for (size_t i = 0; i < hours; i++) readings[i] = micrometers_in(argc > 1 ? argv[i + 1] : "22");

  valley_Gauge gauge = {.readings_um = LIST(readings)};
  valley_Storm storm = storm_at(&gauge);
  rehearse(&storm);
  try_dams_below((valley_Place){MILL_SIKE, 500}, &storm);
  try_dams_below((valley_Place){MOOR_BECK, 3000}, &storm);
  if (argc == 1) plan_for_the_grant(2300);
}
