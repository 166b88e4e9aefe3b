// Tests the library as a C program sees it.
#include <string.h>

#include "expect.h"
#include "valley.h"

// One beck below a square kilometer of bare hill, in eight hours of rain that come to a cubic
// meter a second. The lists point into the struct, so it's filled in where it lies.
typedef struct {
  valley_Stream stream;
  valley_Hillside hillside;
  valley_Catchment catchment;
  int64_t reading;
  valley_Gauge gauge;
  valley_Storm storm;
} Scene;

static void set_up(Scene *s) {
  s->stream = (valley_Stream){.length_m = 1000, .top_mm = 10000, .foot_mm = 0, .width_mm = 2000,
                              .bank_mm = 1000, .floodplain_m = 18, .roughness = 40,
                              .floodplain_roughness = 100};
  s->hillside = (valley_Hillside){.area_m2 = 1000000, .runoff_minutes = 20, .seep_minutes = 2000};
  s->catchment = (valley_Catchment){.streams = {&s->stream, 1, 0},
                                    .hillsides = {&s->hillside, 1, 0},
                                    .village = {.stream = 0, .meters = 1000}};
  s->reading = 8 * 3600;
  s->gauge = (valley_Gauge){.readings_um = {&s->reading, 1, 0}};
  s->storm = (valley_Storm){.gauges = {&s->gauge, 1, 0}, .minutes_per_reading = 480,
                            .minutes_after = 120};
}

static void test_every_liter_is_accounted_for(void) {
  Scene s;
  set_up(&s);
  valley_ReportOrProblem result = valley_rehearse(&s.catchment, &s.storm);
  EXPECT(result.kind == valley_ReportOrProblem_ok);

  valley_MinuteList minutes = result.ok.minutes;
  EXPECT(minutes.size == 600);
  EXPECT(minutes.data[479].village.liters == 60000);
  EXPECT(minutes.data[599].balance.rain == 28800000);
  for (size_t i = 0; i < minutes.size; i++) {
    valley_Balance b = minutes.data[i].balance;
    EXPECT(b.rain == b.in_soil + b.on_hillsides + b.in_streams + b.evaporated + b.passed_downstream);
    EXPECT(minutes.data[i].village.shares.size == 1);
    EXPECT(minutes.data[i].village.shares.data[0] == minutes.data[i].village.liters);
  }
  valley_drop_Report(&result.ok);
}

static void test_a_bad_map_is_described(void) {
  Scene s;
  set_up(&s);
  s.stream.foot_mm = 20000;
  valley_ReportOrProblem result = valley_rehearse(&s.catchment, &s.storm);
  EXPECT(result.kind == valley_ReportOrProblem_failed);
  EXPECT(result.failed.kind == valley_Problem_stream_does_not_fall);

  const char *expected = "stream 0 doesn't fall from its top to its foot";
  valley_Text text = valley_describe(&result.failed);
  EXPECT(text.size == strlen(expected) && memcmp(text.data, expected, text.size) == 0);
  valley_drop_Text(&text);
}

static void test_overlapping_dams_are_both_named(void) {
  Scene s;
  set_up(&s);
  valley_Dam dam = {.gap_mm = 200, .crest_mm = 1000, .span_mm = 5000, .pond_m2 = 4000};
  valley_Dam dams[] = {dam, dam, dam};
  dams[0].place.meters = 900;
  dams[1].place.meters = 501;
  dams[2].place.meters = 500;
  valley_TrialOrProblem result = valley_try_dams(&s.catchment, &s.storm, (valley_DamSlice){dams, 3});
  EXPECT(result.kind == valley_TrialOrProblem_failed);
  EXPECT(result.failed.kind == valley_Problem_dams_overlap);
  EXPECT(result.failed.dams_overlap.item0 == 1 && result.failed.dams_overlap.item1 == 2);
}

static void test_culverts_at_one_place_are_both_named(void) {
  Scene s;
  set_up(&s);
  valley_Culvert culvert = {.diameter_mm = 1000, .road_mm = 2000, .spill_mm = 10000, .pond_m2 = 500,
                            .chokes_at_kg = 100};
  valley_Culvert culverts[] = {culvert, culvert, culvert};
  culverts[0].place.meters = 2;
  culverts[1].place.meters = 1;
  s.catchment.culverts = (valley_CulvertList){culverts, 3, 0};
  valley_ReportOrProblem result = valley_rehearse(&s.catchment, &s.storm);
  EXPECT(result.kind == valley_ReportOrProblem_failed);
  EXPECT(result.failed.kind == valley_Problem_culverts_at_one_place);
  EXPECT(result.failed.culverts_at_one_place.item0 == 1);
  EXPECT(result.failed.culverts_at_one_place.item1 == 2);
}

static void test_a_trial_says_that_a_house_is_worse_off(void) {
  Scene s;
  set_up(&s);
  valley_House house = {.beside = {0, 500}, .doorstep_mm = 5500};
  s.catchment.houses = (valley_HouseList){&house, 1, 0};
  valley_Dam dam = {.place = {0, 500}, .gap_mm = 200, .crest_mm = 1000, .span_mm = 5000,
                    .pond_m2 = 4000};
  valley_TrialOrProblem result = valley_try_dams(&s.catchment, &s.storm, (valley_DamSlice){&dam, 1});
  EXPECT(result.kind == valley_TrialOrProblem_ok && result.ok.is_any_worse_off);
  EXPECT(result.ok.depths.size == 1 && result.ok.depths.data[0].before_mm == 0);
  EXPECT(result.ok.depths.data[0].after_mm == result.ok.after.floods.data[0].deepest_mm);
  valley_drop_Trial(&result.ok);
}

static void test_a_culvert_is_cleared_and_a_stray_clearing_is_named(void) {
  Scene s;
  set_up(&s);
  valley_Culvert culvert = {.place = {0, 500}, .diameter_mm = 1000, .road_mm = 2000,
                            .spill_mm = 10000, .pond_m2 = 500, .blocked_percent = 60,
                            .chokes_at_kg = 100};
  s.catchment.culverts = (valley_CulvertList){&culvert, 1, 0};
  valley_Clearing rota[] = {{.culvert = 0, .minute = INT64_MAX}, {.culvert = 0, .minute = 120}};
  s.storm.clearings = (valley_ClearingList){rota, 2, 0};
  valley_ReportOrProblem result = valley_rehearse(&s.catchment, &s.storm);
  EXPECT(result.kind == valley_ReportOrProblem_ok);
  EXPECT(result.ok.minutes.data[119].culverts.data[0].blocked_percent == 60);
  EXPECT(result.ok.minutes.data[120].culverts.data[0].blocked_percent == 0);
  valley_drop_Report(&result.ok);

  rota[1].culvert = 1;
  result = valley_rehearse(&s.catchment, &s.storm);
  EXPECT(result.kind == valley_ReportOrProblem_failed);
  EXPECT(result.failed.kind == valley_Problem_clearing_has_no_culvert);
  EXPECT(result.failed.clearing_has_no_culvert == 1);

  rota[1] = (valley_Clearing){.culvert = 0, .minute = -1};
  valley_Heap heap = {0};
  EXPECT(valley_try_rehearse(&heap, &s.catchment, &s.storm, &result) == valley_PANICKED);
  valley_free_heap(&heap);
}

static void test_a_refused_plan_names_the_site_and_its_problem(void) {
  Scene s;
  set_up(&s);
  valley_Dam near = {.place = {0, 500}, .crest_mm = 1000, .span_mm = 5000, .pond_m2 = 4000};
  valley_Dam far = near;
  far.place.meters = 1001;
  valley_Site sites[] = {{.dams = {&near, 1, 0}, .cost = 1}, {.dams = {&far, 1, 0}, .cost = 1}};
  valley_Threat threat = {.storm = s.storm, .weight = 1};
  valley_PlanOrPlanProblem result =
    valley_plan_dams(&s.catchment, (valley_ThreatSlice){&threat, 1}, (valley_SiteSlice){sites, 2}, 0);
  EXPECT(result.kind == valley_PlanOrPlanProblem_failed);
  EXPECT(result.failed.kind == valley_PlanProblem_in_site && result.failed.in_site.item0 == 1);
  EXPECT(result.failed.in_site.item1.kind == valley_Problem_dam_off_map);

  const char *expected = "with site 1, dam 0 isn't on any stream";
  valley_Text text = valley_describe_plan_problem(&result.failed);
  EXPECT(text.size == strlen(expected) && memcmp(text.data, expected, text.size) == 0);
  valley_drop_Text(&text);
}

static valley_TryStatus status_of_plan(int64_t weight, int64_t cost, int64_t budget) {
  Scene s;
  set_up(&s);
  valley_Dam dam = {.place = {0, 500}, .crest_mm = 1000, .span_mm = 5000, .pond_m2 = 4000};
  valley_Site site = {.dams = {&dam, 1, 0}, .cost = cost};
  valley_Threat threat = {.storm = s.storm, .weight = weight};
  valley_Heap heap = {0};
  valley_PlanOrPlanProblem result;
  valley_TryStatus status = valley_try_plan_dams(
    &heap, &s.catchment, (valley_ThreatSlice){&threat, 1}, (valley_SiteSlice){&site, 1}, budget,
    &result);
  valley_free_heap(&heap);
  return status;
}

static void test_weights_costs_and_budgets_have_their_ranges(void) {
  EXPECT(status_of_plan(1, 1, 0) == valley_RETURNED);
  EXPECT(status_of_plan(1000, INT64_MAX, INT64_MAX) == valley_RETURNED);
  EXPECT(status_of_plan(0, 1, 0) == valley_PANICKED && status_of_plan(1001, 1, 0) == valley_PANICKED);
  EXPECT(status_of_plan(1, 0, 0) == valley_PANICKED && status_of_plan(1, 1, -1) == valley_PANICKED);
}

static void test_problems_keep_their_numbers(void) {
  EXPECT(valley_Problem_stream_has_no_length == 0 && valley_Problem_dam_span_too_short == 10);
  EXPECT(valley_Problem_too_much_rain == 18 && valley_Problem_dams_overlap == 19);
  EXPECT(valley_Problem_clearing_has_no_culvert == 20);
  EXPECT(valley_Problem_culverts_at_one_place == 21);
}

static void test_a_number_out_of_range_stops_only_the_call(void) {
  Scene s;
  set_up(&s);
  s.reading = -1;
  valley_Heap heap = {0};
  valley_ReportOrProblem result;
  EXPECT(valley_try_rehearse(&heap, &s.catchment, &s.storm, &result) == valley_PANICKED);
  EXPECT(strstr(valley_stopped(), "isn't a valid Micrometers"));
  valley_free_heap(&heap);
}

static void test_a_storm_too_long_for_the_heap_stops_only_the_call(void) {
  Scene s;
  set_up(&s);
  s.storm.minutes_after = 525600;
  valley_Heap heap = {.limit = 1 << 20};
  valley_ReportOrProblem result;
  EXPECT(valley_try_rehearse(&heap, &s.catchment, &s.storm, &result) == valley_OUT_OF_MEMORY);
  valley_free_heap(&heap);
}

int main(void) {
  test_every_liter_is_accounted_for();
  test_a_bad_map_is_described();
  test_overlapping_dams_are_both_named();
  test_culverts_at_one_place_are_both_named();
  test_a_trial_says_that_a_house_is_worse_off();
  test_a_culvert_is_cleared_and_a_stray_clearing_is_named();
  test_a_refused_plan_names_the_site_and_its_problem();
  test_weights_costs_and_budgets_have_their_ranges();
  test_problems_keep_their_numbers();
  test_a_number_out_of_range_stops_only_the_call();
  test_a_storm_too_long_for_the_heap_stops_only_the_call();
}
