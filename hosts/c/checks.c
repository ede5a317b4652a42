// Tests the built library through its C header.
#include "collar.h"

#include <math.h>
#include <stdio.h>
#include <stdlib.h>
#include <time.h>

#define CHECK(condition) \
  do { \
    if (!(condition)) { \
      fprintf(stderr, "%s:%d: failed: %s\n", __FILE__, __LINE__, #condition); \
      exit(1); \
    } \
  } while (0)

static collar_Watch watch_over(const collar_Corner *corners, size_t count) {
  collar_Outline outline = {.corners = {corners, count}};
  collar_WatchOrBadZone made = collar_Watch_new((collar_OutlineSlice){&outline, 1});
  CHECK(made.kind == collar_WatchOrBadZone_ok);
  return made.ok;
}

static collar_ReportOrBadFix offer(collar_Watch *watch, int64_t minute, double lat, double lon) {
  collar_Fix fix = {.time_ms = minute * 60000, .latitude = lat, .longitude = lon, .error = 10};
  return collar_Watch_observe(watch, &fix);
}

static collar_Report observe(collar_Watch *watch, int64_t minute, double lat, double lon) {
  collar_ReportOrBadFix outcome = offer(watch, minute, lat, lon);
  CHECK(outcome.kind == collar_ReportOrBadFix_ok);
  return outcome.ok;
}

static collar_Report observe_still(collar_Watch *watch, int64_t minute) {
  collar_ReportOrBadFix outcome = collar_Watch_observe_still(watch, minute * 60000);
  CHECK(outcome.kind == collar_ReportOrBadFix_ok);
  return outcome.ok;
}

static const collar_Corner wrangel[] = {{71, 179.9}, {71, -179.9}, {71.1, -179.9}, {71.1, 179.9}};

static void a_walk_over_the_date_line_enters_and_leaves_once(void) {
  collar_Watch watch = watch_over(wrangel, 4);
  const collar_Change expected[] = {
    [2] = collar_Change_found_outside, [7] = collar_Change_entered, [27] = collar_Change_left,
    [39] = collar_Change_nothing,
  };

  for (int step = 0; step < 40; step++) {
    collar_Report report = observe(&watch, step * 10, 71.05, remainder(179.855 + step * 0.01, 360));
    CHECK(report.changes == (expected[step] != collar_Change_nothing));
    CHECK(collar_Watch_status(&watch, 0).value.change == expected[step]);
    if (step < 2) CHECK(report.forecast.kind == collar_Forecast_too_sparse);
    if (step == 2) {
      // The fence is two and a half steps away.
      CHECK(report.forecast.kind == collar_Forecast_arrival);
      CHECK(fabs(report.forecast.arrival.seconds - 1500) < 1);
      CHECK(report.nearest.is_some && fabs(report.nearest.value.meters - 902.7) < 1);
    }
  }

  CHECK(!collar_Watch_status(&watch, 1).is_some);
  collar_drop_Watch(&watch);
}

// Firmware radios a change by its number, so the old ones have to keep theirs.
_Static_assert(collar_Change_found_outside == 4 && collar_Change_passed_through == 5, "renumbered");
_Static_assert(collar_Change_approaching == 6 && collar_Change_called_off == 7, "renumbered");

_Static_assert(collar_BadFix_stale == 3 && collar_BadFix_no_fix == 4, "renumbered");

static void check_refused(collar_ReportOrBadFix outcome, collar_BadFix reason) {
  CHECK(outcome.kind == collar_ReportOrBadFix_failed && outcome.failed == reason);
}

static collar_NothingOrBadGuard keep_out(collar_Watch *watch, int64_t zone, int64_t notice) {
  collar_GuardOrNone guard = {true, {collar_GuardKind_keep_out, notice}};
  return collar_Watch_set_guard(watch, zone, guard);
}

static void check_guard_refused(collar_NothingOrBadGuard outcome, collar_BadGuard reason) {
  CHECK(outcome.kind == collar_NothingOrBadGuard_failed && outcome.failed == reason);
}

static void bad_input_is_refused_and_does_not_abort(void) {
  collar_Corner broken[] = {{71, 23}, {NAN, 23}, {71, 24}};
  collar_Outline outlines[] = {{.corners = {wrangel, 4}}, {.corners = {broken, 3}}};
  collar_WatchOrBadZone made = collar_Watch_new((collar_OutlineSlice){outlines, 2});
  CHECK(made.kind == collar_WatchOrBadZone_failed);
  CHECK(made.failed.zone == 1 && made.failed.flaw == collar_Flaw_off_globe);

  collar_Watch watch = watch_over(wrangel, 4);
  check_refused(collar_Watch_observe_still(&watch, 0), collar_BadFix_no_fix);
  check_refused(collar_Watch_observe_still(&watch, INT64_MAX), collar_BadFix_bad_time);
  observe(&watch, 0, 71, 23);
  check_refused(collar_Watch_observe_still(&watch, 0), collar_BadFix_stale);
  check_refused(offer(&watch, 0, 71, 23), collar_BadFix_stale);
  check_refused(offer(&watch, 1, 71, INFINITY), collar_BadFix_bad_position);
  check_refused(collar_Watch_observe(&watch, &(collar_Fix){.error = NAN}), collar_BadFix_bad_error);
  check_refused(collar_Watch_observe(&watch, &(collar_Fix){.time_ms = INT64_MAX}),
                collar_BadFix_bad_time);
  check_guard_refused(keep_out(&watch, 0, collar_shortest_notice - 1), collar_BadGuard_bad_notice);
  check_guard_refused(keep_out(&watch, 0, INT64_MAX), collar_BadGuard_bad_notice);
  check_guard_refused(keep_out(&watch, -1, 1800), collar_BadGuard_unknown_zone);
  collar_drop_Watch(&watch);
}

static double seconds_since(clock_t start) { return (double)(clock() - start) / CLOCKS_PER_SEC; }

// The animal walks over the pole, through a ragged zone of far more corners than a herder draws.
static void a_huge_zone_around_the_pole_works(void) {
  enum { corner_count = 20000, fix_count = 2000 };
  static collar_Corner corners[corner_count];
  for (int i = 0; i < corner_count; i++) {
    corners[i] = (collar_Corner){89.5 + 0.001 * sin(i * 0.1), i * 360.0 / corner_count};
  }

  clock_t start = clock();
  collar_Watch watch = watch_over(corners, corner_count);
  printf("%d corners: %.2f s to load, ", corner_count, seconds_since(start));

  start = clock();
  int64_t changes = 0;
  for (int step = 0; step < fix_count; step++) {
    double past_pole = 2.0 * step / fix_count - 1;
    changes += observe(&watch, step, 90 - fabs(past_pole), past_pole < 0 ? 30 : -150).changes;
    if (past_pole == 0) {
      CHECK(collar_Watch_status(&watch, 0).value.presence == collar_Presence_inside);
    }
  }

  printf("%.2f ms a fix\n", 1000 * seconds_since(start) / fix_count);
  CHECK(changes == 3);  // It was found outside, entered and left.
  collar_drop_Watch(&watch);
}

// A fix a second, with the longest notice, is the most that a guard could be asked to remember.
static void a_slow_walk_is_warned_of_a_day_ahead(void) {
  collar_Watch watch = watch_over(wrangel, 4);
  CHECK(keep_out(&watch, 0, collar_longest_notice).kind == collar_NothingOrBadGuard_ok);
  int warnings = 0;
  for (int64_t left = 100000; left > 0; left--) {
    collar_Fix fix = {.time_ms = -1000 * left, .latitude = 71 - left * 0.5 / 111195.08,
                      .longitude = 180, .error = 10};
    CHECK(collar_Watch_observe(&watch, &fix).kind == collar_ReportOrBadFix_ok);
    collar_Status status = collar_Watch_status(&watch, 0).value;
    warnings += status.change == collar_Change_approaching;
    if (left > 86400 || left < 86000) CHECK(status.is_warned == (left < 86000));
  }

  CHECK(warnings == 1);
  collar_drop_Watch(&watch);
}

// The zone is a ragged moat around the pole, 60 m wide, and the animal keeps crossing it. Each of
// those fixes has to be compared with the bank.
static void a_huge_corridor_works(void) {
  enum { side_count = 10000, passage_count = 100 };
  static collar_Corner corners[2 * side_count];
  for (int i = 0; i < side_count; i++) {
    corners[i] = (collar_Corner){89.5 + 0.001 * sin(i * 0.1), i * 359.0 / side_count};
    corners[2 * side_count - 1 - i] = corners[i];
    corners[i].latitude += 60 / 111195.08;
  }

  collar_Watch watch = watch_over(corners, 2 * side_count);
  clock_t start = clock();
  for (int step = 0; step < 3 * (passage_count + 1); step++) {
    observe(&watch, step * 10, step / 3 % 2 == 0 ? 89.49 : 89.51, 180);
    bool is_passage = collar_Watch_status(&watch, 0).value.change == collar_Change_passed_through;
    CHECK(is_passage == (step > 2 && step % 3 == 2));
  }

  printf("%.2f ms a fix that's across\n", 1000 * seconds_since(start) / (3 * passage_count));

  // One more fix is across, and so is each of its stills.
  enum { still_count = 300, last_minute = 30 * (passage_count + 1) };
  observe(&watch, last_minute, 89.51, 180);
  start = clock();
  for (int step = 1; step <= still_count; step++) {
    collar_Report report = observe_still(&watch, last_minute + step);
    CHECK(report.changes == 0 && report.is_checking);
  }

  printf("%.2f ms a still that's across\n", 1000 * seconds_since(start) / still_count);
  collar_drop_Watch(&watch);
}

static void a_year_of_stills_is_all_rest(void) {
  collar_Watch watch = watch_over(wrangel, 4);
  for (int minute = -3; minute < 0; minute++) observe(&watch, minute, 71.05, 180);
  for (int minute = 0; minute < 365 * 24 * 60; minute++) {
    collar_Report report = observe_still(&watch, minute);
    CHECK(report.forecast.kind == collar_Forecast_resting);
    CHECK(report.changes == 0 && !report.is_checking);
  }

  CHECK(collar_Watch_status(&watch, 0).value.presence == collar_Presence_inside);
  collar_drop_Watch(&watch);
}

int main(void) {
  a_walk_over_the_date_line_enters_and_leaves_once();
  bad_input_is_refused_and_does_not_abort();
  a_huge_zone_around_the_pole_works();
  a_slow_walk_is_warned_of_a_day_ahead();
  a_huge_corridor_works();
  a_year_of_stills_is_all_rest();
  return 0;
}
