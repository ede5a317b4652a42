// Tests that the herder is told of a crossing, promptly and once, whatever goes wrong with the
// receiver on the way. Each trial draws a walk off the range and a mishap, and is run with a guard
// and without one.
#include "firmware.h"

#include <math.h>
#include <stdio.h>

enum { minute = 60, hour = 3600, trials = 3000 };

static const double meters_per_degree = 111195.08;

typedef enum {
  dates_shifted,    // For a spell, every date is off by the same amount.
  dates_scattered,  // For a spell, each date is off by its own amount.
  dates_frozen,     // For a spell, the date doesn't change.
  clock_reset,      // The dates are off by the same amount from then on.
  vague_fixes,      // From then on, only every second, third or fourth fix is sharp.
  mishap_count,
} Mishap;

static struct {
  int sets_off;  // The animal then walks north, from 1 km inside the range to `stops_at` beyond it.
  double stops_at;
  Mishap mishap;
  int begins, ends;
  int64_t shift_ms;
  int sharp_every;
  double vague_error;
  bool is_guarded;
  int now, fixes, reports, reported_at;
} trial;

static double uniform(double low, double high) {
  static uint64_t state = 1;
  state = state * 6364136223846793005u + 1442695040888963407u;
  return low + (high - low) * ((double)(state >> 11) + 0.5) / 0x1p53;
}

// It's from a second to thirty years, either way.
static int64_t wild_shift_ms(void) {
  double size = pow(10, uniform(3, 12));
  return (int64_t)copysign(size, uniform(-1, 1));
}

static double meters_beyond(void) {
  return fmin(fmax(trial.now - trial.sets_off, 0) - 1000, trial.stops_at);
}

// A vague fix is anywhere within its error. One on the wrong side would rightly start the count
// over, so this stays on the animal's side.
static void blur(collar_Fix *fix) {
  double meters = meters_beyond() + trial.vague_error * uniform(-1, 1);
  fix->latitude = copysign(meters, meters_beyond()) / meters_per_degree;
  fix->error = trial.vague_error;
}

collar_Fix receiver_fix(void) {
  collar_Fix fix = {.time_ms = trial.now * INT64_C(1000),
                    .latitude = meters_beyond() / meters_per_degree, .longitude = 180, .error = 10};
  if (trial.now < trial.begins) return fix;
  if (trial.mishap == clock_reset) fix.time_ms += trial.shift_ms;
  if (trial.mishap == vague_fixes && ++trial.fixes % trial.sharp_every != 0) blur(&fix);
  if (trial.now >= trial.ends) return fix;

  if (trial.mishap == dates_shifted) fix.time_ms += trial.shift_ms;
  if (trial.mishap == dates_scattered) fix.time_ms += wild_shift_ms();
  if (trial.mishap == dates_frozen) fix.time_ms = trial.begins * INT64_C(1000) + trial.shift_ms;
  return fix;
}

void radio_send(int64_t zone, collar_Change change) {
  if (zone == 0 && change == collar_Change_found_inside) return;
  bool is_warning = change == collar_Change_approaching || change == collar_Change_called_off;
  if (is_warning && trial.is_guarded) return;
  trial.reports++;
  if (change == collar_Change_left && meters_beyond() > 0) trial.reported_at = trial.now;
}

static void draw_trial(Mishap mishap) {
  trial = (typeof(trial)){.mishap = mishap};
  trial.sets_off = (int)uniform(1 * hour, 4 * hour);
  trial.stops_at = uniform(100, 5000);
  trial.begins = (int)uniform(10 * minute, 4 * hour);
  bool is_lasting = mishap == clock_reset || mishap == vague_fixes;
  trial.ends = trial.begins + (is_lasting ? 0 : (int)uniform(0, 2 * hour));
  trial.shift_ms = wild_shift_ms();
  trial.sharp_every = (int)uniform(2, 5);
  trial.vague_error = uniform(100, 5000);
}

// The wait begins when the animal is 100 m beyond the line, and any spell is over.
static int deadline(void) { return (int)fmax(trial.sets_off + 1100, trial.ends) + 35 * minute; }

static bool is_told_promptly_and_once(bool is_guarded) {
  const collar_Corner range[] = {{0, 179}, {0, -179}, {-1, -179}, {-1, 179}};
  collar_Outline outline = {.corners = {range, 4}};
  collar_WatchOrBadZone made = collar_Watch_new((collar_OutlineSlice){&outline, 1});
  if (made.kind != collar_WatchOrBadZone_ok) return false;

  Firmware firmware = {.watch = made.ok, .zone_count = 1};
  collar_GuardOrNone guard = {is_guarded, {collar_GuardKind_keep_in, 30 * minute}};
  if (collar_Watch_set_guard(&firmware.watch, 0, guard).kind != collar_NothingOrBadGuard_ok) {
    return false;
  }

  trial.is_guarded = is_guarded;
  trial.now = trial.fixes = trial.reports = trial.reported_at = 0;
  while (trial.now < 12 * hour) trial.now += firmware_wake(&firmware);
  collar_drop_Watch(&firmware.watch);
  return trial.reports == 1 && trial.reported_at > 0 && trial.reported_at <= deadline();
}

int main(void) {
  bool has_failed = false;
  for (Mishap mishap = 0; mishap < mishap_count; mishap++) {
    int failures = 0;
    for (int i = 0; i < trials; i++) {
      draw_trial(mishap);
      failures += !is_told_promptly_and_once(false) || !is_told_promptly_and_once(true);
    }

    if (failures > 0) {
      fprintf(stderr, "mishap %d: %d of %d trials failed\n", (int)mishap, failures, trials);
      has_failed = true;
    }
  }

  return has_failed;
}
