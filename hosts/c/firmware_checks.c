// Tests how long the firmware sleeps, with a receiver that gives scripted fixes. The herd is judged
// only by its longest wait, which a sleep that's a few minutes too long wouldn't change.
#include "firmware.h"

#include <math.h>
#include <stdio.h>

// The animal is `meters` south of the range's northern edge, or north of it if that's negative.
typedef struct { int seconds; double meters, error; int sleep; collar_Change sent; } Wake;

static Wake current;
static collar_Change sent;

collar_Fix receiver_fix(void) {
  return (collar_Fix){.time_ms = current.seconds * INT64_C(1000),
                      .latitude = -current.meters / 111195.08, .longitude = 180,
                      .error = current.error};
}

void radio_send(int64_t zone, collar_Change change) {
  if (zone == 0) sent = change;
}

static const Wake script[] = {
  {0, 9000, 10, 30, collar_Change_nothing},  // It checks quickly until the animal is found.
  {600, 9000, 10, 30, collar_Change_nothing},
  {1200, 9000, 10, 1800, collar_Change_found_inside},
  {1500, NAN, 10, 60, collar_Change_nothing},  // A refused fix is soon tried again.
  {1800, 20000, 10, 300, collar_Change_nothing},  // An erratic track cuts a long sleep short.
  {20000, 900, 10, 586, collar_Change_nothing},  // It wakes before a brisk walk could get there.
  {40000, 3000, 10, 1800, collar_Change_nothing},
  {40200, 2000, 10, 1320, collar_Change_nothing},
  {40400, 1000, 10, 100, collar_Change_nothing},  // It wakes halfway to an arrival.
  {40610, -50, 10, 30, collar_Change_nothing},
  {40640, -50, 10, 30, collar_Change_nothing},
  {62240, -3000, 10, 30, collar_Change_nothing},  // A fix after a silence is checked at once.
  {62270, -3000, 10, 1800, collar_Change_left},
  {620000000, -3000, 10, 1800, collar_Change_nothing},  // Two fixes are dated twenty years ahead.
  {620001800, -3000, 10, 1800, collar_Change_nothing},
  {67670, 3000, 10, 60, collar_Change_nothing},  // The honest ones look stale, but only at first.
  {67730, 3000, 10, 60, collar_Change_nothing},
  {67790, 3000, 10, 60, collar_Change_nothing},
  {67850, 3000, 10, 30, collar_Change_nothing},
  {67880, 3000, 10, 30, collar_Change_nothing},
  {67910, 3000, 10, 1800, collar_Change_entered},
  {80000, -3000, 10, 30, collar_Change_nothing},  // A fix that's repeated loses nothing.
  {80000, -3000, 10, 60, collar_Change_nothing},
  {80000, -3000, 10, 60, collar_Change_nothing},
  {80150, -3000, 10, 30, collar_Change_nothing},
  {80150, -3000, 10, 60, collar_Change_nothing},
  {80240, -3000, 10, 1800, collar_Change_left},
  {95000, -4000, 3000, 60, collar_Change_nothing},  // A vague fix can't show that the edge is far.
};

// The animal is kept in the range, with half an hour's notice. It walks north at 1 m/s.
static const Wake guarded_script[] = {
  {0, 6200, 10, 30, collar_Change_nothing},
  {600, 5600, 10, 30, collar_Change_nothing},
  {1200, 5000, 10, 1800, collar_Change_found_inside},  // A guard never makes a sleep longer.
  {3000, 3200, 10, 1400, collar_Change_nothing},  // It wakes as the notice is reached.
  {4370, 1830, 10, 60, collar_Change_nothing},  // It sleeps a minute, unless it's checking.
  {4430, 1770, 10, 30, collar_Change_nothing},
  {4520, 1680, 10, 30, collar_Change_nothing},
  {4610, 1590, 10, 60, collar_Change_approaching},
  {4670, 1530, 10, 60, collar_Change_nothing},
  {20000, 1530, 10, 30, collar_Change_nothing},  // It has stopped, and that's checked too.
  {20030, 1530, 10, 30, collar_Change_nothing},
  {20060, 1530, 10, 1006, collar_Change_called_off},
};

// A second zone begins 8 km short of the range's edge, and the forecast names that one.
static const Wake hidden_script[] = {
  {0, 13200, 10, 30, collar_Change_nothing},
  {600, 12600, 10, 30, collar_Change_nothing},
  {1200, 12000, 10, 1200, collar_Change_found_inside},  // The range's notice is 10,800 s.
};

// The range is guarded if there's a notice. Returns how many wakes went wrong.
static int play(const Wake *wakes, size_t wake_count, size_t zone_count, int notice) {
  const collar_Corner range[] = {{0, 179}, {0, -179}, {-1, -179}, {-1, 179}};
  const collar_Corner bog[] = {{-0.07, 179.9}, {-0.07, -179.9}, {-0.072, -179.9}, {-0.072, 179.9}};
  collar_Outline outlines[] = {{.corners = {range, 4}}, {.corners = {bog, 4}}};
  collar_WatchOrBadZone made = collar_Watch_new((collar_OutlineSlice){outlines, zone_count});
  if (made.kind != collar_WatchOrBadZone_ok) return 1;

  Firmware firmware = {.watch = made.ok, .zone_count = zone_count};
  collar_GuardOrNone guard = {notice > 0, {collar_GuardKind_keep_in, notice}};
  collar_NothingOrBadGuard outcome = collar_Watch_set_guard(&firmware.watch, 0, guard);
  int failures = outcome.kind != collar_NothingOrBadGuard_ok;
  for (size_t i = 0; i < wake_count; i++) {
    current = wakes[i];
    sent = collar_Change_nothing;
    int sleep = firmware_wake(&firmware);

    // The firmware rounds down, so a sleep that's worked out may be a second short.
    if ((sleep != current.sleep && sleep != current.sleep - 1) || sent != current.sent) {
      fprintf(stderr, "at %d s: slept %d s, and sent %d\n", current.seconds, sleep, (int)sent);
      failures++;
    }
  }

  collar_drop_Watch(&firmware.watch);
  return failures;
}

#define COUNT(array) (sizeof array / sizeof *array)

int main(void) {
  int failures = play(script, COUNT(script), 1, 0);
  failures += play(guarded_script, COUNT(guarded_script), 1, 1800);
  failures += play(hidden_script, COUNT(hidden_script), 2, 10800);
  return failures > 0;
}
