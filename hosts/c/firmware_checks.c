// Tests how long the firmware sleeps, with a receiver that gives scripted fixes. The herd is judged
// only by its longest wait, which a sleep that's a few minutes too long wouldn't change.
#include "firmware.h"

#include <math.h>
#include <stdio.h>

// The animal is `meters` south of the range's northern edge, or north of it if that's negative.
typedef struct { int seconds; double meters, error; int sleep; collar_Change sent; } Wake;

static Wake current;
static collar_Change sent;

collar_Fix receiver_fix(void) {
  return (collar_Fix){.time_ms = current.seconds * INT64_C(1000),
                      .latitude = -current.meters / 111195.08, .longitude = 180,
                      .error = current.error};
}

void radio_send(int64_t zone, collar_Change change) {
  if (zone == 0) sent = change;
}

static const Wake script[] = {
  {0, 9000, 10, 30, collar_Change_nothing},  // It checks quickly until the animal is found.
  {600, 9000, 10, 30, collar_Change_nothing},
  {1200, 9000, 10, 1800, collar_Change_found_inside},
  {1500, NAN, 10, 60, collar_Change_nothing},  // A refused fix is soon tried again.
  {1800, 20000, 10, 300, collar_Change_nothing},  // An erratic track cuts a long sleep short.
  {20000, 900, 10, 586, collar_Change_nothing},  // It wakes before a brisk walk could get there.
  {40000, 3000, 10, 1800, collar_Change_nothing},
  {40200, 2000, 10, 1320, collar_Change_nothing},
  {40400, 1000, 10, 100, collar_Change_nothing},  // It wakes halfway to an arrival.
  {40610, -50, 10, 30, collar_Change_nothing},
  {40640, -50, 10, 30, collar_Change_nothing},
  {62240, -3000, 10, 30, collar_Change_nothing},  // A fix after a silence is checked at once.
  {62270, -3000, 10, 1800, collar_Change_left},
  {620000000, -3000, 10, 1800, collar_Change_nothing},  // Two fixes are dated twenty years ahead.
  {620001800, -3000, 10, 1800, collar_Change_nothing},
  {67670, 3000, 10, 60, collar_Change_nothing},  // The honest ones look stale, but only at first.
  {67730, 3000, 10, 60, collar_Change_nothing},
  {67790, 3000, 10, 60, collar_Change_nothing},
  {67850, 3000, 10, 30, collar_Change_nothing},
  {67880, 3000, 10, 30, collar_Change_nothing},
  {67910, 3000, 10, 1800, collar_Change_entered},
  {80000, -3000, 10, 30, collar_Change_nothing},  // A fix that's repeated loses nothing.
  {80000, -3000, 10, 60, collar_Change_nothing},
  {80000, -3000, 10, 60, collar_Change_nothing},
  {80150, -3000, 10, 30, collar_Change_nothing},
  {80150, -3000, 10, 60, collar_Change_nothing},
  {80240, -3000, 10, 1800, collar_Change_left},
  {95000, -4000, 3000, 60, collar_Change_nothing},  // A vague fix can't show that the edge is far.
};

int main(void) {
  const collar_Corner range[] = {{0, 179}, {0, -179}, {-1, -179}, {-1, 179}};
  collar_Outline outline = {.corners = {range, 4}};
  collar_WatchOrBadZone made = collar_Watch_new((collar_OutlineSlice){&outline, 1});
  if (made.kind != collar_WatchOrBadZone_ok) return 1;

  Firmware firmware = {.watch = made.ok, .zone_count = 1};
  int failures = 0;
  for (size_t i = 0; i < sizeof script / sizeof *script; i++) {
    current = script[i];
    sent = collar_Change_nothing;
    int sleep = firmware_wake(&firmware);

    // The firmware rounds down, so a sleep that's worked out may be a second short.
    if ((sleep != current.sleep && sleep != current.sleep - 1) || sent != current.sent) {
      fprintf(stderr, "at %d s: slept %d s, and sent %d\n", current.seconds, sleep, (int)sent);
      failures++;
    }
  }

  collar_drop_Watch(&firmware.watch);
  return failures > 0;
}
