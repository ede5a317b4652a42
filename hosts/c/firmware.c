#include "firmware.h"

#include <math.h>

enum { shortest_sleep = 30, walking_sleep = 60, resting_sleep = 300, longest_sleep = 1800 };
enum { stale_fixes_to_forget = 3 };

static const double brisk_walk = 1.5;  // Meters a second.

static int choose_sleep(const collar_Report *report, double error) {
  if (report->is_checking) return shortest_sleep;
  if (!report->nearest.is_some) return longest_sleep;

  // A forecast is only a guess, so wake before a change of mind could reach any boundary. The
  // animal may be nearer to it than the fix is, by up to twice the fix's error.
  double seconds = (report->nearest.value.meters - 2 * error) / brisk_walk;
  if (report->forecast.kind == collar_Forecast_arrival) {
    seconds = fmin(seconds, report->forecast.arrival.seconds / 2);
  }

  // An erratic track may end in a wild fix, whose distance to a boundary means nothing.
  if (report->forecast.kind == collar_Forecast_erratic) seconds = fmin(seconds, resting_sleep);

  int least = report->forecast.kind == collar_Forecast_resting ? resting_sleep : walking_sleep;
  return (int)fmax(least, fmin(seconds, longest_sleep));
}

// Cuts a sleep short, to wake by the time that a guarded zone's arrival comes within its notice.
static int sleep_for_guard(const collar_Status *status, int sleep) {
  if (!status->guard.is_some || !status->arrival.is_some) return sleep;
  double seconds = status->arrival.value.seconds - status->guard.value.notice_seconds;
  return (int)fmin(sleep, fmax(walking_sleep, seconds));
}

// This firmware never gives an old fix again. So if fixes keep looking stale, the clock has gone
// back or was wrong before, and the watch would refuse every fix until it caught up.
static void count_stale_fix(Firmware *firmware) {
  if (++firmware->stale_fixes < stale_fixes_to_forget) return;
  collar_Watch_forget_fixes(&firmware->watch);
  firmware->stale_fixes = 0;
}

int firmware_wake(Firmware *firmware) {
  collar_Fix fix = receiver_fix();
  collar_ReportOrBadFix outcome = collar_Watch_observe(&firmware->watch, &fix);
  if (outcome.kind != collar_ReportOrBadFix_ok) {
    if (outcome.failed == collar_BadFix_stale) count_stale_fix(firmware);
    return walking_sleep;  // Try the receiver again.
  }

  firmware->stale_fixes = 0;
  int sleep = choose_sleep(&outcome.ok, fix.error);
  for (int64_t zone = 0; zone < firmware->zone_count; zone++) {
    collar_Status status = collar_Watch_status(&firmware->watch, zone).value;
    if (status.change != collar_Change_nothing) radio_send(zone, status.change);
    sleep = sleep_for_guard(&status, sleep);
  }

  return sleep;
}
