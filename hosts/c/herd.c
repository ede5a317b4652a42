// Runs the firmware on invented reindeer, with a simulated receiver and radio, and judges what it
// radios by where they really were.
//
//   herd      tells the day of five animals
//   herd N    follows N random wanderers for a day each, and prints only the totals
#include "firmware.h"

#include <math.h>
#include <stdio.h>
#include <stdlib.h>

enum { day = 86400, leg_count = 6, notice = 30 * 60 };
enum { range, calving_ground, railway, branch_line, zone_count };

// The land is drawn in meters east and north of a spot on the date line, at 71 degrees north.
// No animal goes as far as a corridor's end, so one that changes sides has gone through it.
static const struct {
  const char *name;
  double west, east, south, north;
  bool is_corridor;
  collar_GuardOrNone guard;
} zones[zone_count] = {
  [range] = {"spring range", -6000, 6000, -4000, 4000, false,
             {true, {collar_GuardKind_keep_in, notice}}},
  [calving_ground] = {"calving ground", -1500, 1500, 500, 2500, false, {.is_some = false}},
  [railway] = {"railway corridor", 3800, 4200, -9000, 9000, true,
               {true, {collar_GuardKind_keep_out, notice}}},
  [branch_line] = {"branch line", -5000, -4940, -9000, 9000, true,
                   {true, {collar_GuardKind_keep_out, notice}}},
};

// The animal walks to a spot, and rests there for some hours. A speed of 0 ends its day.
typedef struct { double east, north, speed, hours; } Leg;
typedef struct { const char *name, *story; double east, north; Leg legs[leg_count]; } Animal;

static const Animal herd[] = {
  {"Aili", "goes to calve", -4000, -2000, {{-2000, 0, 0.4, 2}, {600, 1500, 0.3, 9}}},
  {"Biret", "dozes right on the range's edge", 0, -3000, {{0, -4000, 0.3, 23}}},
  {"Mikkel", "crosses the railway, and strays", 1000, -1000,
   {{3000, -1200, 0.5, 3}, {5200, -800, 0.8, 4}, {7500, 0, 0.6, 5}, {5000, 2000, 0.5, 9}}},
  {"Sunna", "bolts from a wolverine", 0, 1800, {{100, 1900, 0.1, 6}, {-2500, 5200, 6, 9}}},
  {"Niilas", "walks over the branch line, and later naps on it", -5305, 0,
   {{-4105, 0, 1, 6}, {-4970, 300, 0.5, 4}, {-5600, 300, 0.5, 9}}},
};

static struct {
  bool is_telling;
  int now, last_moved;
  double east, north;
  collar_Presence told[zone_count];
  bool is_told_east[zone_count];  // Which side the animal was on at the last report.
  bool is_told_warning[zone_count];  // The herder has heard a warning, and not that it's over.
  int seconds_untold[zone_count];
} world;

static struct {
  long fixes, wild_fixes, crossings, passages, warnings, false_reports, untold_warnings;
  int longest_wait;
} totals;

static double uniform(double low, double high) {
  static uint64_t state = 1;
  state = state * 6364136223846793005u + 1442695040888963407u;
  return low + (high - low) * ((double)(state >> 11) + 0.5) / 0x1p53;
}

static double gaussian(void) {
  double size = sqrt(-2 * log(uniform(0, 1)));
  return size * cos(uniform(0, 2 * M_PI));
}

// The map is projected from the Earth's center, so that its straight lines are great circles.
static collar_Corner on_globe(double east, double north) {
  const double radius = 6371008.8, degree = M_PI / 180, tilt = 71 * degree;
  double outward = radius * cos(tilt) - north * sin(tilt);
  double upward = radius * sin(tilt) + north * cos(tilt);
  return (collar_Corner){.latitude = atan2(upward, hypot(outward, east)) / degree,
                         .longitude = remainder(180 + atan2(east, outward) / degree, 360)};
}

// Returns about how many meters the animal really is inside the zone. It's negative outside.
static double true_depth(int64_t zone) {
  return fmin(fmin(world.east - zones[zone].west, zones[zone].east - world.east),
              fmin(world.north - zones[zone].south, zones[zone].north - world.north));
}

static bool is_east_of(int64_t zone) {
  return world.east > (zones[zone].west + zones[zone].east) / 2;
}

// The herder last heard that the animal was outside this corridor, and it's now on the other side.
static bool has_untold_passage(int64_t zone) {
  return zones[zone].is_corridor && world.told[zone] == collar_Presence_outside &&
         true_depth(zone) < 0 && is_east_of(zone) != world.is_told_east[zone];
}

// One fix in fifty is kilometers off, and gives no sign of it in its error.
collar_Fix receiver_fix(void) {
  double error = uniform(5, 30);
  bool is_wild = uniform(0, 1) < 0.02;
  double scatter = is_wild ? 3000 : error / 1.5;
  double east = world.east + scatter * gaussian();
  collar_Corner seen = on_globe(east, world.north + scatter * gaussian());
  totals.fixes++;
  totals.wild_fixes += is_wild;
  return (collar_Fix){.time_ms = world.now * INT64_C(1000), .latitude = seen.latitude,
                      .longitude = seen.longitude, .error = error};
}

static void judge_crossing(int64_t zone, collar_Change change) {
  bool is_inside = change == collar_Change_entered || change == collar_Change_found_inside;
  collar_Presence presence = is_inside ? collar_Presence_inside : collar_Presence_outside;
  if (change == collar_Change_passed_through) {
    totals.false_reports += !has_untold_passage(zone);
    totals.passages++;
  } else {
    totals.false_reports += is_inside != (true_depth(zone) > 0) || presence == world.told[zone];
  }

  totals.crossings += change == collar_Change_entered || change == collar_Change_left;
  world.told[zone] = presence;
  world.is_told_east[zone] = is_east_of(zone);
}

void radio_send(int64_t zone, collar_Change change) {
  static const char *const verbs[] = {
    [collar_Change_entered] = "entered", [collar_Change_left] = "left",
    [collar_Change_found_inside] = "is in", [collar_Change_found_outside] = "is outside",
    [collar_Change_passed_through] = "passed through",
    [collar_Change_approaching] = "is approaching the edge of",
    [collar_Change_called_off] = "is no longer approaching the edge of",
  };

  // An animal may turn away or lie down, so a warning is false only if it hasn't moved at all.
  if (change == collar_Change_approaching) {
    bool has_stayed_put = world.now - world.last_moved >= notice;
    totals.false_reports += has_stayed_put || world.is_told_warning[zone];
    totals.warnings++;
  } else if (change == collar_Change_called_off) {
    totals.false_reports += !world.is_told_warning[zone];
  } else {
    judge_crossing(zone, change);
  }

  world.is_told_warning[zone] = change == collar_Change_approaching;
  if (world.is_telling && change != collar_Change_found_outside) {
    printf("  %02d:%02d  %s the %s\n", world.now / 3600, world.now / 60 % 60, verbs[change],
           zones[zone].name);
  }
}

// Times how long the animal is over 100 m beyond a boundary without the herder having been told.
static void time_untold_crossings(void) {
  for (int zone = 0; zone < zone_count; zone++) {
    double depth = true_depth(zone);
    collar_Presence truth = depth > 0 ? collar_Presence_inside : collar_Presence_outside;
    int *wait = &world.seconds_untold[zone];
    bool is_untold = world.told[zone] != truth || has_untold_passage(zone);
    *wait = fabs(depth) > 100 && is_untold ? *wait + 1 : 0;
    if (*wait > totals.longest_wait) totals.longest_wait = *wait;
  }
}

// No walk is owed a warning, so this asks only that the herder hears of each that the watch gives,
// and of its end.
static void count_untold_warnings(const collar_Watch *watch) {
  for (int zone = 0; zone < zone_count; zone++) {
    bool is_warned = collar_Watch_status(watch, zone).value.is_warned;
    totals.untold_warnings += is_warned != world.is_told_warning[zone];
    world.is_told_warning[zone] = is_warned;
  }
}

static collar_Watch load_zones(void) {
  collar_Corner corners[zone_count][4];
  collar_Outline outlines[zone_count];
  for (int zone = 0; zone < zone_count; zone++) {
    corners[zone][0] = on_globe(zones[zone].west, zones[zone].south);
    corners[zone][1] = on_globe(zones[zone].east, zones[zone].south);
    corners[zone][2] = on_globe(zones[zone].east, zones[zone].north);
    corners[zone][3] = on_globe(zones[zone].west, zones[zone].north);
    outlines[zone] = (collar_Outline){.corners = {corners[zone], 4}};
  }

  collar_WatchOrBadZone made = collar_Watch_new((collar_OutlineSlice){outlines, zone_count});
  if (made.kind != collar_WatchOrBadZone_ok) {
    fprintf(stderr, "the %s was refused\n", zones[made.failed.zone].name);
    exit(1);
  }

  for (int zone = 0; zone < zone_count; zone++) {
    collar_NothingOrBadGuard outcome = collar_Watch_set_guard(&made.ok, zone, zones[zone].guard);
    if (outcome.kind != collar_NothingOrBadGuard_ok) {
      fprintf(stderr, "the guard on the %s was refused\n", zones[zone].name);
      exit(1);
    }
  }

  return made.ok;
}

static void live_a_day(const Animal *animal, bool is_telling) {
  Firmware firmware = {.watch = load_zones(), .zone_count = zone_count};
  world = (typeof(world)){.is_telling = is_telling, .east = animal->east, .north = animal->north};
  if (is_telling) printf("%s %s\n", animal->name, animal->story);

  int next_leg = 0, rests_until = 0, wakes_at = 0;
  double veer = 0;
  for (; world.now < day; world.now++) {
    if (world.now >= rests_until && next_leg < leg_count && animal->legs[next_leg].speed > 0) {
      const Leg *leg = &animal->legs[next_leg];
      double east = leg->east - world.east, north = leg->north - world.north;
      veer = 0.998 * veer + 0.03 * gaussian();
      world.east += leg->speed * cos(atan2(north, east) + veer);
      world.north += leg->speed * sin(atan2(north, east) + veer);
      world.last_moved = world.now;
      if (hypot(east, north) < 2 * leg->speed) {
        rests_until = world.now + (int)(leg->hours * 3600);
        next_leg++;
      }
    }

    if (world.now == wakes_at) {
      wakes_at += firmware_wake(&firmware);
      count_untold_warnings(&firmware.watch);
    }

    time_untold_crossings();
  }

  collar_drop_Watch(&firmware.watch);
}

// A third of a wanderer's rests are right on the railway corridor's edge, and one is on or beside
// the branch line.
static Animal wanderer(void) {
  Animal animal = {.east = uniform(-5000, 5000)};
  for (int i = 0; i < leg_count; i++) {
    Leg *leg = &animal.legs[i];
    leg->east = i % 3 == 1 ? zones[railway].west : uniform(-7000, 7000);
    if (i == 2) leg->east = uniform(zones[branch_line].west - 30, zones[branch_line].east + 30);
    leg->north = uniform(-5000, 5000);
    leg->speed = uniform(0.2, 1.5);
    leg->hours = uniform(0, 4);
  }

  return animal;
}

int main(int argc, char **argv) {
  int wanderers = argc == 2 ? atoi(argv[1]) : 0;
  if (argc > 1 && wanderers <= 0) {
    fputs("usage: herd [WANDERERS]\n", stderr);
    return 2;
  }

  for (size_t i = 0; argc == 1 && i < sizeof herd / sizeof *herd; i++) live_a_day(&herd[i], true);
  for (int i = 0; i < wanderers; i++) {
    Animal animal = wanderer();
    live_a_day(&animal, false);
  }

  printf("%ld fixes (%ld wild), %ld crossings, %ld passages, ", totals.fixes, totals.wild_fixes,
         totals.crossings, totals.passages);
  printf("%ld warnings (%ld untold), ", totals.warnings, totals.untold_warnings);
  printf("%ld false reports, longest wait %d s\n", totals.false_reports, totals.longest_wait);

  if (totals.warnings == 0 || totals.untold_warnings > 0) return 1;

  // The firmware may sleep through half an hour, and then needs a few minutes to be sure.
  return totals.false_reports == 0 && totals.longest_wait <= 35 * 60 ? 0 : 1;
}
