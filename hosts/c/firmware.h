// A small collar firmware, and the hardware that it needs.
#ifndef FIRMWARE_H
#define FIRMWARE_H
#include "collar.h"

// The board provides these. herd.c simulates them.
collar_Fix receiver_fix(void);
void radio_send(int64_t zone, collar_Change change);

// What the firmware keeps while it sleeps.
typedef struct {
  collar_Watch watch;
  int64_t zone_count;
  int stale_fixes;  // How many were refused as stale since the last one that was taken.
} Firmware;

// Takes one fix, radios any news, and returns the seconds to sleep.
int firmware_wake(Firmware *firmware);

#endif
