// A small collar firmware, and the hardware that it needs.
#ifndef FIRMWARE_H
#define FIRMWARE_H
#include "collar.h"

// The board provides these. herd.c simulates them.
collar_Fix receiver_fix(void);
void radio_send(int64_t zone, collar_Change change);

// Takes one fix, radios any news, and returns the seconds to sleep.
int firmware_wake(collar_Watch *watch, int64_t zone_count);

#endif
