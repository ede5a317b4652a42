// Tests the herd's score, by standing between the firmware and the radio. It sends each CHANGE
// COPIES times, and the herd has to fail unless that's once. It has to fail with WARNS_AT_REST too.
#include "firmware.h"

// The firmware is compiled to call this in place of radio_send.
void faulty_radio_send(int64_t zone, collar_Change change) {
  int copies = change == CHANGE ? COPIES : 1;
  for (int i = 0; i < copies; i++) radio_send(zone, change);

#ifdef WARNS_AT_REST
  // Most warnings are called off because the animal has lain down. This one is called off at once,
  // so that all that's wrong with it is that the animal has stayed put.
  if (change == collar_Change_called_off) {
    radio_send(zone, collar_Change_approaching);
    radio_send(zone, collar_Change_called_off);
  }
#endif
}
