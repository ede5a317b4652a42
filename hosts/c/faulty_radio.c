// Tests the herd's score, by standing between the firmware and the radio. It sends each passage
// COPIES times, and the herd has to fail unless that's once.
#include "firmware.h"

// The firmware is compiled to call this in place of radio_send.
void faulty_radio_send(int64_t zone, collar_Change change) {
  int copies = change == collar_Change_passed_through ? COPIES : 1;
  for (int i = 0; i < copies; i++) radio_send(zone, change);
}
