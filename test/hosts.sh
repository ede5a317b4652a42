#!/bin/sh
# Builds the library for C, and runs the C programs against it. It runs in the package's folder.
set -eu

stet build --lib c collar.stet -o dist/c

compile() {
  cc -O2 -Wall -Wextra -Werror -iquote dist/c "$@" dist/c/libcollar.a -pthread -lm
}

compile hosts/c/checks.c -o dist/checks
dist/checks

compile hosts/c/firmware_checks.c hosts/c/firmware.c -o dist/firmware_checks
dist/firmware_checks

compile hosts/c/mishaps.c hosts/c/firmware.c -o dist/mishaps
dist/mishaps

compile hosts/c/herd.c hosts/c/firmware.c -o dist/herd
dist/herd
dist/herd 500

# The score has to catch firmware that never radios a passage, or radios one that didn't happen.
cc -c -iquote dist/c -Dradio_send=faulty_radio_send hosts/c/firmware.c -o dist/faulty_firmware.o
for copies in 0 1 2; do
  compile -DCOPIES=$copies hosts/c/herd.c hosts/c/faulty_radio.c dist/faulty_firmware.o -o dist/faulty
  status=0
  dist/faulty > /dev/null || status=$?
  if [ $status -ne $((copies != 1)) ]; then
    echo "with each passage radioed $copies times, the herd exited with $status" >&2
    exit 1
  fi
done
