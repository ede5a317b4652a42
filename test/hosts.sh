#!/bin/sh
# Builds the library for C, and runs the C programs against it. It runs in the package's folder.
set -eu

stet build --lib c collar.stet -o dist/c

compile() {
  cc -O2 -Wall -Wextra -Werror -iquote dist/c "$@" dist/c/libcollar.a -pthread -lm
}

# Prints README.md's first block in this language.
readme_block() {
  awk -v fence="\`\`\`$1" 'is_in && /^```/ { exit } is_in { print } $0 == fence { is_in = 1 }' README.md
}

readme_block c > dist/example.c
compile dist/example.c -o dist/example
dist/example > dist/example.txt
readme_block text | diff - dist/example.txt

compile hosts/c/checks.c -o dist/checks
dist/checks

compile hosts/c/firmware_checks.c hosts/c/firmware.c -o dist/firmware_checks
dist/firmware_checks

compile hosts/c/mishaps.c hosts/c/firmware.c -o dist/mishaps
dist/mishaps

compile hosts/c/herd.c hosts/c/firmware.c -o dist/herd
dist/herd
dist/herd 500

cc -c -iquote dist/c -Dradio_send=faulty_radio_send hosts/c/firmware.c -o dist/faulty_firmware.o

# Takes the status that the herd has to exit with, and then the settings for faulty_radio.c.
check_score() {
  expected=$1
  shift
  compile "$@" hosts/c/herd.c hosts/c/faulty_radio.c dist/faulty_firmware.o -o dist/faulty
  status=0
  dist/faulty > /dev/null || status=$?
  if [ $status -ne "$expected" ]; then
    echo "with $*, the herd exited with $status" >&2
    exit 1
  fi
}

# The score has to catch firmware that never radios a change, or radios one that didn't happen.
for change in passed_through approaching called_off; do
  for copies in 0 1 2; do
    check_score $((copies != 1)) -DCHANGE=collar_Change_$change -DCOPIES=$copies
  done
done

check_score 1 -DCHANGE=collar_Change_called_off -DCOPIES=1 -DWARNS_AT_REST
