#!/bin/sh
# Builds the library for C, and runs the C programs against it. It runs in the package's folder.
set -eu

stet build --lib c collar.stet -o dist/c

compile() {
  cc -O2 -Wall -Wextra -Werror -iquote dist/c "$@" dist/c/libcollar.a -pthread -lm
}

compile hosts/c/checks.c -o dist/checks
dist/checks

compile hosts/c/firmware_checks.c hosts/c/firmware.c -o dist/firmware_checks
dist/firmware_checks

compile hosts/c/mishaps.c hosts/c/firmware.c -o dist/mishaps
dist/mishaps

compile hosts/c/herd.c hosts/c/firmware.c -o dist/herd
dist/herd
dist/herd 500
