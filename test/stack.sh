#!/bin/sh
# The package works on a host's thread, which has far less stack than the 64 MiB that a test gets.
set -e

stet build --lib c test/stack/trip.stet -o tmp/stack
cc -O2 -iquote tmp/stack test/stack/host.c tmp/stack/trip_rt.c tmp/stack/libtrip.a -pthread \
  -o tmp/stack-host
tmp/stack-host
