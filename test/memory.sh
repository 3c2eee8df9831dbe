#!/bin/sh
# The calls that can exhaust memory keep to the limits that README.md gives, on the scans that came
# closest to them. The benchmark fails if one doesn't.
set -e

stet build bench/memory/main.stet -o tmp/memory
export STET_CORES=4

check() {
  echo "$*"
  tmp/memory "$@" > tmp/memory.fosl
  tmp/memory correct < tmp/memory.fosl
  tmp/memory renumber < tmp/memory.fosl
  tmp/memory unpack 3 < tmp/memory.fosl
  tmp/memory unpack 8 < tmp/memory.fosl
}

check scan stripes 256 256 256 64
tmp/memory unpack 0 < tmp/memory.fosl
check scan checks 4096 4096 1 64
check scan noise 160 160 160 2
check scan noise 160 160 160 64
check scan noise 4000000 1 1 8
check scan noise 4000000 1 1 64
check blank 4096 4096 4096 32
check blank 140000000 1 1 64
