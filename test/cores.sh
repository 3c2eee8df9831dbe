#!/bin/sh
# The same grid packs to the same bytes on any number of cores. This has to be a script, since
# `stet test` runs parallel loops on one core.
set -e

stet build test/cores/main.stet -o tmp/cores
STET_CORES=1 tmp/cores > tmp/one-core.fosl
test -s tmp/one-core.fosl
for cores in 2 3 4 7; do
  STET_CORES=$cores tmp/cores > tmp/more-cores.fosl
  cmp tmp/one-core.fosl tmp/more-cores.fosl
done
