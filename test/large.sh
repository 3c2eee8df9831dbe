#!/bin/sh
# Packs and unpacks scans of 27 million cells, optimized and on all cores. Their edges aren't a whole
# number of bricks. The benchmark fails if a cell doesn't come back.
set -e

stet build bench/main.stet -o tmp/large
tmp/large 301
