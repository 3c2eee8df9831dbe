#!/bin/sh
# Packs and unpacks scans of 27 million cells, optimized and on all cores. Their edges aren't a whole
# number of bricks. The benchmark fails if a cell doesn't come back.
set -e

stet build bench/main.stet -o tmp/large
tmp/large 301

# One round of the crowded scan. The digest of its previews, bricks and searches is the one that
# version 1 of the package printed.
stet build bench/crowded/main.stet -o tmp/crowded
tmp/crowded 1 > tmp/crowded.txt
grep 'the digest is 185c37f1ea03d33e' tmp/crowded.txt
