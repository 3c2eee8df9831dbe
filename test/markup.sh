#!/bin/sh
# Marks up the crowded scan and one of 4,096 on a side, optimized and on all cores. The benchmark
# fails if an answer is wrong, or takes more memory than README.md promises.
set -e

stet build bench/markup/main.stet -o tmp/markup
tmp/markup scan > tmp/scan.fosl
tmp/markup cut < tmp/scan.fosl
tmp/markup correct < tmp/scan.fosl > tmp/corrected.fosl
tmp/markup repack < tmp/scan.fosl > tmp/repacked.fosl
cmp tmp/corrected.fosl tmp/repacked.fosl
tmp/markup renumber < tmp/scan.fosl > tmp/renumbered.fosl
tmp/markup relabel < tmp/scan.fosl > tmp/relabeled.fosl
cmp tmp/renumbered.fosl tmp/relabeled.fosl
tmp/markup vast
tmp/markup renumber-vast
