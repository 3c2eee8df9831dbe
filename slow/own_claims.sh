#!/bin/sh
# A program can be released even if its own claims rest on the package's, so that its release has to
# prove those again. Run this from the package's folder. It takes some minutes.
set -e

. test/release/project.sh

program own_claims > src/main.stet
stet release
test "$(out/main)" = "[0, 7] is in [0]"
