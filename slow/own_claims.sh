#!/bin/sh
# A program that has claims can be released too. Even one that has nothing to do with the package
# makes the release prove every `proved require` that the program reaches, and all that those rest
# on. Run this from the package's folder. It takes several minutes.
set -e

. test/release/project.sh

# Releases the program that's on standard input, with a claim added and nothing kept from the last.
release() {
  rm -rf "$STET_CACHE" proofs
  cat > src/main.stet
  cat >> src/main.stet <<'END'

pub fn twice(n: u8) -> Int {
  claim result == 2 * n

  Int(n) + n
}
END
  stet release
}

program every_call | release
out/main > "$scratch/scan.fosl"

program viewer | release
test "$(out/main < "$scratch/scan.fosl")" = "[5, 9, 9, 0, 5, 9, 9, 0, 5, 5, 5, 0, 5, 5, 5, 0]"

program own_claims | release
test "$(out/main)" = "[0, 0]
[0, 7] is in [0]"
