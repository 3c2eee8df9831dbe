#!/bin/sh
# A program that has added the package can be released on a clean machine.
set -e

. test/release/project.sh

# Releases the program that's on standard input.
release() {
  cat > src/main.stet
  stet release

  # These programs have no claims, so they shouldn't wait for any of ours to be proved. They would if
  # a `pub` function had a `proved require`. slow/own_claims.sh has programs that do have claims.
  grep 'not proved here, because they all belong to packages' out/main.report
}

readme_example() {
  awk -v wanted="$1" '/^```/ { is_in = /stet/ && ++seen == wanted; next } is_in' "$package/README.md"
}

readme_example 1 | release
test "$(out/main)" = "The preview is 16 cells wide
Brick 1 has 1 of bone 7"

readme_example 2 | release
test "$(out/main)" = "Bone 7 is in 2 bricks"

readme_example 3 | release
test "$(out/main)" = "[9, 1200, 1200, 0]"

readme_example 4 | release
test "$(out/main)" = "false
true
It's too large to unpack"

program every_call | release
out/main > "$scratch/scan.fosl"

program viewer | release
test "$(out/main < "$scratch/scan.fosl")" = "[5, 9, 9, 0, 5, 9, 9, 0, 5, 5, 5, 0, 5, 5, 5, 0]"
