# Moves into a new project that has added the package, with an empty cache. A user gets neither
# proofs/found/ nor anything that this machine has proved.

package=$PWD
scratch=$(mktemp -d)
trap 'rm -rf "$scratch"' EXIT
export STET_CACHE="$scratch/cache"

stet new "$scratch/user" tool empty
cd "$scratch/user"
stet add "$package" tarpit/fossil

# Prints one of this folder's programs, as a user would write it.
program() {
  sed 's|^import fossil|import tarpit/fossil|' "$package/test/release/$1.stet"
}
