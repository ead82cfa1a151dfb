#!/bin/sh
# Adds the package to a new program, as a user would, and releases it. That release proves some of
# the package's claims again, in a way that `stet prove` here doesn't.
set -e

package=$PWD
program=$(mktemp -d)
trap 'rm -rf "$program"' EXIT
cd "$program"
stet new . tool empty
stet add "$package" local/boost

# Makes the README's first or second example the program.
use_example() {
  awk -v wanted="$1" '/^```/ { is_code = /stet/ && ++seen == wanted; next } is_code' \
    "$package/README.md" > src/main.stet
}

use_example 1
stet release
test "$(out/main)" = "400
area's share is 0.82"

use_example 2
test "$(stet run src/main.stet)" = "0.40 claims a year at 20
0.10 claims a year at 40
0.20 claims in half a year at 20"
