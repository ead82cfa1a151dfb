#!/bin/sh
# Adds the package to a new program, as a user would, and releases it. That release proves some of
# the package's claims again, in a way that `stet prove` here doesn't.
set -e

package=$PWD
program=$(mktemp -d)
trap 'rm -rf "$program"' EXIT
cd "$program"
stet new . tool empty
stet add "$package" local/boost

# The README's example.
awk '/^```/ { is_code = /stet/; next } is_code' "$package/README.md" > src/main.stet
stet release
test "$(out/main)" = "403
area's share is 0.81"
