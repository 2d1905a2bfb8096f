#!/bin/sh
# Runs README.md's console examples in order on the built program, $PROGRAM, and expects just the
# output that they show. It runs in an empty folder.
set -eu

project=$(dirname "$0")/..
ln -s "$PROGRAM" bowl
ln -s "$project/examples" examples

# A command starts with "$ ", and goes on after a backslash.
awk '
  /^```/ { is_example = $0 == "```console"; next }
  !is_example { next }
  sub(/^\$ /, "") || goes_on { print > "commands"; goes_on = /\\$/; next }
  { print > "expected" }
' "$project/README.md"

sh -e commands > printed 2>&1
diff expected printed
