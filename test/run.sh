#!/bin/sh
# Runs the built program, $PROGRAM, on the example. It starts in an empty folder.
set -e
example=$(dirname "$0")/../example

"$PROGRAM" "$example"/*.keys > report
test "$(grep -c 'as preferred' report)" = 13
grep -q 'hide-edges .*⇧⌘H .*⌘H is reserved' report
