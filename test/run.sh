#!/bin/sh
# Runs the built program, $PROGRAM, on the example. It starts in an empty folder.
set -e
example=$(dirname "$0")/../example

"$PROGRAM" "$example"/*.keys > report
test "$(grep -c 'as preferred' report)" = 13
grep -q 'hide-edges .*⇧⌘H .*⌘H is reserved' report
test "$(grep -c 'invert-mask .*Strg+Umschalt+I .*Strg+I is taken' report)" = 2
test "$(grep -c 'invert-mask .*Ctrl+Maj+I .*Ctrl+I is taken' report)" = 2

# Option+E starts an acute accent on a Mac's English layouts, so it can't be a shortcut there.
printf 'command erase Erase\n  letter Alt+E\n' > erase.keys
"$PROGRAM" erase.keys "$example"/systems.keys "$example"/layouts.keys > report
test "$(grep -c '^macos/.*: 0 as preferred, 1 moved' report)" = 3
test "$(grep -c '⌥⌘E  ⌥E types a character' report)" = 3
