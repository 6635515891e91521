#!/bin/sh
# Tries the built program, $PROGRAM, on a real disk. It runs in an empty folder.
set -eu

printf 'rate basic 20%%\nthreshold allowance 12000\n' > first
"$PROGRAM" init store first --date 2024-03-01
"$PROGRAM" show store 2025-01-01 | grep -qx 'rate basic 20%'

# Published files are read-only.
test "$(stat -c %A store/2024-03-01/manifest.json | tr -cd w)" = ""
