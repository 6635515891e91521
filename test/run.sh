#!/bin/sh
# Tries the built program, $PROGRAM, with real files, pipes and locks. It runs in an empty folder.
set -eu

printf 'rate basic 20%%\nthreshold allowance 12000\n' > first
"$PROGRAM" init store first --date 2000-01-01
"$PROGRAM" show store 2025-01-01 | grep -qx 'rate basic 20%'

# Published files are read-only, and can start another store.
test "$(stat -c %A store/2000-01-01/manifest.json | tr -cd w)" = ""
"$PROGRAM" init copy store/2000-01-01/*.rules

# Other programs can check a manifest.
(cd store/2000-01-01 && sha256sum --check --quiet manifest.sha256)

# A lost ledger stops the store, and README.md's commands make the same one again.
mv store/.ledger lost
code=0
"$PROGRAM" verify store || code=$?
test "$code" = 3
(cd store && flock . sh -c 'rm -f .ledger .next-ledger
  sha256sum ????-??-??/manifest.json > .ledger
  sha256sum < .ledger >> .ledger')
cmp lost store/.ledger

# An amendment can come from a pipe.
echo 'rate basic 21%' | "$PROGRAM" amend store /dev/stdin --dry-run | grep -qx 'rate basic 21%'

# A writer waits for whoever holds the folder's lock, as a backup might.
echo 'rate basic 22%' > waits
code=0
flock --shared store timeout 1 "$PROGRAM" amend store waits || code=$?
test "$code" = 124

# Readers don't wait for each other, but they do wait for a writer.
flock --shared store timeout 20 "$PROGRAM" show store 2025-01-01 > /dev/null
code=0
flock --exclusive store timeout 1 "$PROGRAM" show store 2025-01-01 || code=$?
test "$code" = 124

# A script that holds the lock gets its answer while a writer waits, and then the writer goes on.
exec 9< store
flock --shared 9
timeout 60 "$PROGRAM" amend store waits 9<&- &
writer=$!
sleep 1
timeout 20 "$PROGRAM" show store 2025-01-01 | grep -qx 'rate basic 20%'
exec 9<&-
wait "$writer"
"$PROGRAM" show store 2025-01-01 | grep -qx 'rate basic 22%'
