#!/bin/sh
# Follows README.md's steps for backups, on what a writer leaves at each point of its commit.
set -eu

taxrules() { "$PROGRAM" "$@"; }

printf 'rate basic 20%%\n' > first
printf 'rate basic 21%%\n' > rise

for killed in never after_commit before_commit; do
  mkdir "$killed"
  cd "$killed"
  taxrules init STORE ../first --date 2024-03-01
  cp STORE/.ledger earlier
  taxrules amend STORE ../rise --date 2024-09-01
  rate=21
  if [ "$killed" != never ]; then
    mv STORE/.ledger STORE/.next-ledger
    mv earlier STORE/.ledger
  fi
  if [ "$killed" = before_commit ]; then
    mv STORE/2024-09-01 STORE/.unfinished-publication
    rate=20
  fi

  taxrules verify STORE > listed
  cp -a STORE plain_copy

  # Take a backup.
  mkdir BACKUP && flock --shared STORE/ cp -a STORE/. BACKUP &&
    taxrules recover BACKUP && taxrules verify BACKUP && sync
  taxrules verify BACKUP | cmp - listed

  # Put back just the ledger, from a backup that was never recovered.
  mv BACKUP kept
  mv plain_copy BACKUP
  rm -f STORE/.ledger STORE/.next-ledger
  taxrules recover BACKUP &&
    flock STORE/ sh -c 'cp -f BACKUP/.ledger STORE/.ledger && rm -f STORE/.next-ledger'
  taxrules verify STORE | cmp - listed
  rm -rf BACKUP
  mv kept BACKUP

  # Put back all of it, in place of a damaged store and of one that's gone.
  for loss in STORE/2024-03-01 STORE; do
    rm -rf "$loss" STORE.old
    mkdir -p STORE && mkdir STORE.new && cp -a BACKUP/. STORE.new && taxrules verify STORE.new &&
      flock STORE/ sh -c 'sync && mv -T STORE STORE.old && mv -T STORE.new STORE && sync'
    taxrules verify STORE | cmp - listed
    taxrules show STORE 2025-05-01 | grep -qx "rate basic $rate%"
  done

  cd ..
done
