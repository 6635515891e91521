# Notes

## Rules that must always hold
1. **Periods.** In every publication, each day of the calendar is in exactly one period.
2. **Order.** In every published period, each threshold in force is above the ones listed before it. No two values change places from one period of a publication to another.
3. **Amendments.** An amendment changes the values that it names, on the days that it names, and nothing else. It brings a value into force, or takes it out, exactly on the days for which it introduces or abolishes it. Values that it has no line for keep their days, their amounts and their order.
4. **Repeats.** Repeating the command that made the latest publication never publishes another.
5. **What was known earlier.** A publication's date is after that of every earlier one. It never changes what was known on a day before that date, or an answer that was given as known on a day that has ended.
6. **What's known now.** Without `--known`, a question is never answered from a publication that a later one has superseded, whatever the clock says.
7. **Sources.** The publication that's cited for a value gives it the printed amount on the day asked about, and did change it. With the values' comments taken off, an answer of `show --sources` is exactly what `show` prints.
8. **Crashes.** A publication appears whole or not at all, and one that was reported as published is never lost. A crash alone never leaves a store that counts as damaged. Recovery discards only the unfinished publication, and a .next-ledger that doesn't count.
9. **Ledgers.** A lost or damaged ledger may stop an answer, but never changes one, and an older ledger never overrules or replaces a newer one. The limit is a mix of files that can't be told from a crash, as README.md describes.
10. **Lost and swapped folders.** Once a publication in the ledger was reported as published, or as already saying this, losing or swapping dated folders never changes an answer from it: the question gets that answer, or exit 3. Nothing is published on top of a lost or swapped latest publication that's in the ledger, and recovery never makes the store accept a loss. The limit is that a swap among publications from before the ledger can change the comments of `--sources`, until a ledger is made as README.md says.
11. **Moved stores.** A command never publishes in a store that was moved or replaced while it waited, or answers from one, however its path is written.
12. **Turns.** A stream of short questions never holds off a publication. The limit is that scripts' own flocks may, unless they leave the store unlocked for 0.1 s.

## Other rules

### Rule files
- Lines end with LF or CR LF. A comment with any other line break in it, such as a lone CR, is refused.
- A name has only ASCII letters, digits, _ and -. A rate and a threshold may share one.
- A rate needs its % sign. Amounts may be negative, and rates may be over 100%. A number that doesn't fit, with over 4 decimal places or beyond about 922 trillion, is refused and never rounded.
- A store has one ladder: all the thresholds in force rise together, strictly. Another tax gets another store.
- Order is compared pair by pair. Three periods may list a before b, b before c, and c before a.
- Without `--varying-names`, a period with `none` differs from one that has values. Every period may have `none`, with or without it.

### Publishing
- Of several lines that would be refused, the first is reported, with the first day on which that line is at fault.
- `abolish` looks for its name in what the files before it left, and not in earlier publications.
- If the result of `init` or `amend` is what the latest publication already says, nothing is published, whatever `--date` is, and the exit code is 0.
- To tell whether it's a repeat, an `amend` that only moves values reads the publication before the latest, and exits with 3 if that's damaged.
- Published files are read-only, and take the writer's umask. So does the ledger, which every question reads.

### Dates
- A command's "today" is the day on which it gets the store's lock, even if it finishes after midnight. The store's first day is the "today" of its first publication, whatever that one's `--date`.
- East of UTC, the local date is refused as the future until UTC reaches it. West of it, an evening's publication gets the next day's date.
- A question reports a known date in the future before any damage to a publication, and such damage before a publication that's dated after today.

### Damage
- Names in a store that aren't dates, .ledger, .next-ledger or .unfinished-publication are left alone. So are files in a publication that aren't manifest.json or manifest.sha256 and don't end in .rules.
- A dated folder that the ledger doesn't list is damage, unless it's from before the ledger. A stray one stops `--sources` if it's among the publications that have to be read.
- A publication is only answered from or amended if the one before it in the store is the one that its manifest names, so not while that folder is missing. If it's in the ledger, `--sources` may still compare the next publication with it.
- A question also reads the manifest of the next publication, to notice a missing one, and gets no answer if that manifest is damaged. One that was only swapped doesn't stop an answer from a publication in the ledger.
- Of two ledgers, the newer is the one whose latest publication is later. A .next-ledger that doesn't count is removed by the next publication, and by `recover`, which says "nothing to discard" if that was all.
- A damaged ledger stops every command, even `recover`, unless it's a .next-ledger beside an unfinished publication. So does a newer .next-ledger that lacks an entry of .ledger, or that's uncommitted and more than one publication ahead of it. A lost or swapped folder doesn't stop `recover`.

### Waiting
- A command waits for as long as another holds the store's lock. `verify` and a dry run take their turns as questions do.
- While a writer waits for a slow or suspended question, new questions wait too, and so they may if that writer is suspended.
- If the store is replaced while `init` or `amend` is still reading its files, as from a pipe, the command uses the new store if its path leads there, and otherwise exits with 3.
- A store that's named from inside it is that folder, even if the shell got there by a link that has since been pointed elsewhere.
