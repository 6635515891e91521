# Notes

## Open questions
- Is a command that says all that the last one did, and also moves a value, a repeat? A store doesn't record its amendments, so they count as one if they'd also have made the latest publication of the one before it. After `introduce rate c 1%` on a and b, for instance, a command that moves b to the end and then introduces c again has nothing to publish. Without that last line, it moves b. The other choice is to record the amendments in each new manifest.

## Rules that must always hold
1. In every publication, each day of the calendar is in exactly one period.
2. In every published period, each threshold in force is above the ones listed before it. No two values change places from one period of a publication to another.
3. An amendment changes the values that it names, on the days that it names, and nothing else. It brings a value into force, or takes it out, exactly on the days for which it introduces or abolishes it. Values that it has no line for keep their days, their amounts and their order.
4. A publication never changes what was known on a day before its own date, even if it introduces or abolishes a value in the past, and its date is after that of every earlier publication. It never changes an answer that was given as known on a day that has ended.
5. A publication appears whole or not at all, whatever crashes, and one that was reported as published is never lost.
6. Recovery discards only unfinished publications and a .next-ledger that doesn't count, and never makes the store accept a loss.
7. A crash alone never leaves a store that counts as damaged.
8. A lost or damaged ledger may stop an answer, but never changes one.
9. Once a publication in the ledger was reported as published, or as already saying this, losing or swapping dated folders never changes an answer from it: the question gets that answer, or exit 3. The limit is that `--sources` also uses publications from before the ledger, so a swap among those can change its comments, until a ledger is made as README.md says.
10. Nothing is ever published on top of a lost or swapped latest publication that's in the ledger.
11. A stream of short questions never holds off a publication. The limit is that scripts may, if their own flocks keep overlapping, or the gaps between them are too brief for a writer's tries to hit. To be sure of letting a writer through, they have to leave the store unlocked for 0.1 s.
12. The publication that's cited for a value gives it the printed amount on the day asked about, and did change it.
13. With the values' comments taken off, an answer of `show --sources` is exactly what `show` prints without the option.
14. A command never publishes in a store that was moved or replaced while it waited, or answers from one, however its path is written.
15. An older ledger never overrules or replaces a newer one. The limit is a mix of files that can't be told from a crash, as README.md describes.
16. Without `--known`, a question is never answered from a publication that a later one has superseded, whatever the clock says.
17. Repeating the command that made the latest publication never publishes another.

## Other rules
- A publication may be dated in the past only on the store's first day, and never in the future.
- A date has one publication, so a mistake is corrected by a retroactive amendment on a later day.
- Order is compared pair by pair. Three periods may list a before b, b before c, and c before a.
- Of several lines that would be refused, the first is reported, with the first day on which that line is at fault.
- `abolish` looks for its name in what the files before it left, and not in earlier publications.
- Without `--varying-names`, a period with `none` differs from one that has values. Every period may have `none`, with or without it.
- A store has one ladder: all the thresholds in force rise together, strictly, in the order that they're listed. Another tax gets another store.
- Days are in UTC, by a clock that's trusted. East of UTC, the local date is refused as the future until UTC reaches it, and west of it, an evening's publication gets the next day's date.
- The store's first day, on which it counts as created, is the day by the clock on which its first publication was made, whatever that one's `--date`.
- A command's "today" is the day on which it gets the store's lock, even if it finishes after midnight.
- "As known on" a date means at the end of that day. So an answer about today can change until today has a publication, and a known date in the future is refused.
- If a question finds damage as well as a publication that's dated after today, it reports the damage.
- The calendar runs from 0000-01-01 to 9999-12-31.
- Neighboring periods with the same values are published as one.
- If the result of `init` or `amend` is what the latest publication already says, nothing is published, whatever `--date` is, and the exit code is 0.
- To tell whether it's a repeat, an `amend` that only moves values reads the publication before the latest, and exits with 3 if it's damaged.
- With several amendments, a later plain line wins, but a later `introduce` with another amount is refused. Only their combined result has to have rising thresholds and keep its values in order.
- Lines end with LF or CR LF. A comment with any other line break in it, such as a lone CR, is refused.
- A rule file has no end mark, so one that's cut short may still be valid.
- A name has only ASCII letters, digits, _ and -. A rate and a threshold may share one.
- A rate needs its % sign. Amounts may be negative, and rates may be over 100%. A number that doesn't fit, with over 4 decimal places or beyond about 922 trillion, is refused and never rounded.
- Published files are read-only. Names in a store that aren't dates, .ledger, .next-ledger or .unfinished-publication are left alone, and so are files in a publication that aren't manifest.json or manifest.sha256 and don't end in .rules.
- A publication is only answered from or amended if the one before it in the store is the one that its manifest names. So it can't be used while that one's folder is missing, except that `--sources` may still compare the next publication with it, if it's in the ledger.
- With `--known`, `--sources` cites the latest change that was known by then, and not a later one in the store, which would break rules 4 and 12.
- `--sources` reads back only as far as the publication before the oldest one that it cites. If one of those is lost, swapped or damaged in any file, or a stray dated folder is among them, it exits with 3 although `show` answers, since a guess would break rules 9 and 12.
- A question also reads the manifest of the next publication, to notice a missing one, and gets no answer if that manifest is damaged. One that was only swapped doesn't stop an answer from a publication in the ledger.
- A dated folder that the ledger doesn't list is damage, unless it's from before the ledger.
- Of two ledgers, the newer is the one whose latest publication is later. A .next-ledger that doesn't count is removed by `recover`, which still says "nothing to discard" if that was all, and by the next publication.
- A damaged ledger stops every command, even `recover`, unless it's a .next-ledger beside an unfinished publication. So does a newer .next-ledger that lacks an entry of .ledger, or that's uncommitted and more than one publication ahead of it.
- With a lost or swapped folder, `recover` works as usual, and a known date in the future is still refused with 1.
- A command waits for as long as another holds the store's lock. Readers don't wait for each other.
- If the store is replaced while `init` or `amend` is still reading its files, as from a pipe, the command uses the new store if its path leads there, and otherwise exits with 3.
- A store that's named from inside it is that folder, even if the shell got there by a link that has since been pointed elsewhere.
- `verify` and a dry run take their turns as questions do. While a writer waits for a slow or suspended question, new questions wait too, and so they may if that writer is suspended.
- Other programs have to take the flock, or they may see a day's publication appear just after that day has ended.
