# Notes

## Open questions
- **May a publication be dated in the past?** That would change answers that were already given, but an office needs to load its earlier publications. So it's allowed only on the day that the store is created. Until that day ends, the past days that can still get a publication have no answer. After it, a publication is dated today. It's never dated in the future.
- **May there be two publications on one date?** No: the date names the publication, and a second one would change what was known that day. Several amendments can go into one publication, and a mistake is corrected by a retroactive amendment on a later day.
- **May an amendment add or drop a rate or a threshold?** No: the first publication fixes the names, so that a misspelled name is refused and doesn't become a new rule.
- **Is there more than one ladder of thresholds?** No: all of a store's thresholds rise together, strictly, in the order that they're listed. Another tax gets another store.
- **Should an answer about today be final?** It isn't: even with `--known` set to today, it changes if today then gets its publication. The alternative is to refuse that `--known` until then, as for an unsettled past day.
- **Should a store notice a lost latest publication, or a stranger whose dates fit?** It doesn't. If the latest folder is removed, the one before it answers. If a folder is swapped for another store's with the same date and the same previous date, that one answers. `verify` passes in both cases. Noticing them needs a record of the latest publication outside its folder, and a chain of checksums.
- **Should a wrong clock be caught?** It's trusted. Set back, it lets a day that had ended get a publication, which changes answers. Set a year ahead for one `amend`, it hides that publication and blocks all others for a year. The alternative is to require `--date` on every publication, and to compare the two.
- **Is UTC the office's day?** It's assumed. East of it, the local date is refused as the future until UTC reaches it, and west of it, an evening's publication gets the next day's date. The alternative is a time zone for each store.
- **Will other programs take the flock?** One that doesn't can see a day's publication appear just after that day has ended. Refusing to commit after midnight would shorten that window, but not close it.
- **Should a writer go ahead of new readers?** It doesn't, so questions that keep overlapping hold off a publication for as long as they last. The alternative is a second lock, which other programs would have to take too.
- **Should a rule file have to mark its end?** It doesn't, so one that's cut short may still be valid: `threshold allowance 12570` becomes 125, and lines after it are lost. `--dry-run` shows that. The alternative is a required last line.

## Rules that must always hold
1. In every publication, each day of the calendar is in exactly one period.
2. In every published period, each threshold is above the ones before it.
3. An amendment changes the values that it names, on the days that it names, and nothing else.
4. A publication never changes what was known on a day before its own date, and its date is after that of every earlier publication. It never changes an answer that was given as known on a day that has ended.
5. A publication appears whole or not at all, whatever crashes, and one that was reported as published is never lost.
6. Recovery discards only unfinished publications.

## Other rules
- The store's first day, on which it counts as created, is the day by the clock on which its first publication was made, whatever that one's `--date`.
- A command's "today" is the day on which it gets the store's lock, even if it finishes after midnight.
- "As known on" a date means at the end of that day. So an answer about today can change until today has a publication, and a known date in the future is refused.
- The calendar runs from 0000-01-01 to 9999-12-31.
- Neighboring periods with the same values are published as one.
- If the result of `init` or `amend` is what the latest publication already says, nothing is published, whatever `--date` is, and the exit code is 0.
- With several amendments, the later one wins, and only their combined result has to have rising thresholds.
- Lines end with LF or CR LF. A comment with any other line break in it, such as a lone CR, is refused.
- A name has only ASCII letters, digits, _ and -. A rate and a threshold may share one.
- A rate needs its % sign. Amounts may be negative, and rates may be over 100%. A number that doesn't fit, with over 4 decimal places or beyond about 922 trillion, is refused and never rounded.
- Published files are read-only. Names in a store that aren't dates are left alone, and so are files in a publication that aren't manifest.json or manifest.sha256 and don't end in .rules.
- A publication is only answered from or amended if the one before it in the store is the one that its manifest names. So it can't be used while that one's folder is missing.
- A question also reads the manifest of the next publication, to notice a missing one, and gets no answer if that manifest is damaged.
- A command waits for as long as another holds the store's lock. Readers don't wait for each other. If the store's folder was moved or replaced meanwhile, the command does nothing and exits with 3.
