# taxrules

Publishes tax rates and thresholds as one file for each period in which they apply. An amendment may start in the past, end early or cut across periods: taxrules works out the new files, checks them, and commits the set under its publication date. You can then ask what applied on one date, as known on another.

## Try it

Build it with `stet build`, which writes tmp/main. Then:

    $ cp tmp/main tmp/taxrules && PATH="$PWD/tmp:$PATH"
    $ taxrules init tmp/store example/*.rules --date 2024-03-01
    published 2024-03-01
      0000-01-01_2024-04-05.rules
      2024-04-06_9999-12-31.rules
    $ taxrules amend tmp/store example/flood-relief.amendment --date 2024-09-01
    published 2024-09-01
      0000-01-01_2023-12-31.rules
      2024-01-01_2024-04-05.rules
      2024-04-06_2024-06-30.rules
      2024-07-01_9999-12-31.rules
    $ taxrules show tmp/store 2024-05-01
    # published 2024-09-01
    from 2024-04-06
    until 2024-06-30
    rate basic 17.5%
    rate higher 40%
    threshold allowance 12500
    threshold higher_band 52000
    $ taxrules show tmp/store 2024-05-01 --known 2024-08-31 | grep basic
    rate basic 20%

| Command | What it does |
|-|-|
| `init STORE PERIODS... [--date DATE] [--varying-names]` | Makes the first publication, from period files that cover the calendar. Without `--varying-names`, they all have to list the same names. |
| `amend STORE AMENDMENTS... [--date DATE] [--dry-run]` | Applies the amendments in order to the latest publication, and publishes the result. |
| `show STORE DATE [--known DATE] [--sources]` | Prints the rules that apply on a date. With `--sources`, it says which publication set each value. |
| `periods STORE [--known DATE]` | Prints the rules of every period. |
| `verify STORE` | Checks and lists every publication. |
| `recover STORE` | Discards what an interrupted publication left. The next publication does that too. |

`--date` and `--known` default to today, in UTC. But if the latest publication is dated after today, `show` and `periods` refuse without `--known`, and say to check the clock. "As known on" a date means at its end, so an answer about today can change until today has a publication. Neither date may be in the future. A date has at most one publication, so a mistake is corrected by an amendment on a later day. A past `--date` is for loading earlier publications, in order, and works only on the day that the store is created. Until that day ends, a past `--known` that's after the latest publication gets no answer, since one could still be loaded for it.

It exits with 1 if it refuses or has no answer, 2 for a wrong command line, and 3 if a file can't be read or written or the store is damaged. After a crash, just run the command again. If it had already published, it says that there's nothing to publish. But such a repeat may be refused if it has several amendment files, or had abolished a name from the whole calendar. `periods` then shows whether the first try was published. A repeat never publishes again.

A store doesn't record its amendments. So they count as a repeat if they'd only move values, and would also have made the latest publication out of the one before it, even if you meant the move. To make such a move, abolish the value in one file and introduce it in the next, and leave out the lines that you've just published.

Questions run side by side, and need no write access. A waiting `init`, `amend` or `recover` gets its turn once the questions under way have finished, and new ones wait for it. Another program's shared flock on STORE keeps writers out for as long as it's held, and questions are still answered meanwhile.

**A writer can only get in during a gap between scripts' flocks,** which it finds by trying. For 3 s after it begins to wait or sees a question, it tries without a break for half of the time, and about every 0.1 ms for the rest, which takes about two thirds of a core. So a script that just prints a line between its flocks normally lets it in within a few seconds. Otherwise it tries every 64 ms, or more often. A gap that's shorter than the time between tries is hit only by chance, and never if the machine doesn't run the writer during it, as when it shares one core with the script and can't interrupt it. So such gaps, like flocks that keep overlapping, may hold off a publication. To be sure of letting a writer through, leave the store with no flock on it for 0.1 s, or longer on an overloaded machine.

If the store, or a folder above it, is moved or replaced while a command waits for its turn, the command does nothing and exits with 3. One that starts after the move uses whatever its path leads to, so a shell that was inside the store is still in the old copy.

## Files

Periods and amendments are written as `show` prints them, and `#` starts a comment. Both dates are included, and one that's left out means that end of the calendar, which runs from 0000-01-01 to 9999-12-31. Neighboring periods with the same values are published as one. Numbers are exact, to 4 decimal places. A period lists just the values in force in it, with its thresholds from lowest to highest, or else has the line `none`. Any two values that two periods both list are in the same order in both. An amendment lists only what it changes, with one line at most for each value.

A publication is the folder STORE/DATE, which has its period files, a manifest.json of their checksums, and that file's own checksum in manifest.sha256. It's written under a hidden name, synced, read back and renamed into place, under an flock on STORE. So other programs can read the dated folders directly.

STORE/.ledger lists each publication with its manifest's checksum. A publication's new ledger waits as .next-ledger, which counts in its place from the moment that .unfinished-publication is renamed, and until .ledger is as new. Leave those two to `recover`.

## Introducing and abolishing values

This adds a band to the store above:

    $ cat example/additional-band.amendment
    # A new top band: its rate, and the income at which it starts.
    from 2025-04-06
    introduce rate additional 45% after rate higher
    introduce threshold additional_band 125140
    $ taxrules amend tmp/store example/additional-band.amendment --date 2025-03-01 | tail -2
      2024-07-01_2025-04-05.rules
      2025-04-06_9999-12-31.rules
    $ taxrules show tmp/store 2025-05-01
    # published 2025-03-01
    from 2025-04-06
    until 9999-12-31
    rate basic 20%
    rate higher 40%
    rate additional 45%
    threshold allowance 12500
    threshold higher_band 52000
    threshold additional_band 125140

| Line | On the amendment's days | It's refused if |
|-|-|-|
| `rate higher 42%` | Changes the amount. | The value isn't in force on one of those days. |
| `introduce rate additional 45%` | Brings the value into force, listed last. Where it's already in force with that amount, it stays where it is. | It has another amount on one of those days. |
| The same, with `after rate higher` or `before rate higher` | Lists it directly after or before that value. | As above, or that value isn't in force on a day when the new one is added. |
| `abolish threshold starter_band` | Takes the value out of force, where it's in force. | It's in force on no day of the calendar. |

Each line works for both rates and thresholds. Files apply in order, and so do their lines. Only the combined result has to have rising thresholds and keep its values in order, so give a value that comes back its old place. Earlier versions of taxrules can't read a publication whose periods differ in their names or have `none`.

## Citing the publication that set a figure

`show --sources` ends each value's line with the latest publication that changed it for the day asked about. `was` gives the amount that the publication before that one had on that day, if it had the value in force. This goes on with the store above:

    $ taxrules amend tmp/store example/relief-ended-early.amendment --date 2025-06-01 | head -1
    published 2025-06-01
    $ taxrules show tmp/store 2024-05-01 --sources
    # published 2025-06-01
    from 2024-04-06
    until 2025-04-05
    rate basic 20% # published 2025-06-01, was 17.5%
    rate higher 40% # published 2024-03-01
    threshold allowance 12500 # published 2024-03-01
    threshold higher_band 52000 # published 2024-03-01

**The comments are about the day asked, and other days of the printed period may have other sources.** July is in that same period, but never had the relief:

    $ taxrules show tmp/store 2024-07-01 --sources | grep basic
    rate basic 20% # published 2024-03-01

The first publication counts as having changed all of its values. Changing an amount back is a change, and so is bringing back an abolished value. Restating an amount, cutting or joining periods, and moving a value in the list are not. With `--known`, only what had been published by then counts.

It reads the earlier publications, back to the one before the oldest that it cites, so it's slower than plain `show`. If one of those is lost or damaged, it exits with 3 and names it, even where plain `show` answers.

## Backups

These steps also work just after a crash. Take each backup into a new folder, with the hidden files, and under the flock:

    mkdir BACKUP && flock --shared STORE/ cp -a STORE/. BACKUP &&
      taxrules recover BACKUP && taxrules verify BACKUP && sync

To put one back, replace the whole store, and don't copy over it. Anything that was published since the backup is then only in STORE.old, so see first that `verify BACKUP` lists your latest publication, and that no STORE.old or STORE.new is left from before.

    mkdir -p STORE && mkdir STORE.new && cp -a BACKUP/. STORE.new && taxrules verify STORE.new &&
      flock STORE/ sh -c 'sync && mv -T STORE STORE.old && mv -T STORE.new STORE && sync'

A backup that's copied over an earlier one keeps the hidden files of old crashes. It's still read correctly, since the newer of two ledgers counts. But some mixes can't be told apart, and the steps above avoid them:
- If .next-ledger lists the very publication that's in .unfinished-publication, and that date has no folder, it's taken for a crash before the commit. So if a second try was killed just after committing the same publication, the loss of its folder isn't noticed.
- If the newer ledger is lost, an older one that's left counts. So it does beside .unfinished-publication and a damaged .next-ledger. If the folders that only the newer one listed are lost too, that isn't noticed.
- If two writers in a row were killed before they committed, the first one's .next-ledger may be beside the second one's .unfinished-publication. Its date is then reported as lost. Take a new backup, or make a new ledger as below.

## If the store is damaged

**If a publication's folder is lost, or swapped for another store's,** `verify` and each command that would answer from it or build on it exit with 3, and name its date. Put the right folder back, or an exact copy of it. `recover` won't make the store accept the loss.

**If the ledger is lost or damaged,** or doesn't belong with .next-ledger, or a crash's hidden files were removed by hand, commands may exit with 3, but no answer changes. Put back the ledger of a backup that has the latest publication. If that was taken just after a crash, `recover` first leaves the right one as its .ledger:

    taxrules recover BACKUP &&
      flock STORE/ sh -c 'cp -f BACKUP/.ledger STORE/.ledger && rm -f STORE/.next-ledger'

If you have no such backup, first check against your own records that every folder is there and is yours, above all the latest. Then make a new ledger, which takes the folders as they are:

    cd STORE && flock . sh -c 'rm -f .ledger .next-ledger
      sha256sum ????-??-??/manifest.json > .ledger
      sha256sum < .ledger >> .ledger'

A store from a version that had no ledger is read and amended as before, after which that version can't use it. Only its new publications are listed, and so protected, unless you make a ledger in this way.

## What's proved

The proofs start from what the parser made of a file, from the names that the store's folder listed, from the ledger that was read, and from what the clock said. They end at the dates and values of an answer, or at the calls that write a publication. Turning those into text, and reading a publication's files back into rules, is only tested. All of them rely on what's trusted, below: for one, a swapped folder from before the ledger can make a source wrong.

**Periods and amendments**
- Each day of the calendar is in exactly one of a publication's periods. None lists a name twice, no two values change places from one period to any other, and no two neighbors say the same.
- A set of periods is joined into one timeline exactly when it covers each day once. Each day then keeps the values that its file gave it.
- After any number of amendments, each day lists just what the lines for that day make of it, one after another, as in the table above. Applying them fails exactly when the table refuses one of their lines.
- An amendment brings a value into force, or takes it out, exactly on the days for which it introduces or abolishes it. Values that it has no line for keep their days, their amounts and their order.
- The order of values is checked whenever a publication is made or read, and that check passes exactly when no two change places.
- Thresholds are checked whenever a publication is made or read, and that check passes exactly when they rise in every period.

**What was known earlier**
- The first publication records the day on which it's made as the store's first day, and each later one copies that from the latest.
- A date is allowed exactly when it's after every publication so far, and is either today or, on the store's first day, in the past.
- A new publication doesn't change which one was known on any day before its date.
- Once `show` or `periods` has answered as known on a day that has ended, no publication is allowed on or before that day. They refuse a past known date as not yet settled only if such a publication is still allowed.
- A command locks the store once. Only then does it read the clock, and sync and list the publications.

**Commands**
- `init` publishes only the periods that its files gave, and only in an empty store. Without `--varying-names`, they all list the same names. `amend` publishes only the latest rules with just its amendments, and never in a dry run. Both use the date that was asked for, or else today. If either succeeds without publishing, other than in a dry run, the latest publication already has those rules, or else it's what these amendments make of the one before it.
- `show` and `periods` answer from the folder of the latest publication on or before the known date, and never for a known date in the future. They say that nothing had been published by then only if that's so. `show` picks the period that has the date.
- Without `--known`, they only answer from the latest publication, whatever the clock says. They only blame the clock if that one is dated after today.

**Sources**
- `show --sources` picks the same period of the same publication as `show` does. If it answers, it has found a source for each value.
- The publication that's cited gives the value its amount on the day asked about, and so does each later one up to the one that's shown.
- The cited publication did change the value. `was` is a different amount, which the publication before it had on that day. If there's no `was`, the value wasn't in force on that day in the publication before, or the cited one is the first.

**Lost and swapped publications**
- A publication that's in the ledger is only loaded if its manifest has the checksum that's listed. Any other is only loaded if it's older than all that are listed, and its manifest doesn't say that it was listed.
- Whichever folders are gone, an older publication never stands in for one that's in the ledger, either to answer a question or to be amended.
- Before a publication is renamed into place, a ledger that has its date and all the earlier entries was read back and renamed to .next-ledger. Discarding an unfinished publication removes that first.
- The ledger that counts has every entry of .ledger, and no other is renamed over it. It's .ledger itself only if an intact .next-ledger has no later publication, apart from one that was found to be uncommitted. Finding that out is only tested.

**Files**
- A publication is only answered from, amended or cited if its manifest names the date of the one before it in the store.
- A publication is renamed into place only after its date was checked, its files were synced and they passed the read-back check below. Nothing is written to them after the sync.
- Files are only created in the unfinished publication, and nothing but that and .next-ledger is ever removed. Only the ledgers are ever replaced. Creating, renaming and removing them all come after the command has got the lock that keeps everyone else out.

## What's checked at run time

- Before each commit, the new files are read back, and have to give the same dates, rules and ledger. That they always will isn't proved.
- Each time that a publication is read, its period files and its manifest are checked against their checksums, and its periods, their order of values and its thresholds as if they were new.

## What's only tested

- Reading and writing rule files, manifests and ledgers, and gathering a publication's files from its folder.
- The text of answers: that each date and amount is printed correctly, and each source on its own value's line. The claims on `show` and `periods` use the same formatting code as the commands do, so they wouldn't catch a slip in it.
- That taking the comments off the text of `show --sources` leaves exactly that of `show`, that it refuses what `show` refuses, and that lost, swapped or edited publications stop it only if it needs them. The exception is a publication from before the ledger, which it can't compare with if the one before that is lost.
- Which file, line, values and day a refusal names, that repeating the command that made the latest publication publishes nothing, and that other amendments can still move a value.
- Reading the command line, the exit codes, what a dry run prints, `verify`, and that `recover` does discard the unfinished publication.
- That a valid command is carried out from end to end. Drawn histories of commands are compared with a model, by asking `show`, with and without `--sources`, about each day as known on each day.
- That the lock is held until the command has finished with the store: two commands at once act as if one ran first, and a writer that midnight overtakes changes no answer.
- That no command uses a store that was moved or replaced while it waited, however its path is written.
- That a stream of questions doesn't hold off a writer, that a writer that's killed while it waits holds nobody up, that a script that holds the flock gets its answers while a writer waits, and that the writer gets in between its flocks.
- That a publication is all or nothing, and isn't lost once it's reported, under a simulated kill, power cut or disk failure at each file operation.
- That after such a crash the right ledger counts: the store isn't damaged, and a publication that could be seen is missed if it's lost. The same goes for a backup that has collected the leftovers of three crashes.
- That the steps above take a backup, and put it or its ledger back, wherever a writer was killed.
- That an edited, added or missing period file, a damaged manifest or ledger, or any set of lost or swapped folders is reported in place of an answer, and that putting the folders back mends the store.

## What's trusted

- The clock. If it's set back, a day that had ended can get a publication after all, provided that's later than the latest one. If it's ahead, a publication gets that date, and no other can be made until the date has passed. Until it comes, questions need `--known`. After the store's first day, giving `--date` catches a wrong clock: the publication is refused unless the two agree.
- That a rule file is whole. It has no end mark, so if it's cut short, `threshold allowance 12570` may become 125, and the lines after it are lost. `--dry-run` shows that.
- That only taxrules changes a store. The checksums catch accidents. Forgery, and putting back an older copy of the whole store, can't be noticed. Nor, among publications from before the ledger, can the loss of the latest, or a swap for another store's whose dates fit. Such a swap can also change the sources that are given for a later publication's values. A manifest that has no manifest.sha256, as from earlier versions, is taken at its word about the store's first day.
- That other programs take a shared flock on STORE, if they need an answer to be final. Otherwise they may look just after midnight, while a writer is still finishing the previous day's publication.
- That /proc is mounted. Without it, a command can't tell that its working folder has moved along with the store.
