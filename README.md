# taxrules

taxrules is a Linux command for the people who publish a tax office's rates and thresholds. It keeps them in a folder called a *store*, as one file for each *period* in which they apply. An *amendment* may start in the past, end early or cut across periods. taxrules works out the new period files, checks them, and commits them as a *publication* under its own date. Earlier publications stay, so you can ask what applied on one date as it was known on another.

## Try it

Build the program with `stet build`, and run these commands from the top of the project. The folder tmp/store mustn't exist yet.

    $ cp tmp/main tmp/taxrules && PATH="$PWD/tmp:$PATH"

A store starts from period files that cover the whole calendar. This is one of the two in example/:

    $ cat example/from-2024.rules
    # With no `until`, a period runs to the calendar's end.
    from 2024-04-06
    rate basic 20%
    rate higher 40%
    threshold allowance 12500
    threshold higher_band 52000
    $ taxrules init tmp/store example/until-2024.rules example/from-2024.rules --date 2024-03-01
    published 2024-03-01
      0000-01-01_2024-04-05.rules
      2024-04-06_9999-12-31.rules

An amendment lists only what it changes. This one cuts both periods in two:

    $ cat example/flood-relief.amendment
    # Six months of relief, granted afterward, across the change of tax year.
    from 2024-01-01
    until 2024-06-30
    rate basic 17.5%
    $ taxrules amend tmp/store example/flood-relief.amendment --date 2024-09-01
    published 2024-09-01
      0000-01-01_2023-12-31.rules
      2024-01-01_2024-04-05.rules
      2024-04-06_2024-06-30.rules
      2024-07-01_9999-12-31.rules

Now ask what applied on 1 May 2024, first as it's known today, and then as it was known before the amendment:

    $ taxrules show tmp/store 2024-05-01
    # published 2024-09-01
    from 2024-04-06
    until 2024-06-30
    rate basic 17.5%
    rate higher 40%
    threshold allowance 12500
    threshold higher_band 52000
    $ taxrules show tmp/store 2024-05-01 --known 2024-08-31 | grep basic
    rate basic 20%

## Writing rule files

A rule file holds a period or an amendment. It's written as `show` prints a period, and `#` starts a comment. Both dates are included, and one that's left out means that end of the calendar, which runs from 0000-01-01 to 9999-12-31. Numbers are exact, to 4 decimal places. A file has no end mark, so if it's cut short, `threshold allowance 12570` may become 125 and the later lines are lost. `amend --dry-run` shows that.

**A period** lists the values in force, with its thresholds from lowest to highest, or else has the line `none`. Any two values that two periods both list have to be in the same order in both. Neighboring periods with the same values are published as one.

**An amendment** has at most one line for each value. These lines work for both rates and thresholds:

| Line | On the amendment's days | It's refused if |
|-|-|-|
| `rate higher 42%` | It changes the amount. | The value isn't in force on one of those days. |
| `introduce rate additional 45%` | It brings the value into force, listed last. Where it's already in force with that amount, it stays where it is. | It has another amount on one of those days. |
| The same, with `after rate higher` or `before rate higher` | It lists the value directly after or before that one. | As above, or that one isn't in force on a day when the new one is added. |
| `abolish threshold starter_band` | It takes the value out of force, where it's in force. | It's in force on no day of the calendar. |

Files apply in order, and so do their lines. Only the combined result has to have rising thresholds and keep its values in order, so give a value that comes back its old place. This adds a band to the store above:

    $ cat example/additional-band.amendment
    # A new top band: its rate, and the income at which it starts.
    from 2025-04-06
    introduce rate additional 45% after rate higher
    introduce threshold additional_band 125140
    $ taxrules amend tmp/store example/additional-band.amendment --date 2025-03-01 | tail -2
      2024-07-01_2025-04-05.rules
      2025-04-06_9999-12-31.rules

## Commands

| Command | What it does |
|-|-|
| `init STORE PERIODS... [--date DATE] [--varying-names]` | It makes the first publication. Without `--varying-names`, the periods all have to list the same names. |
| `amend STORE AMENDMENTS... [--date DATE] [--dry-run]` | It amends the latest publication, and publishes the result. A dry run only prints it. |
| `show STORE DATE [--known DATE] [--sources]` | It prints the rules that apply on a date. |
| `periods STORE [--known DATE]` | It prints the rules of every period. |
| `verify STORE` | It checks and lists every publication. |
| `recover STORE` | It discards what an interrupted publication left. The next publication does that too. |

A command exits with 1 if it refuses or has no answer, with 2 for a wrong command line, and with 3 if a file can't be read or written or the store is damaged.

### Dates

`--date` and `--known` default to today, in UTC, and can't be in the future. A date has at most one publication, so a mistake is corrected by an amendment on a later day. A past `--date` is for loading earlier publications in order, and works only on the day that the store is created.

`--known` means the end of that day, so an answer about today can change until today has a publication. Until the store's first day ends, a past day after the latest publication gets no answer, since one could still be loaded for it. If the latest publication is dated after today, a question without `--known` is refused, and says to check the clock.

### Repeating a command

After a crash, just run the command again. If it had already published, it says that there's nothing to publish. But a repeat may be refused if it has several amendment files, or had abolished a name from the whole calendar. `periods` then shows whether the first try was published.

A store doesn't record its amendments. So they count as a repeat if they'd only move values, and would also have made the latest publication out of the one before it, even if you meant the move. To make such a move, abolish the value in one file and introduce it in the next, and leave out the lines that you've just published.

### Citing the publication that set a figure

`show --sources` ends each value's line with the latest publication that changed it for the day asked about. `was` gives the amount just before that change, if the value was in force. Here the relief is ended early:

    $ cat example/relief-ended-early.amendment
    # The flood relief ends with its tax year after all.
    from 2024-04-06
    until 2024-06-30
    rate basic 20%
    $ taxrules amend tmp/store example/relief-ended-early.amendment --date 2025-06-01 | head -1
    published 2025-06-01
    $ taxrules show tmp/store 2024-05-01 --sources | grep rate
    rate basic 20% # published 2025-06-01, was 17.5%
    rate higher 40% # published 2024-03-01

Other days of the printed period may have other sources. July is in the same period, but never had the relief:

    $ taxrules show tmp/store 2024-07-01 --sources | grep basic
    rate basic 20% # published 2024-03-01

The first publication counts as having changed all of its values. Changing an amount back is a change, and so is bringing back an abolished value. Restating an amount, cutting or joining periods, and moving a value are not. With `--known`, only what had been published by then counts.

`--sources` reads back to the publication before the oldest that it cites, so it's slower than plain `show`. If one of those is lost or damaged, it exits with 3 and names it, even where plain `show` answers.

## What's proved and what's tested

The proofs start from what was parsed from the rule files, manifests and ledgers, what the store's folder listed and what the clock said. They end at the dates and values of an answer, or at the calls that write a publication. They rely on [what's trusted](#whats-trusted).

**These are proved:**
- A publication covers each day exactly once, its thresholds rise, and no two of its values change places.
- `init` publishes only what its files say, and only in an empty store. `amend` publishes only the latest rules with its amendments, and never in a dry run. If either succeeds without publishing, other than in a dry run, the latest publication already has those rules, or is what the amendments make of the one before it.
- An amendment's lines are applied, or refused, exactly as the table above says. Other values and other days stay as they were.
- A publication is dated after all the others, and in the past only on the store's first day. It doesn't change which one was known before its date, or on a day that has ended and been answered for.
- `show` and `periods` answer from the latest publication on or before the known date, or without `--known`, from the latest of all. `show` picks the period that has the date. If they refuse because of the known date or the clock, the reason is true.
- A publication that `--sources` cites did change the value, from the amount in `was`, and no later one that was known had changed it again.
- A publication that's in the store's ledger is only answered from, amended or cited if its manifest is the one that's listed. If it's lost, an older one never stands in for it. Choosing between two ledgers forgets no entry of .ledger.
- A publication is committed only after its files were synced and read back, and under the lock that keeps everyone else out. taxrules never changes or removes those files afterward.

**These are checked on every run:** new files have to read back as they were written before they're committed, and a publication that's read has to match its checksums and pass the same checks as a new one.

**These are only tested:**
- A publication's files are all found, and rule files, manifests and ledgers are read and written correctly. So is the text of every answer and refusal, since the claims use the same formatting code as the commands.
- The command line, the exit codes, `verify`, `recover` and what a dry run prints are as described. A valid command is carried out from end to end, as a separate model predicts for drawn histories of commands.
- A repeat never publishes, and other amendments can still move a value.
- `--sources` only adds comments to what `show` prints, and damage stops it only in a publication that it needs. One from before the ledger also needs the folder before it.
- A publication is all or nothing under a kill, a power cut or a failing disk, and isn't lost once it's reported. The right ledger counts afterward, even in a backup that has the leftovers of three crashes.
- Two commands at once act as if one ran first, even across midnight. Writers get their turns as described below, and a killed one holds nobody up. No command uses a store that was moved while it waited.
- Damaged files and lost or swapped folders are reported in place of an answer, and the steps below for backups and damage work.

## Looking after a store

A publication is the folder STORE/DATE, which other programs can read directly. It has the period files, a manifest.json of their checksums, and that file's own checksum in manifest.sha256. It's written as .unfinished-publication, and committed by renaming that.

The *ledger*, STORE/.ledger, lists each publication with its manifest's checksum, so that a lost or swapped folder is noticed. A new ledger waits as .next-ledger, which counts from the commit until .ledger is as new. Leave the hidden files to `recover`.

A store from a version that had no ledger can be read and amended, after which that version can't use it. Only its new publications are protected, unless you make a ledger as described below. Nor can earlier versions read a publication whose periods differ in their names or have `none`.

### Sharing it with other programs

Commands take an flock on STORE. Questions run side by side, and need no write access. A waiting `init`, `amend` or `recover` gets its turn once the questions under way have finished, and new ones wait for it.

A script's shared flock keeps writers out, while questions are still answered. **To be sure of letting a writer through, leave the store with no flock for 0.1 s,** or longer on an overloaded machine. A writer finds such a gap by trying, at least every 64 ms. For 3 s after it begins to wait or sees a question, it tries almost constantly, which takes about two thirds of a core and normally gets it through a much shorter gap within a few seconds. But that's by chance, and never happens if the machine doesn't run the writer during the gap, as when it shares the script's core and can't interrupt it. So short gaps, like flocks that keep overlapping, may hold off a publication.

If the store, or a folder above it, is moved or replaced while a command waits for its turn, the command does nothing and exits with 3. One that starts after the move uses whatever its path leads to, so a shell that was inside the store is still in the old copy.

### Backups

These steps also work just after a crash. Take each backup into a new folder, with the hidden files, and under the flock:

    mkdir BACKUP && flock --shared STORE/ cp -a STORE/. BACKUP &&
      taxrules recover BACKUP && taxrules verify BACKUP && sync

To put one back, replace the whole store, and don't copy over it. Anything that was published since the backup is then only in STORE.old, so see first that `verify BACKUP` lists your latest publication, and that no STORE.old or STORE.new is left from before.

    mkdir -p STORE && mkdir STORE.new && cp -a BACKUP/. STORE.new && taxrules verify STORE.new &&
      flock STORE/ sh -c 'sync && mv -T STORE STORE.old && mv -T STORE.new STORE && sync'

A backup that's copied over an earlier one keeps the hidden files of old crashes. It's still read correctly, since the newer of two ledgers counts. But some mixes can't be told apart, and the steps above avoid them:
- If .next-ledger lists the very publication that's in .unfinished-publication, and that date has no folder, it's taken for a crash before the commit. So if a second try was killed just after committing the same publication, the loss of its folder isn't noticed.
- If the newer ledger is lost, an older one that's left counts. So it does beside .unfinished-publication and a damaged .next-ledger. If the folders that only the newer one listed are lost too, that isn't noticed.
- If two writers in a row were killed before they committed, the first one's .next-ledger may be beside the second one's .unfinished-publication. Its date is then reported as lost. Take a new backup, or make a new ledger as below.

### Damage

**If a publication's folder is lost, or swapped for another store's,** `verify` and each command that would answer from it or build on it exit with 3, and name its date. Put the right folder back, or an exact copy of it. `recover` won't make the store accept the loss.

**If the ledger is lost or damaged,** or doesn't belong with .next-ledger, or a crash's hidden files were removed by hand, commands may exit with 3, but no answer changes. Put back the ledger of a backup that has the latest publication. If that was taken just after a crash, `recover` first leaves the right one as its .ledger:

    taxrules recover BACKUP &&
      flock STORE/ sh -c 'cp -f BACKUP/.ledger STORE/.ledger && rm -f STORE/.next-ledger'

If you have no such backup, first check against your own records that every folder is there and is yours, above all the latest. Then make a new ledger, which takes the folders as they are:

    cd STORE && flock . sh -c 'rm -f .ledger .next-ledger
      sha256sum ????-??-??/manifest.json > .ledger
      sha256sum < .ledger >> .ledger'

### What's trusted

- **The clock is right.** If it's set back, a day that had ended can get a publication after all, provided that's later than the latest one. If it's ahead, a publication gets that date, and no other can be made until the date has passed. After the store's first day, giving `--date` catches a wrong clock, since the two have to agree.
- **Rule files are whole.** One that's cut short may still be valid.
- **Only taxrules changes a store.** The checksums catch accidents, but not forgery, or an older copy of the whole store. Among publications from before the ledger, the loss of the latest isn't noticed, and nor is a swap for another store's whose dates fit, which can also make a later publication's sources wrong. A manifest with no manifest.sha256, as from earlier versions, is taken at its word about the store's first day.
- **Other programs take a shared flock on STORE** if they need a final answer. Otherwise they may look just after midnight, while a writer is still finishing the previous day's publication.
- **/proc is mounted.** Without it, a command can't tell that its working folder has moved along with the store.

## Working on the code

Start at src/commands.stet, which has the steps of each command. The tests that run whole commands are in src/tests, in a file for each subject, and the scripts in test/ try the built program. NOTES.md has the rules that must always hold. A change has to pass `stet prove --thorough` and `stet test --thorough --scripts`.
