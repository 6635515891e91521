# taxrules

Publishes tax rates and thresholds as one file for each period in which they apply. An amendment may start in the past, end early or cut across periods: taxrules works out the new files, checks them, and commits the set under its publication date. You can then ask what applied on one date, as known on another.

## Try it

Build it with `stet build`, which writes tmp/main. Then:

    $ cp tmp/main tmp/taxrules && PATH="$PWD/tmp:$PATH"
    $ taxrules init tmp/store example/*.rules --date 2024-03-01
    published 2024-03-01
      0000-01-01_2024-04-05.rules
      2024-04-06_9999-12-31.rules
    $ taxrules amend tmp/store example/flood-relief.amendment --date 2024-09-01
    published 2024-09-01
      0000-01-01_2023-12-31.rules
      2024-01-01_2024-04-05.rules
      2024-04-06_2024-06-30.rules
      2024-07-01_9999-12-31.rules
    $ taxrules show tmp/store 2024-05-01
    # published 2024-09-01
    from 2024-04-06
    until 2024-06-30
    rate basic 17.5%
    rate higher 40%
    threshold allowance 12500
    threshold higher_band 52000
    $ taxrules show tmp/store 2024-05-01 --known 2024-08-31 | grep basic
    rate basic 20%

| Command | What it does |
|-|-|
| `init STORE PERIODS... [--date DATE]` | Makes the first publication, from period files that cover the calendar. |
| `amend STORE AMENDMENTS... [--date DATE] [--dry-run]` | Applies the amendments in order to the latest publication, and publishes the result. |
| `show STORE DATE [--known DATE]` | Prints the rules that apply on a date. |
| `periods STORE [--known DATE]` | Prints the rules of every period. |
| `verify STORE` | Checks and lists every publication. |
| `recover STORE` | Discards what an interrupted publication left. The next publication does that too. |

`--date` and `--known` default to today, in UTC. A date has at most one publication. A past `--date` is for loading earlier publications, in order, and works only on the day that the store is created.

It exits with 1 if it refuses or has no answer, 2 for a wrong command line, and 3 if a file can't be read or written or the store is damaged. After a crash, just run the command again.

## Files

Periods and amendments are written as `show` prints them, and `#` starts a comment. Both dates are included, and one that's left out means that end of the calendar. Numbers are exact, to 4 decimal places. Every period lists the same names in the same order, with its thresholds from lowest to highest. An amendment lists only what it changes.

A publication is the folder STORE/DATE, which has its period files and a manifest.json of their checksums. It's written under a hidden name, synced, read back and renamed into place, under an flock on STORE. So other programs can read the dated folders directly.

## What's proved

- Each day of the calendar is in exactly one of a publication's periods.
- Applying an amendment gives the values that it names their new amounts on its days, and leaves every other value and day as it was. It's refused only for a name that the rules don't have.
- Thresholds are checked whenever a publication is made or read, and that check passes exactly when they rise in every period.
- The publication that's chosen for a known date is the latest one on or before it. Adding a publication under a date that's allowed doesn't change that choice for any earlier date. After the store's first day, it doesn't change it for any day that has ended.
- A publication is renamed into place only after its date was checked and its files were synced, and after a check that they read back as what was prepared.
- Files are only created in the unfinished publication, and nothing else is ever removed.

## What's only tested

- Reading and writing rule files, joining the first period files, and merging neighbors that say the same.
- That the commands give the proved parts the right files, dates and clock, and print their answers.
- That a publication is all or nothing under a simulated kill, power cut or disk failure at each file operation, and that two commands at once act as if one ran first.
- That an edited, added or missing period file, or a missing publication, is reported in place of an answer.

The clock is trusted. The checksums catch accidents and not forgery, and nothing records a latest publication whose whole folder someone has removed.
