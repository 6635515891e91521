# Reviews

## 2027-01-08, at 0d8e381

One small bug was found. No wrong amount, lost data or panic was seen in an undamaged store.

### Bug: repeating `amend` on the next day can publish different rules

    $ printf 'rate basic 20%%\nrate higher 40%%\n' > first
    $ printf 'from 2025-04-06\nabolish rate higher\n' > repeal
    $ printf 'from 2025-04-06\nintroduce rate higher 42%%\nintroduce rate additional 45%%\n' > budget
    $ taxrules init S first --date 2024-03-01
    $ taxrules amend S repeal budget --date 2027-01-07    # yesterday's try
    $ taxrules amend S repeal budget                      # today's repeat

`--date` stands in for a first try that was made yesterday. The result is the same if that try is killed just after its commit, before it prints anything.

**The right answer** is "nothing to publish", or a refusal. README.md says to just run the command again after a crash, and gives only those two outcomes if it had already published.

**The program** exited with 0 and published 2027-01-08. From 2025-04-06, the first try listed basic, higher and additional, and the repeat lists basic, additional and higher. The amounts are the same, but the unwanted publication is permanent, and it takes the day's one date: another amendment that day was refused. A repeat under the first try's own date is refused, as README.md allows.

### For the owner to decide

README.md or NOTES.md names each of these, so they aren't counted as bugs.

1. **A swapped folder from before the ledger gives a false citation, with exit 0.** An old version published `rate basic` as 20% on 2024-03-01 and 17.5% on 2024-09-01, and this one as 15% on 2025-03-01. With a trial copy's 2024-09-01, which said 15%, in place of ours, the comment changed from `published 2025-03-01, was 17.5%` to `published 2024-09-01, was 20%`, and `verify` passed. This is the open question in NOTES.md. Once a ledger was made as README.md says, the same swap was reported, so that's worth doing on every old store.
2. **`--sources` exits with 3 in some places where `show` answers and all that the citation needs is intact.** The ticket says that it should answer wherever `show` does. It stopped:
   - in the store above, unswapped, with 2024-03-01 lost, although only the other two are compared. With all three in the ledger, it answers;
   - at an empty dated folder between two intact publications that are both in the ledger;
   - at an earlier publication that had lost a period file for other days than the one asked about.
3. **One slow `--sources` can hold up plain `show`.** It took 3.6 s on 250 publications of 400 to 650 periods and 120 rates, and 7 s on 1,000 publications that each add a period, where `show` took under 0.05 s. With an `amend` waiting behind it, a plain `show` on the second store took 12 s in one run.

These limits, which the owner has already accepted, are as described: an amendment that's cut short is published (13000 became 130, on every day), the loss of an old store's latest publication isn't noticed, and overlapping flocks hold off a writer.

### What was tried

- 300 drawn histories against a separate model, with 2,808 amendments published, and 27,972 questions asked with and without `--sources`. Four earlier versions and this one wrote the stores. They had leap days, the calendar's ends, and values that come, go and move. All agreed.
- Odd numbers, dates, line ends, encodings and options, and `show --sources` piped into `amend`.
- Links in place of the store, a publication, a period file, the ledger and the unfinished publication; stray and non-UTF-8 names; a store inside a publication; and lost and swapped folders.
- 60 rounds of killing a writer and repeating it twice at once, under three loops of `--sources`. Also a full or closed output, and limits on file size and open files.
- 60,000 periods (4 s to amend), 2,000 amendment files (6 s), and 50,000 `introduce` lines in one file (18 s).

Not tried: a power cut, a changed clock, a real midnight, and a user without write access.
