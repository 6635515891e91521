# Reviews

## 2027-01-08, at 0d8e381

One small bug was found. No wrong amount, lost data or panic was seen in an undamaged store.

### Bug: repeating `amend` on the next day can publish different rules

    $ printf 'rate basic 20%%\nrate higher 40%%\n' > first
    $ printf 'from 2025-04-06\nabolish rate higher\n' > repeal
    $ printf 'from 2025-04-06\nintroduce rate higher 42%%\nintroduce rate additional 45%%\n' > budget
    $ taxrules init S first --date 2024-03-01
    $ taxrules amend S repeal budget --date 2027-01-07    # yesterday's try
    $ taxrules amend S repeal budget                      # today's repeat

`--date` stands in for a first try that was made yesterday. The result is the same if that try is killed just after its commit, before it prints anything.

**The right answer** is "nothing to publish", or a refusal. README.md says to just run the command again after a crash, and gives only those two outcomes if it had already published.

**The program** exited with 0 and published 2027-01-08. From 2025-04-06, the first try listed basic, higher and additional, and the repeat lists basic, additional and higher. The amounts are the same, but the unwanted publication is permanent, and it takes the day's one date: another amendment that day was refused. A repeat under the first try's own date is refused, as README.md allows.

### For the owner to decide

README.md or NOTES.md names each of these, so they aren't counted as bugs.

1. **A swapped folder from before the ledger gives a false citation, with exit 0.** An old version published `rate basic` as 20% on 2024-03-01 and 17.5% on 2024-09-01, and this one as 15% on 2025-03-01. With a trial copy's 2024-09-01, which said 15%, in place of ours, the comment changed from `published 2025-03-01, was 17.5%` to `published 2024-09-01, was 20%`, and `verify` passed. This is the open question in NOTES.md. Once a ledger was made as README.md says, the same swap was reported, so that's worth doing on every old store.
2. **`--sources` exits with 3 in some places where `show` answers and all that the citation needs is intact.** The ticket says that it should answer wherever `show` does. It stopped:
   - in the store above, unswapped, with 2024-03-01 lost, although only the other two are compared. With all three in the ledger, it answers;
   - at an empty dated folder between two intact publications that are both in the ledger;
   - at an earlier publication that had lost a period file for other days than the one asked about.
3. **One slow `--sources` can hold up plain `show`.** It took 3.6 s on 250 publications of 400 to 650 periods and 120 rates, and 7 s on 1,000 publications that each add a period, where `show` took under 0.05 s. With an `amend` waiting behind it, a plain `show` on the second store took 12 s in one run.

These limits, which the owner has already accepted, are as described: an amendment that's cut short is published (13000 became 130, on every day), the loss of an old store's latest publication isn't noticed, and overlapping flocks hold off a writer.

### What was tried

- 300 drawn histories against a separate model, with 2,808 amendments published, and 27,972 questions asked with and without `--sources`. Four earlier versions and this one wrote the stores. They had leap days, the calendar's ends, and values that come, go and move. All agreed.
- Odd numbers, dates, line ends, encodings and options, and `show --sources` piped into `amend`.
- Links in place of the store, a publication, a period file, the ledger and the unfinished publication; stray and non-UTF-8 names; a store inside a publication; and lost and swapped folders.
- 60 rounds of killing a writer and repeating it twice at once, under three loops of `--sources`. Also a full or closed output, and limits on file size and open files.
- 60,000 periods (4 s to amend), 2,000 amendment files (6 s), and 50,000 `introduce` lines in one file (18 s).

Not tried: a power cut, a changed clock, a real midnight, and a user without write access.

## 2027-01-08, second review, at 09fe596

This one looked where the first didn't, mostly at locks, clocks, permissions and failing disks. Two bugs were found. The code is the same, so the bug above is still open.

### Bug 1: one script, whose flocks never overlap, holds off a publication for minutes

S is the store in test/busy.py, with 400 periods and 120 rates, and `budget` is `rate r1 42%`. One copy of this script runs. It takes the shared flock for each question, as README.md advises for a final answer, and releases it before the next:

    import fcntl, os, subprocess
    store = os.open("S", os.O_RDONLY)
    while True:
        fcntl.flock(store, fcntl.LOCK_SH)
        answer = subprocess.check_output(["taxrules", "show", "S", "2000-06-01"])
        fcntl.flock(store, fcntl.LOCK_UN)
        print(answer.splitlines()[0], flush=True)

Send its output to a file, and a second later run `taxrules amend S budget`.

**The right answer** is a publication within a few seconds. A question takes 0.03 s, and `amend` alone 0.1 s. Rule 11 in NOTES.md says that a stream of short questions never holds off a publication, and its only limit is flocks that keep overlapping. These don't: in each run, `flock S true` got the exclusive lock within 0.03 s.

**The program** took 0.2, 0.5, 1.1, 13, 39, 94 and 128 s in seven runs. In an eighth, it still hadn't published when it was stopped at 160 s, after 4,133 new questions had been answered. The wait varies that much, so try it several times. A shell loop of `flock -s`, with twelve questions under each lock, held it off for up to 14 s in ten runs.

### Bug 2: a writer that's run from inside the store publishes in a folder that was replaced

    $ printf 'rate basic 20%%\n' > first; printf 'rate basic 21%%\n' > rise
    $ taxrules init S first --date 2024-03-01; cp -a S backup
    $ flock S sh -c 'sleep 2; mv S S.old; cp -a backup S' &    # a restore, under the lock
    $ sleep 1; (cd S && taxrules amend . ../rise)

**The right answer** is exit 3, with nothing published. NOTES.md says so for a store whose folder was moved or replaced while a command waited, and `amend S rise` from outside does that.

**The program** printed `published 2027-01-08` and exited with 0, but the publication is in S.old. `show S` still says 20%, and `verify S` passes, so the publication goes when the old copy is deleted. The same happens with `cd tax && taxrules amend S rise` if it's `tax` that's replaced.

### For the owner to decide

README.md names the limit behind each of these, or an owner could fairly accept it, so they aren't counted as bugs.

1. **With a wrong clock, `show` gives a superseded figure with exit 0.** It passes over a publication that's dated after today, without a word, while `verify` lists it and `amend` says that it "already says this". That happens when the clock is behind, and also after a clock that ran ahead is corrected, until the date of what it published comes. README.md trusts the clock, but only tells of the effects on publishing.
2. **A stale .next-ledger overrules a newer .ledger, and `recover` then destroys the newer one.** A writer was killed just after its commit, the store was backed up with `cp -a S/. backup/`, and after one more publication it was backed up there again. The backup counted as damaged. With its latest folder lost as well, it gave 21% for 22% and passed `verify`, although its .ledger listed that folder. `recover` said "nothing to discard" and replaced that ledger, and `amend` then built on the loss. README.md could say that a backup has to delete what the store no longer has.
3. **README.md's advice on a lost ledger doesn't fit a backup that was taken just after such a crash.** Putting back its .ledger, with no .next-ledger, leaves exit 3. It's the .next-ledger that mends the store.
4. **One `amend` under umask 077 makes .ledger readable by its owner alone.** No question is answered without that file, so this would shut other users out of the earlier publications too.
5. **A question that has waited 10 s prints the library's advice:** "end the run that has it", and then something about WASI. That run may be a publication.

### What was tried

- 5,628 runs of the built program, each with an error, an interruption or a fatal signal at one system call. They were `init`, `amend`, `recover`, `show` and `verify`, on new, old and crashed stores. The store was never left damaged or half published, no failed sync was passed over, and a repeat always finished the job.
- 100 midnights, on the store's first day and on later ones, with a writer and two loops of questions whose clocks were shifted. In 38, the writer finished after midnight under an earlier date. No answer about the day that had ended changed. Also clocks that were ahead or behind, and other time zones.
- File modes that deny writing, reading or searching, on the store, its parts and its parent. Questions need no write access, even after a crash. This was one user, with the right to bypass modes dropped.
- A lock that was held for 130 s, 31 odd spellings and names of a store's path, amendments from slow named pipes, any byte at the end of a comment, and names that are keywords.
- `init` from 40,000 files (4 s), and 3,000 periods of 500 names that no one order suits (`show` 1 s, and 3 s to abolish half of the names).

Not tried: a real power cut, though the syncs in a trace of `init` come in the right order; a second user; and a network or read-only file system.
