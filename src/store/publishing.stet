// Checks, writes and commits a new publication, or discards one that was never committed.
part of store

const read_only = 0o444

// Whether `day` is the store's first day: today if it's empty, or else as its latest manifest says.
spec fn was_created_on(store: Store, day: Day) -> Bool {
  if store.dates.max() is some(latest) {
    last Store.load(date: latest) returned loaded and loaded.stamp.store_created == day
  } else {
    day == store.today
  }
}

// Checks the date and the timeline, and returns what would be published.
pub fn Store.prepare(self, date: Day, take timeline: Timeline) -> Publication {
  claim if succeeds {
    result.stamp.date == date and result.timeline == old timeline
  }

  claim if succeeds {
    date <= @today and every earlier in @dates { earlier < date }
  }

  claim if succeeds { result.stamp.previous == @dates.max() }

  // The harm: it's never built on a publication that's older than one in the ledger, or that
  // didn't load.
  claim if succeeds {
    every published, _ in @ledger {
      result.stamp.previous is some(base)
        and base >= published
        and Store.load(date: base) returned _
    }
  }

  // The first publication records the day on which it's made, and each later one copies that.
  claim if succeeds { was_created_on(self, result.stamp.store_created) }

  // That day is the one that decides whether the date is allowed, and an allowed date isn't
  // refused.
  claim if succeeds {
    History { dates: @dates, created: result.stamp.store_created }.allows(date, @today)
  }

  claim if fails history.Refusal(_) {
    every created: Day {
      if was_created_on(self, created) {
        not History { dates: @dates, created }.allows(date, @today)
      }
    }
  }

  // The harm: on any other day, what was known on a day that has ended must stay as it was.
  claim if succeeds and @today != result.stamp.store_created {
    every known: Day {
      every later: List<Day> {
        if known < @today and is_permutation(later, @dates + [date]) {
          known_on(later, known) == known_on(@dates, known)
        }
      }
    }
  }

  created = @latest()?.stamp.store_created else @today
  if History { dates: @dates, created }.refusal(date, @today) is some(refusal) { fail refusal }
  Publication.of(Stamp { date, previous: @dates.last(), store_created: created }, timeline)
}

pub fn Store.publish(take self, date: Day, take timeline: Timeline) -> Publication {
  // The date and the files are checked, and the files are on the disk, before they're committed.
  claim before io.Folder.rename_new(_, from, to, durable, _) {
    from == unfinished
      and to == days.text(date)
      and durable
      and last Store.prepare(date: date) returned prepared
      and last Store.read_files(name: unfinished) returned found
      and last Publication.from_files(date: date, files: found) returned written
      and written == prepared
      and written.timeline == old timeline
  }

  claim before io.Folder.rename_new(_, _, _, _, _) {
    io.Folder.sync_tree(path: unfinished) returned _
  }

  // So is a ledger that lists it, and still lists all that the old one did.
  claim before io.Folder.rename_new(_, _, _, _, _) {
    io.Folder.rename(from: draft_ledger, to: next_ledger, durable: true) returned _
      and last io.Folder.read(path: draft_ledger) returned draft
      and last ledger.parse(contents: draft) returned staged
      and staged.has(date)
      and every earlier, sum in (old self).ledger { staged.get(earlier) == sum }
  }

  // That ledger never counts before the commit.
  claim before io.Folder.rename(_, _, to, _, _) {
    if to == next_ledger {
      io.Folder.make_folders(path: unfinished, durable: true) returned _
    } else {
      io.Folder.rename_new returned _
    }
  }

  claim before io.Folder.create_new(_, _, _, _, _) { io.Folder.sync_tree never called }
  claim before io.File.add(_, _) { io.Folder.sync_tree never called }
  claim if succeeds { io.Folder.rename_new returned _ }
  claim if succeeds {
    result.stamp.date == date and result.timeline == old timeline
  }

  prepared = @prepare(date, timeline)
  _ = @discard_unfinished()
  @folder.make_folders(unfinished)
  files = prepared.files()
  for name, contents in files {
    @folder.create_new("{unfinished}/{name}", replacing: none, mode: read_only).add(contents)
  }

  var new_ledger = copy @ledger
  new_ledger[date] = fingerprint(files)
  @folder.create_new(draft_ledger, replacing: none, mode: read_only).add(ledger.format(new_ledger))
  @folder.sync_tree(unfinished)

  // What's checked last is the files themselves, by the code that readers will use.
  if Publication.from_files(date, @read_files(unfinished, publication.is_part)) != prepared
      or ledger.parse(@folder.read(draft_ledger)) != new_ledger {
    fail Damaged { date, reason: "it didn't read back as it was written" }
  }

  @folder.rename(draft_ledger, next_ledger)
  @folder.rename_new(unfinished, days.text(date))
  @folder.rename(next_ledger, saved_ledger)
  prepared
}

// Removes the unfinished publication and any .next-ledger, which under the lock can only be a dead
// writer's. Returns whether there was an unfinished publication, so a stale ledger alone gives
// false.
pub fn Store.discard_unfinished(self) -> Bool {
  // Its ledger goes first, since that would count if a crash left it alone.
  claim before io.Folder.remove_tree(_, _, _) {
    io.Folder.remove(path: next_ledger, durable: true) returned _
  }

  // If this one had counted, opening the store would have renamed it.
  @folder.remove(next_ledger)
  if not @folder.exists(unfinished) { return false }
  @folder.remove_tree(unfinished)
  true
}
