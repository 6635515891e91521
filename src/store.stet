// The folder of publications. Each is a folder that's named by its date, and never changes.
import io
import time
import ./days { Day }
import ./history { History, known_on }
import ./layout { draft_ledger, next_ledger, saved_ledger, unfinished }
import ./ledger { Ledger }
import ./ledger_choice { Choice }
import ./place { Place }
import ./publication { Damaged, Files, Publication, Stamp, fingerprint }
import ./timeline { Timeline }
import ./turns

const read_only = 0o444

// An open store is locked, so its publications are still the ones in `dates`.
pub type Store {
  // This comes first so that it's dropped first, as `turns.lock_to_read` asks.
  _lock: io.Lock,
  folder: io.Folder,
  // The one that counts, of the two that a store may have.
  ledger: Ledger,
  // The dates that have a folder.
  pub readonly present: List<Day>,
  // Those, and the ones that have lost it.
  pub readonly dates: List<Day>,
  pub readonly today: Day,
}
  claim @dates.is_sorted() and @present.is_sorted()
  claim every date: Day {
    @dates.has(date) == (@present.has(date) or @ledger.has(date))
  }

// Readers share the store, and a writer has it alone.
pub type Access = reading | writing

pub fn Store.open_or_create(place: Place) -> Store {
  io.make_folders(place.refreshed().path)
  Store.open(place, :writing)
}

pub fn Store.open(place: Place, access: Access) -> Store {
  // The day and the dates are both found out under the lock.
  claim before Clock.now() { io.Folder.lock(shared: access == :reading) returned _ }
  claim before io.Folder.list_names(_, _) { io.Folder.lock(shared: access == :reading) returned _ }
  claim if succeeds {
    last Clock.now returned now and result.today == time.date(now).day_number()
  }

  // There's only that lock, the store keeps it, and it's the lock of the folder at `place`.
  claim before io.Folder.lock(_, _, _) { io.Folder.lock never returned _ }
  claim if succeeds { io.Folder.lock(shared: access == :reading) returned _ }
  claim before io.Folder.open_to_read(opened) { opened == place.path }
  claim before io.Folder.open_to_edit(opened) { opened == place.path }
  claim if succeeds {
    any io.Folder.lock(locked, _, _) returned held {
      identical(locked, result.folder) and identical(held, result._lock)
    }
  }

  // Whatever a killed writer had committed is on the disk before anyone learns of it.
  claim before io.Folder.list_names(_, _) {
    after io.Folder.lock(_, _, _) returned _ { io.Folder.sync(path: "") returned _ }
  }

  // The folders are just the entries whose names are dates.
  claim if succeeds {
    last io.Folder.list_names(path: "") returned names and every date: Day {
      result.present.has(date) == names.any(name => days.read(name) == date)
    }
  }

  // The ledger is the one that counts, and no other ever takes its place. A writer leaves it under
  // the name that's never removed.
  claim if succeeds {
    last io.Folder.list_names(path: "") returned names
      and last ledger_choice.choose(names: names) returned choice
      and result.ledger == choice.ledger
      and if access == :writing and choice.is_next {
        io.Folder.rename(from: next_ledger, to: saved_ledger, durable: true) returned _
      }
  }

  claim before io.Folder.rename(_, _, _, _, _) {
    last ledger_choice.choose returned choice and choice.is_next
  }

  // The command may already have waited, for a file that's a pipe.
  found_at = place.refreshed()
  folder = match access {
    :reading => io.Folder.open_to_read(place.path)
    :writing => io.Folder.open_to_edit(place.path)
  }

  lock = match access {
    :reading => turns.lock_to_read(folder)
    :writing => turns.lock_to_write(folder)
  }

  // Whoever had the lock may have moved this folder away, as a restore from a backup does.
  found_at.check_holds(folder)

  // The clock is read under the lock, so a writer that waits past midnight can't publish under a
  // day that a reader has already seen end.
  today = time.date(Clock.now()).day_number()

  // A writer may have been killed just after its rename. Nobody may be told of that publication
  // while a power cut could still take it away.
  folder.sync()

  names = folder.list_names()
  Choice { ledger: counted, is_next } = ledger_choice.choose(folder, names)

  // Such a writer also left its last step undone.
  if access == :writing and is_next { folder.rename(next_ledger, saved_ledger) }

  present = names.filter_map(name => days.read(name)).sorted()
  dates = (counted.keys() + present.filter(date => not counted.has(date))).sorted()
  Store { folder, _lock: lock, ledger: counted, present, dates, today }
}

// Whether the publication with this stamp was made just after the one that's before it here.
spec fn Store.is_in_place(self, stamp: Stamp) -> Bool {
  if stamp.previous is some(previous) {
    @present.has(previous)
      and previous < stamp.date
      and every date in @present { date <= previous or date >= stamp.date }
  } else {
    every date in @present { date >= stamp.date }
  }
}

// Whether these files are the ones that the ledger lists, or else are from before there was one.
spec fn Store.is_ours(self, stamp: Stamp, files: Files) -> Bool {
  if @ledger.get(stamp.date) is some(published) {
    files.get("manifest.json") is some(manifest) and publication.checksum(manifest) == published
  } else {
    not stamp.in_ledger and every date, _ in @ledger { stamp.date < date }
  }
}

// Returns one of the publications, after checking both its files and its place in the history.
pub fn Store.load(self, date: Day) -> Publication {
  claim if succeeds { @present.has(date) and @is_in_place(result.stamp) }
  claim if succeeds {
    result.stamp.date == date
      and last Store.read_files(name: days.text(date)) returned files
      and last Publication.from_files(date: date, files: files) returned loaded
      and result == loaded
      and @is_ours(result.stamp, files)
  }

  loaded = @read_publication(date)
  @check_previous(loaded.stamp)
  if not @ledger.has(date) and not @predates_ledger(loaded.stamp) {
    fail Damaged { date, reason: "the store's ledger doesn't list it, or is missing" }
  }

  loaded
}

// Returns the publication before the one with this stamp, or none if that's the first.
pub fn Store.load_previous(self, stamp: Stamp) -> Publication? {
  claim if succeeds {
    result?.stamp.date == @present.last_where(date => date < stamp.date)
  }

  claim if succeeds { result?.stamp.date == stamp.previous }
  claim if succeeds and result is some(found) {
    last Store.read_files(name: days.text(found.stamp.date)) returned files
      and last Publication.from_files(date: found.stamp.date, files: files) returned loaded
      and found == loaded
      and @is_ours(found.stamp, files)
  }

  @check_previous(stamp)
  date = try stamp.previous

  // If the ledger vouches for it, it can be compared with even though the one before it is lost.
  if @ledger.has(date) { @read_publication(date) } else { @load(date) }
}

// Checks a publication's files, but not its place in the history.
fn Store.read_publication(self, date: Day) -> Publication {
  @check_present(date)
  found = @read_files(days.text(date), publication.is_part)
  loaded = Publication.from_files(date, found)
  if @is_swapped(date, found) {
    fail Damaged { date, reason: "it isn't the one that this store published" }
  }

  loaded
}

fn Store.check_present(self, date: Day) {
  if not @present.has(date) { fail Damaged { date, reason: "its folder is missing" } }
}

fn Store.is_swapped(self, date: Day, files: Files) -> Bool {
  @ledger.get(date) is some(published) and published != fingerprint(files)
}

fn Store.predates_ledger(self, stamp: Stamp) -> Bool {
  not stamp.in_ledger and @ledger.all((date, _) => date > stamp.date)
}

fn Store.read_files(self, name: Str, is_wanted: fn(Str) -> Bool) -> Files {
  folder = @folder.subfolder(name)
  var files = Files()
  for file in folder.list_names() {
    if is_wanted(file) { files[file] = folder.read(file) }
  }

  files
}

// Whether `found` is the publication that was read from the folder of `date`, or both are none.
spec fn was_loaded(found: Publication?, date: Day?) -> Bool {
  if date is some(day) {
    last Store.load(date: day) returned loaded and found == loaded and loaded.stamp.date == day
  } else {
    found is none
  }
}

pub fn Store.latest(self) -> Publication? {
  claim if succeeds { was_loaded(result, @dates.max()) }

  @load(try @dates.last())
}

// Returns the publication that was the latest at the end of the day `known`.
pub fn Store.as_known_on(self, known: Day) -> Publication? {
  claim if succeeds { was_loaded(result, known_on(@dates, known)) }

  // The harm: whichever folders are gone, an earlier publication never answers for one in the
  // ledger.
  claim if succeeds {
    every published, _ in @ledger {
      published > known or (result is some(found) and found.stamp.date >= published)
    }
  }

  // If the right publication is gone, and is older than the ledger, only the next one can tell.
  if @present.first_where(date => date > known) is some(next) {
    manifest = @read_files(days.text(next), publication.is_for_manifest)
    stamp = Stamp.from_files(next, manifest)

    // Where the ledger covers the day, another store's manifest mustn't contradict it.
    is_overruled = @is_swapped(next, manifest) and @ledger.any((date, _) => date <= known)
    if not is_overruled { @check_previous(stamp) }
  }

  @load(try known_on(@dates, known))
}

fn Store.check_previous(self, stamp: Stamp) {
  claim succeeds == @is_in_place(stamp)

  found = @present.last_where(date => date < stamp.date)
  if found == stamp.previous { return }
  if stamp.previous is some(date) { @check_present(date) }

  // Either of the two may be the one that doesn't belong, so both are named.
  neighbor = found.map(date => "the publication of {days.text(date)}") else "nothing"
  fail Damaged { date: stamp.date, reason: "it follows {neighbor}, which its manifest contradicts" }
}

// Whether `day` is the store's first day: today if it's empty, or else as its latest manifest says.
spec fn was_created_on(store: Store, day: Day) -> Bool {
  if store.dates.max() is some(latest) {
    last Store.load(date: latest) returned loaded and loaded.stamp.store_created == day
  } else {
    day == store.today
  }
}

// Checks the date and the timeline, and returns what would be published.
pub fn Store.prepare(self, date: Day, take timeline: Timeline) -> Publication {
  claim if succeeds {
    result.stamp.date == date and result.timeline == old timeline
  }

  claim if succeeds {
    date <= @today and every earlier in @dates { earlier < date }
  }

  claim if succeeds { result.stamp.previous == @dates.max() }

  // The harm: it's never built on a publication that's older than one in the ledger, or that
  // didn't load.
  claim if succeeds {
    every published, _ in @ledger {
      result.stamp.previous is some(base)
        and base >= published
        and Store.load(date: base) returned _
    }
  }

  // The first publication records the day on which it's made, and each later one copies that.
  claim if succeeds { was_created_on(self, result.stamp.store_created) }

  // That day is the one that decides whether the date is allowed, and an allowed date isn't
  // refused.
  claim if succeeds {
    History { dates: @dates, created: result.stamp.store_created }.allows(date, @today)
  }

  claim if fails history.Refusal(_) {
    every created: Day {
      if was_created_on(self, created) {
        not History { dates: @dates, created }.allows(date, @today)
      }
    }
  }

  // The harm: on any other day, what was known on a day that has ended must stay as it was.
  claim if succeeds and @today != result.stamp.store_created {
    every known: Day {
      every later: List<Day> {
        if known < @today and is_permutation(later, @dates + [date]) {
          known_on(later, known) == known_on(@dates, known)
        }
      }
    }
  }

  created = @latest()?.stamp.store_created else @today
  if History { dates: @dates, created }.refusal(date, @today) is some(refusal) { fail refusal }
  Publication.of(Stamp { date, previous: @dates.last(), store_created: created }, timeline)
}

pub fn Store.publish(take self, date: Day, take timeline: Timeline) -> Publication {
  // The date and the files are checked, and the files are on the disk, before they're committed.
  claim before io.Folder.rename_new(_, from, to, durable, _) {
    from == unfinished
      and to == days.text(date)
      and durable
      and last Store.prepare(date: date) returned prepared
      and last Store.read_files(name: unfinished) returned found
      and last Publication.from_files(date: date, files: found) returned written
      and written == prepared
      and written.timeline == old timeline
  }

  claim before io.Folder.rename_new(_, _, _, _, _) {
    io.Folder.sync_tree(path: unfinished) returned _
  }

  // So is a ledger that lists it, and still lists all that the old one did.
  claim before io.Folder.rename_new(_, _, _, _, _) {
    io.Folder.rename(from: draft_ledger, to: next_ledger, durable: true) returned _
      and last io.Folder.read(path: draft_ledger) returned draft
      and last ledger.parse(contents: draft) returned staged
      and staged.has(date)
      and every earlier, sum in (old self).ledger { staged.get(earlier) == sum }
  }

  // That ledger never counts before the commit.
  claim before io.Folder.rename(_, _, to, _, _) {
    if to == next_ledger {
      io.Folder.make_folders(path: unfinished, durable: true) returned _
    } else {
      io.Folder.rename_new returned _
    }
  }

  claim before io.Folder.create_new(_, _, _, _, _) { io.Folder.sync_tree never called }
  claim before io.File.add(_, _) { io.Folder.sync_tree never called }
  claim if succeeds { io.Folder.rename_new returned _ }
  claim if succeeds {
    result.stamp.date == date and result.timeline == old timeline
  }

  prepared = @prepare(date, timeline)
  _ = @discard_unfinished()
  @folder.make_folders(unfinished)
  files = prepared.files()
  for name, contents in files {
    @folder.create_new("{unfinished}/{name}", replacing: none, mode: read_only).add(contents)
  }

  var new_ledger = copy @ledger
  new_ledger[date] = fingerprint(files)
  @folder.create_new(draft_ledger, replacing: none, mode: read_only).add(ledger.format(new_ledger))
  @folder.sync_tree(unfinished)

  // What's checked last is the files themselves, by the code that readers will use.
  if Publication.from_files(date, @read_files(unfinished, publication.is_part)) != prepared
      or ledger.parse(@folder.read(draft_ledger)) != new_ledger {
    fail Damaged { date, reason: "it didn't read back as it was written" }
  }

  @folder.rename(draft_ledger, next_ledger)
  @folder.rename_new(unfinished, days.text(date))
  @folder.rename(next_ledger, saved_ledger)
  prepared
}

// Removes the unfinished publication and any .next-ledger, which under the lock can only be a dead
// writer's. Returns whether there was an unfinished publication, so a stale ledger alone gives
// false.
pub fn Store.discard_unfinished(self) -> Bool {
  // Its ledger goes first, since that would count if a crash left it alone.
  claim before io.Folder.remove_tree(_, _, _) {
    io.Folder.remove(path: next_ledger, durable: true) returned _
  }

  // If this one had counted, opening the store would have renamed it.
  @folder.remove(next_ledger)
  if not @folder.exists(unfinished) { return false }
  @folder.remove_tree(unfinished)
  true
}
