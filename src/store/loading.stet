// Finds and reads a store's publications.
part of store

// Whether `found` is the publication that was read from the folder of `date`, or both are none.
spec fn was_loaded(found: Publication?, date: Day?) -> Bool {
  if date is some(day) {
    last Store.load(date: day) returned loaded and found == loaded and loaded.stamp.date == day
  } else {
    found is none
  }
}

pub fn Store.latest(self) -> Publication? {
  claim if succeeds { was_loaded(result, @dates.max()) }

  @load(try @dates.last())
}

// Returns the publication that was the latest at the end of the day `known`.
pub fn Store.as_known_on(self, known: Day) -> Publication? {
  claim if succeeds { was_loaded(result, known_on(@dates, known)) }
  claim if succeeds and result is some(found) { @present.has(found.stamp.date) }

  // The harm: whichever folders are gone, an earlier publication never answers for one in the
  // ledger.
  claim if succeeds {
    every published, _ in @ledger {
      published > known or (result is some(found) and found.stamp.date >= published)
    }
  }

  // If the right publication is gone, and is older than the ledger, only the next one can tell.
  if @present.first_where(date => date > known) is some(next) {
    manifest = @read_files(days.text(next), publication.is_for_manifest)
    stamp = Stamp.from_files(next, manifest)

    // Where the ledger covers the day, another store's manifest mustn't contradict it.
    is_overruled = @is_swapped(next, manifest) and @ledger.any((date, _) => date <= known)
    if not is_overruled { @check_previous(stamp) }
  }

  @load(try known_on(@dates, known))
}

// Returns one of the publications, after checking both its files and its place in the history.
pub fn Store.load(self, date: Day) -> Publication {
  claim if succeeds { @present.has(date) and @is_in_place(result.stamp) }
  claim if succeeds {
    result.stamp.date == date
      and last Store.read_files(name: days.text(date)) returned files
      and last Publication.from_files(date: date, files: files) returned loaded
      and result == loaded
      and @is_ours(result.stamp, files)
  }

  loaded = @read_publication(date)
  @check_previous(loaded.stamp)
  if not @ledger.has(date) and not @predates_ledger(loaded.stamp) {
    fail Damaged { date, reason: "the store's ledger doesn't list it, or is missing" }
  }

  loaded
}

// Returns the publication before the one with this stamp, or none if that's the first.
pub fn Store.load_previous(self, stamp: Stamp) -> Publication? {
  claim if succeeds {
    result?.stamp.date == @present.last_where(date => date < stamp.date)
  }

  claim if succeeds { result?.stamp.date == stamp.previous }
  claim if succeeds and result is some(found) {
    last Store.read_files(name: days.text(found.stamp.date)) returned files
      and last Publication.from_files(date: found.stamp.date, files: files) returned loaded
      and found == loaded
      and @is_ours(found.stamp, files)
  }

  @check_previous(stamp)
  date = try stamp.previous

  // If the ledger vouches for it, it can be compared with even though the one before it is lost.
  if @ledger.has(date) { @read_publication(date) } else { @load(date) }
}

// Checks a publication's files, but not its place in the history.
fn Store.read_publication(self, date: Day) -> Publication {
  @check_present(date)
  found = @read_files(days.text(date), publication.is_part)
  loaded = Publication.from_files(date, found)
  if @is_swapped(date, found) {
    fail Damaged { date, reason: "it isn't the one that this store published" }
  }

  loaded
}

fn Store.read_files(self, name: Str, is_wanted: fn(Str) -> Bool) -> Files {
  folder = @folder.subfolder(name)
  var files = Files()
  for file in folder.list_names() {
    if is_wanted(file) { files[file] = folder.read(file) }
  }

  files
}
