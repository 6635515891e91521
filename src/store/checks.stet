// Whether a publication belongs in this store, by the ledger and by the one before it.
part of store

// Whether the publication with this stamp was made just after the one that's before it here.
spec fn Store.is_in_place(self, stamp: Stamp) -> Bool {
  if stamp.previous is some(previous) {
    @present.has(previous)
      and previous < stamp.date
      and every date in @present { date <= previous or date >= stamp.date }
  } else {
    every date in @present { date >= stamp.date }
  }
}

// Whether these files are the ones that the ledger lists, or else are from before there was one.
spec fn Store.is_ours(self, stamp: Stamp, files: Files) -> Bool {
  if @ledger.get(stamp.date) is some(published) {
    files.get("manifest.json") is some(manifest) and publication.checksum(manifest) == published
  } else {
    not stamp.in_ledger and every date, _ in @ledger { stamp.date < date }
  }
}

fn Store.check_present(self, date: Day) {
  if not @present.has(date) { fail Damaged { date, reason: "its folder is missing" } }
}

fn Store.check_previous(self, stamp: Stamp) {
  claim succeeds == @is_in_place(stamp)

  found = @present.last_where(date => date < stamp.date)
  if found == stamp.previous { return }
  if stamp.previous is some(date) { @check_present(date) }

  // Either of the two may be the one that doesn't belong, so both are named.
  neighbor = found.map(date => "the publication of {days.text(date)}") else "nothing"
  fail Damaged { date: stamp.date, reason: "it follows {neighbor}, which its manifest contradicts" }
}

fn Store.is_swapped(self, date: Day, files: Files) -> Bool {
  @ledger.get(date) is some(published) and published != fingerprint(files)
}

fn Store.predates_ledger(self, stamp: Stamp) -> Bool {
  not stamp.in_ledger and @ledger.all((date, _) => date > stamp.date)
}
