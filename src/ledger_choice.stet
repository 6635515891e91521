// Which ledger counts, when a store has both .ledger and .next-ledger.
//
// .next-ledger counts if it lists a committed publication that's later than all those in .ledger.
// Otherwise .ledger does. A publication is taken as committed unless it's plainly still the
// unfinished one. So the one rename that commits a publication also makes its ledger count, and no
// crash can leave one without the other.
//
// This goes by what the ledgers list, and not by which names exist, since a backup that never
// deletes may have them from different days.
import io
import ./days { Day }
import ./layout { next_ledger, saved_ledger, unfinished, unfinished_manifest }
import ./ledger { DamagedLedger, Ledger }
import ./publication { checksum }

// The ledger that counts, and whether it's .next-ledger.
pub data Choice { ledger: Ledger, is_next: Bool }

// Neither of a store's two ledgers can stand for the other.
pub data ConflictingLedgers {}

ConflictingLedgers is Shown {
  fn text(self) -> Text { "the store's .ledger and .next-ledger don't belong together" }
}

spec fn keeps(later: Ledger, earlier: Ledger) -> Bool {
  every date, sum in earlier { later.get(date) == sum }
}

// Whether `newer` has a publication that's after all those in `older`, and isn't `uncommitted`.
spec fn is_newer(newer: Ledger, older: Ledger, uncommitted: Day?) -> Bool {
  any date, _ in newer {
    date != uncommitted and every earlier, _ in older { earlier < date }
  }
}

// `names` is what the store's folder has in it.
pub fn choose(folder: io.Folder, names: [Text]) -> Choice {
  // The harm: nothing that's in .ledger is ever forgotten.
  claim if succeeds {
    last read_ledger(name: saved_ledger) returned saved and keeps(result.ledger, saved)
  }

  // Nor is .next-ledger passed over if it has a later publication that may have been committed.
  claim if succeeds {
    last read_next_ledger returned next
      and last read_ledger(name: saved_ledger) returned saved
      and last find_uncommitted(next: next) returned uncommitted
      and result.is_next == is_newer(next, saved, uncommitted)
      and result.ledger == if result.is_next { next } else { saved }
  }

  next = read_next_ledger(folder, names)
  saved = read_ledger(folder, names, saved_ledger)
  is_next = supersedes(next, saved, find_uncommitted(folder, names, next))
  Choice { ledger: if is_next { next } else { saved }, is_next }
}

// Whether `next` counts in place of `saved`. `uncommitted` is a date in `next` that's known not to
// have been published.
fn supersedes(next: Ledger, saved: Ledger, uncommitted: Day?) -> Bool {
  claim if succeeds { result == is_newer(next, saved, uncommitted) }
  claim fails
    == (is_newer(next, saved, uncommitted) and (uncommitted is not none or not keeps(next, saved)))

  newest = next.keys().filter(date => date != uncommitted).max() else return false
  if saved.any((date, _) => date >= newest) { return false }

  // A ledger can't count if it lists what was never published, or would lose an entry of `saved`.
  if uncommitted is not none or saved.any((date, sum) => next.get(date) != sum) {
    fail ConflictingLedgers {}
  }

  true
}

// Returns the latest date in `next`, if that publication is still the unfinished one. Another may
// have that name, in a backup that has kept it from an earlier crash.
fn find_uncommitted(folder: io.Folder, names: [Text], next: Ledger) -> Day? {
  date = try next.keys().max()
  if names.has(days.text(date)) or not folder.exists(unfinished_manifest) { return none }
  if checksum(folder.read(unfinished_manifest)) == next[date] { date } else { none }
}

// A ledger that's missing lists nothing.
fn read_ledger(folder: io.Folder, names: [Text], name: Str) -> Ledger {
  if names.has(name) { ledger.parse(folder.read(name)) } else { Ledger() }
}

// Nor does a damaged .next-ledger beside an unfinished publication, since both will be discarded.
fn read_next_ledger(folder: io.Folder, names: [Text]) -> Ledger {
  read_ledger(folder, names, next_ledger) catch DamagedLedger(damage) {
    if names.has(unfinished) { Ledger() } else { fail damage }
  }
}
