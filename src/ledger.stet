// A store's list of its publications. It's kept outside their folders, so that it outlasts them.
import ./days { Day }
import ./publication { checksum, manifest_name }

// The checksum of each publication's manifest, by its date. What earlier versions published isn't
// in it.
pub type Ledger = Map<Day, Text>

pub data DamagedLedger {}

DamagedLedger is Shown {
  fn text(self) -> Text { "the store's ledger is damaged" }
}

// Neither of a store's two ledgers can stand for the other.
pub data ConflictingLedgers {}

ConflictingLedgers is Shown {
  fn text(self) -> Text { "the store's .ledger and .next-ledger don't belong together" }
}

pub spec fn keeps(later: Ledger, earlier: Ledger) -> Bool {
  every date, sum in earlier { later.get(date) == sum }
}

// Whether `newer` has a publication that's after all those in `older`, and isn't `uncommitted`.
pub spec fn is_newer(newer: Ledger, older: Ledger, uncommitted: Day?) -> Bool {
  any date, _ in newer {
    date != uncommitted and every earlier, _ in older { earlier < date }
  }
}

// Whether `next` counts in place of `saved`. That goes by what they list, since a backup that
// never deletes may have them from different days. `uncommitted` is a date in `next` that's known
// not to have been published.
pub fn supersedes(next: Ledger, saved: Ledger, uncommitted: Day?) -> Bool {
  claim if succeeds { result == is_newer(next, saved, uncommitted) }
  claim fails
    == (is_newer(next, saved, uncommitted) and (uncommitted is not none or not keeps(next, saved)))

  newest = next.keys().filter(date => date != uncommitted).max() else return false
  if saved.any((date, _) => date >= newest) { return false }
  if uncommitted is not none or saved.any((date, sum) => next.get(date) != sum) {
    fail ConflictingLedgers {}
  }

  true
}

// The last line is the checksum of those above. They're all as sha256sum prints them, since that's
// how README.md has a lost ledger made again.
pub fn format(ledger: Ledger) -> Text {
  lines = ledger.map((date, sum) => "{sum}  {days.text(date)}/{manifest_name}\n").join("")
  "{lines}{checksum(lines)}  -\n"
}

pub fn parse(contents: [u8]) -> Ledger {
  ledger = Map.of_pairs(contents.utf8_lossy().lines().filter_map(line => parse_entry(line)))
  if format(ledger).bytes != contents { fail DamagedLedger {} }
  ledger
}

fn parse_entry(line: Str) -> (Day, Text)? {
  (sum, path) = line.cut_text("  ")
  (folder, _) = (try path).cut('/')
  (try days.read(folder), sum)
}
