// A store's list of its publications. It's kept outside their folders, so that it outlasts them.
import ./days { Day }
import ./publication { checksum, manifest_name }

// The checksum of each publication's manifest, by its date. What earlier versions published isn't
// in it.
pub type Ledger = Map<Day, Text>

pub data DamagedLedger {}

DamagedLedger is Shown {
  fn text(self) -> Text { "the store's ledger is damaged" }
}

// The last line is the checksum of those above. They're all as sha256sum prints them, since that's
// how README.md has a lost ledger made again.
pub fn format(ledger: Ledger) -> Text {
  lines = ledger.map((date, sum) => "{sum}  {days.text(date)}/{manifest_name}\n").join("")
  "{lines}{checksum(lines)}  -\n"
}

pub fn parse(contents: [u8]) -> Ledger {
  ledger = Map.of_pairs(contents.utf8_lossy().lines().filter_map(line => parse_entry(line)))
  if format(ledger).bytes != contents { fail DamagedLedger {} }
  ledger
}

fn parse_entry(line: Str) -> (Day, Text)? {
  (sum, path) = line.cut_text("  ")
  (folder, _) = (try path).cut('/')
  (try days.read(folder), sum)
}
