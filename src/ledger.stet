// A store's list of its publications. It's kept outside their folders, so that it outlasts them.
import ./days { Day }
import ./publication { checksum }

// What earlier versions published isn't in it.
pub type Ledger = List<Day>

pub data DamagedLedger {}

DamagedLedger is Shown {
  fn text(self) -> Text { "the store's ledger is damaged" }
}

// The last line is the checksum of those above, as sha256sum prints it for its standard input.
pub fn format(ledger: Ledger) -> Text {
  lines = ledger.map(date => "{days.text(date)}\n").join("")
  "{lines}{checksum(lines)}  -\n"
}

pub fn parse(contents: [u8]) -> Ledger {
  ledger = contents.utf8_lossy().lines().filter_map(line => days.read(line))
  if format(ledger).bytes != contents { fail DamagedLedger {} }
  ledger
}
