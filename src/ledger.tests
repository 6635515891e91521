test "a ledger reads back the same" (manifests: List<(Day, Text)>) {
  ledger = Map.of(manifests, ((date, manifest)) => (date, checksum(manifest)))
  expect parse(format(ledger)) == ledger
}

test "a ledger that's cut short anywhere, or has any bit changed, is damaged" {
  var ledger = Ledger()
  ledger[19_783] = checksum("first")
  ledger[19_967] = checksum("second")
  intact = format(ledger).into_bytes()
  bit: u8 = each(1, 2, 4, 8, 16, 32, 64, 128)
  for at, byte in intact {
    var changed = copy intact
    changed[at] = byte ^ bit
    expect parse(changed) fails DamagedLedger {}
    expect parse(intact[..at]) fails DamagedLedger {}
  }
}
