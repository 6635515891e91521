test "a ledger reads back the same" (ledger: Ledger) { expect parse(format(ledger)) == ledger }

test "a ledger that's cut short anywhere, or has any bit changed, is damaged" {
  intact = format([19_783, 19_967]).into_bytes()
  bit: u8 = each(1, 2, 4, 8, 16, 32, 64, 128)
  for at, byte in intact {
    var changed = copy intact
    changed[at] = byte ^ bit
    expect parse(changed) fails DamagedLedger {}
    expect parse(intact[..at]) fails DamagedLedger {}
  }
}
