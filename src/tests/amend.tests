// Amendments that change amounts.
import server/scenarios { run_command, write_file }
import ../main { with_store }
import ./helpers { failure, output }

test "a retroactive amendment splits periods, and what was known earlier stays" with scenarios {
  with_store(() => {
    known_then = output("periods store")
    expect output("amend store relief --date 2024-09-01") == """
      published 2024-09-01
        0000-01-01_2023-12-31.rules
        2024-01-01_2024-04-05.rules
        2024-04-06_2024-06-30.rules
        2024-07-01_9999-12-31.rules

      """
    expect output("show store 2024-06-30 --known 2024-09-01") == """
      # published 2024-09-01
      from 2024-04-06
      until 2024-06-30
      rate basic 17.5%
      rate higher 40%
      threshold allowance 12500
      threshold higher_band 52000

      """
    expect output("show store 2024-06-30 --known 2024-08-31").contains("rate basic 20%")
    expect output("periods store --known 2024-08-31") == known_then
  })
}

test "of two amendments to the same value, the later one wins" with scenarios {
  set_time_limit(120s)
  with_store(() => {
    write_file("again", "from 2024-06-30\nrate basic 1%\n")
    _ = output("amend store relief again")
    expect output("show store 2024-06-29").contains("basic 17.5%")
    expect output("show store 2024-06-30").contains("basic 1%")
  })
}

test "thresholds are checked in every period, after the last of several amendments" with scenarios {
  with_store(() => {
    write_file("lower", "threshold higher_band 12200\n")
    write_file("lowest", "threshold allowance 100\n")
    expect run_command("amend store lower") == failure(
      1,
      "from 2024-04-06 to 9999-12-31, threshold higher_band 12200 isn't above threshold allowance 12500",
    )
    expect output("amend store lower lowest")
      == "published 2026-06-01\n  0000-01-01_9999-12-31.rules\n"
  })
}

test "an amendment needs rules that have its names" with scenarios {
  with_store(() => {
    write_file("typo", "rate basik 1%\n")
    write_file("empty/notes", "")
    expect run_command("amend store relief typo")
      == failure(1, "typo: the rules have no rate basik on 0000-01-01")
    expect run_command("amend empty relief") == failure(1, "there are no publications in empty")
    expect output("periods store").starts_with("# published 2024-03-01\n")
  })
}

test "an amendment whose dates would be lost in a comment is refused" with scenarios {
  with_store(() => {
    write_file("pasted", "# Relief\rfrom 2024-01-01\runtil 2024-06-30\nrate basic 15%\n")
    expect run_command("amend store pasted")
      == failure(1, "pasted: line 1: a comment has a line break in it that isn't LF or CR LF")
  })
}

test "a dry run prints what would be published, and publishes nothing" with scenarios {
  with_store(() => {
    known_then = output("periods store")
    preview = output("amend store relief --dry-run")
    expect output("periods store") == known_then
    _ = output("amend store relief")
    expect preview == output("periods store").replace("# published", "# would publish")
  })
}
