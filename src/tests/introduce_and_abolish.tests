// Amendments that bring values into force, and take them out.
import server/scenarios { run_command, write_file }
import ../main { with_store, with_tool }
import ./helpers { failure, output }

// A tax begins, gains two bands, and loses them again.
fn with_bands(scene: fn()) {
  with_tool(() => {
    write_file("before.rules", "until 1999-04-05\nnone\n")
    write_file(
      "early.rules",
      "from 1999-04-06\nuntil 2024-04-05\nrate basic 20%\nthreshold allowance 12000\n",
    )
    write_file(
      "late.rules",
      "from 2024-04-06\nrate basic 20%\nrate higher 40%\nthreshold allowance 12500\nthreshold higher_band 52000\n",
    )
    expect output(
      "init store before.rules early.rules late.rules --varying-names --date 2024-03-01"
    ) == """
      published 2024-03-01
        0000-01-01_1999-04-05.rules
        1999-04-06_2024-04-05.rules
        2024-04-06_9999-12-31.rules

      """

    write_file(
      "starter",
      "from 2024-01-01\nuntil 2024-06-30\nintroduce rate starter 10% before rate basic\nintroduce threshold starter_band 15000 after threshold allowance\n",
    )
    write_file(
      "budget",
      "from 2025-04-06\nrate higher 42%\nintroduce rate additional 45% after rate higher\nintroduce threshold additional_band 125140\n",
    )
    expect output("amend store starter budget --date 2024-09-01") == """
      published 2024-09-01
        0000-01-01_1999-04-05.rules
        1999-04-06_2023-12-31.rules
        2024-01-01_2024-04-05.rules
        2024-04-06_2024-06-30.rules
        2024-07-01_2025-04-05.rules
        2025-04-06_9999-12-31.rules

      """

    expect output("amend store budget --date 2024-09-01")
      == "nothing to publish: the publication of 2024-09-01 already says this\n"

    write_file("withdraw", "abolish rate starter\nabolish threshold starter_band\n")
    write_file(
      "sunset",
      "from 2028-04-06\nabolish rate additional\nabolish threshold additional_band\n",
    )
    expect output("amend store withdraw sunset --date 2025-03-01") == """
      published 2025-03-01
        0000-01-01_1999-04-05.rules
        1999-04-06_2024-04-05.rules
        2024-04-06_2025-04-05.rules
        2025-04-06_2028-04-05.rules
        2028-04-06_9999-12-31.rules

      """
    scene()
  })
}

test "a value is abolished on just the amendment's days, and days without it stay" with scenarios {
  with_store(() => {
    write_file(
      "pause",
      "from 2024-01-01\nuntil 2024-06-30\nabolish threshold allowance\nthreshold higher_band 50000\n",
    )
    expect output("amend store pause --date 2024-09-01") == """
      published 2024-09-01
        0000-01-01_2023-12-31.rules
        2024-01-01_2024-06-30.rules
        2024-07-01_9999-12-31.rules

      """
    expect output("show store 2024-05-01")
      .ends_with("06-30\nrate basic 20%\nrate higher 40%\nthreshold higher_band 50000\n")
    expect output("amend store pause").starts_with("nothing to publish")
    write_file(
      "end",
      "abolish threshold allowance\nabolish threshold higher_band\nabolish rate basic\nabolish rate higher\n",
    )
    _ = output("amend store end")
    expect output("periods store")
      == "# published 2026-06-01\nfrom 0000-01-01\nuntil 9999-12-31\nnone\n"
  })
}

test "a name that's in force on no day can't be abolished" with scenarios {
  with_store(() => {
    write_file("end", "abolish rate basic\n")
    write_file("again", "from 2025-01-01\nabolish rate basic\n")
    write_file("typo", "abolish threshold basic\nrate basik 1%\n")
    expect run_command("amend store end again")
      == failure(1, "again: the rules have no rate basic on any day")
    expect run_command("amend store typo")
      == failure(1, "typo: the rules have no threshold basic on any day")
    expect output("periods store").starts_with("# published 2024-03-01\n")
  })
}

test "the first line at fault is the one that's refused, with its own first day" with scenarios {
  with_store(() => {
    write_file("end", "from 2024-02-29\nabolish rate basic\n")
    write_file("both", "rate basic 1%\nrate basik 1%\nabolish rate other\n")
    expect run_command("amend store end both")
      == failure(1, "both: the rules have no rate basic on 2024-02-29")
  })
}

test "an introduction needs its neighbor only on the days when it adds the value" with scenarios {
  with_store(() => {
    write_file(
      "rename",
      "from 2025-01-01\nintroduce rate flat 9% after rate basic\nabolish rate basic\n",
    )
    write_file(
      "late",
      "from 2025-01-01\nabolish rate basic\nintroduce rate flat 9% after rate basic\n",
    )
    expect run_command("amend store late") == failure(
      1,
      "late: rate flat can't be listed next to rate basic, which isn't in force on 2025-01-01",
    )
    _ = output("amend store rename --date 2024-09-01")
    expect output("amend store rename").starts_with("nothing to publish")

    write_file("sooner", "from 2024-12-31\nintroduce rate flat 9% before rate basic\n")
    _ = output("amend store sooner")
    expect output("show store 2024-12-31")
      .contains("until 2024-12-31\nrate flat 9%\nrate basic 20%")
    expect output("show store 2025-01-01").contains("9999-12-31\nrate flat 9%\nrate higher")
  })
}

test "an introduction neither moves a value that's in force nor changes its amount" with scenarios {
  with_store(() => {
    write_file("same", "introduce rate basic 20.0% after threshold higher_band\n")
    write_file("other", "introduce threshold allowance 12000\n")
    expect output("amend store same").starts_with("nothing to publish")
    expect run_command("amend store other") == failure(
      1,
      "other: threshold allowance can't be introduced, since it has another amount on 2024-04-06",
    )
  })
}

test "a value can't come back in another place, but only the combined result counts"
    with scenarios {
  with_store(() => {
    write_file("drop", "from 2025-01-01\nabolish rate basic\n")
    write_file("back", "from 2026-01-01\nintroduce rate basic 20% after rate higher\n")
    write_file("never", "until 2025-12-31\nabolish rate basic\n")
    expect run_command("amend store drop back {each("", "--dry-run")}") == failure(
      1,
      "rate basic is listed before rate higher from 0000-01-01 to 2024-04-05, but after it from 2026-01-01 to 9999-12-31",
    )
    expect output("amend store drop back never").starts_with("published")
  })
}

test "bands that were abolished in the past are still in what was known earlier" with scenarios {
  with_bands(() => {
    expect output("periods store --known 2025-02-28") == """
      # published 2024-09-01
      from 0000-01-01
      until 1999-04-05
      none

      from 1999-04-06
      until 2023-12-31
      rate basic 20%
      threshold allowance 12000

      from 2024-01-01
      until 2024-04-05
      rate starter 10%
      rate basic 20%
      threshold allowance 12000
      threshold starter_band 15000

      from 2024-04-06
      until 2024-06-30
      rate starter 10%
      rate basic 20%
      rate higher 40%
      threshold allowance 12500
      threshold starter_band 15000
      threshold higher_band 52000

      from 2024-07-01
      until 2025-04-05
      rate basic 20%
      rate higher 40%
      threshold allowance 12500
      threshold higher_band 52000

      from 2025-04-06
      until 9999-12-31
      rate basic 20%
      rate higher 42%
      rate additional 45%
      threshold allowance 12500
      threshold higher_band 52000
      threshold additional_band 125140

      """
  })
}

test "a band that has ended can't be changed, and a new one has to fit the ladder" with scenarios {
  with_bands(() => {
    write_file("rise", "from 2026-04-06\nrate additional 47%\n")
    expect run_command("amend store rise")
      == failure(1, "rise: the rules have no rate additional on 2028-04-06")

    write_file("drop", "from 2030-04-06\nabolish threshold allowance\n")
    write_file("back", "from 2031-04-06\nintroduce threshold allowance 60000\n")
    expect run_command("amend store drop back") == failure(
      1,
      "threshold allowance is listed before threshold higher_band from 2024-04-06 to 2025-04-05, but after it from 2031-04-06 to 9999-12-31",
    )

    write_file(
      "middle",
      "from 2024-01-01\nintroduce threshold middle_band 12250 after threshold allowance\n",
    )
    expect run_command("amend store middle --dry-run") == failure(
      1,
      "from 2024-04-06 to 2025-04-05, threshold middle_band 12250 isn't above threshold allowance 12500",
    )
    expect output("periods store").starts_with("# published 2025-03-01\n")
  })
}
