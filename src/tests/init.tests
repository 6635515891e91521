// The first publication, and the period files that it takes.
import server/scenarios { read_file, run_command, write_file }
import ../main { after, before, with_tool }
import ./helpers { failure, output }

test "init publishes a file for each period, dated today" with scenarios {
  with_tool(() => {
    expect output("init store after before")
      == "published 2026-06-01\n  0000-01-01_2024-04-05.rules\n  2024-04-06_9999-12-31.rules\n"
    expect read_file("store/2026-06-01/0000-01-01_2024-04-05.rules") == "from 0000-01-01\n{before}"
    expect output("show store 2024-04-05") == "# published 2026-06-01\nfrom 0000-01-01\n{before}"
    expect output("show store 2024-04-06").contains("allowance 12500")
  })
}

test "init refuses bad rules, and publishes nothing" with scenarios {
  with_tool(() => {
    write_file("typo", "rate basic 20%\nthreshold allowance lots\n")
    write_file("falling", "threshold low 2\nthreshold top 1\n")
    expect run_command("init store before")
      == failure(1, "no period covers 2024-04-06 to 9999-12-31")
    expect run_command("init store before after after")
      == failure(1, "more than one period covers 2024-04-06 to 9999-12-31")
    expect run_command("init store typo") == failure(
      1,
      "typo: line 2: expected an amount with at most 4 decimal places, such as 12570.50",
    )
    expect run_command("init store falling")
      == failure(1, "from 0000-01-01 to 9999-12-31, threshold top 1 isn't above threshold low 2")
    expect run_command("init store before after --date 2026-06-02")
      == failure(1, "a publication can't be dated in the future")
    expect run_command("init store nowhere") == failure(3, "nowhere: no such file or folder")
    expect run_command("show store 2025-01-01") == failure(1, "there are no publications in store")
  })
}

test "init refuses periods that leave out a leap day" with scenarios {
  with_tool(() => {
    write_file("winter.rules", "until 2024-02-28\nrate basic 20%\n")
    write_file("spring.rules", "from 2024-03-01\nrate basic 21%\n")
    expect run_command("init store winter.rules spring.rules --date 2024-03-01")
      == failure(1, "no period covers 2024-02-29 to 2024-02-29")
  })
}

test "init only takes names that differ if it's told that they may" with scenarios {
  with_tool(() => {
    write_file("more", "{after}rate additional 45%\n")
    expect run_command("init store before more") == failure(
      1,
      "the periods 0000-01-01 to 2024-04-05 and 2024-04-06 to 9999-12-31 don't list the same names in the same order (if the names are meant to differ, give --varying-names)",
    )
    _ = output("init --varying-names store before more")
    expect not output("show store 2024-04-05").contains("rate additional")
    expect output("show store 2024-04-06").ends_with("rate additional 45%\n")
  })
}

test "init checks the order of values and thresholds, whether or not names may vary"
    with scenarios {
  with_tool(() => {
    option = each("", "--varying-names")
    write_file(
      "swapped",
      "from 2024-04-06\nthreshold allowance 1\nrate basic 20%\nthreshold higher_band 2\n",
    )
    write_file("falling", after.replace("52000", "1"))
    expect run_command("init store before swapped {option}") == failure(
      1,
      "rate basic is listed before threshold allowance from 0000-01-01 to 2024-04-05, but after it from 2024-04-06 to 9999-12-31",
    )
    expect run_command("init store before falling {option}") == failure(
      1,
      "from 2024-04-06 to 9999-12-31, threshold higher_band 1 isn't above threshold allowance 12500",
    )
  })
}

test "nothing need be in force, and a plain line doesn't change that" with scenarios {
  with_tool(() => {
    write_file("untaxed", "until 2024-04-05\nnone\n")
    expect run_command("init store untaxed after").stderr.contains("don't list the same names")
    _ = output("init store untaxed after --varying-names --date 2024-03-01")
    file = "from 0000-01-01\nuntil 2024-04-05\nnone\n"
    expect read_file("store/2024-03-01/0000-01-01_2024-04-05.rules") == file
    expect run_command("amend store relief")
      == failure(1, "relief: the rules have no rate basic on 2024-01-01")
    expect output("show store 2024-01-01") == "# published 2024-03-01\n{file}"
  })
}
