// `show --sources`, which says which publication set each value.
import server/scenarios { run_command, write_file }
import ../main { with_old_store, with_tool }
import ./helpers {
  is_refused_for, lost, move, output, publish_trial, swap_with_trial, unlisted, write_files,
}
import ./old_version

// A relief is granted and then partly repealed, and the allowance rises twice.
fn with_repeal(scene: fn()) {
  with_tool(() => {
    write_file("before.rules", "until 1999-04-05\nnone\n")
    write_file(
      "since.rules",
      "from 1999-04-06\nrate basic 20%\nrate higher 40%\nthreshold allowance 12000\nthreshold higher_band 50000\n",
    )
    expect output("init store before.rules since.rules --varying-names --date 2024-03-01") == """
      published 2024-03-01
        0000-01-01_1999-04-05.rules
        1999-04-06_9999-12-31.rules

      """

    write_file(
      "relief",
      "from 2024-01-01\nuntil 2024-06-30\nrate basic 17.50%\nabolish rate higher\n",
    )
    write_file(
      "budget",
      "from 2025-04-06\nthreshold allowance 12570.50\nintroduce rate additional 45% after rate higher\n",
    )
    expect output("amend store relief budget --date 2024-09-01") == """
      published 2024-09-01
        0000-01-01_1999-04-05.rules
        1999-04-06_2023-12-31.rules
        2024-01-01_2024-06-30.rules
        2024-07-01_2025-04-05.rules
        2025-04-06_9999-12-31.rules

      """

    write_file(
      "repeal",
      "from 2024-04-01\nuntil 2024-06-30\nrate basic 20%\nintroduce rate higher 40% after rate basic\n",
    )
    write_file("rise", "from 2026-04-06\nrate basic 20%\nthreshold allowance 13000\n")
    expect output("amend store repeal rise --date 2025-03-01") == """
      published 2025-03-01
        0000-01-01_1999-04-05.rules
        1999-04-06_2023-12-31.rules
        2024-01-01_2024-03-31.rules
        2024-04-01_2025-04-05.rules
        2025-04-06_2026-04-05.rules
        2026-04-06_9999-12-31.rules

      """

    scene()
  })
}

const four_dates: List<Text> = ["2024-01-01", "2024-02-01", "2024-03-01", "2024-04-01"]

// The store has four publications, and a trial store has others under the same dates. In 2001
// the rate was last changed by the first, in 2002 by the second, and so on. 2000 has no rate.
fn with_four_changes(scene: fn()) {
  with_tool(() => {
    write_file("nothing", "until 2000-12-31\nnone\n")
    for (store, tens) in [("store", 1), ("trial", 2)] {
      for at, date in four_dates {
        write_file("rate", "from {2001 + at}-01-01\nrate basic {tens}{at}%\n")
        command = if at == 0 { "init {store} nothing --varying-names" } else { "amend {store}" }
        _ = output("{command} rate --date {date}")
      }
    }

    scene()
  })
}

test "a figure's source is the publication that changed it, and not one that repeats it"
    with scenarios {
  with_repeal(() => {
    expect output("show store 2024-03-31 --sources") == """
      # published 2025-03-01
      from 2024-01-01
      until 2024-03-31
      rate basic 17.5% # published 2024-09-01, was 20%
      threshold allowance 12000 # published 2024-03-01
      threshold higher_band 50000 # published 2024-03-01

      """
  })
}

test "changing an amount back is a change, and so is bringing back an abolished value"
    with scenarios {
  with_repeal(() => {
    expect output("show store 2024-06-30 --sources") == """
      # published 2025-03-01
      from 2024-04-01
      until 2025-04-05
      rate basic 20% # published 2025-03-01, was 17.5%
      rate higher 40% # published 2025-03-01
      threshold allowance 12000 # published 2024-03-01
      threshold higher_band 50000 # published 2024-03-01

      """
  })
}

test "another day of the same period may have other sources" with scenarios {
  with_repeal(() => {
    expect output("show store 2024-07-01 --sources") == """
      # published 2025-03-01
      from 2024-04-01
      until 2025-04-05
      rate basic 20% # published 2024-03-01
      rate higher 40% # published 2024-03-01
      threshold allowance 12000 # published 2024-03-01
      threshold higher_band 50000 # published 2024-03-01

      """
  })
}

test "restating an amount or cutting its period isn't a change, and introducing a value is"
    with scenarios {
  with_repeal(() => {
    expect output("show store 2026-04-06 --sources") == """
      # published 2025-03-01
      from 2026-04-06
      until 9999-12-31
      rate basic 20% # published 2024-03-01
      rate higher 40% # published 2024-03-01
      rate additional 45% # published 2024-09-01
      threshold allowance 13000 # published 2025-03-01, was 12570.5
      threshold higher_band 50000 # published 2024-03-01

      """
  })
}

test "a period with no values gets no comment" with scenarios {
  with_repeal(() => {
    expect output("show store 1999-04-05 --sources") == """
      # published 2025-03-01
      from 0000-01-01
      until 1999-04-05
      none

      """
  })
}

test "a later publication changes no source that was known earlier" with scenarios {
  with_repeal(() => {
    expect output("show store 2024-06-30 --sources --known 2025-02-28") == """
      # published 2024-09-01
      from 2024-01-01
      until 2024-06-30
      rate basic 17.5% # published 2024-09-01, was 20%
      threshold allowance 12000 # published 2024-03-01
      threshold higher_band 50000 # published 2024-03-01

      """
  })
}

test "moving a value isn't a change, and a rate isn't the threshold of the same name"
    with scenarios {
  with_tool(() => {
    write_file("first", "rate a 1%\nthreshold a 2\nrate b -0.25%\n")
    write_file("out", "abolish rate a\n")
    write_file("back", "introduce rate a 1.00%\nthreshold a 1\nrate b 0%\n")
    _ = output("init store first --date 2024-03-01")
    _ = output("amend store out back")
    expect output("show store 9999-12-31 --sources") == """
      # published 2026-06-01
      from 0000-01-01
      until 9999-12-31
      threshold a 1 # published 2026-06-01, was 2
      rate b 0% # published 2026-06-01, was -0.25%
      rate a 1% # published 2024-03-01

      """
  })
}

test "a question that's refused is refused in the same words with --sources" with scenarios {
  with_repeal(() => {
    question = each(
      "show nowhere 2024-05-01",
      "show store 2024-05-01 --known 2024-02-29",
      "show store 2024-05-01 --known 2025-03-02",
      "show store 2024-05-01 --known 2026-06-02",
    )
    refused = run_command(question)
    expect refused.exit_code == 1 and run_command("{question} --sources") == refused
  })
}

test "whichever publications are lost, swapped or edited, sources stop only if they need one"
    with scenarios {
  with_four_changes(() => {
    questions = List.filled_by(5, year => "show store {2000 + year}-06-01")
    answers = questions.map(question => run_command("{question} --sources"))
    expect answers.all(answer => answer.exit_code == 0)

    harm = each("lost", "swapped", "edited")
    harmed = four_dates.filter(_ => each(false, true))
    for date in harmed {
      match harm {
        "lost" => move("store/{date}", "./{date}")
        "swapped" => swap_with_trial(date)
        else => write_file("store/{date}/0000-01-01_2000-12-31.rules", "rate basic 0%\n")
      }
    }

    for year, question in questions {
      needed = if year == 0 { four_dates[4..] } else { four_dates[max(year - 2, 0)..] }
      plain = run_command(question)
      outcome = run_command("{question} --sources")
      if plain.exit_code != 0 {
        expect outcome == plain
      } else if needed.any(date => harmed.has(date)) {
        expect is_refused_for(outcome, harmed)
      } else {
        expect outcome == answers[year]
      }
    }
  })
}

test "a stray folder is never cited, and stops only the sources that would pass it" with scenarios {
  with_four_changes(() => {
    answer = output("show store 2003-06-01 --sources")
    _ = output("init other before after --date 2024-01-15")
    move("other/2024-01-15", "store/2024-01-15")
    expect output("show store 2003-06-01 --sources") == answer
    expect is_refused_for(run_command("show store 2002-06-01 --sources"), ["2024-01-15"])
  })
}

test "sources come from before the ledger too, and a loss there is noticed" with scenarios {
  with_old_store(() => {
    write_files("store", old_version.relief_publication("17.5%"))
    lines = """
      rate basic 17.5% # published 2024-09-01, was 20%
      rate higher 40% # published 2024-03-01
      threshold allowance 12500 # published 2024-03-01
      threshold higher_band 52000 # published 2024-03-01

      """
    question = "show store 2024-05-01 --sources"
    expect output(question) == "# published 2024-09-01\nfrom 2024-04-06\nuntil 2024-06-30\n{lines}"
    _ = output("amend store budget")
    expect output(question) == "# published 2026-06-01\nfrom 2024-04-06\nuntil 2024-06-30\n{lines}"
    move("store/2024-03-01", "elsewhere")
    expect output("show store 2024-05-01").starts_with("# published 2026-06-01")
    expect run_command(question) == lost("2024-03-01")
  })
}

test "sources aren't taken from a newer store's folder in place of one from before the ledger"
    with scenarios {
  with_old_store(() => {
    write_files("store", old_version.relief_publication("17.5%"))
    publish_trial()
    move("store/2024-03-01", "elsewhere")
    move("trial/2024-03-01", "store/2024-03-01")
    expect output("show store 2024-05-01").starts_with("# published 2024-09-01")
    expect run_command("show store 2024-05-01 --sources") == unlisted("2024-03-01")
  })
}
