// These tests run the real main on a simulated machine.
import server/scenarios { CommandResult, move_clock, read_file, run_command, write_file }

const before =
  "until 2024-04-05\nrate basic 20%\nthreshold allowance 12000\nthreshold higher 50000\n"

const after = "from 2024-04-06\nrate basic 20%\nthreshold allowance 12500\nthreshold higher 50000\n"

// Runs a test's commands on a machine that has some rule files, at noon on 2026-06-01.
fn with_tool(scene: fn()) {
  scenarios.run(main, autostart: false, files: [("before", before), ("after", after)], () => {
    noon = time.parse("2026-06-01T12:00:00Z") else panic("that's a time")
    move_clock(noon - Clock.now())
    scene()
  })
}

// The same, with a first publication in the folder `store`.
fn with_store(scene: fn()) {
  with_tool(() => {
    _ = output("init store before after --date 2024-03-01")
    scene()
  })
}

// Runs a command that has to succeed.
fn output(arguments: Str) -> Text {
  outcome = run_command(arguments)
  expect outcome.stderr == "" and outcome.exit_code == 0
  outcome.stdout
}

fn failure(exit_code: Int, message: Str) -> CommandResult {
  CommandResult { exit_code, stderr: "taxrules: {message}\n" }
}

test "init publishes a file for each period, dated today" with scenarios {
  with_tool(() => {
    expect output("init store after before")
      == "published 2026-06-01\n  0000-01-01_2024-04-05.rules\n  2024-04-06_9999-12-31.rules\n"
    expect read_file("store/2026-06-01/0000-01-01_2024-04-05.rules") == "from 0000-01-01\n{before}"
    expect output("show store 2024-04-05") == "# published 2026-06-01\nfrom 0000-01-01\n{before}"
    expect output("show store 2024-04-06").contains("allowance 12500")
  })
}

test "init refuses bad rules, and publishes nothing" with scenarios {
  with_tool(() => {
    write_file("typo", "rate basic 20%\nthreshold allowance lots\n")
    write_file("falling", "threshold low 2\nthreshold top 1\n")
    expect run_command("init store before")
      == failure(1, "no period covers 2024-04-06 to 9999-12-31")
    expect run_command("init store before after after")
      == failure(1, "more than one period covers 2024-04-06 to 9999-12-31")
    expect run_command("init store typo") == failure(
      1,
      "typo: line 2: expected an amount with at most 4 decimal places, such as 12570.50",
    )
    expect run_command("init store falling")
      == failure(1, "from 0000-01-01 to 9999-12-31, threshold top 1 isn't above threshold low 2")
    expect run_command("init store before after --date 2026-06-02")
      == failure(1, "a publication can't be dated in the future")
    expect run_command("init store nowhere") == failure(3, "nowhere: no such file or folder")
    expect run_command("show store 2025-01-01")
      == failure(1, "nothing had been published by 2026-06-01")
  })
}

test "init can be repeated, but can't replace the rules" with scenarios {
  with_store(() => {
    write_file("other", "rate basic 1%\n")
    expect output("init store before after")
      == "nothing to publish: the publication of 2024-03-01 already says this\n"
    expect run_command("init store other")
      == failure(1, "the store already has publications, so it can only be amended")
  })
}

test "nothing is known before the first publication, or about tomorrow" with scenarios {
  with_store(() => {
    expect run_command("show store 2020-01-01 --known 2024-02-29")
      == failure(1, "nothing had been published by 2024-02-29")
    expect output("show store 2020-01-01 --known 2024-03-01")
      == output("show store 2020-01-01 --known 2026-06-01")
    expect run_command("show store 2020-01-01 --known 2026-06-02")
      == failure(1, "nobody can say yet what will be known on 2026-06-02")
  })
}

test "a wrong command line exits with 2" with scenarios {
  with_store(() => {
    expect run_command(each("", "init store", "show store 2025-02-29")).exit_code == 2
    expect output("--help").contains("usage")
  })
}
