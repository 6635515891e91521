// The scenes that run the real main on a simulated machine, and the tests of its command line.
// The tests of each rule are in tests/, in a file for each subject.
import server/scenarios { CommandResult, run_command, start_command, write_file }
import ./tests/helpers { failure, files_in, leftover, names_in, output, set_today, write_files }
import ./tests/old_version

// The rule files that every test starts with. The first three have the rules of README.md's
// example.
pub const before = "until 2024-04-05\nrate basic 20%\nrate higher 40%\nthreshold allowance 12000\nthreshold higher_band 50000\n"
pub const after = "from 2024-04-06\nrate basic 20%\nrate higher 40%\nthreshold allowance 12500\nthreshold higher_band 52000\n"
pub const relief = "from 2024-01-01\nuntil 2024-06-30\nrate basic 17.5%\n"
const more_relief = "from 2024-01-01\nuntil 2024-06-30\nrate basic 15%\n"
const budget = "from 2025-04-06\nrate higher 42%\n"
const rise = "from 2024-03-01\nthreshold higher_band 60000\n"

// Runs a test's commands on a machine that has some rule files, at noon on 2026-06-01.
pub fn with_tool(scene: fn()) {
  scenarios.run(
    main,
    autostart: false,
    files: [
      ("before", before),
      ("after", after),
      ("relief", relief),
      ("more_relief", more_relief),
      ("budget", budget),
      ("rise", rise),
    ],
    () => {
      set_today("2026-06-01")
      scene()
    },
  )
}

// The folder `store` has a first publication, of `before` and `after`.
pub fn with_store(scene: fn()) {
  with_tool(() => {
    _ = output("init store before after --date 2024-03-01")
    scene()
  })
}

pub const three_dates: List<Text> = ["2024-03-01", "2024-09-01", "2025-03-01"]

// The store has been amended by `relief`, and then by `budget`.
pub fn with_three_publications(scene: fn()) {
  with_store(() => {
    _ = output("amend store relief --date 2024-09-01")
    _ = output("amend store budget --date 2025-03-01")
    scene()
  })
}

// What `verify` says of those.
pub const three_intact = "2024-03-01 is intact: 2 periods\n2024-09-01 is intact: 4 periods\n2025-03-01 is intact: 5 periods\n"

// The days on which the three publications appeared, the days before those, and the first day.
pub const known_dates: List<Text> = [
  "2024-02-29", "2024-03-01", "2024-08-31", "2024-09-01", "2025-02-28", "2025-03-01", "2026-06-01",
]

// Asks for the periods as known on each of those.
pub fn ask_on_every_date() -> List<CommandResult> {
  known_dates.map(known => run_command("periods store --known {known}"))
}

// The commands, other than questions, that use the latest publication. Some would change nothing.
pub const commands_on_latest: List<Text> = [
  "verify store",
  "init store before after",
  "amend store more_relief",
  "amend store more_relief --dry-run",
  "amend store relief",
]

// The version before the ledger has published `before` and `after`, so the store has nothing that
// this version would have prepared.
pub fn with_old_store(scene: fn()) {
  with_tool(() => {
    write_files("store", old_version.first_publication())
    scene()
  })
}

test "a store goes through every command, with periods that are joined, cut and joined again"
    with scenarios {
  with_tool(() => {
    write_file(
      "a.rules",
      "\u{feff}# Saved by another editor\r\nuntil 2023-04-05\r\n\r\nrate basic 20.00% # as before\r\nthreshold allowance 12000\r\n",
    )
    write_file(
      "b.rules",
      "from 2023-04-06\nuntil 2024-04-05\nrate basic 20%\nthreshold allowance 12000.0\n",
    )
    write_file("c.rules", "from 2024-04-06\nrate basic 20%\nthreshold allowance 12500\n")
    expect output("init store c.rules a.rules b.rules --date 2024-03-01")
      == "published 2024-03-01\n  0000-01-01_2024-04-05.rules\n  2024-04-06_9999-12-31.rules\n"

    write_file("february", "from 2024-02-01\nuntil 2024-02-29\nrate basic 15%\n")
    write_file("leap", "from 2024-02-29\nuntil 2024-02-29\nrate basic 0.0001%\n")
    expect output("amend store february leap --date 2024-09-01") == """
      published 2024-09-01
        0000-01-01_2024-01-31.rules
        2024-02-01_2024-02-28.rules
        2024-02-29_2024-02-29.rules
        2024-03-01_2024-04-05.rules
        2024-04-06_9999-12-31.rules

      """

    write_file("flat", "threshold allowance 12500\nrate basic 20%\n")
    expect output("amend store flat --date 2025-03-01")
      == "published 2025-03-01\n  0000-01-01_9999-12-31.rules\n"
    expect output("show store 2024-02-29 --sources --known 2025-02-28") == """
      # published 2024-09-01
      from 2024-02-29
      until 2024-02-29
      rate basic 0.0001% # published 2024-09-01, was 20%
      threshold allowance 12000 # published 2024-03-01

      """

    (files, names) = (files_in("store"), names_in("store"))
    write_file(leftover, "from 0000-01-01\nuntil 9999-12-31\nrate bas")
    expect output("recover store") == "discarded an unfinished publication\n"
    expect files_in("store") == files and names_in("store") == names

    expect output("verify store") == """
      2024-03-01 is intact: 2 periods
      2024-09-01 is intact: 5 periods
      2025-03-01 is intact: 1 period

      """
    expect run_command("periods store --known 2024-02-29")
      == failure(1, "nothing had been published by 2024-02-29")
  })
}

test "a wrong command line exits with 2" with scenarios {
  with_store(() => {
    expect run_command(each("", "init store", "show store 2025-02-29")).exit_code == 2
    expect output("--help").contains("usage")
  })
}

test "a reader that goes away ends the tool quietly" with scenarios {
  with_store(() => {
    process = start_command("periods store")
    process.close_output()
    expect process.wait_for_exit(1m) == 141 and process.stderr() == ""
  })
}

test "only show takes --sources" with scenarios {
  with_store(() => {
    command = each(
      "init store before after",
      "amend store relief",
      "periods store",
      "verify store",
      "recover store",
    )
    expect run_command("{command} --sources").exit_code == 2
  })
}
