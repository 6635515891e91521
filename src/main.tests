// These tests run the real main on a simulated machine.
import server/scenarios { CommandResult, move_clock, run_command, start_command, write_file }
import ./tests/helpers {
  contents_of, failure, files_in, is_refused_for, leftover, lost, move, names_in, output,
  publish_trial, set_today, swap_with_trial, unlisted, write_files,
}
import ./tests/old_version

// The rule files that every test starts with. The first three have the rules of README.md's
// example.
pub const before = "until 2024-04-05\nrate basic 20%\nrate higher 40%\nthreshold allowance 12000\nthreshold higher_band 50000\n"
pub const after = "from 2024-04-06\nrate basic 20%\nrate higher 40%\nthreshold allowance 12500\nthreshold higher_band 52000\n"
pub const relief = "from 2024-01-01\nuntil 2024-06-30\nrate basic 17.5%\n"
const more_relief = "from 2024-01-01\nuntil 2024-06-30\nrate basic 15%\n"
const budget = "from 2025-04-06\nrate higher 42%\n"
const rise = "from 2024-03-01\nthreshold higher_band 60000\n"

// Runs a test's commands on a machine that has some rule files, at noon on 2026-06-01.
pub fn with_tool(scene: fn()) {
  scenarios.run(
    main,
    autostart: false,
    files: [
      ("before", before),
      ("after", after),
      ("relief", relief),
      ("more_relief", more_relief),
      ("budget", budget),
      ("rise", rise),
    ],
    () => {
      set_today("2026-06-01")
      scene()
    },
  )
}

// The folder `store` has a first publication, of `before` and `after`.
pub fn with_store(scene: fn()) {
  with_tool(() => {
    _ = output("init store before after --date 2024-03-01")
    scene()
  })
}

pub const three_dates: List<Text> = ["2024-03-01", "2024-09-01", "2025-03-01"]

// The store has been amended by `relief`, and then by `budget`.
pub fn with_three_publications(scene: fn()) {
  with_store(() => {
    _ = output("amend store relief --date 2024-09-01")
    _ = output("amend store budget --date 2025-03-01")
    scene()
  })
}

// What `verify` says of those.
pub const three_intact = "2024-03-01 is intact: 2 periods\n2024-09-01 is intact: 4 periods\n2025-03-01 is intact: 5 periods\n"

// The days on which the three publications appeared, the days before those, and the first day.
pub const known_dates: List<Text> = [
  "2024-02-29", "2024-03-01", "2024-08-31", "2024-09-01", "2025-02-28", "2025-03-01", "2026-06-01",
]

// Asks for the periods as known on each of those.
pub fn ask_on_every_date() -> List<CommandResult> {
  known_dates.map(known => run_command("periods store --known {known}"))
}

// The commands, other than questions, that use the latest publication. Some would change nothing.
pub const commands_on_latest: List<Text> = [
  "verify store",
  "init store before after",
  "amend store more_relief",
  "amend store more_relief --dry-run",
  "amend store relief",
]

// The version before the ledger has published `before` and `after`, so the store has nothing that
// this version would have prepared.
pub fn with_old_store(scene: fn()) {
  with_tool(() => {
    write_files("store", old_version.first_publication())
    scene()
  })
}

test "a store goes through every command, with periods that are joined, cut and joined again"
    with scenarios {
  with_tool(() => {
    write_file(
      "a.rules",
      "\u{feff}# Saved by another editor\r\nuntil 2023-04-05\r\n\r\nrate basic 20.00% # as before\r\nthreshold allowance 12000\r\n",
    )
    write_file(
      "b.rules",
      "from 2023-04-06\nuntil 2024-04-05\nrate basic 20%\nthreshold allowance 12000.0\n",
    )
    write_file("c.rules", "from 2024-04-06\nrate basic 20%\nthreshold allowance 12500\n")
    expect output("init store c.rules a.rules b.rules --date 2024-03-01")
      == "published 2024-03-01\n  0000-01-01_2024-04-05.rules\n  2024-04-06_9999-12-31.rules\n"

    write_file("february", "from 2024-02-01\nuntil 2024-02-29\nrate basic 15%\n")
    write_file("leap", "from 2024-02-29\nuntil 2024-02-29\nrate basic 0.0001%\n")
    expect output("amend store february leap --date 2024-09-01") == """
      published 2024-09-01
        0000-01-01_2024-01-31.rules
        2024-02-01_2024-02-28.rules
        2024-02-29_2024-02-29.rules
        2024-03-01_2024-04-05.rules
        2024-04-06_9999-12-31.rules

      """

    write_file("flat", "threshold allowance 12500\nrate basic 20%\n")
    expect output("amend store flat --date 2025-03-01")
      == "published 2025-03-01\n  0000-01-01_9999-12-31.rules\n"
    expect output("show store 2024-02-29 --sources --known 2025-02-28") == """
      # published 2024-09-01
      from 2024-02-29
      until 2024-02-29
      rate basic 0.0001% # published 2024-09-01, was 20%
      threshold allowance 12000 # published 2024-03-01

      """

    (files, names) = (files_in("store"), names_in("store"))
    write_file(leftover, "from 0000-01-01\nuntil 9999-12-31\nrate bas")
    expect output("recover store") == "discarded an unfinished publication\n"
    expect files_in("store") == files and names_in("store") == names

    expect output("verify store") == """
      2024-03-01 is intact: 2 periods
      2024-09-01 is intact: 5 periods
      2025-03-01 is intact: 1 period

      """
    expect run_command("periods store --known 2024-02-29")
      == failure(1, "nothing had been published by 2024-02-29")
  })
}

test "a wrong command line exits with 2" with scenarios {
  with_store(() => {
    expect run_command(each("", "init store", "show store 2025-02-29")).exit_code == 2
    expect output("--help").contains("usage")
  })
}

test "verify lists the publications" with scenarios {
  with_three_publications(() => { expect output("verify store") == three_intact })
}

test "an edited publication gives no answer, and the others still do" with scenarios {
  with_three_publications(() => {
    name = "2024-07-01_9999-12-31.rules"
    write_file("store/2024-09-01/{name}", "rate basic 0%\n")
    expect run_command(each("verify store", "show store 2025-01-01 --known 2024-09-01"))
      == failure(3, "the publication of 2024-09-01 is damaged: {name} isn't as it was published")
    expect output("periods store --known 2024-08-31").starts_with("# published 2024-03-01")
    expect output("periods store").starts_with("# published 2025-03-01")
  })
}

test "a period file that's added to a publication is damage, and other files aren't"
    with scenarios {
  with_store(() => {
    known_then = output("periods store")
    write_file("store/2024-03-01/notes.txt", "mine")
    write_file("store/2024-03-02.bak/notes.rules", "mine")
    expect output("periods store") == known_then
    write_file("store/2024-03-01/extra.rules", relief)
    expect run_command(each("verify store", "periods store", "amend store rise")) == failure(
      3,
      "the publication of 2024-03-01 is damaged: extra.rules isn't as it was published",
    )
  })
}

test "a question gets no answer if its manifest or the next one is damaged" with scenarios {
  with_three_publications(() => {
    write_file("store/2024-09-01/manifest.json", "\{")
    refused = run_command("periods store --known {each("2024-08-31", "2024-09-01")}")
    expect refused.exit_code == 3 and refused.stdout == ""
    expect refused.stderr.starts_with(
      "taxrules: the publication of 2024-09-01 is damaged: manifest.json: "
    )
    expect output("periods store").starts_with("# published 2025-03-01")
  })
}

test "a changed first day in a manifest is damage, and doesn't reopen backdating" with scenarios {
  with_store(() => {
    move_clock(48h)
    path = "store/2024-03-01/manifest.json"
    manifest = contents_of(path)
    write_file(path, manifest.replace("2026-06-01", "2026-06-03"))
    expect run_command(each("amend store relief --date 2025-01-01", "verify store")) == failure(
      3,
      "the publication of 2024-03-01 is damaged: manifest.json isn't as it was published",
    )
  })
}

test "a removed publication isn't answered for by the one before it" with scenarios {
  with_three_publications(() => {
    date = each("2024-03-01", "2024-09-01")
    move("store/{date}", "elsewhere")
    expect run_command(each("verify store", "periods store --known {date}")) == lost(date)
  })
}

test "a publication isn't used while the one before it is missing" with scenarios {
  with_three_publications(() => {
    known_then = output("periods store")
    move("store/2024-09-01", "elsewhere")
    expect run_command(each("periods store", "amend store relief")) == lost("2024-09-01")
    move("elsewhere", "store/2024-09-01")
    expect output("periods store") == known_then
  })
}

test "a publication that's slipped in from another store gives no answer" with scenarios {
  with_three_publications(() => {
    _ = output("init other before after --date 2025-01-01")
    move("other/2025-01-01", "store/2025-01-01")
    (command, date, neighbor) = each(
      ("verify store", "2025-01-01", "2024-09-01"),
      ("periods store --known 2025-01-01", "2025-03-01", "2025-01-01"),
    )
    reason = "it follows the publication of {neighbor}, which its manifest contradicts"
    expect run_command(command) == failure(3, "the publication of {date} is damaged: {reason}")
  })
}

test "a latest publication that's from a copy of the store isn't answered from or amended"
    with scenarios {
  with_store(() => {
    _ = output("amend store relief --date 2025-01-01")
    _ = output("init other before after --date 2024-03-01")
    _ = output("amend other rise --date 2025-06-01")
    move("other/2025-06-01", "store/2025-06-01")
    move_clock(24h)
    reason = "it follows the publication of 2025-01-01, which its manifest contradicts"
    expect run_command(each("show store 2024-05-01", "amend store relief", "verify store"))
      == failure(3, "the publication of 2025-06-01 is damaged: {reason}")
    expect output("show store 2024-05-01 --known 2024-12-31").contains("basic 20%")
  })
}

test "a lost latest publication is noticed until it's put back" with scenarios {
  with_three_publications(() => {
    move("store/2025-03-01", "elsewhere")
    if each(false, true) { expect output("recover store") == "nothing to discard\n" }
    for command in ["show store 2025-05-01", "verify store", "amend store budget"] {
      expect run_command(command) == lost("2025-03-01")
    }

    expect output("show store 2024-05-01 --known 2024-10-01").contains("rate basic 17.5%")
    move("elsewhere", "store/2025-03-01")
    expect output("show store 2025-05-01").contains("rate higher 42%")
    expect output("verify store") == three_intact
  })
}

test "whichever folders are lost, no answer changes and nothing is built on the loss"
    with scenarios {
  with_three_publications(() => {
    move_clock(each(0h, 24h))
    answers = ask_on_every_date()
    gone = three_dates.filter(_ => each(false, true))
    for date in gone { move("store/{date}", "./{date}") }
    _ = output("recover store")
    names = names_in("store")

    are_latest = gone == three_dates.last_items(gone.size)
    for at, outcome in ask_on_every_date() {
      if not are_latest {
        expect outcome == answers[at] or is_refused_for(outcome, gone)
      } else if gone.any(date => date <= known_dates[at]) {
        expect is_refused_for(outcome, gone)
      } else {
        expect outcome == answers[at]
      }
    }

    if not gone.is_empty() { expect is_refused_for(run_command("verify store"), gone) }
    if gone.has("2025-03-01") {
      for command in commands_on_latest { expect is_refused_for(run_command(command), gone) }
    }

    expect names_in("store") == names
    for date in gone { move("./{date}", "store/{date}") }
    expect ask_on_every_date() == answers and output("verify store") == three_intact
  })
}

fn stranger(date: Str) -> CommandResult {
  failure(3, "the publication of {date} is damaged: it isn't the one that this store published")
}

test "a latest publication whose files are a trial copy's gives no answer" with scenarios {
  with_store(() => {
    _ = output("amend store relief --date 2024-09-01")
    write_files("store", old_version.relief_publication("15%"))
    expect run_command(each("show store 2024-05-01", "verify store")) == stranger("2024-09-01")
  })
}

test "two folders from a trial copy aren't ours, though they fit each other" with scenarios {
  with_three_publications(() => {
    publish_trial()
    _ = output("amend trial budget --date 2025-03-01")
    swap_with_trial("2024-09-01")
    swap_with_trial("2025-03-01")
    expect run_command("show store 2024-05-01 --known 2024-10-01") == stranger("2024-09-01")
    expect run_command("verify store") == stranger("2024-09-01")
    expect run_command("show store 2024-05-01") == stranger("2025-03-01")
    expect run_command("amend store budget") == stranger("2025-03-01")
  })
}

test "whichever folders are swapped, just the commands that would use one are refused"
    with scenarios {
  with_three_publications(() => {
    // Up to some date, the trial's publications are exact copies of ours.
    copies = each(0..=3)
    write_file("lower", before.replace("20%", "19%"))
    _ = output("init trial {if copies > 0 { "before" } else { "lower" }} after --date 2024-03-01")
    _ = output("amend trial {if copies > 1 { "relief" } else { "more_relief" }} --date 2024-09-01")
    write_file("other", "from 2025-04-06\nrate higher 43%\n")
    _ = output("amend trial {if copies > 2 { "budget" } else { "other" }} --date 2025-03-01")

    answers = ask_on_every_date()
    swapped = three_dates.filter(_ => each(false, true))
    strangers = three_dates[copies..].filter(date => swapped.has(date))
    for date in swapped { swap_with_trial(date) }
    _ = output("recover store")
    names = names_in("store")

    for at, outcome in ask_on_every_date() {
      source = three_dates.last_where(date => date <= known_dates[at])
      if source is some(date) and strangers.has(date) {
        expect is_refused_for(outcome, [date])
      } else {
        expect outcome == answers[at]
      }
    }

    if not strangers.is_empty() {
      expect is_refused_for(run_command("verify store"), strangers)
    }

    if strangers.has("2025-03-01") {
      for command in commands_on_latest { expect is_refused_for(run_command(command), strangers) }
    }

    expect names_in("store") == names
    for date in strangers { swap_with_trial(date) }
    expect ask_on_every_date() == answers and output("verify store") == three_intact
  })
}

test "a stranger's account of its own history stops no earlier answer" with scenarios {
  with_three_publications(() => {
    answers = ask_on_every_date()
    publish_trial()
    _ = output("amend trial before --date 2025-01-01")
    _ = output("amend trial budget --date 2025-03-01")
    swap_with_trial("2025-03-01")
    for at, outcome in ask_on_every_date() {
      expect outcome
        == if known_dates[at] < "2025-03-01" { answers[at] } else { stranger("2025-03-01") }
    }

    swap_with_trial("2024-09-01")
    expect run_command("periods store --known 2024-10-01") == stranger("2024-09-01")
  })
}

test "a trial copy's next publication isn't ours, whichever version made it" with scenarios {
  with_store(() => {
    publish_trial()
    if each(false, true) { write_files("trial", old_version.relief_publication("15%")) }
    move("trial/2024-09-01", "store/2024-09-01")
    for command in commands_on_latest + ["periods store"] {
      expect run_command(command) == unlisted("2024-09-01")
    }
  })
}

test "a reader that goes away ends the tool quietly" with scenarios {
  with_store(() => {
    process = start_command("periods store")
    process.close_output()
    expect process.wait_for_exit(1m) == 141 and process.stderr() == ""
  })
}

test "only show takes --sources" with scenarios {
  with_store(() => {
    command = each(
      "init store before after",
      "amend store relief",
      "periods store",
      "verify store",
      "recover store",
    )
    expect run_command("{command} --sources").exit_code == 2
  })
}
