// Another store's publications, in place of ours or among them.
import server/scenarios { CommandResult, move_clock, run_command, write_file }
import ../main {
  ask_on_every_date, before, commands_on_latest, known_dates, three_dates, three_intact, with_store,
  with_three_publications,
}
import ./helpers {
  failure, is_refused_for, move, names_in, output, publish_trial, swap_with_trial, unlisted,
  write_files,
}
import ./old_version

fn stranger(date: Str) -> CommandResult {
  failure(3, "the publication of {date} is damaged: it isn't the one that this store published")
}

test "a publication that's slipped in from another store gives no answer" with scenarios {
  with_three_publications(() => {
    _ = output("init other before after --date 2025-01-01")
    move("other/2025-01-01", "store/2025-01-01")
    (command, date, neighbor) = each(
      ("verify store", "2025-01-01", "2024-09-01"),
      ("periods store --known 2025-01-01", "2025-03-01", "2025-01-01"),
    )
    reason = "it follows the publication of {neighbor}, which its manifest contradicts"
    expect run_command(command) == failure(3, "the publication of {date} is damaged: {reason}")
  })
}

test "a latest publication that's from a copy of the store isn't answered from or amended"
    with scenarios {
  with_store(() => {
    _ = output("amend store relief --date 2025-01-01")
    _ = output("init other before after --date 2024-03-01")
    _ = output("amend other rise --date 2025-06-01")
    move("other/2025-06-01", "store/2025-06-01")
    move_clock(24h)
    reason = "it follows the publication of 2025-01-01, which its manifest contradicts"
    expect run_command(each("show store 2024-05-01", "amend store relief", "verify store"))
      == failure(3, "the publication of 2025-06-01 is damaged: {reason}")
    expect output("show store 2024-05-01 --known 2024-12-31").contains("basic 20%")
  })
}

test "a latest publication whose files are a trial copy's gives no answer" with scenarios {
  with_store(() => {
    _ = output("amend store relief --date 2024-09-01")
    write_files("store", old_version.relief_publication("15%"))
    expect run_command(each("show store 2024-05-01", "verify store")) == stranger("2024-09-01")
  })
}

test "two folders from a trial copy aren't ours, though they fit each other" with scenarios {
  with_three_publications(() => {
    publish_trial()
    _ = output("amend trial budget --date 2025-03-01")
    swap_with_trial("2024-09-01")
    swap_with_trial("2025-03-01")
    expect run_command("show store 2024-05-01 --known 2024-10-01") == stranger("2024-09-01")
    expect run_command("verify store") == stranger("2024-09-01")
    expect run_command("show store 2024-05-01") == stranger("2025-03-01")
    expect run_command("amend store budget") == stranger("2025-03-01")
  })
}

test "whichever folders are swapped, just the commands that would use one are refused"
    with scenarios {
  with_three_publications(() => {
    // Up to some date, the trial's publications are exact copies of ours.
    copies = each(0..=3)
    write_file("lower", before.replace("20%", "19%"))
    _ = output("init trial {if copies > 0 { "before" } else { "lower" }} after --date 2024-03-01")
    _ = output("amend trial {if copies > 1 { "relief" } else { "more_relief" }} --date 2024-09-01")
    write_file("other", "from 2025-04-06\nrate higher 43%\n")
    _ = output("amend trial {if copies > 2 { "budget" } else { "other" }} --date 2025-03-01")

    answers = ask_on_every_date()
    swapped = three_dates.filter(_ => each(false, true))
    strangers = three_dates[copies..].filter(date => swapped.has(date))
    for date in swapped { swap_with_trial(date) }
    _ = output("recover store")
    names = names_in("store")

    for at, outcome in ask_on_every_date() {
      source = three_dates.last_where(date => date <= known_dates[at])
      if source is some(date) and strangers.has(date) {
        expect is_refused_for(outcome, [date])
      } else {
        expect outcome == answers[at]
      }
    }

    if not strangers.is_empty() {
      expect is_refused_for(run_command("verify store"), strangers)
    }

    if strangers.has("2025-03-01") {
      for command in commands_on_latest { expect is_refused_for(run_command(command), strangers) }
    }

    expect names_in("store") == names
    for date in strangers { swap_with_trial(date) }
    expect ask_on_every_date() == answers and output("verify store") == three_intact
  })
}

test "a stranger's account of its own history stops no earlier answer" with scenarios {
  with_three_publications(() => {
    answers = ask_on_every_date()
    publish_trial()
    _ = output("amend trial before --date 2025-01-01")
    _ = output("amend trial budget --date 2025-03-01")
    swap_with_trial("2025-03-01")
    for at, outcome in ask_on_every_date() {
      expect outcome
        == if known_dates[at] < "2025-03-01" { answers[at] } else { stranger("2025-03-01") }
    }

    swap_with_trial("2024-09-01")
    expect run_command("periods store --known 2024-10-01") == stranger("2024-09-01")
  })
}

test "a trial copy's next publication isn't ours, whichever version made it" with scenarios {
  with_store(() => {
    publish_trial()
    if each(false, true) { write_files("trial", old_version.relief_publication("15%")) }
    move("trial/2024-09-01", "store/2024-09-01")
    for command in commands_on_latest + ["periods store"] {
      expect run_command(command) == unlisted("2024-09-01")
    }
  })
}
