// Ledgers that are lost or damaged, and which of two counts.
import server/scenarios { read_file, run_command, write_file }
import ../main {
  three_dates, three_intact, with_old_store, with_store, with_three_publications, with_tool,
}
import ./helpers {
  Progress, contents_of, failure, files_in, is_refused_for, lost, move, names_in, output,
  publish_trial, publish_until, unlisted, write_files,
}
import ./old_version

// The basic rate rose to 21% on 2024-09-01 and to 22% on 2025-03-01. The store has the
// first rise's ledger as .next-ledger, beside the second's as .ledger.
fn with_stale_ledger(scene: fn()) {
  with_tool(() => {
    for percent in 20..=23 { write_file("r{percent}", "rate basic {percent}%\n") }
    _ = output("init store r20 --date 2024-03-01")
    _ = output("amend store r21 --date 2024-09-01")
    stale = contents_of("store/.ledger")
    _ = output("amend store r22 --date 2025-03-01")
    write_file("store/.next-ledger", stale)
    scene()
  })
}

test "a ledger that's lost, damaged or out of date stops the store until it's put back"
    with scenarios {
  with_store(() => {
    _ = output("amend store relief --date 2024-09-01")
    earlier = contents_of("store/.ledger")
    _ = output("amend store budget --date 2025-03-01")
    move("store/.ledger", "elsewhere")
    refusal = match each("lost", "damaged", "out of date") {
      "lost" => unlisted("2025-03-01")
      "damaged" => {
        write_file("store/.ledger", "")
        failure(3, "the store's ledger is damaged")
      }
      else => {
        write_file("store/.ledger", earlier)
        unlisted("2025-03-01")
      }
    }

    _ = run_command("recover store")
    for command in ["show store 2025-05-01", "amend store more_relief", "init store before after"] {
      expect run_command(command) == refusal
    }

    move("elsewhere", "store/.ledger")
    expect output("verify store") == three_intact
  })
}

test "a store from before the ledger is read and amended, and what's new in it is protected"
    with scenarios {
  with_old_store(() => {
    write_files("store", old_version.relief_publication("17.5%"))
    question = "show store 2024-05-01 --known 2024-10-01"
    answer =
      "# published 2024-09-01\n{old_version.period_file("2024-04-06", "2024-06-30", "17.5%")}"
    expect output(question) == answer
    expect output("amend store more_relief").starts_with("published 2026-06-01\n")
    expect output("verify store").count("is intact") == 3
    move("store/2026-06-01", "elsewhere")
    expect run_command("show store 2024-05-01") == lost("2026-06-01")
    expect output(question) == answer
  })
}

test "an old .next-ledger beside a newer .ledger isn't damage" with scenarios {
  with_stale_ledger(() => {
    expect output("show store 2025-05-01")
      == "# published 2025-03-01\nfrom 0000-01-01\nuntil 9999-12-31\nrate basic 22%\n"
    expect output("verify store").count("is intact") == 3
    _ = output("amend store r23")
    expect output("verify store").count("is intact") == 4
  })
}

test "an old .next-ledger hides no lost publication, before or after recovery" with scenarios {
  with_stale_ledger(() => {
    newer = read_file("store/.ledger")
    move("store/2025-03-01", "elsewhere")
    if each(false, true) { expect output("recover store") == "nothing to discard\n" }
    for command in ["show store 2025-05-01", "verify store", "amend store r23"] {
      expect run_command(command) == lost("2025-03-01")
    }

    expect read_file("store/.ledger") == newer
  })
}

test "a damaged .ledger isn't taken to be older than .next-ledger" with scenarios {
  with_stale_ledger(() => {
    write_file("store/.ledger", "")
    move("store/2025-03-01", "elsewhere")
    expect run_command(each("periods store", "recover store"))
      == failure(3, "the store's ledger is damaged")
  })
}

test "a later .next-ledger that doesn't follow from .ledger stops the store, and both are kept"
    with scenarios {
  with_store(() => {
    publish_trial()
    first = contents_of("store/.ledger")
    publish_until(:end, "amend store relief", "2024-09-01")
    progress = each(Progress.next_ledger, Progress.commit)
    publish_until(progress, "amend store more_relief", "2025-03-01")

    // One is out of date, and the other is another store's.
    if progress == :commit {
      move("trial/.ledger", "store/.ledger")
    } else {
      write_file("store/.ledger", first)
    }

    ledgers = (read_file("store/.ledger"), read_file("store/.next-ledger"))
    expect run_command(each("periods store", "amend store relief", "recover store"))
      == failure(3, "the store's .ledger and .next-ledger don't belong together")
    expect (read_file("store/.ledger"), read_file("store/.next-ledger")) == ledgers
  })
}

test "a damaged .next-ledger is discarded with its unfinished publication" with scenarios {
  with_three_publications(() => {
    publish_until(:next_ledger, "amend store more_relief", "2025-06-01")
    write_file("store/.next-ledger", "")
    expect output("verify store") == three_intact
    expect output("recover store") == "discarded an unfinished publication\n"
    expect output("verify store") == three_intact
  })
}

// Copies as `cp -a FROM/. TO/` does, which removes nothing.
fn copy_over(from: Str, to: Str) { write_files(to, files_in(from)) }

test "whichever crashes a backup has leftovers of, it answers as the store does and hides no loss"
    with scenarios {
  with_tool(() => {
    var latest: Text? = none, staged: Text? = none, in_doubt: Text? = none
    for at, date in three_dates {
      progress = each(Progress.all)
      write_file("rate", "rate basic {at}%\n")
      publish_until(progress, "{if latest is none { "init" } else { "amend" }} store rate", date)
      copy_over("store", "backup")
      match progress {
        :period_files => {}
        // This overwrites what showed that the last .next-ledger was never committed.
        :manifest => in_doubt = staged
        :next_ledger => (staged, in_doubt) = (date, none)
        :commit | :end => (latest, staged, in_doubt) = (date, none, none)
      }
    }

    gone = if each(false, true) { latest } else { none }
    if gone is some(date) { move("backup/{date}", "elsewhere") }
    missed = [gone, in_doubt].filter_map(date => date)
    for _ in 0..2 {
      for command in ["verify", "periods"] {
        outcome = run_command("{command} backup")
        if missed.is_empty() {
          original = run_command("{command} store")
          expect (outcome.exit_code, outcome.stdout) == (original.exit_code, original.stdout)
        } else {
          expect is_refused_for(outcome, missed)
        }
      }

      _ = output("recover backup")
    }

    expect names_in("backup").all(name => name == ".ledger" or three_dates.has(name))
    if not missed.is_empty() {
      expect is_refused_for(run_command("amend backup rate"), missed)
    }
  })
}
