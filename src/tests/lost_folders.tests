// Publications whose folders are gone.
import server/scenarios { move_clock, run_command }
import ../main {
  ask_on_every_date, commands_on_latest, known_dates, three_dates, three_intact,
  with_three_publications,
}
import ./helpers { is_refused_for, lost, move, names_in, output }

test "a removed publication isn't answered for by the one before it" with scenarios {
  with_three_publications(() => {
    date = each("2024-03-01", "2024-09-01")
    move("store/{date}", "elsewhere")
    expect run_command(each("verify store", "periods store --known {date}")) == lost(date)
  })
}

test "a publication isn't used while the one before it is missing" with scenarios {
  with_three_publications(() => {
    known_then = output("periods store")
    move("store/2024-09-01", "elsewhere")
    expect run_command(each("periods store", "amend store relief")) == lost("2024-09-01")
    move("elsewhere", "store/2024-09-01")
    expect output("periods store") == known_then
  })
}

test "a lost latest publication is noticed until it's put back" with scenarios {
  with_three_publications(() => {
    move("store/2025-03-01", "elsewhere")
    if each(false, true) { expect output("recover store") == "nothing to discard\n" }
    for command in ["show store 2025-05-01", "verify store", "amend store budget"] {
      expect run_command(command) == lost("2025-03-01")
    }

    expect output("show store 2024-05-01 --known 2024-10-01").contains("rate basic 17.5%")
    move("elsewhere", "store/2025-03-01")
    expect output("show store 2025-05-01").contains("rate higher 42%")
    expect output("verify store") == three_intact
  })
}

test "whichever folders are lost, no answer changes and nothing is built on the loss"
    with scenarios {
  with_three_publications(() => {
    move_clock(each(0h, 24h))
    answers = ask_on_every_date()
    gone = three_dates.filter(_ => each(false, true))
    for date in gone { move("store/{date}", "./{date}") }
    _ = output("recover store")
    names = names_in("store")

    are_latest = gone == three_dates.last_items(gone.size)
    for at, outcome in ask_on_every_date() {
      if not are_latest {
        expect outcome == answers[at] or is_refused_for(outcome, gone)
      } else if gone.any(date => date <= known_dates[at]) {
        expect is_refused_for(outcome, gone)
      } else {
        expect outcome == answers[at]
      }
    }

    if not gone.is_empty() { expect is_refused_for(run_command("verify store"), gone) }
    if gone.has("2025-03-01") {
      for command in commands_on_latest { expect is_refused_for(run_command(command), gone) }
    }

    expect names_in("store") == names
    for date in gone { move("./{date}", "store/{date}") }
    expect ask_on_every_date() == answers and output("verify store") == three_intact
  })
}
