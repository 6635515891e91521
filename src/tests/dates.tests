// Which dates a publication may have, and which known dates get an answer.
import server/scenarios { CommandResult, move_clock, run_command, write_file }
import ../main { with_store, with_three_publications }
import ./helpers { failure, output, set_today }

fn backdated() -> CommandResult {
  failure(1, "a publication can be dated in the past only on the day that the store is created")
}

fn unsettled(known: Str) -> CommandResult {
  failure(
    1,
    "what was known on {known} isn't settled until the store's first day, 2026-06-01, has ended",
  )
}

fn wrong_clock(latest: Str, today: Str) -> CommandResult {
  failure(1, "the latest publication is dated {latest}, but today is {today}: check the clock")
}

test "a date has one publication, and repeating an amendment changes nothing" with scenarios {
  with_store(() => {
    _ = output("amend store relief")
    expect output("amend store relief")
      == "nothing to publish: the publication of 2026-06-01 already says this\n"
    expect run_command("amend store rise {each("", "--date 2025-01-01")}")
      == failure(1, "a publication has to be dated after the latest one, 2026-06-01")
  })
}

test "nothing can be backdated after the store's first day" with scenarios {
  with_store(() => {
    move_clock(48h)
    expect run_command("amend store relief --date 2026-06-02") == backdated()
    expect output("amend store relief").starts_with("published 2026-06-03\n")
    move_clock(48h)
    expect run_command("amend store rise --date 2026-06-04") == backdated()
  })
}

test "however many publications there are, backdating stays closed" with scenarios {
  with_three_publications(() => {
    for percent in 1..=4 {
      move_clock(48h)
      write_file("next", "rate basic {percent}%\n")
      yesterday = "2026-06-0{2 * percent}"
      for option in ["", "--dry-run"] {
        expect run_command("amend store next --date {yesterday} {option}") == backdated()
      }

      _ = output("amend store next")
    }
  })
}

test "nothing is known before the first publication, or about tomorrow" with scenarios {
  with_store(() => {
    expect run_command("show store 2020-01-01 --known 2024-02-29")
      == failure(1, "nothing had been published by 2024-02-29")
    expect output("show store 2020-01-01 --known 2024-03-01")
      == output("show store 2020-01-01 --known 2026-06-01")
    expect run_command("show store 2020-01-01 --known 2026-06-02")
      == failure(1, "nobody can say yet what will be known on 2026-06-02")
  })
}

test "on the store's first day, a past day that can still get a publication has no answer yet"
    with scenarios {
  with_store(() => {
    known = each("2024-03-02", "2025-01-01", "2026-05-31")
    question = "{each("show store 2024-05-01", "periods store")} --known {known}"
    expect run_command(question) == unsettled(known)
    move_clock(24h)
    expect output(question).starts_with("# published 2024-03-01\n")
  })
}

test "on the store's first day, a backdated publication is what was known from its date on"
    with scenarios {
  with_store(() => {
    _ = output("amend store relief --date 2024-09-01")
    expect output("show store 2024-05-01 --known 2024-09-01").contains("basic 17.5%")
    expect output("show store 2024-05-01 --known 2024-08-31").contains("basic 20%")
    move_clock(24h)
    expect output("show store 2024-05-01 --known 2025-01-01").contains("basic 17.5%")
  })
}

test "a publication that's dated after today isn't passed over without --known" with scenarios {
  with_store(() => {
    move_clock(48h)
    _ = output("amend store relief")
    move_clock(-24h)
    question = each("show store 2024-05-01", "show store 2024-05-01 --sources", "periods store")
    expect run_command(question) == wrong_clock("2026-06-03", "2026-06-02")
    expect output("{question} --known 2026-06-02").starts_with("# published 2024-03-01\n")
  })
}

test "wherever the clock stands, the latest publication answers, or is named with today's date"
    with scenarios {
  with_three_publications(() => {
    today = each(
      "2026-06-02",
      "2026-06-01",
      "2025-03-02",
      "2025-03-01",
      "2025-02-28",
      "2024-08-31",
      "2024-03-01",
      "2024-02-29",
    )
    set_today(today)
    if today >= "2025-03-01" {
      expect output("periods store").starts_with("# published 2025-03-01\n")
    } else {
      expect run_command("periods store") == wrong_clock("2025-03-01", today)
    }
  })
}
