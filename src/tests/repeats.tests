// A command that's given again publishes nothing, though other commands may move values.
import server/scenarios { run_command, write_file }
import ../main { with_store, with_tool }
import ./helpers { failure, is_refused_for, outcome_of, output }

// One command has abolished a rate, and introduced it again before a new one.
fn with_reform(scene: fn()) {
  with_tool(() => {
    write_file("first.rules", "rate basic 20%\nrate higher 40%\n")
    write_file("repeal", "from 2025-04-06\nabolish rate higher\n")
    write_file(
      "budget",
      "from 2025-04-06\nintroduce rate higher 42%\nintroduce rate additional 45%\n",
    )
    expect output("init store first.rules --date 2024-03-01")
      == "published 2024-03-01\n  0000-01-01_9999-12-31.rules\n"
    expect output("amend store repeal budget --date 2025-03-01")
      == "published 2025-03-01\n  0000-01-01_2025-04-05.rules\n  2025-04-06_9999-12-31.rules\n"
    scene()
  })
}

test "init can be repeated, but can't replace the rules" with scenarios {
  with_store(() => {
    write_file("other", "rate basic 1%\n")
    expect output("init store before after")
      == "nothing to publish: the publication of 2024-03-01 already says this\n"
    expect run_command("init store other")
      == failure(1, "the store already has publications, so it can only be amended")
  })
}

test "a repeat that would only move values publishes nothing" with scenarios {
  with_reform(() => {
    date = each("", "--date 2025-03-01", "--date 2025-03-02")
    expect output("amend store repeal budget {date} {each("", "--dry-run")}")
      == "nothing to publish: the publication of 2025-03-01 already says this\n"
  })
}

test "a repeat publishes nothing, whichever periods it would have cut" with scenarios {
  with_reform(() => {
    write_file("out", "{each("", "until 2020-01-01\n", "from 2030-01-01\n")}abolish rate basic\n")
    write_file("back", "introduce rate basic 20% before rate higher\n")
    write_file("new", "introduce rate starter 10% before rate higher\n")
    expect output("amend store out back new --date 2025-06-01").starts_with("published")
    expect output("amend store out back new").starts_with("nothing to publish")
  })
}

test "only a command that could be a repeat needs the publication before the latest"
    with scenarios {
  with_reform(() => {
    write_file("store/2024-03-01/0000-01-01_9999-12-31.rules", "rate basic 0%\n")
    expect is_refused_for(run_command("amend store repeal budget"), ["2024-03-01"])
    write_file("rise", "from 2025-04-06\nintroduce rate higher 43% after rate basic\n")
    expect output("amend store repeal rise").starts_with("published")
  })
}

test "other amendments can still move a value" with scenarios {
  with_reform(() => {
    write_file("move", "from 2025-04-06\nintroduce rate higher 42%\n")
    expect output("amend store repeal move --date 2025-03-02 --dry-run") == """
      # would publish 2025-03-02
      from 0000-01-01
      until 2025-04-05
      rate basic 20%
      rate higher 40%

      from 2025-04-06
      until 9999-12-31
      rate basic 20%
      rate additional 45%
      rate higher 42%

      """
    expect output("amend store repeal move").starts_with("published 2026-06-01\n")
  })
}

test "a move counts as a repeat if it restates the last command, and is made without that"
    with scenarios {
  with_tool(() => {
    write_file("first", "rate a 1%\nrate b 1%\n")
    write_file("new", "introduce rate c 1%\n")
    write_file("out", "abolish rate b\n")
    write_file("back", "introduce rate b 1%\n")
    _ = output("init store first --date 2024-03-01")
    _ = output("amend store new --date 2025-03-01")
    expect output("amend store out back new")
      == "nothing to publish: the publication of 2025-03-01 already says this\n"
    _ = output("amend store out back")
    expect output("periods store").ends_with("rate a 1%\nrate c 1%\nrate b 1%\n")
  })
}

// Tries each way of removing, adding or moving one of three rates, with a file for each line.
fn each_shift() -> List<Text> {
  name = each("a", "b", "c")
  verb = each("remove", "add", "move")
  abolish = "abolish rate {name}"
  if verb == "remove" { return [abolish] }

  others = ["a", "b", "c"].filter(other => other != name)
  placement = each("", " before rate {others[0]}", " after rate {others[1]}")
  introduce = "introduce rate {name} 1%{placement}"
  if verb == "add" { [introduce] } else { [abolish, introduce] }
}

test "whichever command made the latest publication, a repeat publishes nothing, and a move does"
    with scenarios {
  set_time_limit(120s)
  with_tool(() => {
    write_file("first", "rate a 1%\nrate b 1%\nrate fixed 1%\nrate moved 1%\n")
    _ = output("init store first --date 2024-03-01")
    var command = "amend store"
    for at, line in each_shift() + each_shift() {
      write_file("a{at}", line)
      command.add(" a{at}")
    }

    if outcome_of("{command} --date 2024-03-02") != :published { return }
    for option in ["--dry-run", ""] {
      repeat = run_command("{command} {option}")
      expect repeat.stdout.starts_with("nothing to publish") or repeat.exit_code == 1
    }

    write_file("out", "abolish rate moved\n")
    write_file("back", "introduce rate moved 1% before rate fixed\n")
    expect output("amend store out back").starts_with("published 2026-06-01\n")
  })
}
