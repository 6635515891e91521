// Kills, power cuts and failing disks, and the recovery after them.
import server/scenarios {
  check_all_or_nothing, move_clock, power_loss, read_file, run_command, write_file,
}
import ../main { with_old_store, with_store, with_tool }
import ./helpers { failure, leftover, lost, move, names_in, output, publish_until }

test "recovery discards an unfinished publication, and nothing else" with scenarios {
  with_store(() => {
    known_then = output("periods store")
    write_file(leftover, "rate bas")
    write_file("store/notes", "mine")
    expect output("periods store") == known_then
    expect output("recover store") == "discarded an unfinished publication\n"
    expect read_file(leftover) is none and read_file("store/notes") == "mine"
    expect output("recover store") == "nothing to discard\n"
    expect output("periods store") == known_then
  })
}

test "the next publication has nothing of an unfinished one" with scenarios {
  with_store(() => {
    write_file(leftover, "rate bas")
    _ = output("amend store relief")
    expect read_file(leftover) is none
    expect read_file("store/2026-06-01/0000-01-01_9999-12-31.rules") is none
  })
}

test "whatever fails, the first publication appears whole or not at all" with scenarios {
  with_tool(() => check_all_or_nothing("init store before after", reads: ["periods store"]))
}

test "whatever fails, an amendment appears whole or not at all" with scenarios {
  with_store(() => {
    move_clock(24h)
    check_all_or_nothing("amend store relief", reads: [
      "periods store",
      "periods store --known 2026-05-31",
    ])
  })
}

test "whatever fails, a store from before the ledger is amended whole or not at all"
    with scenarios {
  with_old_store(() => {
    check_all_or_nothing("amend store relief", reads: ["verify store"])
  })
}

test "whatever fails, an old store takes the new lines when they're given again" with scenarios {
  with_old_store(() => {
    write_file(
      "rename",
      "from 2024-04-06\nintroduce rate top 45% after rate higher\nabolish rate higher\n",
    )
    known_then = output("periods store")
    simulate(() => _ = run_command("amend store rename"))
    _ = output("amend store rename")
    expect output("show store 2025-01-01").contains("basic 20%\nrate top 45%\nthreshold")
    expect output("periods store --known 2026-05-31") == known_then
  })
}

test "an answer that's given after a crash outlasts recovery and a power cut" with scenarios {
  with_store(() => {
    simulate(() => _ = run_command("amend store relief"))
    answer = output("periods store")
    power_loss()
    _ = output("recover store")
    expect not output("recover store").contains("unfinished")
    expect output("periods store") == answer
  })
}

test "whatever fails, the store isn't damaged, and what anyone has seen can't be lost unnoticed"
    with scenarios {
  with_tool(() => {
    command = each("init store before after", "amend store relief")
    if command.starts_with("amend") { _ = output("init store before after --date 2024-03-01") }
    simulate(() => _ = run_command(command))

    // No writer has run since, so nothing has been repaired.
    verified = run_command("verify store")
    expect verified.exit_code == 0 or verified == failure(1, "there are no publications in store")
    if not verified.stdout.contains("2026-06-01") { return }

    power_loss()
    move("store/2026-06-01", "elsewhere")
    expect run_command("periods store") == lost("2026-06-01")
    expect output("recover store") == "nothing to discard\n"
    expect run_command(command) == lost("2026-06-01")
  })
}

test "whatever fails during recovery, the discarded publication doesn't count as lost"
    with scenarios {
  with_store(() => {
    publish_until(:next_ledger, "amend store relief", "2026-06-01")
    check_all_or_nothing("recover store", reads: ["verify store"])
    _ = output("recover store")
    expect names_in("store") == [".ledger", "2024-03-01"]
    expect output("verify store") == "2024-03-01 is intact: 2 periods\n"
  })
}
