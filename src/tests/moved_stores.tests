// A store that's replaced while a writer waits. test/moved.py tries more paths and moves.
import io
import sim
import tasks
import server/scenarios { main_host, read_file, run_command, start_command }
import ../main { with_store }
import ./helpers { SlowSpin, output }
import ../waiting { Spin }

with Spin = SlowSpin {}

// Puts the folder `backup` in the store's place, and keeps the store as `aside`.
fn swap_in_backup() {
  io.rename("store", "aside")
  io.rename("backup", "store")
}

test "a writer that waits while the store is replaced doesn't publish in the old one"
    with scenarios {
  with_store(() => {
    _ = output("init backup before after --date 2024-03-01")
    var lock: io.Lock? = main_host().run_function(() => io.lock("store/"))
    writer = start_command("amend store relief")
    _ = tasks.sleep(1s)
    main_host().run_function(() => {
      swap_in_backup()
      _ = lock.take()
    })

    expect writer.wait_for_exit(1m) == 3
    expect writer.stderr() == "taxrules: store: it has changed since it was read\n"
    expect output("verify aside") == "2024-03-01 is intact: 2 periods\n"
    expect output("amend store relief").starts_with("published 2026-06-01\n")
  })
}

test "whenever a store is replaced under its lock, a later publication is in the new one"
    with scenarios {
  with_store(() => {
    _ = output("init backup before after --date 2024-03-01")
    manifest = "2026-06-01/manifest.json"
    operation = each(1..=150)
    (outcome, was_published) = sim.pause_at_file_operation(
      operation,
      1s,
      () => run_command("amend store relief"),
      _ => main_host().run_function(() => {
        _lock = io.lock("store/")
        had_it = io.exists("store/2026-06-01")
        swap_in_backup()
        had_it
      }),
    )

    if operation == 1 { expect outcome.exit_code == 0 }
    if operation == 150 { expect was_published is none }  // So no operation was left out.
    if was_published == false {
      expect read_file("aside/{manifest}") is none
      expect (outcome.exit_code == 0) == (read_file("store/{manifest}") is not none)
    }
  })
}
