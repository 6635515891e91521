// Commands that run at once, and how they take turns with each other and with scripts.
import io
import sim
import tasks
import server/scenarios {
  HostProcess, check_concurrent, main_host, move_clock, start_command, write_file,
}
import ../main { with_old_store, with_store, with_tool }
import ./helpers { SlowSpin, output }
import ../waiting { Spin }

with Spin = SlowSpin {}

table Concurrent  | arguments: Str {
  amend_earlier   | "amend store relief --date 2025-01-01"
  amend_today     | "amend store rise"
  amend_today_too | "amend store relief"
  read            | "periods store"
  recover         | "recover store"
}

test "two commands at once act as if one ran after the other" with scenarios {
  set_time_limit(120s)
  (first, second) = (each(Concurrent.all), each(Concurrent.all))
  with_store(() => check_concurrent(first.arguments, second.arguments, reads: [
    "periods store",
    "periods store --known 2025-01-01",
  ]))
}

test "of two first publications at once, one wins" with scenarios {
  with_tool(() => {
    write_file("other", "rate basic 1%\n")
    check_concurrent("init store before after", "init store other --date 2025-01-01", reads: [
      "periods store",
    ])
  })
}

test "a writer that midnight overtakes never changes an answer about the day that ended"
    with scenarios {
  with_store(() => {
    move_clock(24h)
    question = "periods store --known 2026-06-02"
    operation = each(1..=150)
    (report, answer) = sim.pause_at_file_operation(
      operation,
      1s,  // After a long wait for the lock, the reader would say so on standard error.
      () => output("amend store relief"),
      _ => {
        move_clock(24h)
        output(question)
      },
    )

    if operation == 1 { expect report.starts_with("published 2026-06-03\n") }
    if operation == 150 { expect answer is none }  // So no operation was left out.
    if answer is some(given) { expect output(question) == given }
    expect output("show store 2024-01-01").contains("rate basic 17.5%")
  })
}

const writers: List<Text> = ["init store before after", "amend store relief", "recover store"]

const readers: List<Text> = [
  "show store 2024-05-01",
  "show store 2024-05-01 --sources",
  "verify store",
  "amend store relief --dry-run",
]

test "whichever questions keep arriving, each writer gets its turn" with scenarios {
  with_old_store(() => {
    (writer, reader, gap) = (each(writers), each(readers), each(3ms, 7ms))
    var questions = List<HostProcess>(), waiting = List<HostProcess>()
    for at in 0..100 {
      questions.push(start_command(reader))
      if at is 10 | 12 { waiting.push(start_command(writer)) }
      _ = tasks.sleep(gap)
    }

    expect waiting.all(process => process.exit_code() == 0)
    expect questions.all(process => process.wait_for_exit(1s) == 0)
  })
}

test "wherever a question stalls, a later one follows the waiting writer, unless that's killed"
    with scenarios {
  with_old_store(() => {
    question = "show store 2024-05-01"
    stalled = start_command(question)
    delay = each(0..=40)
    _ = tasks.sleep(1ms * delay)
    if delay == 40 { expect stalled.exit_code() == 0 }  // So no moment was left out.
    stalled.signal(:stop)
    expect output(question).contains("basic 20%")

    writer = start_command("amend store relief")
    _ = tasks.sleep(200ms)
    later = start_command(question)
    _ = tasks.sleep(200ms)
    if writer.exit_code() is none and each(false, true) {
      writer.signal(:kill)
      expect later.wait_for_exit(100ms) == 0 and later.stdout().contains("basic 20%")
      stalled.signal(:cont)
      expect output("amend store relief").starts_with("published")
    } else {
      stalled.signal(:cont)
      expect writer.wait_for_exit(1s) == 0
      expect later.wait_for_exit(1s) == 0 and later.stdout().contains("basic 17.5%")
    }

    expect stalled.wait_for_exit(1s) == 0
  })
}

test "a script's shared flock keeps writers out, and its questions are answered meanwhile"
    with scenarios {
  with_old_store(() => {
    var lock: io.Lock? = main_host().run_function(() => io.lock("store/", shared: true))
    waiting = ["amend store relief", "recover store"].map(writer => start_command(writer))
    for reader in readers {
      _ = tasks.sleep(4s)
      expect start_command(reader).wait_for_exit(200ms) == 0
    }

    expect waiting.all(writer => writer.exit_code() is none)
    main_host().run_function(() => _ = lock.take())
    for writer in waiting {
      expect writer.wait_for_exit(1s) == 0
      expect writer.stderr().count("waiting for the lock on store") == 1
    }
  })
}

test "however long it has waited, a writer uses the first gap between a script's flocks"
    with scenarios {
  with_old_store(() => {
    var lock: io.Lock? = main_host().run_function(() => io.lock("store/", shared: true))
    writer = start_command(each(writers))

    // A file operation takes a millisecond here, so 10 ms is time for about two tries. Only after a
    // long wait with no stream of questions does it need more.
    (waited, questions, gap) = each(
      (2s, 0, 10ms),
      (2s, 1, 10ms),
      (2s, 12, 10ms),
      (30s, 12, 10ms),
      (30s, 0, 100ms),
      (30s, 1, 100ms),
    )
    _ = tasks.sleep(waited + each(0ms, 20ms, 40ms))
    for _ in 0..questions { expect output("show store 2024-05-01").contains("basic 20%") }
    _ = tasks.sleep(each(0ms, 500ms))

    main_host().run_function(() => _ = lock.take())
    _ = tasks.sleep(gap)
    lock = main_host().run_function(() => io.lock("store/", shared: true))
    expect writer.wait_for_exit(1s) == 0
  })
}
