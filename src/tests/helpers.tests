// What tests use inside a scene of main.tests, to run commands and to tamper with a store.
import io
import time
import server/scenarios {
  CommandResult, main_host, move_clock, read_file, remove_file, run_command, write_file,
}
import ./model { Outcome }
import ../waiting { Spin }

// Runs a command that has to succeed.
pub fn output(arguments: Str) -> Text {
  outcome = run_command(arguments)
  expect outcome.stderr == "" and outcome.exit_code == 0
  outcome.stdout
}

pub fn outcome_of(arguments: Str) -> Outcome {
  ran = run_command(arguments)
  if ran.exit_code == 1 { return :refused }
  expect ran.exit_code == 0
  if ran.stdout.starts_with("nothing to publish") { :unchanged } else { :published }
}

pub fn failure(exit_code: Int, message: Str) -> CommandResult {
  CommandResult { exit_code, stderr: "taxrules: {message}\n" }
}

// What a command says of a publication whose folder is gone.
pub fn lost(date: Str) -> CommandResult {
  failure(3, "the publication of {date} is damaged: its folder is missing")
}

// What it says of a folder that the ledger doesn't have.
pub fn unlisted(date: Str) -> CommandResult {
  failure(
    3,
    "the publication of {date} is damaged: the store's ledger doesn't list it, or is missing",
  )
}

// Whether a command reported damage in place of an answer, and named one of these dates.
pub fn is_refused_for(outcome: CommandResult, dates: [Text]) -> Bool {
  outcome.exit_code == 3
    and outcome.stdout == ""
    and dates.any(date => outcome.stderr.contains(date))
}

pub fn set_today(date: Str) {
  noon = time.parse("{date}T12:00:00Z") else panic("{date} isn't a date")
  move_clock(noon - Clock.now())
}

pub fn contents_of(path: Str) -> Text { read_file(path) else panic("{path} is missing") }

pub fn names_in(store: Path) -> List<Text> { main_host().run_function(() => io.list_names(store)) }

// Every file in a folder and below it, by its path from there.
pub fn files_in(folder: Str) -> Map<Text, Text> {
  entries = main_host().run_function(() => io.walk("./{folder}", _ => true))
  Map.of(
    entries.filter(entry => entry.stat.kind == :file),
    entry => (entry.name, contents_of("{folder}/{entry.name}")),
  )
}

pub fn write_files(store: Str, files: Map<Text, Text>) {
  for path, text in files { write_file("{store}/{path}", text) }
}

pub fn move(from: Path, to: Path) { main_host().run_function(() => io.rename(from, to)) }

// Makes the store `trial`, which starts as ours does, but has `more_relief` in place of `relief`.
pub fn publish_trial() {
  _ = output("init trial before after --date 2024-03-01")
  _ = output("amend trial more_relief --date 2024-09-01")
}

// Exchanges a folder of the store with the one of the same date in the store `trial`.
pub fn swap_with_trial(date: Str) {
  move("store/{date}", "between")
  move("trial/{date}", "store/{date}")
  move("between", "trial/{date}")
}

// A file of an unfinished publication.
pub const leftover = "store/.unfinished-publication/0000-01-01_9999-12-31.rules"

// How far a writer gets before it's killed.
pub type Progress = period_files | manifest | next_ledger | commit | end

// Runs a writer, and then takes back the steps that it wouldn't have reached.
pub fn publish_until(progress: Progress, command: Str, date: Str) {
  _ = run_command("recover store")
  earlier = read_file("store/.ledger")
  _ = output("{command} --date {date}")
  if progress == :end { return }

  move("store/.ledger", "store/.next-ledger")
  if earlier is some(contents) { write_file("store/.ledger", contents) }
  if progress == :commit { return }

  move("store/{date}", "store/.unfinished-publication")
  if progress == :next_ledger { return }

  remove_file("store/.next-ledger")
  if progress == :manifest { return }

  for name in ["json", "sha256"] { remove_file("store/.unfinished-publication/manifest.{name}") }
}

// A file whose writers wait for the lock needs `with Spin = SlowSpin {}`. Trying a lock takes no
// simulated time, so a spinning writer would otherwise make millions of tries.
pub data SlowSpin {}

pub SlowSpin is Spin {
  fn sleep_length(self) -> Duration { 1ms }
}
