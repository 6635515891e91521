// The command line of taxrules, and its exit codes.
import cli
import io
import system
import time
import ./commands
import ./layout { next_ledger, saved_ledger, unfinished }
import ./ledger { DamagedLedger }
import ./ledger_choice { ConflictingLedgers }
import ./place { Place }
import ./publication { Damaged }
import ./store { Store }

// Nothing is removed but the unfinished publication and its ledger, and nothing is written outside
// it.
claim before io.Folder.remove(_, path, _) { path == next_ledger }
claim before io.Folder.remove_tree(_, path, _) { path == unfinished }
claim before io.Folder.create_new(_, path, _, _, _) { path.starts_with("{unfinished}/") }
claim never uses io.Folder.rename_new except [Store.publish]

// Only the ledger is ever replaced.
claim before io.Folder.rename(_, from, to, _, _) {
  (from.starts_with("{unfinished}/") and to == next_ledger)
    or (from == next_ledger and to == saved_ledger)
}

// Each of those needs the lock that keeps everyone else out, so what's removed is no live writer's.
claim before io.Folder.remove_tree(_, _, _) { io.Folder.lock(shared: false) returned _ }
claim before io.Folder.create_new(_, _, _, _, _) { io.Folder.lock(shared: false) returned _ }
claim before io.Folder.rename_new(_, _, _, _, _) { io.Folder.lock(shared: false) returned _ }
claim before io.Folder.remove(_, _, _) { io.Folder.lock(shared: false) returned _ }
claim before io.Folder.rename(_, _, _, _, _) { io.Folder.lock(shared: false) returned _ }

// A command takes one lock and has one "today", so it can't act on what it saw under an earlier
// lock.
claim before Store.open(_, _) { Store.open never called }
claim never uses io.Folder.lock except [Store.open]
claim never uses Clock.now except [Store.open]

// There's no other way to change a file. In particular, none is ever changed in place.
claim never uses files except [
  files.read,
  io.make_folders,
  io.Folder.open_to_edit,
  io.Folder.lock,
  system.Disk.lock,
  io.Folder.sync,
  io.Folder.sync_tree,
  io.Folder.make_folders,
  io.Folder.create_new,
  io.File.add,
  io.Folder.rename,
  io.Folder.rename_new,
  io.Folder.remove,
  io.Folder.remove_tree,
]

// Publishes tax rules as one file for each period, and shows what applied on one date as known on
// another.
type Command =
  | init(store: cli.File, periods: Files, Init)  // make the first publication from period files
  | amend(store: cli.File, amendments: Files, Amend)  // publish the latest rules with amendments
  | show(store: cli.File, date: time.Date, Show)  // print the rules that apply on a date
  | periods(store: cli.File, Known)  // print the rules of every period
  | verify(store: cli.File)  // check and list every publication
  | recover(store: cli.File)  // discard an unfinished publication

Command is cli.Cli

type Files = List<cli.File> where it.size > 0

data Init {
  date: time.Date?,     // the publication date, if it isn't today
  varying_names: Bool,  // allow periods that list different names
}

data Amend {
  date: time.Date?,  // the publication date, if it isn't today
  dry_run: Bool,     // check and print the new periods, but don't publish them
}

data Show {
  known: time.Date?,  // answer as known on this date, and not today
  sources: Bool,      // say which publication set each value
}

data Known {
  known: time.Date?,  // answer as known on this date, and not today
}

Init is cli.Cli { date as "--date DATE" }
Amend is cli.Cli { date as "--date DATE" }
Show is cli.Cli { known as "--known DATE" }
Known is cli.Cli { known as "--known DATE" }

const refused = 1
const broken = 3

fn run(command: Command) -> Text {
  match command {
    :init(store, files, options) => commands.init(
      Place.of(store.path()),
      files.map(file => file.path()),
      options.date?.day_number(),
      options.varying_names,
    )
    :amend(store, files, options) => commands.amend(
      Place.of(store.path()),
      files.map(file => file.path()),
      options.date?.day_number(),
      options.dry_run,
    )
    :periods(store, options) =>
      commands.periods(Place.of(store.path()), options.known?.day_number())
    :show(store, date, options) => commands.show(
      Place.of(store.path()),
      date.day_number(),
      options.known?.day_number(),
      options.sources,
    )
    :verify(store) => commands.verify(Place.of(store.path()))
    :recover(store) => commands.recover(Place.of(store.path()))
  }
}

fn report(exit_code: u8, message: Str) -> u8 {
  io.report(exit_code, "taxrules: {system.unquoted_line(message)}")
}

fn main() -> u8 {
  command = cli.read<Command>("taxrules") catch e { return cli.report(e) }
  output = run(command) catch e {
    return match e {
      io.Error(error) => report(broken, error.unquoted())
      Damaged(damage) => report(broken, "{damage}")
      DamagedLedger(damage) => report(broken, "{damage}")
      ConflictingLedgers(conflict) => report(broken, "{conflict}")
      else => report(refused, "{e}")
    }
  }

  io.with_stdout(add => add(output)) catch e {
    return report(broken, "the command finished, but its output was lost: {e}")
  }

  0
}
