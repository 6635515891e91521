// The folder of publications. Each is a folder that's named by its date, and never changes.
//
// This file opens and locks a store, and its parts do the rest.
part store/checks, store/loading, store/publishing

import io
import time
import ./days { Day }
import ./history { History, known_on }
import ./layout { draft_ledger, next_ledger, saved_ledger, unfinished }
import ./ledger { Ledger }
import ./ledger_choice { Choice }
import ./place { Place }
import ./publication { Damaged, Files, Publication, Stamp, fingerprint }
import ./timeline { Timeline }
import ./turns

// An open store is locked, so its publications are still the ones in `dates`.
pub type Store {
  // This comes first so that it's dropped first, as `turns.lock_to_read` asks.
  _lock: io.Lock,
  folder: io.Folder,
  // The one that counts, of the two that a store may have.
  ledger: Ledger,
  // The dates that have a folder.
  pub readonly present: List<Day>,
  // Those, and the ones that have lost it.
  pub readonly dates: List<Day>,
  pub readonly today: Day,
}
  claim @dates.is_sorted() and @present.is_sorted()
  claim every date: Day {
    @dates.has(date) == (@present.has(date) or @ledger.has(date))
  }

// Readers share the store, and a writer has it alone.
pub type Access = reading | writing

pub fn Store.open_or_create(place: Place) -> Store {
  io.make_folders(place.refreshed().path)
  Store.open(place, :writing)
}

pub fn Store.open(place: Place, access: Access) -> Store {
  // The day and the dates are both found out under the lock.
  claim before Clock.now() { io.Folder.lock(shared: access == :reading) returned _ }
  claim before io.Folder.list_names(_, _) { io.Folder.lock(shared: access == :reading) returned _ }
  claim if succeeds {
    last Clock.now returned now and result.today == time.date(now).day_number()
  }

  // There's only that lock, the store keeps it, and it's the lock of the folder at `place`.
  claim before io.Folder.lock(_, _, _) { io.Folder.lock never returned _ }
  claim if succeeds { io.Folder.lock(shared: access == :reading) returned _ }
  claim before io.Folder.open_to_read(opened) { opened == place.path }
  claim before io.Folder.open_to_edit(opened) { opened == place.path }
  claim if succeeds {
    any io.Folder.lock(locked, _, _) returned held {
      identical(locked, result.folder) and identical(held, result._lock)
    }
  }

  // Whatever a killed writer had committed is on the disk before anyone learns of it.
  claim before io.Folder.list_names(_, _) {
    after io.Folder.lock(_, _, _) returned _ { io.Folder.sync(path: "") returned _ }
  }

  // The folders are just the entries whose names are dates.
  claim if succeeds {
    last io.Folder.list_names(path: "") returned names and every date: Day {
      result.present.has(date) == names.any(name => days.read(name) == date)
    }
  }

  // The ledger is the one that counts, and no other ever takes its place. A writer leaves it under
  // the name that's never removed.
  claim if succeeds {
    last io.Folder.list_names(path: "") returned names
      and last ledger_choice.choose(names: names) returned choice
      and result.ledger == choice.ledger
      and if access == :writing and choice.is_next {
        io.Folder.rename(from: next_ledger, to: saved_ledger, durable: true) returned _
      }
  }

  claim before io.Folder.rename(_, _, _, _, _) {
    last ledger_choice.choose returned choice and choice.is_next
  }

  // The command may already have waited, for a file that's a pipe.
  found_at = place.refreshed()
  folder = match access {
    :reading => io.Folder.open_to_read(place.path)
    :writing => io.Folder.open_to_edit(place.path)
  }

  lock = match access {
    :reading => turns.lock_to_read(folder)
    :writing => turns.lock_to_write(folder)
  }

  // Whoever had the lock may have moved this folder away, as a restore from a backup does.
  found_at.check_holds(folder)

  // The clock is read under the lock, so a writer that waits past midnight can't publish under a
  // day that a reader has already seen end.
  today = time.date(Clock.now()).day_number()

  // A writer may have been killed just after its rename. Nobody may be told of that publication
  // while a power cut could still take it away.
  folder.sync()

  names = folder.list_names()
  Choice { ledger: counted, is_next } = ledger_choice.choose(folder, names)

  // Such a writer also left its last step undone.
  if access == :writing and is_next { folder.rename(next_ledger, saved_ledger) }

  present = names.filter_map(name => days.read(name)).sorted()
  dates = (counted.keys() + present.filter(date => not counted.has(date))).sorted()
  Store { folder, _lock: lock, ledger: counted, present, dates, today }
}
