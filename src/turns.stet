// Takes the flock on a store's folder, with a waiting writer ahead of new readers.
//
// An flock alone lets new readers pass a waiting writer, so commands also raise flags. A flag is a
// shared fcntl lock on one byte of the folder. That needs no file and no write access, doesn't
// affect the flock, and ends when the folder is closed, however the process ends.
//
// A reader waits until no writer's flag is up, and then for the shared flock. A writer raises its
// flag, waits for the readers that are under way, and tries the flock. If another writer or a
// script has that, it goes on trying for a moment with its flag down, and then starts again. All of
// this is polling, and waiting.stet says how often.
import io
import system { Disk }
import ./waiting { Wait }

table Flag       | byte: u8 {
  writer_waiting | 0
  reading        | 1
}

// The reader's flag stays raised until `folder` is closed, so drop the lock before that.
pub fn lock_to_read(folder: io.Folder) -> io.Lock {
  var wait = Wait.new()
  loop {
    while is_raised(folder, :writer_waiting) { wait.sleep(folder) }
    set_flag(folder, :reading, :shared)

    // A writer that has come since may not have seen our flag.
    if not is_raised(folder, :writer_waiting) { break }
    set_flag(folder, :reading, :unlock)
  }

  folder.lock(shared: true)
}

pub fn lock_to_write(folder: io.Folder) -> io.Lock {
  var wait = Wait.new()
  wait.stay_alert()
  loop {
    if try_with_flag_up(folder, edit wait) is some(lock) { return lock }
    if try_with_flag_down(folder, edit wait) is some(lock) { return lock }
  }
}

// Holds new readers back, and makes one try when those under way have finished.
fn try_with_flag_up(folder: io.Folder, edit wait: Wait) -> io.Lock? {
  set_flag(folder, :writer_waiting, :shared)

  // The reader may be a script's, whose flock will then have a gap soon.
  if is_raised(folder, :reading) { wait.stay_alert() }
  while is_raised(folder, :reading) { wait.sleep(folder) }
  taken = try_exclusive(folder)
  set_flag(folder, :writer_waiting, :unlock)
  taken
}

// A script may keep its flock until its own question is answered. So the flag stays down for one
// patient sleep, which gives waiting readers time to see that. An alert writer goes on trying.
fn try_with_flag_down(folder: io.Folder, edit wait: Wait) -> io.Lock? {
  down_until = Clock.monotonic() + wait.patient_sleep_length()
  loop {
    wait.sleep(folder)
    if Clock.monotonic() >= down_until { return none }
    if try_exclusive(folder) is some(lock) { return lock }
  }
}

fn try_exclusive(folder: io.Folder) -> io.Lock? {
  folder.lock(0s, shared: false) catch io.Error { reason: :busy, .. } { return none }
}

fn set_flag(folder: io.Folder, flag: Flag, mode: system.Lock) {
  if Disk.lock(folder.handle, flag.byte, 1, mode) is :failed(reason) {
    fail folder.error("", reason)
  }
}

// Whether another command has raised the flag.
fn is_raised(folder: io.Folder, flag: Flag) -> Bool {
  match Disk.is_locked(folder.handle, flag.byte, 1) {
    :locked => true
    :unlocked => false
    :failed(reason) => fail folder.error("", reason)
  }
}
