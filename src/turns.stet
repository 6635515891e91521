// Takes the flock on a store's folder, with a waiting writer ahead of new readers.
//
// An flock alone lets new readers pass a waiting writer, so commands also raise flags. A flag is a
// shared fcntl lock on one byte of the folder. That needs no file and no write access, doesn't
// affect the flock, and ends when the folder is closed, however the process ends.
import io
import system { Disk }
import tasks

table Flag       | byte: u8 {
  writer_waiting | 0
  reading        | 1
}

const long_wait = 10s

// The reader's flag stays raised until `folder` is closed, so drop the lock before that.
pub fn lock_to_read(folder: io.Folder) -> io.Lock {
  var wait = Wait.new()
  loop {
    while is_raised(folder, :writer_waiting) { wait.pause(folder) }
    set_flag(folder, :reading, :shared)

    // A writer that has come since may not have seen our flag.
    if not is_raised(folder, :writer_waiting) { break }
    set_flag(folder, :reading, :unlock)
  }

  folder.lock(shared: true)
}

pub fn lock_to_write(folder: io.Folder) -> io.Lock {
  var wait = Wait.new()
  loop {
    set_flag(folder, :writer_waiting, :shared)
    while is_raised(folder, :reading) { wait.pause(folder) }
    taken = try_exclusive(folder)
    set_flag(folder, :writer_waiting, :unlock)
    if take taken is some(lock) { return lock }

    // Another writer or another program has the flock. A program may keep it until its own question
    // is answered, so the flag stays down during this pause.
    wait.pause(folder)
  }
}

fn try_exclusive(folder: io.Folder) -> io.Lock? {
  folder.lock(0s, shared: false) catch io.Error { reason: :busy, .. } { return none }
}

fn set_flag(folder: io.Folder, flag: Flag, mode: system.Lock) {
  if Disk.lock(folder.handle, flag.byte, 1, mode) is :failed(reason) {
    fail folder.error("", reason)
  }
}

// Whether another command has raised the flag.
fn is_raised(folder: io.Folder, flag: Flag) -> Bool {
  match Disk.is_locked(folder.handle, flag.byte, 1) {
    :locked => true
    :unlocked => false
    :failed(reason) => fail folder.error("", reason)
  }
}

// As a wait gets long, it polls less often, and says once what it's for.
type Wait { started: MonotonicTime, is_announced: Bool = false }

fn Wait.new() -> Wait { Wait { started: Clock.monotonic() } }

fn Wait.pause(edit self, folder: io.Folder) {
  waited = Clock.monotonic() - @started
  if not @is_announced and waited >= long_wait {
    Log.line("taxrules: waiting for the lock on {folder.name}")
    @is_announced = true
  }

  interval = min(1ms + waited / 50, 64ms)
  if tasks.sleep(interval) is not :woke { fail folder.error("", :canceled) }
}
