// Takes the flock on a store's folder, with a waiting writer ahead of new readers.
//
// An flock alone lets new readers pass a waiting writer, so commands also raise flags. A flag is a
// shared fcntl lock on one byte of the folder. That needs no file and no write access, doesn't
// affect the flock, and ends when the folder is closed, however the process ends.
import io
import system { Disk }
import tasks

table Flag       | byte: u8 {
  writer_waiting | 0
  reading        | 1
}

const long_wait = 10s

// Stet can't sleep in an flock, so a writer has to try it during the gap between two of a script's,
// which may be only as long as printing a line. So it's alert for this long after it begins to wait
// or sees a question.
const alert_time = 3s

// An alert writer spins for this long, naps between tries for as long, and so on. Spinning alone
// would miss every gap when it shares the script's core, and naps alone when it's woken late.
const spell = 10ms
const nap = 1us

// A port, since on a simulated machine only a pause makes time pass.
pub port Spin {
  pause() readonly -> Duration
}

type NoPause {}

NoPause is Spin {
  fn pause(self) -> Duration { 0s }
}

default Spin = NoPause {}

// The reader's flag stays raised until `folder` is closed, so drop the lock before that.
pub fn lock_to_read(folder: io.Folder) -> io.Lock {
  var wait = Wait.new()
  loop {
    while is_raised(folder, :writer_waiting) { wait.pause(folder) }
    set_flag(folder, :reading, :shared)

    // A writer that has come since may not have seen our flag.
    if not is_raised(folder, :writer_waiting) { break }
    set_flag(folder, :reading, :unlock)
  }

  folder.lock(shared: true)
}

pub fn lock_to_write(folder: io.Folder) -> io.Lock {
  var wait = Wait.new()
  wait.stay_alert()
  loop {
    set_flag(folder, :writer_waiting, :shared)
    if is_raised(folder, :reading) { wait.stay_alert() }
    while is_raised(folder, :reading) { wait.pause(folder) }
    taken = try_exclusive(folder)
    set_flag(folder, :writer_waiting, :unlock)
    if take taken is some(lock) { return lock }

    // Another writer or another program has the flock. A program may keep it until its own question
    // is answered, so the flag stays down until waiting questions have had time to see that.
    down_until = Clock.monotonic() + wait.usual_pause()
    loop {
      wait.pause(folder)
      if Clock.monotonic() >= down_until { break }
      if try_exclusive(folder) is some(lock) { return lock }
    }
  }
}

fn try_exclusive(folder: io.Folder) -> io.Lock? {
  folder.lock(0s, shared: false) catch io.Error { reason: :busy, .. } { return none }
}

fn set_flag(folder: io.Folder, flag: Flag, mode: system.Lock) {
  if Disk.lock(folder.handle, flag.byte, 1, mode) is :failed(reason) {
    fail folder.error("", reason)
  }
}

// Whether another command has raised the flag.
fn is_raised(folder: io.Folder, flag: Flag) -> Bool {
  match Disk.is_locked(folder.handle, flag.byte, 1) {
    :locked => true
    :unlocked => false
    :failed(reason) => fail folder.error("", reason)
  }
}

// As a wait gets long, it polls less often unless it's alert, and says once what it's for.
type Wait { started: MonotonicTime, alert_until: MonotonicTime, is_announced: Bool = false }

fn Wait.new() -> Wait {
  started = Clock.monotonic()
  Wait { started, alert_until: started }
}

fn Wait.stay_alert(edit self) { @alert_until = Clock.monotonic() + alert_time }

fn Wait.usual_pause(self) -> Duration { min(1ms + (Clock.monotonic() - @started) / 50, 64ms) }

fn Wait.alert_pause(self) -> Duration {
  is_spinning = (Clock.monotonic() - @started) % (2 * spell) < spell
  if is_spinning { Spin.pause() } else { nap }
}

fn Wait.pause(edit self, folder: io.Folder) {
  now = Clock.monotonic()
  if not @is_announced and now - @started >= long_wait {
    Log.line("taxrules: waiting for the lock on {folder.name}")
    @is_announced = true
  }

  interval = if now < @alert_until { @alert_pause() } else { @usual_pause() }
  if tasks.sleep(interval) is not :woke { fail folder.error("", :canceled) }
}
