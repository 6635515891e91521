// How long a command sleeps between its tries at a store's lock, or its looks at a flag.
//
// It's patient by default: the longer it has waited, the longer it sleeps. But Stet can't sleep in
// an flock, so a writer has to make a try during the gap between two of a script's flocks, which
// may be only as long as printing a line. So a writer can be alert for a while, and then hardly
// sleeps.
import io
import tasks

// A patient sleep is 1 ms and a fiftieth of the wait so far. So a long wait takes few tries, and
// the last sleep makes it only about 2% longer.
const shortest_patient_sleep = 1ms
const patient_sleep_divisor = 50

// This has to stay well under 0.1 s, the gap between flocks that README.md says is sure to let a
// writer through.
const longest_patient_sleep = 64ms

// Being alert takes about two thirds of a core, so it ends after this long.
const alert_duration = 3s

// An alert writer spins for one phase, takes the shortest of sleeps for the next, and so on.
// Spinning alone would miss every gap when it shares the script's core, and sleeping alone when
// it's woken late.
const alert_phase_length = 10ms
const alert_sleep = 1us

const announce_after = 10s

// A spinning writer doesn't sleep at all. That's a port, since on a simulated machine only a sleep
// makes time pass.
pub port Spin {
  sleep_length() readonly -> Duration
}

type RealSpin {}

RealSpin is Spin {
  fn sleep_length(self) -> Duration { 0s }
}

default Spin = RealSpin {}

pub type Wait { started: MonotonicTime, alert_until: MonotonicTime, is_announced: Bool = false }

pub fn Wait.new() -> Wait {
  started = Clock.monotonic()
  Wait { started, alert_until: started }
}

pub fn Wait.stay_alert(edit self) { @alert_until = Clock.monotonic() + alert_duration }

// Sleeps until it's time for the next try. Once the wait has got long, it says what it's for.
pub fn Wait.sleep(edit self, folder: io.Folder) {
  now = Clock.monotonic()
  if not @is_announced and now - @started >= announce_after {
    Log.line("taxrules: waiting for the lock on {folder.name}")
    @is_announced = true
  }

  length = if now < @alert_until { @alert_sleep_length() } else { @patient_sleep_length() }
  if tasks.sleep(length) is not :woke { fail folder.error("", :canceled) }
}

pub fn Wait.patient_sleep_length(self) -> Duration {
  min(shortest_patient_sleep + @elapsed() / patient_sleep_divisor, longest_patient_sleep)
}

fn Wait.alert_sleep_length(self) -> Duration {
  is_spinning = @elapsed() % (2 * alert_phase_length) < alert_phase_length
  if is_spinning { Spin.sleep_length() } else { alert_sleep }
}

fn Wait.elapsed(self) -> Duration { Clock.monotonic() - @started }
