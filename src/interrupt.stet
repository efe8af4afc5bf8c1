// Lets some work undo itself before SIGINT, SIGTERM or SIGHUP ends the program.
//
// `sockets.until_signal` keeps a second task, and while there is one, the runtime doesn't start
// sending a file to the disk as it's written. The last sync would then take seconds, and nothing
// can interrupt that. So here the work asks between its steps, and has a second task only to wait.
import io
import sockets { Signals }
import tasks

// With no level, a signal ends the program at once.
pub type Watch { level: Int? }

pub fn unwatched() -> Watch { Watch { level: none } }

// If a signal comes, the program ends by it as soon as `work` has returned or failed. No time limit
// cuts that short, but a second Ctrl-C does. A signal that was ignored at the start stays so.
pub fn watching<E>(work: fn(Watch) fails E) {
  :held(level, _) =
    Signals.catch([:int, :term, :hup], false, forever.ms()) else return work(unwatched())

  work(Watch { level }) catch e {
    release(level)
    fail e
  }

  release(level)
}

// This reports no failure, since Ctrl-C may have cut the input short too. Nor does it free the
// chains, which can take seconds.
fn release(level: Int) {
  signal = Signals.release(level, false) else return
  Signals.exit_with_signal(signal)
  tasks.quit(signal.exit_code())
}

// Fails if a signal has come.
pub fn Watch.check(self) {
  if @level is some(level) and Signals.received(level, 0) is :ok(_) {
    fail io.Error { path: "", reason: :canceled }
  }
}

// Runs something that may wait, and cancels it if a signal comes.
pub fn Watch.wait_for<E>(self, wait: fn() fails E) {
  @check()
  level = @level else return wait()
  tasks.cancel_when(wait, () => {
    while Signals.received(level, forever.ms()) is :quiet {}
  })
}
