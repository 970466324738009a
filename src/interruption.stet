// How a signal ends steering.
import sockets
import tasks
import unix { SignalKind }
import ./old_module { OldModule }

const stop_requests: List<SignalKind> = [:int, :term, :hup, :quit]

// Cancels the work at Ctrl-Z, or at a request to stop such as Ctrl-C. Once the work has cleaned up
// and returned, that signal ends the program.
pub fn until_interrupted<E>(work: fn() fails E) {
  // A terminal sends Ctrl-Z to the process that runs the C code too. If that were suspended, a call
  // to it would never return, and the pointer would keep moving.
  OldModule.ignore_ctrl_z()

  // until_signal only takes requests to stop, so Ctrl-Z comes through a queue.
  sockets.receive_signals([:tstp], queue => {
    var ctrl_z: SignalKind? = none

    // With any shorter grace period, a reader that had stalled would never get the last 0,0.
    (_, request) = sockets.until_signal(stop_requests, forever, () => {
      tasks.cancel_when_with(edit ctrl_z, work, (edit heard) => { heard = queue.next() })
    })

    // A Ctrl-Z may have come just as the work ended.
    if (ctrl_z else queue.next(wait: 0s) else request) is some(signal) { end_by(signal) }
  })
}

// Has the program end by a signal once main returns. Ctrl-Z can't itself end a process, so it gives
// its exit code, 148. Nor can it wait for main, since the queue would be closed by then, and a
// second Ctrl-Z could suspend the program. The others do wait, since quitting after SIGQUIT can
// add a line of the runtime's to standard error.
fn end_by(signal: SignalKind) {
  Signals.exit_with_signal(signal)
  if signal is :tstp { tasks.quit(signal.exit_code()) }
}
