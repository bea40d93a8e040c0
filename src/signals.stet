// Lets Ctrl-C, SIGTERM and SIGHUP end a run without leaving its drafts behind.
import sockets
import tasks

// A signal cancels `work` before it ends the program, or a half-written file would be left behind.
pub fn stop_cleanly<E>(work: fn() fails E) {
  (_, received) = sockets.until_signal([:int, :term, :hup], 5s, () => {
    work() catch e {
      if not tasks.is_canceled() { fail e }
    }
  })

  if received is some(signal) { Signals.exit_with_signal(signal) }
}
