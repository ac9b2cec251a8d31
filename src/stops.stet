// Catches the signals that ask this program to stop, so that no number of them can end it.
import error
import sockets
import unix
import ./procfs

pub const stop_signals: List<unix.SignalKind> = [:int, :term, :hup, :quit, :xcpu]

pub type Stops { level: Int }

// They stay caught until the program exits, since one that came after a release would change its
// exit code. Any that it was started to ignore are left ignored.
pub fn Stops.catch_for_good() -> Stops {
  heeded = stop_signals.filter(signal => not procfs.is_ignored_here(signal))
  Stops { level: Signals.open_queue(heeded) else fail error.other("can't catch signals") }
}

// Returns one that has come since the last call, or none if none comes within `wait`.
pub fn Stops.next(self, wait: Duration = forever) -> unix.SignalKind? {
  :ok(signal) = Signals.received(@level, max(wait.micros(), 0).ceil_div(1000)) else return none
  signal
}
