// The two ways to meet a signal that asks this program to stop.
//
// A playback has nothing to keep. So `interruptible` cancels it, and the signal ends the program
// once it has cleaned up, or sooner if that hangs or Ctrl-C is pressed again.
//
// A recording has to be saved and its family ended, however many signals come. So `Stops` cancels
// nothing, and only queues them to be asked for. That also suits passing them on to a child.
import error
import sockets
import unix
import ./procfs

const stop_signals: List<unix.SignalKind> = [:int, :term, :hup, :quit, :xcpu]

// Lets the work clean up after a signal, and then ends by that signal, as a shell expects.
pub fn interruptible<E>(work: fn() fails E) {
  (_, received) = sockets.until_signal(stop_signals, 10s, work)
  if received is some(signal) { Signals.exit_with_signal(signal) }
}

pub type Stops {
  queue_id: Int,  // the runtime's number for the queue that the signals wait in
  has_taken_one: Bool = false,
}

// They stay caught until the program exits, since one that came after a release would change its
// exit code. Any that it was started to ignore are left ignored.
pub fn Stops.catch_for_good() -> Stops {
  heeded = stop_signals.filter(signal => not procfs.is_ignored_here(signal))
  Stops { queue_id: Signals.open_queue(heeded) else fail error.other("can't catch signals") }
}

// Takes the oldest one from the queue, or returns none if none comes within `wait`.
pub fn Stops.next(self, wait: Duration = forever) -> unix.SignalKind? {
  :ok(signal) = Signals.received(@queue_id, max(wait.micros(), 0).ceil_div(1000)) else return none
  signal
}

// Returns early if one comes, and at once if one has.
pub fn Stops.sleep(edit self, wait: Duration) {
  @has_taken_one = @has_taken_one or @next(wait) is not none
}

// Whether there has been one yet.
pub fn Stops.has_come(edit self) -> Bool {
  @sleep(0s)
  @has_taken_one
}
