// Keeps strangers out of a measured family, by measuring it from a process that has none.
//
// Linux gives an orphan to its nearest ancestor that adopts them, and forgets where it came from.
// So a process can't tell its family's orphans from those of a child that it had from the start, as
// it has `tee` after `2> >(tee log)`. A new copy of this program has no such child.
import error
import exec
import io
import sockets
import system
import tasks
import unix
import ./foreground
import ./procfs
import ./stops { Stops }

pub fn can_get_strangers() -> Bool {
  if Process.pid() == 1 { return true }  // It gets all of its container's orphans.

  // A kernel that can't list children is reported when the measuring starts.
  children = procfs.own_children() catch io.Error { reason: :missing, .. } { return false }
  not children.is_empty()
}

// Runs this program's command line in a child, passes signals on to it, and ends as it does.
pub fn run_in_child() -> u8 {
  stops = Stops.catch_for_good()
  command = exec.any_program("/proc/self/exe", Env.args().map(argument => "{argument}"))
  complaint: LogLine = "can't start a process to do the measuring"
  child =
    foreground.start(command, complaint, argv0: "standin") else fail error.other("{complaint}")

  ending = tasks.cancel_when(
    () => exec.wait_for_end(child),
    () => {
      while stops.next() is some(signal) {
        _ = Exec.signal(child, signal, false)  // This fails only if the child has ended.
      }
    },
  )

  match ending {
    :exited(code) => u8(code)
    :killed(number) => {
      signal = unix.SignalKind.of_number(number) else fail error.other("killed by signal {number}")
      Signals.exit_with_signal(signal)
      signal.exit_code()
    }
    :gone | :timed_out => fail error.other("lost the process that does the measuring")
  }
}
