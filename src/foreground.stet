// Starts a child as the user's shell would, with this program's streams and open files.
import error
import exec
import system

// Returns none if the file isn't a program. Any other failure is `complaint` and the reason.
// Linux kills the child if this process is killed.
pub fn start(command: Command, complaint: LogLine, argv0: Setting? = none) -> exec.Child? {
  options = exec.Start {
    input: :inherit,
    output: :inherit,
    error: :inherit,
    passes_inherited_fds: true,
    argv0,
  }

  match exec.start(command, options) {
    :started(child) => child
    :not_runnable => none
    :failed(reason) => fail error.other("{complaint}: {reason}")
  }
}
