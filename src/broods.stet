// The actors that one process has started. Each is another copy of this program.
import error
import exec
import system
import ./scripts { TickMs }
import ./zombies

pub const too_few_files: LogLine = "the limit on open files is too low for this script"

pub type Brood { folder: Path, tick_ms: TickMs, children: List<exec.ChildId> = [] }

pub fn Brood.new(folder: Path, tick_ms: TickMs) -> Brood { Brood { folder, tick_ms } }

// The child is detached, because it may have to outlive its parent as the recorded one did.
pub fn Brood.start_child(edit self) {
  command: Command = "/proc/self/exe act --tick-ms {@tick_ms} --folder={exec.any_argument(@folder)}"

  // Each actor would hold its own copies of a large environment, which its allowance doesn't cover.
  options = exec.Start { error: :inherit, argv0: "standin", inherits: false }
  match exec.start_detached(command, options) {
    :started(child) => @children.push(child)
    :not_runnable => fail error.other("can't start an actor")
    // Each of an actor's threads takes two descriptors if it can, which may leave none for this.
    :failed(:too_many) => fail error.other("can't start an actor: {too_few_files}")
    :failed(reason) => fail error.other("can't start an actor: {reason}")
  }
}

pub fn Brood.collect_exited(edit self) {
  for index in reverse 0..@children.size {
    if Exec.has_ended(@children[index]) { _ = zombies.collect(@children.swap_remove(index)) }
  }
}
