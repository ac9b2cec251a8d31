// Finds the children of vfork that still run in their parents' memory. /proc shows all of that
// memory for both of them, and doesn't say that it's the same.
//
// Equal sizes prove nothing, since two processes may each hold as much. The sign is that the thread
// that started the child is asleep in vfork. But it falls asleep a moment after the child's birth,
// and is woken a moment before the child lets go. So where the sizes may be equal, this waits for
// both moments to pass.
import tasks
import ./procfs { Child, Thread }

// On a crowded machine, a thread may wait long for its turn.
const patience = 1s

// A thread that has run for this long is past either moment.
const moment_ns = 1_000_000

// Returns the pids of those that are sure to be borrowing. Only a birth can start that, so the
// others needn't be asked about again.
pub fn borrowers(children: [Child]) -> Set<Int> {
  deadline = Clock.monotonic() + patience
  suspects = children.filter(child => may_have_same_sizes(child.parent, child.pid))
  let_run(suspects.map(child => child.parent), deadline)
  found = Set.of(suspects.filter(child => is_awaited(child)).map(child => child.pid))
  others = suspects.filter(child => not found.has(child.pid))
  let_run(others.map(child => Thread.first_of(child.pid)), deadline)
  found
}

// Other threads may change the sizes and change them back, in time with any regular way of taking
// turns. So parent and child are read in this order, which has no period.
const turns = "ccpcppccppcpccpcppcpccp"

// Returns false only if they differ while the parent's stay still.
fn may_have_same_sizes(parent: Thread, pid: Int) -> Bool {
  (sizes, child) = (parent.sizes(), Thread.first_of(pid))
  turns.bytes.any(turn => if turn == 'c' {
    child.sizes() == sizes
  } else {
    parent.sizes() != sizes
  })
}

// Whether its parent is asleep in vfork for this child, and not for a younger one.
fn is_awaited(child: Child) -> Bool {
  parent = child.parent
  ran = parent.cpu_ns()
  parent.is_in_vfork()
    and parent.children().last_where(pid => may_have_same_sizes(parent, pid)) == child.pid
    and parent.cpu_ns() == ran  // It slept through those reads.
}

// Waits until each thread has been seen asleep, or has run for a moment.
fn let_run(threads: [Thread], deadline: MonotonicTime) {
  var waiting = threads.map(thread => (thread, thread.cpu_ns()))
  loop {
    waiting.retain(((thread, ran)) => {
      not (thread.is_idle() or thread.is_in_vfork() or thread.cpu_ns() - ran >= moment_ns)
    })

    if waiting.is_empty() or Clock.monotonic() >= deadline { return }
    if tasks.sleep(1ms) is not :woke { return }
  }
}
