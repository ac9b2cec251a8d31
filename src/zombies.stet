// Collects children that have exited, which Linux keeps listing until then.
import error
import exec
import tasks

pub type Ending = exited(Int) | killed(Int)

pub fn collect(child: exec.Child) -> Ending {
  match tasks.uncanceled(5s, () => exec.wait_for_end(child)) {
    :exited(code) => :exited(code)
    :killed(signal) => :killed(signal)
    :gone | :timed_out => fail error.other("can't collect a process that has exited")
  }
}

pub fn collect_orphan(pid: Int) {
  :ok(orphan) = Exec.take_adopted(pid) else fail error.other("can't collect an orphan")
  _ = collect(orphan)
}

pub fn collect_orphans() {
  :ok(orphans) = Exec.unreaped() else fail error.other("can't list the processes that have exited")
  for pid in orphans { collect_orphan(pid) }
}
