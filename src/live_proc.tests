// A /proc whose family goes on living while it's read: between any two reads, a process may take a
// step. It has the moments in which Linux shows only half of a change.
import random
import system { At }
import ./usage { kib }

pub const own_pid = 4242

// Around a vfork, the parent is still awake for a moment, and is woken a moment too early. And one
// thread of a process that's exiting may give up its children while another is still at work.
type Doing =
  | sleeping
  | computing
  | entering_vfork
  | in_vfork
  | leaving_vfork
  | exiting
  | exited
  | collected

// A process's pid is its position in the family, plus `first_pid`.
const first_pid = 10

pub data Member {
  born_to: Int,
  parent_pid: Int,
  exit_time: Int? = none,
  doing: Doing = :sleeping,
  pages: Int,  // There are only two sizes, so relatives often have the same.
  is_borrowing: Bool = false,
  has_run_program: Bool = false,
  cpu_ns: Int = 0,
}

fn child_of(pid: Int, pages: Int) -> Member { Member { born_to: pid, parent_pid: pid, pages } }

// Whether all of the memory that /proc shows for it is its own.
pub fn Member.holds_memory(self) -> Bool { not @is_borrowing and not @has_exited() }

pub fn Member.has_exited(self) -> Bool { @exit_time is not none }

// Each process holds a different amount, whatever its size.
pub fn memory_of(pid: Int) -> Int { pid * kib }

pub shared type LiveProc {
  rng: random.Rng,
  reads_per_step: Int,
  family: List<Member> = [],
  reads: Int = 0,
  steps: Int = 0,
  flicker: Int? = none,  // If set, other threads change every size in one of so many reads.
}

pub fn LiveProc.new() -> LiveProc { LiveProc { rng: random.new(0), reads_per_step: 1 } }

// Begins again with no family, and with a step in about one of every so many reads.
pub fn LiveProc.reset(edit self, seed: u64, reads_per_step: Int, flicker: Int? = none) {
  @rng = random.new(seed)
  @reads_per_step = reads_per_step
  @flicker = flicker
  @family.clear()
}

pub fn LiveProc.start_command(edit self) { @family.push(child_of(own_pid, 1)) }

pub fn LiveProc.members(self) -> Map<Int, Member> {
  Map.of_pairs(List.filled_by(@family.size, at => (first_pid + at, @family[at])))
}

pub fn LiveProc.time(self) -> Int { @steps }

pub fn LiveProc.collect(edit self, pid: Int) { @family[pid - first_pid].doing = :collected }

fn LiveProc.pids_where(self, is_wanted: fn(Member) -> Bool) -> List<Int> {
  List
    .filled_by(@family.size, at => first_pid + at)
    .filter(pid => @family[pid - first_pid].doing is not :collected)
    .filter(pid => is_wanted(@family[pid - first_pid]))
}

fn LiveProc.children_of(self, pid: Int) -> List<Int> {
  @pids_where(member => member.parent_pid == pid)
}

pub fn LiveProc.step(edit self) {
  @steps += 1
  listed = @pids_where(_ => true)
  if listed.is_empty() { return }
  pid = listed[@rng.below(listed.size)]
  at = pid - first_pid
  member = @family[at]
  if member.doing is not :in_vfork { @family[at].cpu_ns += 1000 }
  match member.doing {
    :sleeping | :computing if member.is_borrowing => if @rng.below(2) == 0 {
      @family[at].doing = :sleeping
    } else {
      @family[at].doing = :leaving_vfork
      @family[member.parent_pid - first_pid].doing = :computing
    }
    :sleeping | :computing => @act(pid, has_room: listed.size < 8)
    :entering_vfork => @family[at].doing = :in_vfork
    :leaving_vfork => {
      @family[at].is_borrowing = false
      if @rng.below(2) == 0 { @run_program(pid) } else { @exit(pid) }
    }
    :exiting => {
      orphans = @children_of(pid)
      for orphan in orphans { @family[orphan - first_pid].parent_pid = own_pid }
      if @rng.below(3) > 0 { @family[at].doing = :exited }
    }
    :exited => if member.parent_pid != own_pid { @collect(pid) }
    :in_vfork | :collected => {}
  }
}

fn LiveProc.act(edit self, pid: Int, has_room: Bool) {
  at = pid - first_pid
  pages = @family[at].pages
  is_lending = @children_of(pid).any(child => @family[child - first_pid].is_borrowing)
  is_last = @pids_where(member => not member.has_exited()).size == 1
  match @rng.below(8) {
    0..=1 if has_room => @family.push(child_of(pid, 1 + @rng.below(2)))
    2..=3 if has_room => {
      @family[at].doing = :entering_vfork
      @family.push(Member { ..child_of(pid, pages), doing: :computing, is_borrowing: true })
    }
    4 if not is_lending => @run_program(pid)
    5..=6 if not is_lending and not is_last => @exit(pid)
    else => @family[at].doing = if @rng.below(2) == 0 { :sleeping } else { :computing }
  }
}

fn LiveProc.run_program(edit self, pid: Int) {
  pages = 1 + @rng.below(2)
  edit member = @family[pid - first_pid]
  member = Member { ..member, doing: :computing, pages, has_run_program: true }
}

fn LiveProc.exit(edit self, pid: Int) {
  @family[pid - first_pid].doing = :exiting
  @family[pid - first_pid].exit_time = @steps
}

fn LiveProc.pass_time(edit self) {
  @reads += 1
  for edit member in @family {
    if member.doing is :computing { member.cpu_ns += 200_000 }
  }

  if @rng.below(@reads_per_step) == 0 { @step() }
}

fn Member.stat(self, pid: Int) -> Text {
  state = match @doing {
    :sleeping => "S"
    :computing | :entering_vfork | :leaving_vfork | :exiting => "R"
    :in_vfork => "D"
    :exited | :collected => "Z"
  }

  flags = (if @has_run_program { 0 } else { 0x40 }) + (if @has_exited() { 0x4 } else { 0 })
  "{pid} ({pid}) {state} {@parent_pid} 1 1 0 -1 {flags} 0 0 0 0 0 0 0 0 20 0 1 0 {pid}{" 0".repeat(12)}\n"
}

// A process has one thread, whose files are the same as its own.
fn LiveProc.text_of(self, path: Str) -> Text? {
  if path == "/proc/sys/kernel/pid_max" { return "32768\n" }
  pid = try (try path.split('/').get(2)).to_int()
  file = try path.split('/').last()
  if file == "children" { return @children_of(pid).map(child => "{child} ").join("") }
  if pid == own_pid { return "rchar: {100 * @reads}\nwchar: 0\n" }

  member = @family[pid - first_pid]
  if member.doing is :collected { return none }
  owner = if member.is_borrowing { member.parent_pid } else { pid }
  match file {
    "stat" => member.stat(pid)
    "statm" if member.has_exited() => "0 0\n"
    "statm" if @flicker is some(period) and @reads % period == 0 => "10 {member.pages}\n"
    "statm" => "9 {member.pages}\n"
    "smaps_rollup" if not member.has_exited() => "Pss: {memory_of(owner) / kib} kB\n"
    "schedstat" => "{member.cpu_ns} 0 0\n"
    "wchan" => if member.doing is :in_vfork { "kernel_clone" } else { "0" }
    "io" => "rchar: 0\nwchar: 0\n"
    else => none
  }
}

fn path_of(at: At) -> Text {
  :path(path) = at else panic("/proc is read by path")
  path.display()
}

pub LiveProc is Fs {
  fn read(edit self, at: At, _max_bytes: Int) -> Fs.read {
    @pass_time()
    text = @text_of(path_of(at)) else return :failed(:missing)
    :ok(text.into_bytes())
  }

  fn list(edit self, at: At) -> Fs.list {
    @pass_time()
    path = path_of(at)
    if @text_of("{path}/stat") is none { return :failed(:missing) }
    :ok([path.split('/').get(2) else panic("the path has a pid")])
  }

  fn begin(self) -> Fs.begin { :done }
  fn write(self, _path: Path, _data: [u8]) -> Fs.write { :failed(:denied) }
  fn list_with_stat(self, _at: At) -> Fs.list_with_stat { :failed(:denied) }
  fn prefetch(self, _path: Path) -> Fs.prefetch { :done }
  fn remove(self, _at: At) -> Fs.remove { :failed(:denied) }
  forward stat_path, mkdir, mkdir_above, rename
}
