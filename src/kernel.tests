// A small model of how Linux keeps a family of processes. It also remembers what really happened,
// which is what a recording should say.
import ./ledgers { Birth, Reading }
import ./scripts { Name }
import ./usage { Amount, Usage }

pub const recorder = 1

// It's small, so that pids often wrap around and are used again.
pub const pid_limit = 16

// Each u8 picks one of the processes that the event can happen to.
pub type Event =
  | fork(u8)
  | work(u8, u16)
  | exit(u8)
  | collect(u8)
  | pause  // A hundredth of a second passes.
  | sample(Lateness, youngest_first: Bool)

pub type Lateness = Int where 0 <= it <= 2

pub type Quirk = plain | adopts_orphans | hides_traffic | ignores_children

pub data Process {
  reading: Reading,
  quirk: Quirk,
  born_to: Int?,               // a position in the kernel's processes
  is_listed: Bool = true,      // It hasn't been collected.
  unsampled_work: Amount = 0,  // its own, and what the children that it collected left
  first_sighting: Sighting? = none,
  last_seen_name: Name? = none,
  exit_tick: Int? = none,   // where the sample began that first could show that it had exited
  ticks: List<Usage> = [],  // what it did in each tick since its first sighting
}

fn Process.has_exited(self) -> Bool { @reading.phase is :exited }

pub data Sighting { tick: Int, was_orphan: Bool }

pub data Sample { readings: List<Reading>, until: Int }

pub data Kernel {
  quirks: List<Quirk>,            // of the first processes to be born
  processes: List<Process> = [],  // all that there have been, in order of birth
  samples: List<Sample> = [],
  now: Int = 0,
  last_pid: Int = 12,
  time: Int = 0,
  pids_this_time: Int = 0,
}

// Starts one command, and ends with a sample.
pub fn Kernel.after(events: [Event], quirks: [Quirk]) -> Kernel {
  var kernel = Kernel { quirks }
  kernel.fork(none)
  for event in events { kernel.apply(event) }
  kernel.sample(1, false)
  kernel
}

// Has every process exit, and takes a last sample.
pub fn Kernel.run_out(edit self) {
  while @pick(0, has_exited: false) is some(at) { @exit(at) }
  @sample(1, false)
}

fn Kernel.apply(edit self, event: Event) {
  match event {
    :fork(who) => if @pick(who, has_exited: false) is some(at) { @fork(at) }
    :work(who, amount) => if @pick(who, has_exited: false) is some(at) {
      @work(at, 6 * Int(amount))
    }
    :exit(who) => if @pick(who, has_exited: false) is some(at) { @exit(at) }
    :collect(who) => if @pick(who, has_exited: true) is some(at) { @collect(at) }
    :pause => @pause()
    :sample(lateness, youngest_first) => @sample(1 + lateness, youngest_first)
  }
}

fn Kernel.listed(self) -> List<Int> {
  List.filled_by(@processes.size, at => Int(at)).filter(at => @processes[at].is_listed)
}

fn Kernel.pick(self, who: u8, has_exited: Bool) -> Int? {
  choices = @listed().filter(at => @processes[at].has_exited() == has_exited)
  if choices.is_empty() { none } else { choices[Int(who) % choices.size] }
}

fn Kernel.with_pid(self, pid: Int) -> Int? {
  @processes.find_where(process => process.is_listed and process.reading.birth.pid == pid)
}

fn Kernel.children_of(self, pid: Int) -> List<Int> {
  @listed().filter(at => @processes[at].reading.parent_pid == pid)
}

fn Kernel.pause(edit self) {
  @time += 1
  @pids_this_time = 0
}

// No real machine gets through half of its pids in a hundredth of a second.
fn Kernel.fork(edit self, parent: Int?) {
  if @listed().size == pid_limit - 2 { return }
  loop {
    @last_pid = (@last_pid + 1) % pid_limit
    @pids_this_time += 1
    if @last_pid > recorder and @with_pid(@last_pid) is none { break }
  }

  if @pids_this_time >= pid_limit / 2 { @pause() }
  quirk = @quirks.get(@processes.size) else :plain
  reading = Reading {
    birth: Birth { pid: @last_pid, time: @time },
    name: "p{@processes.size}",
    parent_pid: parent.map(at => @processes[at].reading.birth.pid) else recorder,
    ignores_children: quirk is :ignores_children,
    memory_bytes: 1 + @processes.size,  // This tells the processes apart in a script.
  }

  @processes.push(Process { reading, quirk, born_to: parent })
}

fn Kernel.work(edit self, at: Int, amount: Amount) {
  edit worker = @processes[at]
  worker.reading.own_cpu_us += amount
  worker.reading.read_bytes += 2 * amount
  worker.reading.write_bytes += 3 * amount
  worker.unsampled_work += amount

  // It may be a new program.
  worker.reading.name = if amount % 5 == 0 { none } else { "job{amount}" }
}

fn Kernel.exit(edit self, at: Int) {
  @processes[at].reading.phase = :exited
  @processes[at].exit_tick = @now
  orphans = @children_of(@processes[at].reading.birth.pid)
  for orphan in orphans { @processes[orphan].reading.parent_pid = @adopter_above(at) }
}

fn Kernel.adopter_above(self, at: Int) -> Int {
  pid = @processes[at].reading.parent_pid
  parent = @with_pid(pid) else return recorder
  if @processes[parent].quirk is :adopts_orphans { pid } else { @adopter_above(parent) }
}

// The recorder collects its own children only as it samples.
fn Kernel.collect(edit self, at: Int) {
  dead = @processes[at]
  parent_at = @with_pid(dead.reading.parent_pid) else return
  @processes[at].is_listed = false
  edit parent = @processes[parent_at]
  if parent.quirk is :ignores_children { return }

  parent.reading.children_cpu_us += dead.reading.own_cpu_us + dead.reading.children_cpu_us
  parent.reading.read_bytes += dead.reading.read_bytes
  parent.reading.write_bytes += dead.reading.write_bytes
  parent.unsampled_work += dead.unsampled_work
}

// Parents are read before their children, but that needn't be in order of birth.
fn Kernel.sample(edit self, ticks: Int, youngest_first: Bool) {
  var waiting = @children_of(recorder), readings = List<Reading>()
  while not waiting.is_empty() {
    at = waiting.remove(if youngest_first { waiting.size - 1 } else { 0 })
    waiting.append(@children_of(@processes[at].reading.birth.pid))
    readings.push(@processes[at].as_shown())
    @processes[at].be_sampled(@now, ticks)
  }

  @now += ticks
  @samples.push(Sample { readings, until: @now })
}

// The recorder learns even hidden traffic by collecting the process.
fn Process.as_shown(self) -> Reading {
  if @quirk is not :hides_traffic or (@has_exited() and @reading.parent_pid == recorder) {
    return @reading
  }

  Reading { ..@reading, read_bytes: 0, write_bytes: 0, is_traffic_known: false }
}

fn Process.be_sampled(edit self, now: Int, ticks: Int) {
  is_recorders = @reading.parent_pid == recorder
  if @first_sighting is none {
    @first_sighting = Sighting { tick: now, was_orphan: is_recorders and @born_to is not none }
  }

  if @exit_tick is none or @exit_tick == now {
    work = @unsampled_work / ticks
    @ticks.grow_by(ticks, Usage {
      cpu_us: work,
      memory_bytes: @reading.memory_bytes,
      read_bytes: 2 * work,
      write_bytes: 3 * work,
    })
  }

  @unsampled_work = 0
  @last_seen_name = @reading.name
  if is_recorders and @has_exited() { @is_listed = false }
}
