// Builds a script from samples of a process family.
import ./counters { Counter }
import ./scripts { Name, Part, Role, Script, Stage, Tick, TickMs }
import ./usage { Amount, Usage }

// Names one process, even after its pid has been reused. `time` is in hundredths of a second.
pub data Birth { pid: Int, time: Int }

// How far a process has got toward its exit.
pub type Phase =
  | running
  | exiting  // All of its threads have begun to exit, so it starts no more children.
  | exited   // It had finished before its totals were read, and is waiting to be collected.

// What one sample found out about a process. Its amounts, but for its memory, are totals since its
// birth.
pub data Reading {
  birth: Birth,
  name: Name? = none,
  parent_pid: Int,
  phase: Phase = :running,
  ignores_children: Bool = false,  // It ignores SIGCHLD, so Linux drops its children's totals.
  own_cpu_us: Amount = 0,
  children_cpu_us: Amount = 0,  // of the children that it has collected
  read_bytes: Amount = 0,       // including those children's
  write_bytes: Amount = 0,      // likewise
  is_traffic_known: Bool = true,
  memory_bytes: Amount = 0,  // its share of the memory that it uses
}

// A process that the kernel still lists, though it may have exited.
type Account {
  life: Size,       // a position in the ledger's lives
  parent_pid: Int,  // the parent that it has now, and that will collect it
  has_exited: Bool = false,
  ignores_children: Bool = false,
  own_cpu: Counter = Counter.new(),
  children_cpu: Counter = Counter.new(rounding: 20_000),  // user and system time, 10 ms each
  reads: Counter = Counter.new(),
  writes: Counter = Counter.new(),
}

// A role in the making. Its `parent` is an earlier position in the ledger's lives.
type Life {
  birth: Birth,
  name: Name? = none,  // as of the last sample that saw it
  parent: Size?,
  start: Tick,
  end: Tick,
  stages: List<Stage> = [],
  exit_tick: Tick? = none,  // the start of the first sample that showed its exit
}

pub type Ledger {
  pub readonly now: Tick = 0,
  accounts: Map<Int, Account> = Map(),  // by pid, in the order that they were first seen
  lives: List<Life> = [],               // in that order too
}

pub fn Ledger.new() -> Ledger { Ledger {} }

// Adds a sample that covers the ticks `now..until`, which are several if it came late. It has to
// have a reading of every process that's still listed, each taken after its parent's.
pub fn Ledger.add_sample(edit self, readings: [Reading], until: Tick) {
  require until > @now

  @close_accounts_except(Map.of(readings, reading => (reading.birth, reading)))
  for reading in readings {
    if not @accounts.has(reading.birth.pid) { @open_account(reading) }
    edit account = @accounts.get(reading.birth.pid) else panic("the account is open")
    account.parent_pid = reading.parent_pid
    account.ignores_children = reading.ignores_children
    @lives[account.life].name = reading.name
    if account.has_exited {
      @lives[account.life].add_to_last_tick(account.advance(reading, 1))
      continue
    }

    account.has_exited = reading.phase is :exited
    edit life = @lives[account.life]
    life.exit_tick = if reading.phase is :running { none } else { life.exit_tick else @now }
    life.extend(account.advance(reading, until - @now), until)
  }

  @now = until
}

// Whether the last sample had the process, and showed its exit.
pub fn Ledger.has_seen_exit(self, birth: Birth) -> Bool {
  life = @lives[(@accounts.get(birth.pid) else return false).life]
  life.birth == birth and life.exit_tick is not none
}

// Children go first, so that what they leave is passed on if their parent has gone too.
fn Ledger.close_accounts_except(edit self, listed: Map<Birth, Reading>) {
  pids = @accounts.keys()
  for pid in reverse pids {
    account = @accounts.get(pid) else panic("the pid is a key")
    if listed.has(@lives[account.life].birth) { continue }
    @lives[account.life].exit_tick = @lives[account.life].exit_tick else @now
    edit parent = @accounts.get(account.parent_pid) else continue
    if not parent.is_still_ignoring(listed.get(@lives[parent.life].birth)) {
      parent.collect(account)
    }
  }

  for pid in reverse pids { @pass_duplicates_up(pid, listed) }
  @accounts.retain((_, account) => listed.has(@lives[account.life].birth))
}

// A process that has gone may have outlived its parent for a moment, and been collected by a
// subreaper further up. So a duplicate that hasn't come is looked for in each ancestor, nearest
// first.
fn Ledger.pass_duplicates_up(edit self, pid: Int, listed: Map<Birth, Reading>) {
  var account = @accounts.get(pid) else panic("the pid is a key")
  reading = listed.get(@lives[account.life].birth) else return
  var below = account
  while edit @accounts.get(below.parent_pid) is some(ancestor) and ancestor.life < below.life {
    if listed.get(@lives[ancestor.life].birth) is some(theirs) {
      account.pass_duplicates(reading, edit ancestor, theirs)
    }

    below = ancestor
  }

  @accounts[pid] = account
}

fn Ledger.open_account(edit self, reading: Reading) {
  parent: Size? = if @accounts.get(reading.parent_pid) is some(account)
      and @lives[account.life].end > @now {
    account.life
  } else {
    none
  }

  @accounts[reading.birth.pid] = Account { life: @lives.size, parent_pid: reading.parent_pid }
  @lives.push(Life { birth: reading.birth, parent, start: @now, end: @now })
}

fn Account.is_still_ignoring(self, latest: Reading?) -> Bool {
  @ignores_children
    and latest is some(reading)
    and reading.ignores_children
    and reading.phase is not :exited
}

fn Account.collect(edit self, child: Account) {
  @children_cpu.expect_duplicate(child.own_cpu.counted() + child.children_cpu.counted())
  @reads.expect_duplicate(child.reads.counted())
  @writes.expect_duplicate(child.writes.counted())
}

fn Account.pass_duplicates(edit self, own: Reading, edit heir: Account, theirs: Reading) {
  @children_cpu.pass_duplicates(own.children_cpu_us, edit heir.children_cpu, theirs.children_cpu_us)
  if not own.is_traffic_known { return }
  @reads.pass_duplicates(own.read_bytes, edit heir.reads, theirs.read_bytes)
  @writes.pass_duplicates(own.write_bytes, edit heir.writes, theirs.write_bytes)
}

fn Account.advance(edit self, reading: Reading, ticks: Int) -> Usage {
  cpu_us = @own_cpu.advance(reading.own_cpu_us) + @children_cpu.advance(reading.children_cpu_us)
  var per_tick = Usage { cpu_us: cpu_us / ticks, memory_bytes: reading.memory_bytes }

  // A duplicate can't be seen to come while the totals are hidden, so it mustn't expire then.
  if reading.is_traffic_known {
    per_tick.read_bytes = @reads.advance(reading.read_bytes) / ticks
    per_tick.write_bytes = @writes.advance(reading.write_bytes) / ticks
  }

  per_tick
}

fn Life.extend(edit self, per_tick: Usage, until: Tick) {
  if @stages.last()?.per_tick != per_tick { @stages.push(Stage { start: @end, per_tick }) }
  @end = until
}

// Hidden traffic may come to light only when its process is collected, long after it has exited.
fn Life.add_to_last_tick(edit self, late: Usage) {
  work = Usage { ..late, memory_bytes: 0 }
  if work == (Usage {}) { return }

  last = @stages.pop() else panic("a life has a stage")
  if last.start < @end - 1 { @stages.push(last) }
  per_tick = Usage.filled_by(resource => last.per_tick.amount(resource) + work.amount(resource))
  @stages.push(Stage { start: @end - 1, per_tick })
}

// Within one hundredth of a second, pids give the order. They start again after `pid_limit`.
pub fn Birth.is_before(self, other: Birth, pid_limit: Int) -> Bool {
  if @time != other.time { return @time < other.time }
  (other.pid - @pid).floor_mod(pid_limit) < pid_limit / 2
}

// Returns the lives' positions, eldest first. They're nearly in order, which suits an insertion
// sort, and that can also keep each child behind its parent.
fn Ledger.order_of_birth(self, pid_limit: Int) -> List<Size> {
  var order = List<Size>()
  for index, life in @lives {
    elder = order.find_last_where(
      other => life.parent == other or @lives[other].birth.is_before(life.birth, pid_limit)
    )
    order.insert(if elder is some(at) { at + 1 } else { 0 }, index)
  }

  order
}

// The starts of the samples that first showed a process, and that first showed its exit. The first
// may be after its role's start.
pub data Seen { birth_tick: Tick, exit_tick: Tick? }

// All that the samples showed. `seen` has an item for each of the script's roles.
pub data History { script: Script, seen: List<Seen> } where seen.size == script.roles.size

// Returns none if no process was ever seen.
pub fn Ledger.history(self, tick_ms: TickMs, pid_limit: Int) -> History? {
  if @lives.is_empty() { return none }
  order = @order_of_birth(pid_limit)
  var ranks = List<Size>.filled(order.size, 0)
  for rank, index in order { ranks[index] = rank }

  // A sample can miss a newborn and yet see a younger one. The elder then begins with idle ticks.
  var roles = List<Role>(), start = @now
  for index in reverse order {
    life = @lives[index]
    start = min(start, life.start)
    var stages = life.stages
    if start < life.start { stages.insert(0, Stage { start, per_tick: Usage {} }) }
    roles.push(Role {
      name: life.name,
      parent: life.parent.map(parent => ranks[parent]),
      start,
      end: life.end,
      parts: stages.map(stage => Part.stage(stage)),
    })
  }

  roles.reverse()
  seen =
    order.map(index => Seen { birth_tick: @lives[index].start, exit_tick: @lives[index].exit_tick })
  History { script: Script { tick_ms, roles }, seen }
}
