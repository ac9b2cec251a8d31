// Samples the family that this program starts. The workload and its stand-in are measured alike.
import error
import exec
import unix
import ./ledgers { Birth, Ledger, Reading }
import ./procfs { Sighting }
import ./scripts { Script, Tick, TickMs }
import ./vforks

pub type Meter {
  ledger: Ledger = Ledger.new(),
  family: List<Birth> = [],    // as of the last sample, with parents before their children
  owners: Set<Birth> = Set(),  // those of them that are known to have memory of their own
  page_bytes: Int,
  pub readonly has_missed_traffic: Bool = false,
}

// Call this before starting the family, so that its orphans stay this program's descendants.
pub fn Meter.start() -> Meter {
  if Exec.adopt_orphans() is :failed(reason) { fail error.other("can't adopt orphans: {reason}") }
  :ok(memory) = Machine.memory() else fail error.other("can't learn the size of a page")

  // Every descendant is taken for a member, so main leaves any others behind (see relaunch.stet).
  // This also fails now, with nothing started, on a kernel that can't list them.
  if not procfs.own_children().is_empty() {
    fail error.other("can't measure beside other children")
  }

  Meter { page_bytes: memory.page }
}

// Lists the whole family as it is now, with parents before their children.
pub fn Meter.members(self) -> List<Birth> { @find_family().map(sighting => sighting.reading.birth) }

pub fn Meter.now(self) -> Tick { @ledger.now }

// Reads every process, and counts what it has done in the ticks `now..until`.
//
// `collect` gets the pid of each of this program's children that has exited, and has to wait for
// it. One that's collected anywhere else takes its last moments' work with it.
pub fn Meter.sample(edit self, until: Tick, collect: fn(Int) fails error.Error) -> List<Reading> {
  var readings = @read_family()
  for edit reading in readings {
    if reading.has_exited and reading.parent_pid == Process.pid() {
      traffic = procfs.traffic_gained(() => collect(reading.birth.pid))
      reading.read_bytes = traffic.read_bytes
      reading.write_bytes = traffic.write_bytes
      reading.is_traffic_known = true
    }
  }

  @family = readings.map(reading => reading.birth)
  @ledger.add_sample(readings, until)
  readings
}

// Memory is read once everyone has been found. Otherwise a parent could count a page in full, and
// then fork a child that counts half of it.
fn Meter.read_family(edit self) -> List<Reading> {
  sightings = @find_family()
  if sightings.any(sighting => sighting.is_traffic_hidden) { @has_missed_traffic = true }
  borrowers = @find_borrowers(sightings)
  sightings.map(sighting => {
    is_borrower = borrowers.has(sighting.reading.birth.pid)
    memory_bytes = if is_borrower { 0 } else { sighting.memory_share(@page_bytes) }
    Reading { ..sighting.reading, memory_bytes }
  })
}

// Returns the pids of those that are running in their parents' memory.
fn Meter.find_borrowers(edit self, sightings: [Sighting]) -> Set<Int> {
  readings = sightings.map(sighting => sighting.reading)
  in_doubt = Set.of(
    readings
      .filter(reading => not reading.has_run_program and not @owners.has(reading.birth))
      .map(reading => reading.birth.pid)
  )

  children = sightings.flat_map(sighting => sighting.children)
  borrowers = vforks.borrowers(children.filter(child => in_doubt.has(child.pid)))
  @owners =
    Set.of(readings.map(reading => reading.birth).filter(birth => not borrowers.has(birth.pid)))
  borrowers
}

// A pid to read. `birth` is none if it was just listed as a child, and isn't from the last sample.
data Lead { pid: Int, birth: Birth? = none }

fn Meter.find_family(self) -> List<Sighting> {
  var visited = Set<Int>()
  known = @family.map(birth => Lead { pid: birth.pid, birth })
  var sightings = @read_trees(known + procfs.own_children().map(pid => Lead { pid }), edit visited)

  // A member may have exited just now. Its orphans have to be in the sample that shows the exit, or
  // they would be given another parent.
  if sightings.any(sighting => sighting.reading.has_exited)
      or known.any(lead => not visited.has(lead.pid)) {
    sightings.append(@read_trees(procfs.own_children().map(pid => Lead { pid }), edit visited))
  }

  sightings
}

fn Meter.read_trees(self, roots: [Lead], edit visited: Set<Int>) -> List<Sighting> {
  var waiting = Deque<Lead>(), sightings = List<Sighting>()
  for lead in roots { waiting.push_back(lead) }
  while waiting.pop_front() is some(lead) {
    if visited.has(lead.pid) { continue }
    sighting = procfs.look_at(lead.pid, @page_bytes) else continue

    // The pid has passed to another process. If that's a member too, its parent will list it.
    if lead.birth is some(birth) and birth != sighting.reading.birth { continue }

    visited.add(lead.pid)
    for child in sighting.children { waiting.push_back(Lead { pid: child.pid }) }
    sightings.push(sighting)
  }

  sightings
}

pub fn Meter.script(self, tick_ms: TickMs) -> Script {
  @ledger.script(tick_ms, procfs.pid_limit())
    else fail error.other("no process could be seen in /proc")
}

pub fn Meter.exit_ticks(self) -> List<Tick?> { @ledger.exit_ticks(procfs.pid_limit()) }
