// Samples the family that this program starts. The workload and its stand-in are measured alike.
import error
import exec
import unix
import ./ledgers { Birth, History, Ledger, Reading }
import ./procfs { Sighting }
import ./scripts { Tick, TickMs }
import ./searches { Search }
import ./vforks

pub type Meter {
  ledger: Ledger = Ledger.new(),
  family: List<Birth> = [],    // as of the last sample, with parents before their children
  owners: Set<Birth> = Set(),  // those of them that are known to have memory of their own
  page_bytes: Int,
  pid_limit: Int,
  pub readonly has_missed_traffic: Bool = false,
}

// Call this before starting the family, so that its orphans stay this program's descendants.
pub fn Meter.start() -> Meter {
  if Exec.adopt_orphans() is :failed(reason) { fail error.other("can't adopt orphans: {reason}") }
  :ok(memory) = Machine.memory() else fail error.other("can't learn the size of a page")

  // Every descendant is taken for a member, so main leaves any others behind (see relaunch.stet).
  // This also fails now, with nothing started, on a kernel that can't list them.
  if not procfs.own_children().is_empty() {
    fail error.other("can't measure beside other children")
  }

  Meter { page_bytes: memory.page, pid_limit: procfs.pid_limit() }
}

// Lists the whole family as it is now, with parents before their children.
pub fn Meter.members(self) -> List<Birth> { @find_family().map(sighting => sighting.birth) }

pub fn Meter.now(self) -> Tick { @ledger.now }

// Reads every process, and counts what it has done in the ticks `now..until`.
//
// `collect` gets the pid of each of this program's children that has exited, and has to wait for
// it. One that's collected anywhere else takes its last moments' work with it.
pub fn Meter.sample(edit self, until: Tick, collect: fn(Int) fails error.Error) -> List<Reading> {
  var readings = @read_family()
  for edit reading in readings {
    if reading.phase is :exited and reading.parent_pid == Process.pid() {
      traffic = procfs.traffic_gained(() => collect(reading.birth.pid))
      reading.read_bytes = traffic.read_bytes
      reading.write_bytes = traffic.write_bytes
      reading.is_traffic_known = true
    }
  }

  @family = readings.map(reading => reading.birth)
  @ledger.add_sample(readings, until)
  readings
}

// Memory is read once everyone has been found. Otherwise a parent could count a page in full, and
// then fork a child that counts half of it.
fn Meter.read_family(edit self) -> List<Reading> {
  sightings = @find_family()
  if sightings.any(sighting => sighting.is_traffic_hidden) { @has_missed_traffic = true }
  borrowers = @find_borrowers(sightings)
  sightings.map(sighting => {
    is_borrower = borrowers.has(sighting.birth.pid)
    sighting.reading(if is_borrower { 0 } else { sighting.memory_share(@page_bytes) })
  })
}

// Returns the pids of those that are running in their parents' memory.
fn Meter.find_borrowers(edit self, sightings: [Sighting]) -> Set<Int> {
  var in_doubt = Set<Int>()
  for sighting in sightings {
    if sighting.has_run_program or @owners.has(sighting.birth) { continue }
    in_doubt.add(sighting.birth.pid)
  }

  children = sightings.flat_map(sighting => sighting.children)
  borrowers = vforks.borrowers(children.filter(child => in_doubt.has(child.pid)))
  @owners =
    Set.of(sightings.map(sighting => sighting.birth).filter(birth => not borrowers.has(birth.pid)))
  borrowers
}

// An orphan is given to the eldest process whose exit shows in the same sample (see orphans.stet).
// But processes go on exiting while /proc is read. So the sample has to be made to have all of that
// one's orphans, and no orphan whose parent is older still and seems to be alive.
fn Meter.find_family(self) -> List<Sighting> {
  var search = Search.new(@page_bytes, @pid_limit)
  var sightings = search.everyone(@family)

  // Each pass can show an even older exit, whose orphans then have to be looked for in turn.
  var searched_for: Birth? = none
  while @eldest_exit(sightings) is some(eldest) and eldest != searched_for {
    searched_for = eldest
    orphans = search.orphans()
    if orphans.is_empty() { break }

    // They may be an elder's, if that has exited since it was read.
    newborns = search.recheck_elders(edit sightings, eldest)
    sightings.append(orphans + newborns)
  }

  sightings
}

// Returns the eldest process whose exit these sightings are the first to show.
fn Meter.eldest_exit(self, sightings: [Sighting]) -> Birth? {
  var staying = Set<Birth>()
  for sighting in sightings {
    if sighting.phase is :running { staying.add(sighting.birth) }
  }

  var eldest: Birth? = none
  for birth in @family + sightings.map(sighting => sighting.birth) {
    if staying.has(birth) or @ledger.has_seen_exit(birth) { continue }
    if eldest is not some(other) or birth.is_before(other, @pid_limit) { eldest = birth }
  }

  eldest
}

pub fn Meter.history(self, tick_ms: TickMs) -> History {
  @ledger.history(tick_ms, @pid_limit) else fail error.other("no process could be seen in /proc")
}
