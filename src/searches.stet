// The ways in which one sample looks for a family's processes in /proc.
import ./ledgers { Birth }
import ./procfs { Sighting }

// Its methods each return only the processes that it hadn't found yet, with all of their
// descendants, and with parents before their children.
pub type Search { page_bytes: Int, pid_limit: Int, found_pids: Set<Int> = Set() }

pub fn Search.new(page_bytes: Int, pid_limit: Int) -> Search { Search { page_bytes, pid_limit } }

// Finds those that are left of the `known` processes, and this program's own children.
pub fn Search.everyone(edit self, known: [Birth]) -> List<Sighting> {
  @read_trees(known.map(birth => Lead { pid: birth.pid, birth }) + own_leads())
}

// Finds the children that this program has adopted in the meantime.
pub fn Search.orphans(edit self) -> List<Sighting> { @read_trees(own_leads()) }

// Looks again at each of the `sightings` that seemed to be running and is older than `younger`.
// Marks those that have begun to exit since, and finds the children that they now list.
pub fn Search.recheck_elders(
  edit self,
  edit sightings: [Sighting],
  younger: Birth,
) -> List<Sighting> {
  var leads = List<Lead>()
  for edit sighting in sightings {
    if sighting.phase is :running and sighting.birth.is_before(younger, @pid_limit) {
      @look_for_exit(edit sighting)
      leads.append(leads_from(sighting))
    }
  }

  @read_trees(leads)
}

// It keeps its first totals, since later ones could include a child that has been read too. Those
// aren't its last, so it counts only as exiting, however far it has got.
fn Search.look_for_exit(self, edit sighting: Sighting) {
  if procfs.look_at(sighting.birth.pid, @page_bytes) is some(now) and now.birth == sighting.birth {
    if now.phase is not :running { sighting.phase = :exiting }
    sighting.children = now.children
  } else {
    sighting.phase = :exiting
    sighting.children = []
  }
}

// A pid to read, which is either from the last sample or has just been listed as a child.
data Lead { pid: Int, birth: Birth? = none, parent_pid: Int? = none }

fn leads_from(sighting: Sighting) -> List<Lead> {
  sighting.children.map(child => Lead { pid: child.pid, parent_pid: child.parent.pid })
}

fn own_leads() -> List<Lead> { procfs.own_children().map(pid => Lead { pid }) }

fn Search.read_trees(edit self, roots: [Lead]) -> List<Sighting> {
  var waiting = Deque<Lead>(), sightings = List<Sighting>()
  for lead in roots { waiting.push_back(lead) }
  while waiting.pop_front() is some(lead) {
    if @found_pids.has(lead.pid) { continue }
    var sighting = procfs.look_at(lead.pid, @page_bytes) else continue

    // The pid has passed to another process. If that's a member too, its parent will list it.
    if lead.birth is some(birth) and birth != sighting.birth { continue }

    // The parent that listed it may have exited since.
    if lead.parent_pid is some(pid) { sighting.parent_pid = pid }

    @found_pids.add(lead.pid)
    for next in leads_from(sighting) { waiting.push_back(next) }
    sightings.push(sighting)
  }

  sightings
}
