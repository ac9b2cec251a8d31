// Reads what Linux says about a process in /proc. The process may exit between any two reads.
//
// Nothing here reads a command line or an environment.
import error
import io
import system
import unix
import ./ledgers { Birth, Phase, Reading }
import ./scripts { Name, max_name_bytes }
import ./usage { Amount, kib }

const us_per_clock_tick = 10_000  // USER_HZ is 100.
const sigchld_bit = 1 << 16
const exiting_bit = 1 << 2      // PF_EXITING
const only_forked_bit = 1 << 6  // PF_FORKNOEXEC
const close_on_exec_bit = 1 << 19

// What /proc/PID/stat says.
data Stat {
  birth: Birth,
  name: Name?,
  parent_pid: Int,
  has_exited: Bool,
  is_first_thread_exiting: Bool,
  has_run_program: Bool,   // It has called exec since its birth.
  ignores_children: Bool,  // It ignores SIGCHLD.
  own_cpu_us: Amount,
  children_cpu_us: Amount,
  resident_bytes: Amount,
}

fn read_stat(pid: Int, page_bytes: Int) -> Stat? {
  parse_stat(pid, try read_unless_hidden("/proc/{pid}/stat"), page_bytes)
    else fail error.other("/proc/{pid}/stat has an unknown format")
}

fn parse_stat(pid: Int, stat: [u8], page_bytes: Int) -> Stat? {
  (_, name) = stat.cut_last(')').0.cut('(')
  fields = fields_of(stat)
  flags = try number_at(fields, 9)
  Stat {
    birth: Birth { pid, time: try number_at(fields, 22) },
    name: printable_name(try name),
    parent_pid: try number_at(fields, 4),
    // A process whose first thread has exited looks like a zombie while the others run on.
    has_exited: (fields[0].has('Z') or fields[0].has('X')) and (try number_at(fields, 20)) <= 1,
    is_first_thread_exiting: (flags & exiting_bit) != 0,
    has_run_program: (flags & only_forked_bit) == 0,
    ignores_children: ((try number_at(fields, 33)) & sigchld_bit) != 0,
    own_cpu_us: try total_at(fields, [14, 15], us_per_clock_tick),
    children_cpu_us: try total_at(fields, [16, 17], us_per_clock_tick),
    resident_bytes: try total_at(fields, [24], page_bytes),
  }
}

// Returns none if it's empty. Only the kernel's own threads have longer names than are kept here.
fn printable_name(raw: [u8]) -> Name? {
  var text = ""
  for byte in raw.first_items(max_name_bytes) {
    text.push(if byte is ' '..='~' { byte } else { '?' })
  }

  Name.of(text)
}

// Returns the fields after the name, which is in parentheses and may hold any bytes.
fn fields_of(stat: [u8]) -> List<[u8]> { stat.cut_last(')').1?.words().list() else [] }

// proc(5) gives the first of them the number 3.
fn number_at(fields: [[u8]], number: Int) -> Int? { (try fields.get(number - 3)).to_int() }

// Adds up fields that count in steps of `unit`. Returns none if that's no possible amount.
fn total_at(fields: [[u8]], numbers: [Int], unit: Int) -> Amount? {
  var steps = 0
  for number in numbers { steps = try steps.checked_add(try number_at(fields, number)) }
  Amount.of(try steps.checked_mul(unit))
}

// Finds the number in a line such as "Pss:  120 kB".
fn labeled_number(text: [u8], label: Str, radix: Int = 10) -> Amount? {
  line = try text.split('\n').first_where(line => line.starts_with(label))
  Amount.of(try (try line.words().get(1)).parse_digits(radix))
}

pub data Thread { pid: Int, id: Int }

pub fn Thread.first_of(pid: Int) -> Thread { Thread { pid, id: pid } }

// Lists their pids, with the latest to be started or adopted last.
pub fn Thread.children(self) -> List<Int> { numbers_in("/proc/{@pid}/task/{@id}/children") }

// Lists several sizes of its process's memory, or none if that's gone.
pub fn Thread.sizes(self) -> List<Int> { numbers_in("/proc/{@pid}/task/{@id}/statm") }

pub fn Thread.cpu_ns(self) -> Int {
  numbers_in("/proc/{@pid}/task/{@id}/schedstat").first() else 0
}

// Whether it's in an ordinary sleep, has been stopped by a signal, or has exited.
pub fn Thread.is_idle(self) -> Bool {
  stat = read_unless_hidden("/proc/{@pid}/task/{@id}/stat") else return true
  fields_of(stat).first()?.first() is some('S' | 'T' | 'Z' | 'X')
}

fn Thread.is_exiting(self) -> Bool {
  stat = read_unless_hidden("/proc/{@pid}/task/{@id}/stat") else return true
  number_at(fields_of(stat), 9) is some(flags) and (flags & exiting_bit) != 0
}

pub fn Thread.is_in_vfork(self) -> Bool {
  // This names the kernel's function that the thread is asleep in, which differs between versions.
  place = read_unless_hidden("/proc/{@pid}/task/{@id}/wchan") else return false
  ["kernel_clone", "_do_fork", "wait_for_vfork_done"].any(name => place.starts_with(name))
}

pub data Child { pid: Int, parent: Thread }

// One look at a process. It has all of a reading but the memory, which is read later.
pub data Sighting {
  birth: Birth,
  name: Name?,
  parent_pid: Int,
  phase: Phase,
  has_run_program: Bool,
  ignores_children: Bool,
  own_cpu_us: Amount,
  children_cpu_us: Amount,
  traffic: Traffic?,
  is_traffic_hidden: Bool,  // Linux refused to show it, though the process was still alive.
  threads: List<Thread>,
  children: List<Child>,
}

// Returns none if the process is gone.
pub fn look_at(pid: Int, page_bytes: Int) -> Sighting? {
  stat = try read_stat(pid, page_bytes)
  if stat.parent_pid == 0 { return none }  // It was collected during that read.

  thread_names = unless_hidden(() => io.list_names("/proc/{pid}/task")) else []
  threads = thread_names.filter_map(name => name.to_int()).map(id => Thread { pid, id })
  own_cpu_us = max(stat.own_cpu_us, precise_cpu_us(threads))
  phase = phase_of(stat, threads)
  traffic = read_traffic(pid)
  is_traffic_hidden = traffic is none and resident_bytes(pid, page_bytes) > 0
  children =
    threads.flat_map(parent => parent.children().map(child => Child { pid: child, parent }))
  Sighting {
    birth: stat.birth,
    name: stat.name,
    parent_pid: stat.parent_pid,
    phase,
    has_run_program: stat.has_run_program,
    ignores_children: stat.ignores_children,
    own_cpu_us,
    children_cpu_us: stat.children_cpu_us,
    traffic,
    is_traffic_hidden,
    threads,
    children,
  }
}

fn phase_of(stat: Stat, threads: [Thread]) -> Phase {
  if stat.has_exited { return :exited }
  if not stat.is_first_thread_exiting { return :running }

  // The first thread is asked again last, since another takes its place by calling exec.
  asked = threads + [Thread.first_of(stat.birth.pid)]
  if asked.all(thread => thread.is_exiting()) { :exiting } else { :running }
}

// Returns the process's share of memory now, or its resident size if Linux hides that.
pub fn Sighting.memory_share(self, page_bytes: Int) -> Amount {
  proportional_memory(@threads) else resident_bytes(@birth.pid, page_bytes)
}

// A process that has exited or gone has none.
fn resident_bytes(pid: Int, page_bytes: Int) -> Amount {
  read_stat(pid, page_bytes)?.resident_bytes else 0
}

pub fn Sighting.reading(self, memory_bytes: Amount) -> Reading {
  Reading {
    birth: @birth,
    name: @name,
    parent_pid: @parent_pid,
    phase: @phase,
    ignores_children: @ignores_children,
    own_cpu_us: @own_cpu_us,
    children_cpu_us: @children_cpu_us,
    read_bytes: @traffic?.read_bytes else 0,
    write_bytes: @traffic?.write_bytes else 0,
    is_traffic_known: @traffic is not none,
    memory_bytes,
  }
}

pub data Traffic { read_bytes: Amount, write_bytes: Amount }

fn read_traffic(pid: Int) -> Traffic? { parse_traffic(try read_unless_hidden("/proc/{pid}/io")) }

fn parse_traffic(text: [u8]) -> Traffic {
  Traffic {
    read_bytes: labeled_number(text, "rchar:") else fail error.other("/proc gave no rchar"),
    write_bytes: labeled_number(text, "wchar:") else fail error.other("/proc gave no wchar"),
  }
}

// Only root may read the traffic of a process that has exited. But Linux adds it to this program's
// own when `collect` waits for that process.
pub fn traffic_gained(collect: fn() fails error.Error) -> Traffic {
  path: Path = "/proc/{Process.pid()}/io"
  text = io.read(path)
  before = parse_traffic(text)
  collect()
  after = parse_traffic(io.read(path))
  Traffic {
    read_bytes: after.read_bytes - before.read_bytes - text.size,
    write_bytes: after.write_bytes - before.write_bytes,
  }
}

// The scheduler counts in nanoseconds, where `stat` rounds down to 10 ms. But it forgets the
// threads that have exited, so each of the two is a lower bound.
fn precise_cpu_us(threads: [Thread]) -> Amount { threads.sum(thread => thread.cpu_ns()) / 1000 }

// This divides each shared page among its users, so a family's total counts it only once.
fn proportional_memory(threads: [Thread]) -> Amount? {
  for thread in threads {
    text = read_unless_hidden("/proc/{thread.pid}/task/{thread.id}/smaps_rollup") else continue
    share = labeled_number(text, "Pss:") else continue
    reserved = labeled_number(text, "Private_Hugetlb:") else 0  // The share leaves these pages out.
    return Amount.of(try (share + reserved).checked_mul(kib))
  }

  none
}

// Lists this program's children, which include the orphans that it has adopted.
pub fn own_children() -> List<Int> {
  pid = Process.pid()
  io.read("/proc/{pid}/task/{pid}/children").words().filter_map(word => word.to_int())
}

// Lists the descriptors that this program was started with, in order. Any that it opens for itself
// are marked to close on exec.
pub fn inherited_descriptors() -> List<Int> {
  folder: Path = "/proc/{Process.pid()}/fdinfo"
  var numbers = List<Int>()
  for name in io.list_names(folder) {
    text = read_unless_hidden("{folder}/{name}") else continue  // It has been closed.
    flags = labeled_number(text, "flags:", radix: 8) else fail error.other("/proc gave no flags")
    if (flags & close_on_exec_bit) == 0 and name.to_int() is some(number) { numbers.push(number) }
  }

  numbers.sorted()
}

pub fn is_ignored_here(signal: unix.SignalKind) -> Bool {
  stat = io.read("/proc/{Process.pid()}/stat")
  ignored = number_at(fields_of(stat), 33) else fail error.other("/proc gave no ignored signals")
  ((ignored >> (signal.number - 1)) & 1) == 1
}

pub fn own_memory() -> Amount {
  proportional_memory([Thread.first_of(Process.pid())])
    else fail error.other("/proc gave no smaps_rollup")
}

pub fn pid_limit() -> Int {
  if io.read("/proc/sys/kernel/pid_max").trim().to_int() is some(limit) and limit > 0 {
    return limit
  }

  fail error.other("pid_max isn't a positive number")
}

fn numbers_in(path: Path) -> List<Int> {
  text = read_unless_hidden(path) else return []
  text.words().filter_map(word => word.to_int())
}

fn read_unless_hidden(path: Path) -> List<u8>? { unless_hidden(() => io.read(path)) }

// Returns none if the process has gone, or this user may not inspect it.
fn unless_hidden<T: Owned>(inspect: fn() -> T fails io.Error) -> T? {
  FileInfo.forget_causes()
  inspect() catch e {
    if e.reason is :missing | :denied { return none }
    if FileInfo.take_cause(e.reason)?.name() == "ESRCH" { return none }
    fail e
  }
}
