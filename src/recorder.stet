// Runs the private program, and samples its family until the last member has exited.
import error
import exec
import sockets
import system
import tasks
import unix
import ./foreground
import ./meters { Meter }
import ./orphans
import ./procfs
import ./stops { Stops }
import ./zombies { Ending }
import ./scripts { Script, TickMs }

// How long the family gets to exit after SIGTERM, when a recording is stopped early.
const grace = 2s

// `ending` is none if the command was still running when the recording was stopped.
pub data Recording {
  script: Script,
  ending: Ending?,
  failures: List<Text>,  // the recorder's own, which don't spoil what it had recorded
  has_missed_traffic: Bool,
  inferred_parents: Int,
}

// A signal or the time limit stops the family, and keeps what has been recorded. Once this has been
// called, such signals do nothing else, so the caller can take its time to save that.
pub fn record(program: Setting, arguments: [Text], tick_ms: TickMs, limit: Duration) -> Recording {
  claim if succeeds {
    every role in result.script.roles[1..] { role.parent is not none }
  }

  // The program never runs while a signal could end this one.
  claim before foreground.start(_, _, _) { Stops.catch_for_good returned _ }
  claim never uses Signals.catch

  // Once there's a sample, no failure keeps it from being made into a script.
  claim after Meter.sample(_, _, _) returned _ { Meter.history called }

  var meter = Meter.start(), failures = List<Text>()
  stops = Stops.catch_for_good()
  command = foreground.start(exec.any_program(program, arguments), "can't start {program}")
    else fail error.other("{program} isn't a program")
  var run = Run { command, stops }
  ending = run.follow(edit meter, tick_ms, limit) catch e {
    failures.push("the recording was cut short: {e}")
    none
  }

  stop_family(run.command, meter) catch e {
    failures.push("can't stop the recorded program's processes: {e}")
  }

  history = meter.history(tick_ms) catch e {
    failures.push("{e}")
    fail error.other("{system.unquoted_line(failures.join("; "))}")
  }

  Recording {
    script: orphans.with_parents(history),
    ending,
    failures,
    has_missed_traffic: meter.has_missed_traffic,
    inferred_parents: history.script.roles[1..].count(role => role.parent is none),
  }
}

// The program that's being recorded. It has an `ending` only if it ended before it was stopped.
type Run { command: exec.Child, stops: Stops, ending: Ending? = none }

// Samples the family in each tick, until it's gone, the limit has passed or a stop has come.
fn Run.follow(edit self, edit meter: Meter, tick_ms: TickMs, limit: Duration) -> Ending? {
  began = Clock.monotonic()
  tick = Duration.from_ms(tick_ms)
  loop {
    @stops.sleep(began + min(tick * (meter.now() + 1), limit) - Clock.monotonic())
    elapsed = Clock.monotonic() - began
    until = max(elapsed.ms() / tick_ms, meter.now() + 1)
    _ = meter.sample(until, pid => @collect(pid))
    if @stops.has_come() or elapsed >= limit or @is_family_gone() { return @ending }
  }
}

fn Run.collect(edit self, pid: Int) {
  if pid != Exec.pid(@command) { return zombies.collect_orphan(pid) }

  // Ctrl-C reaches the command too, and ending by that is no failure of its own. This can't wait
  // for the end of the sample, or a later press would hide a real failure.
  was_stopped = @stops.has_come()
  ending = zombies.collect(@command)
  if not was_stopped { @ending = ending }
}

fn Run.is_family_gone(self) -> Bool { @ending is not none and procfs.own_children().is_empty() }

// Sends every member SIGTERM, and later SIGKILL. One that's missed, or born since, gets its signal
// as it becomes this program's child.
fn stop_family(command: exec.Child, meter: Meter) {
  var warned = Set.of(signal_members(meter, :term)), is_grace_over = false
  began = Clock.monotonic()
  loop {
    if Exec.has_ended(command) { _ = exec.wait_for_end(command) }
    zombies.collect_orphans()
    children = procfs.own_children()
    if children.is_empty() { return }

    waited = Clock.monotonic() - began
    if waited > grace + 5s { fail error.other("some are left after SIGKILL") }
    if waited >= grace and not is_grace_over {
      is_grace_over = true
      _ = signal_members(meter, :kill)
    }

    // A child keeps its pid until it's collected. If a signal fails, the wait above runs out.
    for pid in children {
      if is_grace_over {
        _ = ProcessControl.signal(pid, :kill)
      } else if warned.add(pid) {
        _ = ProcessControl.signal(pid, :term)
      }
    }

    _ = tasks.sleep(10ms)
  }
}

// Returns their pids.
fn signal_members(meter: Meter, signal: unix.SignalKind) -> List<Int> {
  // A family that can't be read still has to be stopped, which `stop_family` can do by itself.
  members = meter.members() catch _ { [] }
  for birth in members {
    _ = ProcessControl.signal_exact(birth.pid, birth.time, signal)
  }

  members.map(birth => birth.pid)
}
