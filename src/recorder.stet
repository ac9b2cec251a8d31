// Runs the private program, and samples its family until the last member has exited.
import error
import exec
import sockets
import system
import tasks
import ./meters { Meter }
import ./orphans
import ./zombies { Ending }
import ./scripts { Script, TickMs }

// How long the family gets to exit after SIGTERM, when a recording is stopped early.
const grace = 2s

// `ending` is none if the program was stopped early.
pub data Recording {
  script: Script,
  ending: Ending?,
  has_missed_traffic: Bool,
  inferred_parents: Int,
}

// A signal or the time limit stops the family, and keeps what has been recorded.
pub fn record(program: Setting, arguments: [Text], tick_ms: TickMs, limit: Duration) -> Recording {
  claim if succeeds {
    every role in result.script.roles[1..] { role.parent is not none }
  }

  var meter = Meter.start()
  (ending, _) = sockets.until_signal([:int, :term, :hup], 30s, () => {
    ending = follow(start(program, arguments), edit meter, tick_ms, limit) catch e {
      tasks.uncanceled(20s, () => stop_orphans(meter))
      fail e
    }

    tasks.uncanceled(20s, () => stop_orphans(meter))
    ending
  })

  seen = meter.script(tick_ms)
  Recording {
    script: orphans.with_parents(seen, meter.exit_ticks()),
    ending,
    has_missed_traffic: meter.has_missed_traffic,
    inferred_parents: seen.roles[1..].count(role => role.parent is none),
  }
}

// The program gets what it would get from the user's shell.
fn start(program: Setting, arguments: [Text]) -> exec.Child {
  options = exec.Start {
    input: :inherit,
    output: :inherit,
    error: :inherit,
    passes_inherited_fds: true,
  }

  match exec.start(exec.any_program(program, arguments), options) {
    :started(child) => child
    :not_runnable => fail error.other("{program} isn't a program")
    :failed(reason) => fail error.other("can't start {program}: {reason}")
  }
}

fn follow(command: exec.Child, edit meter: Meter, tick_ms: TickMs, limit: Duration) -> Ending? {
  began = Clock.monotonic()
  tick = Duration.from_ms(tick_ms)
  var ending: Ending? = none
  loop {
    _ = tasks.sleep(began + tick * (meter.now() + 1) - Clock.monotonic())
    elapsed = Clock.monotonic() - began
    until = max(elapsed.ms() / tick_ms, meter.now() + 1)
    _ = tasks.uncanceled(forever, () => meter.sample(until, pid => {
      if pid == Exec.pid(command) {
        ending = zombies.collect(command)
      } else {
        zombies.collect_orphan(pid)
      }
    }))

    if tasks.is_canceled() { break }
    if ending is some(status) and meter.children().is_empty() { return status }
    if elapsed >= limit { break }
  }

  _ = exec.stop(command, :term, grace)
  none
}

// Stops each orphan, and each that it leaves in turn. `exec.stop_adopted` would also stop the
// children that this program had from the start.
fn stop_orphans(meter: Meter) {
  began = Clock.monotonic()
  var warned = Set<Int>()
  loop {
    zombies.collect_orphans()
    family = meter.children()
    if family.is_empty() { return }

    waited = Clock.monotonic() - began
    if waited > grace + 5s {
      fail error.other("can't stop the recorded program's processes")
    }

    :ok(running) = Exec.adopted() else fail error.other("can't list the orphans")
    for pid in running.filter(pid => family.has(pid)) {
      // A signal fails if the orphan has just exited, or else the wait above runs out.
      if waited >= grace {
        _ = Exec.signal_adopted(pid, :kill)
      } else if warned.add(pid) {
        _ = Exec.signal_adopted(pid, :term)
      }
    }

    _ = tasks.sleep(10ms)
  }
}
