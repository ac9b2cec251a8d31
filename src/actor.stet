// One process of the stand-in. It knows nothing of the script, and does as the conductor cues it.
import cores
import error
import io
import json
import net
import streams
import system
import unix
import ./ballast { Ballast }
import ./broods { Brood }
import ./cues { Cue }
import ./footprint
import ./scratch { Scratch }
import ./scripts { TickMs }
import ./usage { Amount, Resource, Usage, mib }

// An actor checks that its conductor is still there after at most this much work.
const longest_slice = Usage { cpu_us: 1_000_000, read_bytes: 256 * mib, write_bytes: 256 * mib }

type Actor {
  conductor: net.Conn,
  tick_ms: TickMs,
  core_count: footprint.ThreadCount,
  brood: Brood,
  scratch: Scratch,
  ballast: Ballast = Ballast.new(),
  // The processor time used when the last work ended. Whatever it has used since, as in starting up
  // or taking memory, counts toward the next.
  cpu_mark_us: Int = 0,
}

pub fn act(folder: Path, tick_ms: TickMs) -> u8 {
  // The conductor takes an answer to mean that its cue has been carried out.
  claim before Net.write(_, _) {
    Net.write.calls.size < Actor.obey.calls.size and Actor.obey never failed
  }

  var actor = Actor {
    scratch: Scratch.create(folder),
    conductor: net.connect_at("{folder}/cues"),
    tick_ms,
    core_count: cores.count(),
    brood: Brood.new(folder, tick_ms),
  }

  var lines = streams.LineReader.new(system.no_limit)
  while actor.conductor.next_line(edit lines) {
    actor.brood.collect_exited()

    // It has to say why while its socket is still open, since the conductor then kills it.
    actor.obey(json.decode<Cue>(lines.line())) catch e { return io.report(1, "error: {e}") }
    if Net.write(actor.conductor, "\n") is not :sent { break }
  }

  actor.brood.collect_exited()
  0
}

fn Actor.obey(edit self, cue: Cue) {
  // It takes just what the conductor has counted on, and has given back the rest when it answers.
  claim before Ballast.resize(_, bytes) { cue.usage()?.memory_bytes == bytes }
  claim before Scratch.resize(_, bytes) {
    cue.usage() is some(per_tick) and bytes == footprint.scratch_bytes(per_tick)
  }

  claim if succeeds and cue.usage() is some(per_tick) {
    @ballast.size() == per_tick.memory_bytes and @scratch.size == footprint.scratch_bytes(per_tick)
  }

  claim if succeeds and cue is :perform(per_tick) { Actor.work(_, per_tick) returned _ }

  match cue {
    :start_child => @brood.start_child()
    :hold(per_tick) => @hold(per_tick)
    :perform(per_tick) => {
      @hold(per_tick)
      @work(per_tick)
    }
  }
}

fn Actor.hold(edit self, per_tick: Usage) {
  @ballast.resize(per_tick.memory_bytes)
  @scratch.resize(footprint.scratch_bytes(per_tick))
}

fn Actor.work(edit self, per_tick: Usage) {
  // The whole tick's work fits in the threads that it's given, unless the machine has no more
  // cores.
  claim before work_slice(_, threads, _, _, _) {
    per_tick.cpu_us <= threads * old @tick_ms * 1000 or threads == old @core_count
  }

  // And there are no more of them than the memory cap allows for.
  claim before work_slice(_, threads, _, _, _) {
    threads <= footprint.threads_for(per_tick.cpu_us, old @tick_ms)
  }

  room_us = footprint.room_us(@tick_ms)
  threads = min(footprint.threads_for(per_tick.cpu_us, @tick_ms), @core_count)

  // Each slice is the same share of every kind of work, and of the tick.
  slices = slice_count(per_tick)
  var left = per_tick
  for slices_left in reverse 1..slices + 1 {
    if not net.read_would_block(@conductor) { break }
    slice = Usage.filled_by(resource => left.amount(resource) / slices_left)
    left = Usage.filled_by(resource => left.amount(resource) - slice.amount(resource))
    goal_us = @cpu_mark_us + per_tick.cpu_us - left.cpu_us
    work_slice(slice, threads, @scratch, goal_us, min(room_us / slices, slice.cpu_us))
  }

  @cpu_mark_us = cpu_used_us()  // An idle tick's overhead mustn't be taken off later work either.
}

fn slice_count(per_tick: Usage) -> Int {
  var count = 0
  for resource in [Resource.processor, Resource.reads, Resource.writes] {
    count = max(count, per_tick.amount(resource).ceil_div(longest_slice.amount(resource)))
  }

  count
}

// The first thread moves the data, and computes for as much of the slice as it can. Other threads
// share what wouldn't fit in `room_us`.
fn work_slice(slice: Usage, threads: Int, file: Scratch, goal_us: Int, room_us: Int) {
  cores.each(threads, thread => {
    if thread == 0 {
      file.write(slice.write_bytes)
      file.read(slice.read_bytes)
      compute(goal_us, slice.cpu_us)
    } else {
      compute(goal_us, (slice.cpu_us - room_us) / (threads - 1))
    }
  })
}

// Does useless arithmetic until the process has used `goal_us`, or this thread has added its share.
fn compute(goal_us: Int, share_us: Amount) {
  stop_ns = Process.read_clock(:thread) + share_us * 1000
  var noise = u64(1)

  // Xorshift never reaches zero. Testing for that keeps the arithmetic from being optimized away.
  while noise != 0 and cpu_used_us() < goal_us and Process.read_clock(:thread) < stop_ns {
    for _ in 0..10_000 {
      noise ^= noise <<% 13
      noise ^= noise >> 7
      noise ^= noise <<% 17
    }
  }
}

fn cpu_used_us() -> Int {
  :ok(user_us, system_us, _) =
    Process.resource_usage() else fail error.other("can't read the processor time")
  user_us + system_us
}
