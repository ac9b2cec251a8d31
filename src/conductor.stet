// Plays a script with real processes, and measures them.
//
// The actors move in lockstep: no tick begins until all have finished the last. So on a slow
// machine playback takes longer, but births keep their order, and only the peaks that coincide in
// the script can coincide here.
import error
import file_changes
import io
import system
import tasks
import ./casts { Cast }
import ./cues { Cue }
import ./curves { Curves }
import ./footprint { Caps, stays_within }
import ./ledgers { Reading }
import ./meters { Meter }
import ./procfs
import ./report
import ./scripts { Role, Script, Tick }
import ./usage { Usage }

// What was measured. `tick_lengths` are longer than the script's tick where the machine fell
// behind.
pub data Performance { measured: Script, tick_lengths: List<Duration> }

pub fn Performance.curves(self) -> Curves { Curves.of(@measured).slowed_to(@tick_lengths) }

pub fn Performance.duration(self) -> Duration {
  Duration.from_ms(@tick_lengths.sum(length => length.micros()) / 1000)
}

pub fn check_caps(script: Script, caps: Caps) {
  claim succeeds == stays_within(script, caps)

  needed = footprint.peak(script)
  if not caps.cover(needed) {
    fail error.other("{system.unquoted_line(report.refusal(needed, caps))}")
  }
}

pub fn play(script: Script, caps: Caps) -> Performance {
  // A script that's over a cap is refused before any process or file is made.
  claim if not stays_within(script, caps) { fails }
  claim before Cast.add(_, _, _) { stays_within(script, caps) }
  claim before file_changes.with_temp_folder_in(_, _) { stays_within(script, caps) }

  check_caps(script, caps)
  place = io.temp_folder()
  file_changes.with_temp_folder_in(place, (name, _) => {
    var cast = Cast.open("{place}/{name}", script.tick_ms)
    perform(script, caps, edit cast) catch e {
      as_cleanup(() => cast.close())
      if tasks.is_canceled() { fail error.other("playback was interrupted") }
      fail e
    }
  })
}

fn perform(script: Script, caps: Caps, edit cast: Cast) -> Performance {
  var meter = Meter.start(), tick_lengths = List<Duration>(), began = Clock.monotonic()
  for tick in 0..script.tick_count() {
    // All that this tick gives back is given back before anything is taken.
    dismiss_ended(script, tick, edit cast)
    cast.cue_together(releases(script, tick, cast.living()))
    for index, role in script.roles {
      if role.start == tick { cast.add(index, role.parent) }
    }

    cast.cue_together(
      cast.living().map(index => (index, Cue.perform(cued(script.roles[index], tick))))
    )
    length = max(script.tick(), Clock.monotonic() - began)
    tick_lengths.push(length)
    began += length
    _ = tasks.sleep(began - Clock.monotonic())
    readings = meter.sample(tick + 1, _ => fail error.other("playback lost a process"))
    check_memory(readings, caps)
  }

  dismiss_ended(script, script.tick_count(), edit cast)
  measured = meter.script(script.tick_ms)
  if not measured.has_family_of(script) {
    fail error.other("the family that /proc showed isn't the script's")
  }

  Performance { measured, tick_lengths }
}

// The youngest go first, so that a parent can still collect a child that ends with it.
fn dismiss_ended(script: Script, tick: Tick, edit cast: Cast) {
  living = cast.living()
  for index in reverse living {
    if script.roles[index].end == tick { cast.dismiss(index) }
  }
}

// Has each actor that changes stage keep only what both stages need.
fn releases(script: Script, tick: Tick, living: [Int]) -> List<(Int, Cue)> {
  living.filter_map(index => {
    held = cued(script.roles[index], tick - 1)
    kept = held.at_most(cued(script.roles[index], tick))
    if kept == held { none } else { (index, Cue.hold(kept)) }
  })
}

fn cued(role: Role, tick: Tick) -> Usage {
  role.usage_at(tick) else panic("the role is being played")
}

// The footprint only has allowances for the player's own memory, so the real total is watched too.
fn check_memory(readings: [Reading], caps: Caps) {
  if procfs.own_memory() + readings.sum(reading => reading.memory_bytes) > caps.memory {
    fail error.other("playback was stopped, since its measured memory passed the cap")
  }
}
