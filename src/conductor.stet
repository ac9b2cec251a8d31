// Plays a script with real processes, and measures them.
//
// The actors move in lockstep: no tick begins until all have finished the last. So on a slow
// machine playback takes longer, but births keep their order, and only the peaks that coincide in
// the script can coincide here.
import error
import file_changes
import io
import system
import tasks
import unix
import ./broods { too_few_files }
import ./casts { Cast }
import ./cues { Cue }
import ./curves { Curves }
import ./footprint { Caps, is_room_for, room_under_tick, stays_within }
import ./ledgers { Reading }
import ./meters { Meter }
import ./procfs
import ./report
import ./scripts { Role, Script, Tick }
import ./usage { Usage, is_within, larger_of }

// What was measured. `tick_lengths` are longer than the script's tick where the machine fell
// behind.
pub data Performance { measured: Script, tick_lengths: List<Duration> }

pub fn Performance.curves(self) -> Curves { Curves.of(@measured).slowed_to(@tick_lengths) }

pub fn Performance.duration(self) -> Duration {
  Duration.from_ms(@tick_lengths.sum(length => length.micros()) / 1000)
}

pub fn check_caps(script: Script, caps: Caps) {
  claim succeeds == stays_within(script, caps)

  needed = footprint.smallest_caps(script)
  if not caps.cover(needed) {
    fail error.other("{system.unquoted_line(report.refusal(needed, caps))}")
  }
}

// The runtime keeps five. Playback holds two for its folder and one to listen on, and reads /proc
// with another.
const own_open_files = 9

// The conductor also has a socket for each living actor. Without one, it would only wait in vain.
fn check_open_files(script: Script) {
  // The limit is on the descriptors' numbers, so one that's above the rest takes up no room.
  var needed = own_open_files + script.most_alive()
  for number in procfs.inherited_descriptors() {
    if number < needed { needed += 1 }
  }

  :ok(limit, _) =
    Process.resource_limit(:files) else fail error.other("can't learn the limit on open files")
  if needed > limit {
    fail error.other("{too_few_files}: playback needs ulimit -n {needed}")
  }
}

pub fn play(script: Script, caps: Caps) -> Performance {
  // A script that's over a cap is refused before any process or file is made.
  claim if not stays_within(script, caps) { fails }
  claim before Cast.add(_, _, _) { stays_within(script, caps) }
  claim before file_changes.with_temp_folder_in(_, _) { stays_within(script, caps) }

  claim before perform(played, allowed, _) { played == script and allowed == caps }

  check_caps(script, caps)
  check_open_files(script)
  place = io.temp_folder()
  file_changes.with_temp_folder_in(place, (name, _) => {
    var cast = Cast.open("{place}/{name}", script.tick_ms)
    perform(script, caps, edit cast) catch e {
      as_cleanup(() => cast.close())
      if tasks.is_canceled() { fail error.other("playback was interrupted") }
      fail e
    }
  })
}

// What the script has a process use in a tick, or none if it isn't alive then.
spec fn scripted(script: Script, index: Int, tick: Int) -> Usage? {
  if 0 <= index < script.roles.size { script.roles[index].usage_at(tick) } else { none }
}

spec fn is_work_of(script: Script, tick: Int, orders: Map<Int, Cue>) -> Bool {
  every index: Int {
    match scripted(script, index, tick) {
      some(per_tick) => orders.get(index) == Cue.perform(per_tick)
      none => not orders.has(index)
    }
  }
}

// Whether the first `count` processes are the ones that are born before `tick`.
spec fn are_born_before(script: Script, count: Int, tick: Int) -> Bool {
  0 <= count <= script.roles.size and every index in 0..script.roles.size {
    (index < count) == (script.roles[index].start < tick)
  }
}

// The most that each role's actor may hold while the orders are carried out. The actors work at the
// same time, so one may take its new usage while another still has its old.
spec fn held_during(orders: Map<Int, Cue>, cast: Cast, script: Script) -> [Usage?] {
  range_list(0, script.roles.size).map(
    index => cast.held(index).map(held => larger_of(held, orders.get(index)?.usage() else held))
  )
}

// What each role's actor holds once one more has been started.
spec fn held_with(newborn: Int, cast: Cast, script: Script) -> [Usage?] {
  range_list(0, script.roles.size)
    .map(index => if index == newborn { some(Usage {}) } else { cast.held(index) })
}

fn perform(script: Script, caps: Caps, edit cast: Cast) -> Performance {
  proved require stays_within(script, caps), every index: Int { cast.held(index) is none }

  // Whatever order the actors act in, they never hold more together than the caps allow.
  claim before Cast.cue_together(actors, orders) {
    is_room_for(held_during(orders, actors, script), script, caps)
  }

  claim before Cast.add(actors, index, _) {
    is_room_for(held_with(index, actors, script), script, caps)
  }

  // Each tick is measured in turn, once all of its processes have been cued as the script says.
  claim before Meter.sample(_, until, _) {
    until == Meter.sample.calls.size + 1
      and last Cast.cue_together(_, orders) returned _
      and is_work_of(script, until - 1, orders)
  }

  claim if succeeds { Meter.sample.calls.size == script.tick_count() }

  // Every process is started once, in order of birth, in its own tick, and by its own parent.
  claim before Cast.add(_, index, parent) {
    index == Cast.add.calls.size
      and script.roles.get(index) is some(role)
      and parent == role.parent
      and role.start == Meter.sample.calls.size
  }

  claim if succeeds { Cast.add.calls.size == script.roles.size }

  var meter = Meter.start(), tick_lengths = List<Duration>(), began = Clock.monotonic()
  for tick in 0..script.tick_count() {
    invariant Meter.sample.calls.size == tick
    invariant are_born_before(script, Cast.add.calls.size, tick)
    invariant every index: Int { cast.held(index) == scripted(script, index, tick - 1) }

    // All that this tick gives back is given back before anything is taken.
    dismiss_ended(script, tick, edit cast)
    give_backs = releases(script, tick, cast)
    proof room_under_tick(held_during(give_backs, cast, script), script, caps, max(tick - 1, 0))
    cast.cue_together(give_backs)
    add_newborns(script, tick, edit cast)

    jobs = work(script, tick, cast)
    proof room_under_tick(held_during(jobs, cast, script), script, caps, tick)
    cast.cue_together(jobs)
    length = max(script.tick(), Clock.monotonic() - began)
    tick_lengths.push(length)
    began += length
    _ = tasks.sleep(began - Clock.monotonic())
    readings = meter.sample(tick + 1, _ => fail error.other("playback lost a process"))
    check_memory(readings, caps)
  }

  prove script.roles[script.roles.size - 1].start < script.tick_count()
  prove Cast.add.calls.size == script.roles.size
  dismiss_ended(script, script.tick_count(), edit cast)
  measured = meter.history(script.tick_ms).script
  if not measured.has_family_of(script) {
    fail error.other("the family that /proc showed isn't the script's")
  }

  Performance { measured, tick_lengths }
}

// The youngest go first, so that a parent can still collect a child that ends with it.
fn dismiss_ended(script: Script, tick: Tick, edit cast: Cast) {
  claim if succeeds {
    every index: Int {
      cast.held(index)
        == if script.roles.get(index)?.end == tick { none } else { (old cast).held(index) }
    }
  }

  living = cast.living()
  for at, index in reverse living {
    invariant every other: Int {
      is_gone = living[at..].has(other) and script.roles.get(other)?.end == tick
      cast.held(other) == if is_gone { none } else { (old cast).held(other) }
    }

    if script.roles[index].end == tick { cast.dismiss(index) }
  }
}

fn add_newborns(script: Script, tick: Tick, edit cast: Cast) {
  // Whatever this tick doesn't need has been given back, which leaves room for the newborns.
  proved require every index: Int {
    if cast.held(index) is some(held) {
      scripted(script, index, tick) is some(next) and is_within(held, next)
    }
  }

  claim before Cast.add(actors, index, _) {
    every caps: Caps {
      if stays_within(script, caps) { is_room_for(held_with(index, actors, script), script, caps) }
    }
  }

  claim if succeeds {
    every index: Int {
      cast.held(index)
        == if script.roles.get(index)?.start == tick { Usage {} } else { (old cast).held(index) }
    }
  }

  // `elders` is how many were started in earlier ticks. This tick's are the next ones, in order.
  claim every elders: Int {
    if succeeds and are_born_before(script, elders, tick) {
      are_born_before(script, elders + Cast.add.calls.size, tick + 1)
    }
  }

  claim before Cast.add(_, index, parent) {
    script.roles.get(index) is some(role)
      and parent == role.parent
      and role.start == tick
      and every elders: Int {
        if are_born_before(script, elders, tick) { index == elders + Cast.add.calls.size }
      }
  }

  for index, role in script.roles {
    invariant every elders: Int {
      if are_born_before(script, elders, tick) {
        elders + Cast.add.calls.size <= max(index, elders)
          and (elders + Cast.add.calls.size >= index
            or script.roles[elders + Cast.add.calls.size].start > tick)
          and every born in elders..elders + Cast.add.calls.size {
            script.roles[born].start == tick
          }
      }
    }

    if role.start == tick {
      prove every caps: Caps {
        if stays_within(script, caps) { is_room_for(held_with(index, cast, script), script, caps) }
      } by {
        if stays_within(script, caps) {
          room_under_tick(held_with(index, cast, script), script, caps, tick)
        }
      }

      cast.add(index, role.parent)
    }
  }
}

// Has each actor that changes stage keep only what both stages need.
fn releases(script: Script, tick: Tick, cast: Cast) -> Map<Int, Cue> {
  claim every index, _ in result { cast.held(index) is not none }
  claim every index: Int {
    if cast.held(index) is some(held) {
      scripted(script, index, tick) is some(next)
        and (result.get(index)?.usage() else held) == held.at_most(next)
    }
  }

  living = cast.living()
  var orders = Map<Int, Cue>()
  for at, index in living {
    invariant every other, _ in orders { living[..at].has(other) }
    invariant every other in living[..at] {
      cast.held(other) is some(had)
        and scripted(script, other, tick) is some(next)
        and (orders.get(other)?.usage() else had) == had.at_most(next)
    }

    held = cast.held(index) else panic("the actor is alive")
    kept = held.at_most(cued(script.roles[index], tick))
    if kept != held { orders[index] = :hold(kept) }
  }

  orders
}

fn work(script: Script, tick: Tick, cast: Cast) -> Map<Int, Cue> {
  claim if every index: Int {
    (cast.held(index) is none) == (scripted(script, index, tick) is none)
  } {
    is_work_of(script, tick, result)
  }

  var orders = Map<Int, Cue>()
  for index in cast.living() { orders[index] = :perform(cued(script.roles[index], tick)) }
  orders
}

fn cued(role: Role, tick: Tick) -> Usage {
  role.usage_at(tick) else panic("the role is being played")
}

// The footprint only has allowances for the player's own memory, so the real total is watched too.
fn check_memory(readings: [Reading], caps: Caps) {
  if procfs.own_memory() + readings.sum(reading => reading.memory_bytes) > caps.memory {
    fail error.other("playback was stopped, since its measured memory passed the cap")
  }
}
