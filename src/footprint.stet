// How much memory and disk playback needs, and whether the recipient's caps allow that.
import ./scripts { Role, Script, Tick, TickMs, is_same_family }
import ./usage { Amount, Usage, is_within, kib, mib }

// Allowances for what the player uses besides what the stages ask for.
pub const least_actor_bytes = 4 * mib  // This covers its first eight threads.
const thread_bytes = 256 * kib
const conductor_bytes = 16 * mib

// The conductor keeps readings for each tick of each process, and of the whole family. Tuning holds
// three sets: the recorded, the best and the latest.
const reading_bytes = 256

// It also holds several copies of the script, and its text while that's read or saved.
const role_bytes = 2 * kib
const stage_bytes = 512

// An actor goes round its scratch file as often as it has to, so heavy traffic needs little disk.
const max_scratch_bytes = 8 * mib
pub const block_bytes = 64 * kib

pub fn scratch_bytes(per_tick: Usage) -> Amount {
  claim result % block_bytes == 0 and result <= max_scratch_bytes
  claim (result == 0) == (per_tick.read_bytes == 0 and per_tick.write_bytes == 0)

  min(max(per_tick.read_bytes, per_tick.write_bytes), max_scratch_bytes).round_up(block_bytes)
}

// How long a thread can work in one tick. A tenth is left for cues and sampling.
pub fn room_us(tick_ms: TickMs) -> Int { tick_ms * 900 }

const max_threads = 256  // This is the runtime's limit.
pub type ThreadCount = Int where 1 <= it <= max_threads

// How many threads an actor uses, on a machine with enough cores.
pub fn threads_for(cpu_us: Amount, tick_ms: TickMs) -> ThreadCount {
  cpu_us.ceil_div(room_us(tick_ms)).clamp(1, max_threads)
}

// An actor keeps the threads that it has started, so its busiest stage counts for its whole life.
fn actor_bytes(role: Role, tick_ms: TickMs) -> Size {
  least_actor_bytes + max(threads_for(role.peak(:processor), tick_ms) - 8, 0) * thread_bytes
}

// These are wide because a script that someone else wrote may ask for any amount.
pub data Footprint { memory: i128, disk: i128 }

pub data Caps { memory: Int, disk: Int }

pub fn Caps.cover(self, footprint: Footprint) -> Bool {
  footprint.memory <= @memory and footprint.disk <= @disk
}

// How much memory large files may take while they're read, before any actor has started.
pub fn Caps.room_for_files(self) -> Int { @memory - conductor_bytes }

spec fn disk_needed_by(role: Role, tick: Int) -> Int {
  per_tick = role.usage_at(tick) else return 0
  scratch_bytes(per_tick)
}

spec fn memory_needed_by(role: Role, tick: Int, tick_ms: TickMs) -> Int {
  per_tick = role.usage_at(tick) else return 0
  memory_held(per_tick, role, tick_ms)
}

fn conductor_base(script: Script) -> Size { conductor_bytes + script.tick_count() * reading_bytes }

fn records_of(role: Role) -> Int {
  role_bytes + role.stage_count() * stage_bytes + (role.end - role.start) * reading_bytes
}

// Unlike `Script.memory_at`, this includes the actors' allowances and their scratch files.
spec fn memory_needed_at(script: Script, tick: Int) -> Int {
  script.roles.sum(role => memory_needed_by(role, tick, script.tick_ms))
}

spec fn disk_needed_at(script: Script, tick: Int) -> Int {
  script.roles.sum(role => disk_needed_by(role, tick))
}

spec fn conductor_memory(script: Script) -> Int {
  conductor_base(script) + script.roles.sum(role => records_of(role))
}

// In every tick, all of the processes together stay within the caps.
pub spec fn stays_within(script: Script, caps: Caps) -> Bool {
  every tick in 0..script.tick_count() {
    conductor_memory(script) + memory_needed_at(script, tick) <= caps.memory
      and disk_needed_at(script, tick) <= caps.disk
  }
}

// Whether actors that hold these usages at the same moment are within the caps. There's an item for
// each of the script's roles, which is none if that role has no actor.
pub spec fn is_room_for(held: [Usage?], script: Script, caps: Caps) -> Bool {
  held.size == script.roles.size
    and conductor_memory(script) + all_memory_held(held, script.roles, script.tick_ms)
      <= caps.memory
    and held.sum(actor => disk_held(actor)) <= caps.disk
}

spec fn disk_held(actor: Usage?) -> Int { scratch_bytes(actor else Usage {}) }

// A scratch file counts as memory too, since it's in the page cache, or may be on a tmpfs.
spec fn memory_held(actor: Usage?, role: Role, tick_ms: TickMs) -> Int {
  per_tick = actor else return 0
  actor_bytes(role, tick_ms) + per_tick.memory_bytes + scratch_bytes(per_tick)
}

spec fn all_memory_held(held: [Usage?], roles: [Role], tick_ms: TickMs) -> Int {
  if held.is_empty() or held.size > roles.size { return 0 }
  last = held.size - 1
  all_memory_held(held[..last], roles, tick_ms) + memory_held(held[last], roles[last], tick_ms)
}

// There's room for actors that each hold no more than one and the same tick gives them.
pub proof fn room_under_tick(held: [Usage?], script: Script, caps: Caps, tick: Int) {
  require stays_within(script, caps), 0 <= tick < script.tick_count()
  require held.size == script.roles.size
  require every at in 0..held.size {
    if held[at] is some(has) {
      script.roles[at].usage_at(tick) is some(may) and is_within(has, may)
    }
  }

  claim is_room_for(held, script, caps)

  sums_under(held, script.roles, tick, script.tick_ms)
}

proof fn sums_under(held: [Usage?], roles: [Role], tick: Int, tick_ms: TickMs) {
  require held.size <= roles.size
  require every at in 0..held.size {
    if held[at] is some(has) {
      roles[at].usage_at(tick) is some(may) and is_within(has, may)
    }
  }

  claim all_memory_held(held, roles, tick_ms)
    <= roles[..held.size].sum(role => memory_needed_by(role, tick, tick_ms))
  claim held.sum(actor => disk_held(actor))
    <= roles[..held.size].sum(role => disk_needed_by(role, tick))

  if held.size > 0 { sums_under(held[..held.size - 1], roles, tick, tick_ms) }
}

// Returns the smallest caps that the script can be played under.
pub fn smallest_caps(script: Script) -> Footprint {
  claim every caps: Caps { caps.cover(result) == stays_within(script, caps) }

  tick_count = script.tick_count()
  var start: Tick = 0, window = window_from(script, 0)
  var most = window[0]
  for tick in 1..tick_count {
    invariant start <= tick <= start + window.size and is_window_of(script, start, window)
    invariant every past in 0..tick {
      memory_needed_at(script, past) <= most.memory and disk_needed_at(script, past) <= most.disk
    }

    invariant any past in 0..tick { memory_needed_at(script, past) == most.memory }
    invariant any past in 0..tick { disk_needed_at(script, past) == most.disk }

    if tick == start + window.size {
      start = tick
      window = window_from(script, tick)
    }

    now = window[tick - start]
    most = Footprint { memory: max(most.memory, now.memory), disk: max(most.disk, now.disk) }
  }

  var conductor = i128(conductor_base(script))
  for at, role in script.roles {
    invariant conductor
      == conductor_base(script) + script.roles[..at].sum(elder => records_of(elder))

    conductor += records_of(role)
  }

  Footprint { memory: conductor + most.memory, disk: most.disk }
}

// The memory cap adds back what an actor needs for itself, if that was taken off its stage.
pub proof fn cap_covers_tick(script: Script, recording: Script, caps: Caps, tick: Int) {
  require stays_within(script, caps),
    is_same_family(script, recording),
    0 <= tick < script.tick_count()
  require every at in 0..script.roles.size {
    script.roles[at].memory_at(tick) + least_actor_bytes >= recording.roles[at].memory_at(tick)
  }

  claim recording.memory_at(tick) <= caps.memory

  sums_cover(script.roles, recording.roles, tick, script.tick_ms)
  prove conductor_memory(script) >= 0
}

proof fn sums_cover(roles: [Role], recorded: [Role], tick: Int, tick_ms: TickMs) {
  require roles.size == recorded.size
  require every at in 0..roles.size {
    recorded[at].memory_at(tick) <= memory_needed_by(roles[at], tick, tick_ms)
  }

  claim recorded.sum(role => role.memory_at(tick))
    <= roles.sum(role => memory_needed_by(role, tick, tick_ms))

  if roles.size > 0 {
    sums_cover(roles[..roles.size - 1], recorded[..roles.size - 1], tick, tick_ms)
  }
}

// A script needs the same caps with its names as without them.
pub proof fn names_change_no_cap(script: Script, caps: Caps) {
  claim stays_within(script.without_names(), caps) == stays_within(script, caps)

  nameless = script.without_names()
  prove nameless.tick_count() == script.tick_count()
  sums_ignore_names(nameless.roles, script.roles, 0, script.tick_ms)
  prove every tick in 0..script.tick_count() {
    memory_needed_at(nameless, tick) == memory_needed_at(script, tick)
      and disk_needed_at(nameless, tick) == disk_needed_at(script, tick)
  } by {
    sums_ignore_names(nameless.roles, script.roles, tick, script.tick_ms)
  }
}

proof fn sums_ignore_names(a: [Role], b: [Role], tick: Int, tick_ms: TickMs) {
  require a.size == b.size, every at in 0..a.size { a[at] == Role { ..b[at], name: none } }
  claim a.sum(role => memory_needed_by(role, tick, tick_ms))
    == b.sum(role => memory_needed_by(role, tick, tick_ms))
  claim a.sum(role => disk_needed_by(role, tick)) == b.sum(role => disk_needed_by(role, tick))
  claim a.sum(role => records_of(role)) == b.sum(role => records_of(role))

  if a.size > 0 {
    sums_ignore_names(a[..a.size - 1], b[..b.size - 1], tick, tick_ms)
  }
}

// Ticks are added up this many at a time, so that a long script takes little time or memory.
const window_ticks = 16_384

spec fn is_window_of(script: Script, start: Int, window: [Footprint]) -> Bool {
  every at in 0..window.size {
    window[at].memory == memory_needed_at(script, start + at)
      and window[at].disk == disk_needed_at(script, start + at)
  }
}

// Returns what all of the actors need, in each of the next ticks.
fn window_from(script: Script, start: Tick) -> List<Footprint> {
  require start < script.tick_count()
  claim result.size > 0 and is_window_of(script, start, result)

  size = min(script.tick_count() - start, window_ticks)
  var window = List.filled(size, Footprint { memory: 0, disk: 0 })
  for role in script.roles { add_role(edit window, start, role, script.tick_ms) }

  window
}

fn add_role(edit window: [Footprint], start: Tick, role: Role, tick_ms: TickMs) {
  claim every at in 0..window.size {
    window[at].memory == (old window)[at].memory + memory_needed_by(role, start + at, tick_ms)
      and window[at].disk == (old window)[at].disk + disk_needed_by(role, start + at)
  }

  (first, end) = (max(role.start - start, 0), min(role.end - start, window.size))
  if first >= end { return }

  own_bytes = actor_bytes(role, tick_ms)
  for at in first..end {
    per_tick = role.usage_at(start + at) else panic("the tick is within the process's life")
    window[at].memory += own_bytes + per_tick.memory_bytes + scratch_bytes(per_tick)
    window[at].disk += scratch_bytes(per_tick)
  }
}
