// A curve is a whole family's use of one resource, tick by tick. This compares two sets of them.
import ./scripts { Role, Script, Tick, TickMs }
import ./usage { Resource, kib, mib }

pub type Curves { pub readonly tick_ms: TickMs, by_resource: List<List<F64>> }

pub fn Curves.of(script: Script) -> Curves {
  var curves = Curves.idle(script.tick_ms, script.tick_count())
  for role in script.roles { curves.add(role, 0) }
  curves
}

// The curves of one process, from its birth to its end.
pub fn Curves.of_role(role: Role, tick_ms: TickMs) -> Curves {
  var curves = Curves.idle(tick_ms, role.end - role.start)
  curves.add(role, role.start)
  curves
}

fn Curves.idle(tick_ms: TickMs, ticks: Tick) -> Curves {
  Curves { tick_ms, by_resource: Resource.all.map(_ => List.filled(ticks, 0.0)) }
}

fn Curves.add(edit self, role: Role, first_tick: Tick) {
  for resource in Resource.all {
    edit curve = @by_resource[Int(resource)]
    role.write_out((start, end, per_tick) => {
      for tick in start..end { curve[tick - first_tick] += F64(per_tick.amount(resource)) }
    })
  }
}

pub fn Curves.curve(self, resource: Resource) -> [F64] { @by_resource[Int(resource)] }

// Work that took longer than a tick was done at a lower rate.
pub fn Curves.slowed_to(take self, tick_lengths: [Duration]) -> Curves {
  for resource in [Resource.processor, Resource.reads, Resource.writes] {
    for tick, length in tick_lengths {
      @by_resource[Int(resource)][tick] *= F64(@tick_ms * 1000) / F64(length.micros())
    }
  }

  self
}

// An amount per tick that's too small to matter in sizing a computer.
pub fn negligible(resource: Resource, tick_ms: TickMs) -> F64 {
  match resource {
    :processor => F64(tick_ms * 10)  // 1% of a core
    :memory => F64(mib)
    :reads | :writes => F64(64 * kib * tick_ms) / 1000.0  // 64 KiB a second
  }
}

// How far apart two curves are, in parts per million.
pub type Mismatch = Int where 0 <= it <= 1_000_000

// Returns the area between the two curves, as a share of the area under the higher one. That area
// counts as at least a negligible one, so that two idle curves match.
pub fn mismatch(recorded: Curves, played: Curves, resource: Resource) -> Mismatch {
  require recorded.tick_ms == played.tick_ms

  (wanted, got) = (recorded.curve(resource), played.curve(resource))
  ticks = max(wanted.size, got.size)
  var between = 0.0, under = 0.0
  for tick in 0..ticks {
    (a, b) = (wanted.get(tick) else 0.0, got.get(tick) else 0.0)  // An ended family uses nothing.
    between += (a - b).abs()
    under += max(a, b)
  }

  share = between / max(under, F64(ticks) * negligible(resource, recorded.tick_ms))
  (share * 1e6).round().to_int() else panic("a share is between 0 and 1")
}

// The error that tuning reduces, in which each resource counts equally.
pub fn mean_mismatch(recorded: Curves, played: Curves) -> Mismatch {
  Resource.all.sum(resource => mismatch(recorded, played, resource)) / Resource.all.size
}
