// What a process uses in one tick, which is the time from one sample to the next.
import json { Json }

pub const kib = 1024
pub const mib = 1024 * kib

// Every reader of JSON keeps a number up to this exact.
pub const max_amount = 1 << 53

pub type Amount = Int where 0 <= it <= max_amount

// `memory_bytes` is what's held at the tick's end. The others are what was done during it.
pub data Usage is Json {
  cpu_us: Amount = 0,
  memory_bytes: Amount = 0,
  read_bytes: Amount = 0,
  write_bytes: Amount = 0,
}

pub type Resource = processor | memory | reads | writes

pub fn Usage.amount(self, resource: Resource) -> Amount {
  match resource {
    :processor => @cpu_us
    :memory => @memory_bytes
    :reads => @read_bytes
    :writes => @write_bytes
  }
}

pub fn Usage.filled_by(amount: fn(Resource) -> Amount) -> Usage {
  Usage {
    cpu_us: amount(:processor),
    memory_bytes: amount(:memory),
    read_bytes: amount(:reads),
    write_bytes: amount(:writes),
  }
}

pub fn Usage.at_most(self, limit: Usage) -> Usage {
  Usage.filled_by(resource => min(@amount(resource), limit.amount(resource)))
}

pub spec fn is_within(used: Usage, limit: Usage) -> Bool {
  used.cpu_us <= limit.cpu_us
    and used.memory_bytes <= limit.memory_bytes
    and used.read_bytes <= limit.read_bytes
    and used.write_bytes <= limit.write_bytes
}

pub spec fn larger_of(a: Usage, b: Usage) -> Usage {
  Usage {
    cpu_us: max(a.cpu_us, b.cpu_us),
    memory_bytes: max(a.memory_bytes, b.memory_bytes),
    read_bytes: max(a.read_bytes, b.read_bytes),
    write_bytes: max(a.write_bytes, b.write_bytes),
  }
}
