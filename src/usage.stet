// What a process uses in one tick, which is the time from one sample to the next.
import json { Json }

pub const kib = 1024
pub const mib = 1024 * kib

// Every reader of JSON keeps a number up to this exact.
pub const max_amount = 1 << 53

pub type Amount = Int where 0 <= it <= max_amount

// `memory_bytes` is what's held at the tick's end. The others are what was done during it.
pub data Usage is Json {
  cpu_us: Amount = 0,
  memory_bytes: Amount = 0,
  read_bytes: Amount = 0,
  write_bytes: Amount = 0,
}

pub type Resource = processor | memory | reads | writes

pub fn Usage.amount(self, resource: Resource) -> Amount {
  match resource {
    :processor => @cpu_us
    :memory => @memory_bytes
    :reads => @read_bytes
    :writes => @write_bytes
  }
}

pub fn Usage.filled_by(amount: fn(Resource) -> Amount) -> Usage {
  Usage {
    cpu_us: amount(:processor),
    memory_bytes: amount(:memory),
    read_bytes: amount(:reads),
    write_bytes: amount(:writes),
  }
}

pub fn Usage.at_most(self, limit: Usage) -> Usage {
  Usage.filled_by(resource => min(@amount(resource), limit.amount(resource)))
}
