// The tests in commands/ run main on a simulated machine, and this is what they share. The scripts
// in test/ try what needs real processes.
import server/scenarios

pub fn with_tool(scene: fn()) {
  scenarios.run(main, autostart: false, files: [("pair", pair)], scene)
}

pub const pair = `{"tick_ms":100,"processes":[{"start":0,"end":20,"stages":[`
  + `{"start":0,"per_tick":{"cpu_us":50000}},{"start":10,"per_tick":{"cpu_us":51000}}]},`
  + `{"parent":0,"start":5,"end":30,"stages":[`
  + `{"start":5,"per_tick":{"memory_bytes":104857600,"write_bytes":1048576}}]}]}`

// A start-up script and its two programs. Each argument goes before a process's other members.
pub fn start_up(first: Str, second: Str, third: Str) -> Text {
  `{"tick_ms":1000,"processes":[{`
    + first
    + `"start":0,"end":12,"stages":[`
    + `{"start":0,"per_tick":{"memory_bytes":2097152}}]},`
    + `{`
    + second
    + `"parent":0,"start":1,"end":10,"stages":[`
    + `{"start":1,"per_tick":{"cpu_us":500000,"memory_bytes":104857600,"read_bytes":4194304}},`
    + `{"start":4,"per_tick":{"cpu_us":2000000,"memory_bytes":629145600,"write_bytes":2097152}}]},`
    + `{`
    + third
    + `"parent":0,"start":2,"end":12,"stages":[{"start":2,"per_tick":`
    + `{"cpu_us":1000000,"memory_bytes":8388608,"read_bytes":2097152,"write_bytes":1048576}}]}]}`
}

pub fn named_start_up() -> Text {
  start_up(`"name":"sh",`, `"name":"camera",`, `"name":"gzip",`)
}
