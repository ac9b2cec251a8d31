// Which files count as scripts. Every command reads them alike, so these ask `show`.
import server/scenarios { CommandResult, run_command, write_file }
import ../main { pair, start_up, with_tool }

table Damage     | good: Str       | bad: Str                | complaint: Str {
  own_parent     | `"parent":0`    | `"parent":1`            | "outside its parent's life"
  unknown_parent | `"parent":0`    | `"parent":7`            | "outside its parent's life"
  dead_parent    | `"start":5`     | `"start":20`            | "outside its parent's life"
  late_parent    | `"start":0`     | `"start":6`             | "order of birth"
  tied_stages    | `"start":10`    | `"start":0`             | "out of order"
  late_stage     | `"start":10`    | `"start":20`            | "outside its process's life"
  negative       | "50000"         | "-1"                    | "cpu_us"
  no_time        | `"tick_ms":100` | `"tick_ms":0`           | "tick_ms"
  stray_member   | `"parent":0`    | `"args":"thruster"`     | "isn't allowed here"
  named_stage    | `"start":10`    | `"start":10,"name":"a"` | "isn't allowed here"
}

test "a damaged script is refused, with the reason" with scenarios {
  damage = each(Damage.all)
  with_tool(() => {
    write_file("damaged", pair.replace(damage.good, damage.bad))
    outcome = run_command("show damaged")
    expect outcome.exit_code == 1
    expect outcome.stderr.contains(damage.complaint)
  })
}

test "a parent may be null" with scenarios {
  with_tool(() => {
    write_file("run", start_up(`"parent":null,`, "", ""))
    expect run_command("show run").exit_code == 0
  })
}

// A stage, two rounds of 5 ticks, and a stage.
const two_rounds = `{"tick_ms":1000,"processes":[{"start":0,"end":15,"stages":[`
  + `{"start":0,"per_tick":{"cpu_us":7}},`
  + `{"start":3,"every":5,"stages":[{"start":0,"per_tick":{}},{"start":1,"per_tick":{}}]},`
  + `{"start":13,"per_tick":{}}]}]}`

const inner_repeat = `"every":2,"stages":[{"start":0,"per_tick":{}},{"start":1,"per_tick":{}}]`

table BadRepeat | good: Str                               | bad: Str                                | complaint: Str {
  cut_by_next   | `"start":13`                            | `"start":12`                            | "two whole rounds"
  long_round    | `"every":5`                             | `"every":6`                             | "two whole rounds"
  one_stage     | `,{"start":1,"per_tick":{}}`            | ""                                      | "two or more stages"
  no_stages     | `{"start":0,"per_tick":{}},{"start":1,"per_tick":{}}` | ""                        | "two or more stages"
  late_first    | `[{"start":0,"per_tick":{}},{"start":1` | `[{"start":1,"per_tick":{}},{"start":2` | "rise from 0"
  tied          | `"start":1,`                            | `"start":0,`                            | "rise from 0"
  past_round    | `"start":1,`                            | `"start":5,`                            | "stay below"
  no_time       | `"every":5`                             | `"every":0`                             | "stay below"
  no_every      | `"every":5,`                            | ""                                      | "either"
  both_kinds    | `"every":5`                             | `"every":5,"per_tick":{}`               | "either"
  null_amounts  | `"every":5`                             | `"every":5,"per_tick":null`             | "per_tick"
  stray_every   | `"start":13`                            | `"start":13,"every":1`                  | "either"
  neither_kind  | `"start":13,"per_tick":{}`              | `"start":13`                            | "either"
  nested        | `"start":1,"per_tick":{}`               | `"start":1,` + inner_repeat             | "isn't allowed here"
}

test "a file with a faulty repeat isn't a script" with scenarios {
  damage = each(BadRepeat.all)
  with_tool(() => {
    write_file("whole", two_rounds)
    expect run_command("show whole").stdout.starts_with("1 process and 4 stages over 15s")
    write_file("damaged", two_rounds.replace(damage.good, damage.bad))
    outcome = run_command("show damaged")
    expect outcome.exit_code == 1 and outcome.stdout == ""
    expect outcome.stderr.contains("isn't a script") and outcome.stderr.contains(damage.complaint)
  })
}

test "a process's end can't cut a repeat's second round short" with scenarios {
  (end, exit_code) = each((12, 1), (13, 0))
  with_tool(() => {
    last = two_rounds.replace(`,{"start":13,"per_tick":{}}`, "")
    write_file("short", last.replace(`"end":15`, "\"end\":{end}"))
    expect run_command("show short").exit_code == exit_code
  })
}

test "a name is 1 to 15 printable ASCII characters, and nothing else" with scenarios {
  value = each(
    `""`,
    `"sixteen-letters!"`,
    `"red\u001b[31m"`,
    `"a\u001f"`,
    `"a\u007f"`,
    `"café"`,
    "null",
    "7",
    `["sh"]`,
  )
  with_tool(() => {
    write_file("run", start_up("", "\"name\":{value},", ""))
    outcome = run_command("show run")
    expect outcome.exit_code == 1 and outcome.stdout == ""
    expect outcome.stderr.contains("isn't a script") and outcome.stderr.contains("name")
  })
}

test "a null name is refused as a fault of its process" with scenarios {
  stderr = "error: \"run\" isn't a script: \"processes[1]\": a name can't be null\n"
  with_tool(() => {
    write_file("run", start_up("", `"name":null,`, ""))
    expect run_command("show run") == CommandResult { exit_code: 1, stderr }
  })
}
