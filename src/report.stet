// Words the tool's findings for a person.
import unicode
import ./scripts { Role, Script, TickMs }
import ./usage { Resource }

pub fn size_text(bytes: F64) -> Text {
  if bytes < 1024.0 { return "{bytes.to_fixed(0)} B" }
  var scaled = bytes
  for unit in ["KiB", "MiB", "GiB"] {
    scaled /= 1024.0
    if scaled < 1024.0 { return "{scaled.to_fixed(1)} {unit}" }
  }

  "{(scaled / 1024.0).to_fixed(1)} TiB"
}

// Words one tick's amount in units that don't depend on the tick's length.
fn amount_text(resource: Resource, amount: F64, tick_ms: TickMs) -> Text {
  per_second = amount * 1000.0 / F64(tick_ms)
  match resource {
    :processor => "{(per_second / 1e6).to_fixed(2)} cores"
    :memory => size_text(amount)
    :reads | :writes => "{size_text(per_second)}/s"
  }
}

pub fn summary(script: Script) -> Text {
  processes = script.roles.size.with_noun("process", "processes")
  "{processes} and {script.stage_count().with_noun("stage", "stages")} over {script.duration()}"
}

// Lists the processes in order of birth, each with its peaks.
pub fn family_table(script: Script) -> Text {
  heading: List<Text> = ["process", "parent", "born", "ends", "stages"]
  var rows: List<List<Text>> = [heading + Resource.all.map(resource => "peak {resource}")]
  for index, role in script.roles {
    life: List<Text> = [
      "{index}",
      if role.parent is some(parent) { "{parent}" } else { "-" },
      "{script.tick() * role.start}",
      "{script.tick() * role.end}",
      "{role.stages.size}",
    ]

    rows.push(life + Resource.all.map(resource => peak_text(role, resource, script.tick_ms)))
  }

  unicode.format_table(rows, []).trim_end()
}

fn peak_text(role: Role, resource: Resource, tick_ms: TickMs) -> Text {
  amounts = role.stages.map(stage => stage.per_tick.amount(resource))
  amount_text(resource, F64(amounts.max() else panic("a process has a stage")), tick_ms)
}

expect size_text(1023.0) == "1023 B"
expect size_text(1536.0 * 1024.0) == "1.5 MiB"
