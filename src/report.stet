// Words the tool's findings for a person.
import unicode
import ./curves { Curves, Mismatch }
import ./footprint { Caps, Footprint }
import ./scripts { Role, Script, TickMs }
import ./usage { Resource, mib }

pub fn size_text(bytes: F64) -> Text {
  if bytes < 1024.0 { return "{bytes.to_fixed(0)} B" }
  var scaled = bytes
  for unit in ["KiB", "MiB", "GiB"] {
    scaled /= 1024.0
    if scaled < 1024.0 { return "{scaled.to_fixed(1)} {unit}" }
  }

  "{(scaled / 1024.0).to_fixed(1)} TiB"
}

// Words one tick's amount in units that don't depend on the tick's length.
fn amount_text(resource: Resource, amount: F64, tick_ms: TickMs) -> Text {
  per_second = amount * 1000.0 / F64(tick_ms)
  match resource {
    :processor => "{(per_second / 1e6).to_fixed(2)} cores"
    :memory => size_text(amount)
    :reads | :writes => "{size_text(per_second)}/s"
  }
}

pub fn summary(script: Script) -> Text {
  processes = script.roles.size.with_noun("process", "processes")
  "{processes} and {script.stage_count().with_noun("stage", "stages")} over {script.duration()}"
}

// Rounds up, so that the answer can be used as it's written.
pub fn needs(needed: Footprint) -> Text {
  "playback needs --memory-cap {(needed.memory + mib - 1) / mib}M --disk-cap {(needed.disk + mib - 1) / mib}M"
}

pub fn refusal(needed: Footprint, caps: Caps) -> Text {
  "the script is over the {if needed.memory > caps.memory { "memory" } else { "disk" }} cap: {needs(needed)}"
}

// Lists the processes in order of birth, each with its peaks, and its name if any has one.
pub fn family_table(script: Script) -> Text {
  heading: List<Text> = ["process", "parent", "born", "ends", "stages"]
  var rows: List<List<Text>> = [heading + Resource.all.map(resource => "peak {resource}")]
  for index, role in script.roles {
    life: List<Text> = [
      "{index}",
      if role.parent is some(parent) { "{parent}" } else { "-" },
      "{script.tick() * role.start}",
      "{script.tick() * role.end}",
      "{role.stage_count()}",
    ]

    rows.push(life + Resource.all.map(resource => peak_text(role, resource, script.tick_ms)))
  }

  if script.roles.any(role => role.name is not none) {
    rows[0].push("name")
    for index, role in script.roles { rows[index + 1].push(role.name else "-") }
  }

  unicode.format_table(rows, []).trim_suffix("\n")  // A name may end in spaces.
}

// Has a line for each repeat, by process and then by start.
pub fn repeat_lines(script: Script) -> List<Text> {
  var lines = List<Text>()
  for index, role in script.roles {
    for at, part in role.parts {
      :repeat(repeat) = part else continue
      round = "{repeat.stages.size} stages every {script.tick() * repeat.period}"
      times = "from {script.tick() * repeat.start} to {script.tick() * role.part_end(at)}"
      lines.push("process {index} repeats {round} {times}")
    }
  }

  lines
}

fn peak_text(role: Role, resource: Resource, tick_ms: TickMs) -> Text {
  amount_text(resource, F64(role.peak(resource)), tick_ms)
}

pub fn percent(parts: Mismatch) -> Text { "{(F64(parts) / 1e4).to_fixed(2)}%" }

// Draws each of the target's curves above the other's.
pub fn comparison(target: Curves, target_label: Str, other: Curves, other_label: Str) -> Text {
  var lines = List<Text>()
  for resource in Resource.all {
    lines.push("{resource}: {percent(1_000_000 - curves.mismatch(target, other, resource))} match")
    top = max(peak(target.curve(resource)), peak(other.curve(resource)))
    lines.push(curve_line(target_label, target, resource, top))
    lines.push(curve_line(other_label, other, resource, top))
  }

  lines.push("mean error: {percent(curves.mean_mismatch(target, other))}")
  lines.join("\n")
}

fn curve_line(label: Str, all: Curves, resource: Resource, top: F64) -> Text {
  curve = all.curve(resource)
  picture = sparkline(curve, max(top, curves.negligible(resource, all.tick_ms)))
  average = amount_text(resource, mean(curve), all.tick_ms)
  "  {label.pad_end(8)}  {picture}  mean {average}, peak {amount_text(resource, peak(curve), all.tick_ms)}"
}

const bars = ['▁', '▂', '▃', '▄', '▅', '▆', '▇', '█']
const max_columns = 48

// Each column shows the mean of its ticks.
fn sparkline(curve: [F64], top: F64) -> Text {
  columns = min(curve.size, max_columns)
  var picture = ""
  for column in 0..columns {
    ticks = curve[column * curve.size / columns..(column + 1) * curve.size / columns]
    picture.push_char(bars[(mean(ticks) / top * 7.0).round().to_int_clamped(0, 7)])
  }

  picture
}

fn mean(curve: [F64]) -> F64 { curve.sum() / F64(curve.size) }

fn peak(curve: [F64]) -> F64 {
  curve.max_by(amount => amount) else panic("a curve has a tick")
}
