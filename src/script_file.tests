import ./fixtures { Score, Sketch, family, named, rhythmic_family, staged, steady }
import ./footprint { Caps }
import ./scripts { Name, Role, Stage }
import ./usage { Usage, max_amount }

test "a saved script reads back the same" (root: Sketch, others: List<Sketch>) {
  script = family(root, others)
  expect json.decode_strict<Script>(text_of(script)) == script
}

test "a saved script with repeats reads back the same" (root: Score, others: List<Score>) {
  script = rhythmic_family(root, others)
  expect json.decode_strict<Script>(text_of(script)) == script
}

test "a saved script with names reads back the same" (
  root: Sketch,
  others: List<Sketch>,
  names: List<Name?>,
) {
  script = named(family(root, others), names)
  expect json.decode_strict<Script>(text_of(script)) == script
}

test "a name that looks like JSON stays whole, on its process's line" {
  name: Name = each(`a,{b`, `[{`, `,{`, `{"name"`, `{"start`, `,{"parent":`, `\`, `{\`)
  role = steady(none, 0, 1, Usage {})
  script = named(Script { tick_ms: 100, roles: [role, steady(0, 0, 1, Usage {}), role] }, [name])
  expect json.decode_strict<Script>(text_of(script)) == script
  expect text_of(script).lines().size == 7
}

test "a file has a line for each process, repeat and stage" {
  idle = `"per_tick":{"cpu_us":0,"memory_bytes":0,"read_bytes":0,"write_bytes":0}`
  text = """
    \{"tick_ms":100,"processes":[
    \{"start":0,"end":70,"stages":[
    \{"start":0,{idle}},
    \{"start":30,"every":20,"stages":[
    \{"start":0,{idle}},
    \{"start":3,{idle}}]}]}]}

    """
  expect text_of(json.decode_strict<Script>(text)) == text
}

test "a saved script has only numbers and the format's own words" (
  root: Sketch,
  others: List<Sketch>,
  score: Score,
) {
  words = "tick_ms processes parent start end stages every per_tick "
    + "cpu_us memory_bytes read_bytes write_bytes"
  var rest = text_of(family(root, others)) + text_of(rhythmic_family(score, []))
  for word in words.words() { rest = rest.replace("\"{word}\":", "") }
  expect rest.bytes.all(byte => byte.is_digit() or "\{}[],\n".has(byte))
}

const costliest_name: Name = "[[[[[[[[[[[[[[["

// Every number is as long as it can be, in a stage for every tick.
fn wordiest(role: Role) -> Role {
  per_tick = Usage.filled_by(_ => max_amount)
  stages = List.filled_by(role.end - role.start, at => Stage { start: role.start + at, per_tick })
  Role { ..staged(role.parent, role.end, stages), name: costliest_name }
}

// The script's own amounts are left out of its cap, and its cap is as low as it could then be.
fn check_fits(script: Script) {
  idle = script.roles.map(role => role.with_amounts((_, _) => Usage {}))
  cap = Int(footprint.smallest_caps(Script { ..script, roles: idle }).memory)
  recording = Script { ..script, roles: script.roles.map(wordiest) }
  for played in [script, named(script, List.filled(script.roles.size, some(costliest_name)))] {
    expect loading_cost(text_of(played)) + loading_cost(text_of(recording))
      <= Caps { memory: cap, disk: 0 }.room_for_files()
  }
}

test "the cap that a script needs has room to read it, and any recording of its family" (
  root: Sketch,
  others: List<Sketch>,
  score: Score,
) {
  check_fits(family(root, others))
  check_fits(rhythmic_family(score, []))
}

// Many short lives, one after another, leave the least to spare.
test "a script's cap has room for its files, however many processes and stages there are" {
  (count, ticks) = each((1, 20_000), (5000, 1), (200, 100))
  roles = List.filled_by(count, at => steady(none, at * ticks, (at + 1) * ticks, Usage {}))
  check_fits(Script { tick_ms: 100, roles })
  check_fits(Script { tick_ms: 100, roles: roles.map(wordiest) })
}

expect longest_string(`{"ab": "c\"de"      , "f`) == 6
