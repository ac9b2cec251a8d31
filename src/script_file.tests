import ./samples { Sketch, family }

test "a saved script reads back the same" (root: Sketch, others: List<Sketch>) {
  script = family(root, others)
  expect json.decode_strict<Script>(text_of(script)) == script
}

test "a saved script has only numbers and the format's own words" (
  root: Sketch,
  others: List<Sketch>,
) {
  words =
    "tick_ms processes parent start end stages per_tick cpu_us memory_bytes read_bytes write_bytes"
  var rest = text_of(family(root, others))
  for word in words.words() { rest = rest.replace("\"{word}\":", "") }
  expect rest.bytes.all(byte => byte.is_digit() or "\{}[],\n".has(byte))
}
