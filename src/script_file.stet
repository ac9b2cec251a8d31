// Scripts are saved as JSON, so that their owner can read one before handing it over.
import error
import io
import json
import system
import ./ballast { slab_bytes }
import ./scripts { Script }
import ./usage { mib }

pub fn load(path: Path) -> Script { decode(path, io.read(path)) }

fn decode(path: Path, text: [u8]) -> Script {
  json.decode_strict<Script>(text) catch json.Error(reason) {
    fail error.other("{path} isn't a script: {reason}")
  }
}

// The conductor's own allowance covers two files of this size, whatever is in them.
const small_file_bytes = mib

// Takes what a larger file may cost off `room`. Returns none, having used no more, if it won't fit.
pub fn load_within(path: Path, edit room: Int) -> Script? {
  text = try read_at_most(path, max(room, small_file_bytes))
  if text.size > small_file_bytes {
    cost = loading_cost(text)
    if cost > room { return none }
    room -= cost
  }

  // The next file needs what these lists have to spare, if both are to fit the allowance.
  var script = decode(path, text)
  for edit role in script.roles { role.parts.shrink_to_fit() }
  script
}

// It reads into a slab, since the allocator might keep a smaller list while the script plays.
fn read_at_most(path: Path, max_bytes: Int) -> List<u8>? {
  var reader = io.reader(path), text = List<u8>()
  known_size = reader.size() else 0  // A pipe doesn't say.
  if known_size > max_bytes { return none }

  text.reserve(max(known_size, slab_bytes))
  while reader.next() is some(chunk) {
    if text.size + chunk.size > max_bytes { return none }
    text.extend(chunk)
  }

  text
}

// The most memory that the text and its decoding take, even if it's no script at all. A stage opens
// two brackets and takes 48 bytes, in a list that may be half empty. A complaint about a name makes
// several copies of it. And a large list is rounded up to a huge page.
fn loading_cost(text: [u8]) -> Int {
  text.size + 48 * text.count(byte => byte is '{' | '[') + 8 * longest_string(text) + 2 * mib
}

fn longest_string(text: [u8]) -> Size {
  var longest = 0, at = 0
  while at < text.size {
    start = at + text[at..].find_or_end('"')
    at = start + 1
    while at < text.size and text[at] != '"' {
      at += if text[at] == '\\' { 2 } else { 1 }
    }

    longest = max(longest, at - start)
    at += 1
  }

  longest
}

// A script is handed over, so it's saved with no names, whatever it was made from.
pub fn save(path: Path, script: Script) {
  claim before io.save(_, text) { text == text_of(script.without_names()).bytes }

  io.save(path, text_of(script.without_names()))
}

// A recording stays with its owner, and keeps its names.
pub fn save_recording(path: Path, recording: Script) { io.save(path, text_of(recording)) }

type TrialOver {}

// Fails as `save` would, and changes nothing. It spares the user a long run whose result is lost.
pub fn check_can_save(path: Path) {
  io.save_with(path, _ => fail TrialOver {}) catch TrialOver(_) {}
}

// Starts a line for each process and each stage. It finds them by their first members, since a name
// may have brackets in it, but no bare quotes.
fn text_of(script: Script) -> Text {
  var text = json.encode(script)
  for opening in [`{"name"`, `{"parent"`, `{"start"`] {
    text = text.replace(opening, "\n{opening}")
  }

  text + "\n"
}
