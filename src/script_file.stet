// Scripts are saved as JSON, so that their owner can read one before handing it over.
import error
import io
import json
import system
import ./scripts { Script }

pub fn load(path: Path) -> Script {
  json.decode_strict<Script>(io.read(path)) catch json.Error(reason) {
    fail error.other("{path} isn't a script: {reason}")
  }
}

pub fn save(path: Path, script: Script) { io.save(path, text_of(script)) }

type TrialOver {}

// Fails as `save` would, and changes nothing. It spares the user a long run whose result is lost.
pub fn check_can_save(path: Path) {
  io.save_with(path, _ => fail TrialOver {}) catch TrialOver(_) {}
}

// Starts a line for each process and each stage.
fn text_of(script: Script) -> Text {
  json.encode(script).replace("[\{", "[\n\{").replace(",\{", ",\n\{") + "\n"
}
