// Reads the files for `play` and `tune`, which have to keep to the memory cap even while they do.
import error
import system
import ./conductor
import ./footprint { Caps }
import ./script_file
import ./scripts { Script }

// A script to play, and the caps to play it under.
pub type CappedScript {
  pub readonly script: Script,
  pub readonly caps: Caps,
  room: Int,  // what the script's file has left of the memory for reading large files
}

pub fn CappedScript.load(path: Path, caps: Caps) -> CappedScript {
  var room = caps.room_for_files()
  script = script_file.load_within(path, edit room) else fail too_large(path)
  CappedScript { script, caps, room }
}

// Fails unless it has the script's family.
pub fn CappedScript.load_recording(self, path: Path) -> Script {
  var room = @room
  recording = script_file.load_within(path, edit room) else {
    conductor.check_caps(@script, @caps)  // If the script is over a cap, this says what's needed.
    fail too_large(path)
  }

  if not recording.has_family_of(@script) {
    fail error.other("the script wasn't drafted from {path}")
  }

  recording
}

fn too_large(path: Path) -> error.Error {
  error.other("{path} is over the memory cap: `standin show` gives the caps it needs")
}
