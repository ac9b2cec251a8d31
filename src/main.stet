// The command line. Each command loads what it needs, calls the module that does the work, and
// prints the outcome.
import cli
import error
import io
import settings
import system
import ./actor
import ./capped_scripts { CappedScript }
import ./casts { Cast }
import ./conductor
import ./curves { Curves }
import ./drafting
import ./footprint { Caps }
import ./recorder
import ./rehearsal
import ./relaunch
import ./report
import ./script_file
import ./scripts { TickMs }
import ./spans { StageLimit }
import ./stops { interruptible }

// No command can start or cue an actor but through the function that's proved to keep to the caps.
claim never uses Cast.add except [conductor.perform]
claim never uses Cast.cue_together except [conductor.perform]

// Only `record` saves names. Any other file is saved by the function that's proved to drop them.
claim never uses script_file.save_recording except [record]
claim never uses io.save except [script_file.save, script_file.save_recording]

// Records a program's use of processor, memory and files, and imitates it.
type Action =
  | record(Record)                     // run a program, and sample its process family
  | draft(recording: cli.File, Draft)  // reduce a recording to a compact script
  | tune(script: cli.File, Tune)       // adjust a script until it plays like its recording
  | play(script: cli.File, Play)       // act a script out, and report how closely it matches
  | show(script: cli.File)             // list the processes in a script or a recording
  | act(Act)                           // be one process of a stand-in (playback runs this)

data Record {
  out: cli.File,          // where to save the recording
  tick_ms: TickMs = 100,  // the time between samples
  limit: Duration?,       // stop the program after this long
  program: cli.Setting,
  arguments: cli.Rest,
}

data Draft {
  out: cli.File,             // where to save the script
  stages: StageLimit = 100,  // the most stages for one process
  no_repeats: Bool,          // write plain stages only
}

data Tune {
  against: cli.File,      // the recording that the script was drafted from
  out: cli.File,          // where to save the tuned script
  memory_cap: ByteCount,  // the most memory to use, such as 512M
  disk_cap: ByteCount,    // the most scratch space to use
  rounds: Size = 4,       // how many adjustments to try
}

data Play {
  memory_cap: ByteCount,  // the most memory to use, such as 512M
  disk_cap: ByteCount,    // the most scratch space to use
  against: cli.File?,     // compare with this recording, and not with the script
}

data Act { tick_ms: TickMs, folder: cli.File }

Action is cli.Cli

Tune is cli.Cli {
  against as "--against RECORDING",
  out as "-o --out SCRIPT",
  memory_cap as "--memory-cap SIZE",
  disk_cap as "--disk-cap SIZE"
}

Play is cli.Cli {
  memory_cap as "--memory-cap SIZE", disk_cap as "--disk-cap SIZE", against as "--against RECORDING"
}

Draft is cli.Cli { out as "-o --out SCRIPT" }

Record is cli.Cli {
  out as "-o --out RECORDING", limit as "--for", program as "PROGRAM", arguments as "ARGUMENT"
}

type ByteCount { bytes: Int }

ByteCount is Shown {
  fn text(self) -> Text { "{@bytes}" }
}

ByteCount is FromText {
  misfit = "must be a size, such as 512M or 2G"

  fn read(text: Str) -> ByteCount? {
    ByteCount { bytes: try settings.SizeBase.binary.parse_size(text) }
  }
}

// Standard output belongs to the recorded program, so this reports on standard error.
fn record(options: Record) {
  out = options.out.path()
  script_file.check_can_save(out)
  recording = recorder.record(
    options.program.setting(),
    options.arguments.texts(),
    options.tick_ms,
    options.limit else forever,
  )
  script_file.save_recording(out, recording.script)
  io.print_error("recorded {report.summary(recording.script)}")
  if recording.has_missed_traffic {
    io.print_error(
      "warning: Linux hid a process's file traffic, as it does a set-user-ID program's"
    )
  }

  if recording.inferred_parents > 0 {
    io.print_error(
      "warning: the parent is inferred for {recording.inferred_parents.with_noun("process", "processes")} that lost it before being seen"
    )
  }

  if not recording.failures.is_empty() {
    fail error.other("{system.unquoted_line(recording.failures.join("; "))}")
  }

  match recording.ending else return {
    :exited(0) => {}
    :exited(code) => fail error.other("the recorded program exited with {code}")
    :killed(signal) => fail error.other("the recorded program was killed by signal {signal}")
  }
}

fn draft(path: Path, options: Draft) {
  out = options.out.path()
  recording = script_file.load(path)
  check_is_not_recording(out, path)
  script = if options.no_repeats {
    drafting.without_repeats(recording, options.stages)
  } else {
    drafting.draft(recording, options.stages)
  }

  script_file.save(out, script)
  Console.print("drafted {report.summary(script)}")
  Console.print(report.comparison(Curves.of(recording), "recorded", Curves.of(script), "script"))
}

fn check_is_not_recording(out: Path, recording: Path) {
  if io.is_same_file(out, recording) {
    fail error.other("the script would overwrite its recording")
  }
}

fn tune(path: Path, options: Tune) {
  out = options.out.path()
  loaded = CappedScript.load(path, caps_of(options.memory_cap, options.disk_cap))
  recording = loaded.load_recording(options.against.path())
  check_is_not_recording(out, options.against.path())

  // Playback needs more open files than a save does, and says how many.
  script_file.check_can_save(out) catch io.Error { reason: :too_many, .. } {}
  rehearsal.tune(loaded.script, recording, loaded.caps, options.rounds, out)
}

fn play(path: Path, options: Play) {
  loaded = CappedScript.load(path, caps_of(options.memory_cap, options.disk_cap))
  script = loaded.script

  // A very long script's curves alone could pass the cap.
  conductor.check_caps(script, loaded.caps)
  (target, label) = match options.against {
    some(file) => (Curves.of(loaded.load_recording(file.path())), "recorded")
    none => (Curves.of(script), "script")
  }

  performance = conductor.play(script, loaded.caps)
  Console.print("played {report.summary(script)}, which took {performance.duration()}")
  Console.print(report.comparison(target, label, performance.curves(), "played"))
}

fn caps_of(memory: ByteCount, disk: ByteCount) -> Caps {
  Caps { memory: memory.bytes, disk: disk.bytes }
}

fn show(path: Path) {
  script = script_file.load(path)
  Console.print(report.summary(script))
  Console.print(report.family_table(script))
  for line in report.repeat_lines(script) { Console.print(line) }
  Console.print(report.needs(footprint.smallest_caps(script)))
}

fn main() -> u8 {
  action = cli.read<Action>("standin") catch e { return cli.report(e) }
  measures = action is :record(_) | :tune(_, _) | :play(_, _)
  if measures and relaunch.can_get_strangers() { return relaunch.run_in_child() }

  match action {
    :record(options) => record(options)
    :draft(recording, options) => draft(recording.path(), options)
    :tune(script, options) => interruptible(() => tune(script.path(), options))
    :play(script, options) => interruptible(() => play(script.path(), options))
    :show(script) => show(script.path())
    :act(options) => return actor.act(options.folder.path(), options.tick_ms)
  }

  0
}
