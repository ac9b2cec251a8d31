// The command line. Each command loads what it needs, calls the module that does the work, and
// prints the outcome.
import cli
import system
import ./report
import ./script_file

// Records a program's use of processor, memory and files, and imitates it.
type Action =
  | show(script: cli.File)  // list the processes in a script or a recording

Action is cli.Cli

fn show(path: Path) {
  script = script_file.load(path)
  Console.print(report.summary(script))
  Console.print(report.family_table(script))
}

fn main() -> u8 {
  action = cli.read<Action>("standin") catch e { return cli.report(e) }
  match action {
    :show(script) => show(script.path())
  }

  0
}
