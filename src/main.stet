// flock suggest FILE --limit LIMIT [--top N]
//
// Exits with 1 if the records are rejected, and 2 for a bad command line or an unreadable file.
import cli
import io
import system
import ./flock { Flock }
import ./records
import ./report

// Measures how closely rams and ewes are related, over six generations.
// FILE is CSV, with the columns tag, sex, sire and dam, and optionally mate.
type Command =
  | suggest(file: cli.File, report.Options)  // list the suitable rams for each ewe

Command is cli.Cli

fn load(file: cli.File) -> Flock { Flock.new(records.parse(io.read_text(file.path()))) }

fn run(command: Command) {
  match command {
    :suggest(file, options) => {
      flock = load(file)
      io.with_stdout(add => report.write(flock, options, add))
    }
  }
}

fn main() -> u8 {
  command = cli.read<Command>("flock") catch e { return cli.report(e) }
  run(command) catch e {
    return io.report(if e is io.Error(_) { 2 } else { 1 }, "flock: {system.unquoted_line("{e}")}")
  }

  0
}
